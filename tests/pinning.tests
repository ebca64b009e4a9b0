import coordinator { Tuning }
import ./helpers { hour, network }

test "any tuning can be pinned, and pinning again replaces it" (first: Tuning, second: Tuning) {
  var server = network()
  expect server.pin_tuning(7, first) and server.pinned_tuning(7) == first
  expect server.pin_tuning(7, second) and server.pinned_tuning(7) == second
  expect server.pinned_tuning(8) is none
}

test "an unknown sensor can't be pinned, and has no pin once it's added" {
  var server = network()
  server.remove_sensor(9)
  expect not server.pin_tuning(9, Tuning {})
  expect server.pinned_tuning(9) is none
  expect server.add_sensor(9)
  expect server.pinned_tuning(9) is none
}

test "unpinning says whether there was a pin" {
  var server = network()
  expect not server.unpin_tuning(each(7, 99))
  server.pin_tuning(7, Tuning {})
  expect server.unpin_tuning(7) and server.pinned_tuning(7) is none
  expect not server.unpin_tuning(7)
}

test "restarting a sensor or adding it twice keeps its pin, and removing it forgets the pin" {
  var server = network()
  pin = Tuning { rate: :sf11, softness: 1 }
  server.pin_tuning(7, pin)
  expect server.restart_sensor(7, hour(1)) and not server.add_sensor(7)
  expect server.pinned_tuning(7) == pin
  expect server.remove_sensor(7) and server.add_sensor(7, last_counter: 0)
  expect server.pinned_tuning(7) is none
}
