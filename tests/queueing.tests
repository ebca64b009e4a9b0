import coordinator { Ending, MessageNumber, Outcome }
import ./helpers { hour, network }

fn unsent(number: MessageNumber, ending: Ending, sensor: u32 = 7) -> Outcome {
  Outcome { number, sensor, times_sent: 0, ending }
}

test "a message is refused with its reason, and then makes no outcome" {
  var server = network()
  server.remove_sensor(9)
  expect server.queue_message(9, "open", hour(24), hour(0)) fails :unknown_sensor
  expect server.queue_message(7, "", hour(24), hour(0)) fails :wrong_size
  expect server.queue_message(7, "x".repeat(223), hour(24), hour(0)) fails :wrong_size
  expect server.queue_message(7, "open", hour(each(-1, 0)), hour(0)) fails :past_deadline
  expect server.next_outcome_due() is none and server.collect_outcomes(hour(99)) == []
  expect server.queue_message(7, "x", hour(99) + 1us, hour(99)) succeeds
}

test "a sensor has room for eight messages, and a number isn't used again" {
  var server = network(), numbers = List<MessageNumber>()
  longest = "x".repeat(222)
  for _ in 0..8 {
    numbers.push(server.queue_message(7, longest, hour(24), hour(0)))
  }

  expect server.queue_message(7, longest, hour(24), hour(0)) fails :queue_full
  expect server.collect_outcomes(hour(0)) == []
  expect server.cancel_message(numbers[2], hour(0))
  expect not server.cancel_message(numbers[2], hour(0))
  numbers.push(server.queue_message(7, longest, hour(24), hour(0)))
  numbers.push(server.queue_message(8, longest, hour(24), hour(0)))
  expect Set.of(numbers).size == 10
  expect server.collect_outcomes(hour(0)) == [unsent(numbers[2], :cancelled)]
}

test "a message expires at its deadline, wherever it stands in the queue" {
  var server = network()
  first = server.queue_message(7, "open", hour(24), hour(0))
  second = server.queue_message(7, "shut", hour(2), hour(0))
  expect server.next_outcome_due() == hour(2) and server.collect_outcomes(hour(2) - 1us) == []
  expect server.collect_outcomes(hour(2)) == [unsent(second, :expired)]
  expect server.next_outcome_due() == hour(24)
  expect server.collect_outcomes(hour(99)) == [unsent(first, :expired)]
  expect server.next_outcome_due() is none
}

test "an expired message is finished, even before it's collected" {
  var server = network(), numbers = List<MessageNumber>()
  for _ in 0..8 {
    numbers.push(server.queue_message(7, "open", hour(1), hour(0)))
  }

  if each(false, true) {
    expect server.queue_message(7, "shut", hour(24), hour(1)) succeeds
  } else {
    expect not server.cancel_message(each(numbers[0], -1, 0, 99), hour(2))
  }

  expect server.next_outcome_due() == hour(1)
  expect server.collect_outcomes(hour(2)) == numbers.map(number => unsent(number, :expired))
}

test "removing a sensor cancels its messages, and no other's" {
  var server = network()
  open = server.queue_message(7, "open", hour(24), hour(0))
  other = server.queue_message(8, "open", hour(24), hour(0))
  shut = server.queue_message(7, "shut", hour(2), hour(1))
  server.remove_sensor(7)
  server.add_sensor(7)
  expect server.next_outcome_due() == hour(1)
  expect server.collect_outcomes(hour(1)) == [unsent(open, :cancelled), unsent(shut, :cancelled)]
  expect server.collect_outcomes(hour(24)) == [unsent(other, :expired, sensor: 8)]
}

test "an outcome that's waiting is still due after the clock is set back" {
  var server = network()
  number = server.queue_message(7, "open", hour(5), hour(0))
  _ = server.queue_message(8, "open", hour(24), hour(6))
  expect not server.cancel_message(number, hour(4))
  expect server.next_outcome_due() == hour(4)
  expect server.collect_outcomes(hour(3)) == [unsent(number, :expired)]
}
