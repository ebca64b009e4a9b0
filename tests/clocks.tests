import ./helpers { asking, at, drain, network, transmit, via }

test "a gateway whose clock is ahead isn't booked for a window that has passed" {
  var server = network()
  ahead = each(200, 900, 999)
  server.hear(asking(0), via(0, at(ahead)), at(0))
  uplink = server.next_uplink(at(200)) else panic("the uplink is due")
  expect server.reply(uplink, at(2050), "open") fails :not_listening
  expect server.reply(uplink, at(1050), "open")?.start == at(2000 + ahead)
}

test "a sensor that spoke before the clocks were set back isn't answered an hour later" {
  var server = network()
  server.hear(asking(0), via(0, at(3_600_000)), at(3_600_000))
  uplink = server.next_uplink(at(100)) else panic("the uplink is released")
  expect server.reply(uplink, at(each(100, 3_599_000)), "open") fails :not_listening

  // After a smaller step, the gateway's clock may not have moved.
  expect server.reply(uplink, at(3_599_001), "open")?.start == at(3_601_000)
}

test "a server that sleeps until the next uplink is due isn't held up by a clock that's set back" {
  var server = network()
  server.hear(asking(0), via(0, at(3_600_000)), at(3_600_000))
  server.hear(asking(0, sensor: 2), via(0, at(0)), at(0))
  expect server.next_due() == at(200)
  expect drain(edit server, at(200)).map(uplink => uplink.sensor) == [7, 2]
}

test "asking how much airtime a gateway will have doesn't silence it until then" {
  var server = network()
  uplink = transmit(edit server, asking(0), [via(0, at(0))])
  expect server.airtime_left(0, at(7_200_000)) == 36s
  expect server.reply(uplink, at(200))?.start == at(1000)
  expect server.airtime_left(0, at(7_200_000)) == 36s
  expect server.airtime_left(0, at(300)) == 36s - 991_232us
}

test "after the clocks are set back, a sensor's copies, repeats and restart are told apart" {
  var server = network()
  server.hear(asking(0), via(0, at(3_600_000)), at(3_600_000))
  if each(false, true) {
    expect server.remove_sensor(7) and server.add_sensor(7, last_counter: 0)
  }

  next = asking(1)
  expect server.hear(next, via(0, at(0)), at(0)) == :new_report
  expect server.hear(next, via(1, at(0)), at(10)) == :merged
  expect server.hear(next, via(0, at(5000)), at(5000)) == :repeat
  expect server.hear(asking(0), via(0, at(9000)), at(9000)) fails :counter_went_back
  expect server.restart_sensor(7, at(9000))
  expect server.hear(asking(0), via(0, at(9000)), at(9000)) == :new_report
}
