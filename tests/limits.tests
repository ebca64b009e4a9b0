// The limits that README.md gives, apart from those of restarts, which are in restarts.tests.

import coordinator { Window }
import ./helpers { asking, drain, exchange, hour, network, report, said, sf7, transmit, via }

test "a gateway whose clock is 720 ms behind loses the first window" {
  var server = network()
  (behind, window, airtime) =
    each((719ms, Window.first, 41_216us), (720ms, Window.second, 991_232us))
  server.hear(asking(0, sf7), via(0, hour(1) - behind), hour(1))
  uplink = server.next_uplink(hour(1) + 200ms) else panic("the uplink is due")
  downlink = server.reply(uplink, hour(1) + 200ms) else panic("it asked for a reply")
  expect said(downlink) == "ack"
  expect downlink.window == window and downlink.end - downlink.start == airtime
}

test "queued messages can spend the allowance that another sensor's acknowledgment needs" {
  var server = network()
  for address in 0..28 { server.add_sensor(u32(address)) }
  for address in 0..27 {
    _ = server.queue_message(u32(address), "open valve", hour(24), hour(0))
  }

  for address in 0..27 {
    frame = report(0, payload: "wet {address}", sensor: u32(address))
    reply = exchange(edit server, frame, hour(1) + address * 10s)
    expect said(reply) == if address < 24 { "open valve #{address + 1}" } else { "nothing" }
  }

  expect server.airtime_left(0, hour(1) + 10m) == 413_952us
  expect exchange(edit server, asking(0, sensor: 27), hour(1) + 10m) fails :no_room
}

test "after the clock is set back, a waiting outcome can be due in the future" {
  var server = network()
  number = server.queue_message(7, "open", hour(48), hour(10))
  expect server.next_uplink(hour(9)) is none and server.remove_sensor(7)
  expect server.next_outcome_due() == hour(10)
  expect server.collect_outcomes(hour(9)).map(outcome => outcome.number) == [number]
}

test "replays of a sensor's latest frame can spend an allowance in minutes" {
  var server = network()
  for n in 0..36 {
    uplink = transmit(edit server, asking(0), [via(0, hour(1) + n * 5s)])
    expect (uplink.report is none) == (n > 0)
    _ = server.reply(uplink, hour(1) + n * 5s + 200ms) catch :no_room { none }
  }

  expect exchange(edit server, asking(0, sensor: 8), hour(1) + 3m) fails :no_room
}

test "a gateway whose clock is 1.2 s behind can keep a queued message from being sent" {
  var server = network()
  _ = server.queue_message(7, "open", hour(24), hour(0))
  for n in 0..24 {
    expect server.hear(report(n, sf7), via(1, hour(n) - 1200ms), hour(n)) == :new_report
    expect server.hear(report(n, sf7), via(0, hour(n)), hour(n) + 20ms) == :repeat
    for uplink in drain(edit server, hour(n) + 220ms) {
      expect server.reply(uplink, hour(n) + 220ms)?.contents.number is none
    }
  }

  expect server.collect_outcomes(hour(24)).map(outcome => outcome.ending) == [:expired]
}

test "a gateway whose copy comes after the merge time isn't used, however strong" {
  var server = network()
  uplink = transmit(edit server, asking(0), [via(0, hour(1), -15.0)])
  expect server.hear(asking(0), via(1, hour(1), 10.0), hour(1) + 250ms) == :duplicate
  expect server.reply(uplink, hour(1) + 250ms)?.gateway == 0
}

test "a backlog loses the reports that are 64 or more behind" {
  var server = network()
  server.hear(report(100), via(0, hour(100)), hour(100))
  for n in 0..=36 {
    expect server.hear(report(n), via(1, hour(n)), hour(101)) fails :too_old
  }

  for n in 37..100 {
    expect server.hear(report(n), via(1, hour(n)), hour(101)) == :new_report
  }
}
