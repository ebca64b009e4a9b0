// The limits that README.md gives, apart from those of restarts, which are in restarts.tests.

import coordinator { Window }
import ./helpers { asking, exchange, hour, network, report, said, sf7, via }

test "a gateway whose clock is 720 ms behind loses the first window" {
  var server = network()
  (behind, window, airtime) =
    each((719ms, Window.first, 41_216us), (720ms, Window.second, 991_232us))
  server.hear(asking(0, sf7), via(0, hour(1) - behind), hour(1))
  uplink = server.next_uplink(hour(1) + 200ms) else panic("the uplink is due")
  downlink = server.reply(uplink, hour(1) + 200ms) else panic("it asked for a reply")
  expect said(downlink) == "ack"
  expect downlink.window == window and downlink.end - downlink.start == airtime
}

test "queued messages can spend the allowance that another sensor's acknowledgment needs" {
  var server = network()
  for address in 0..28 { server.add_sensor(u32(address)) }
  for address in 0..27 {
    _ = server.queue_message(u32(address), "open valve", hour(24), hour(0))
  }

  for address in 0..27 {
    frame = report(0, payload: "wet {address}", sensor: u32(address))
    reply = exchange(edit server, frame, hour(1) + address * 10s)
    expect said(reply) == if address < 24 { "open valve #{address + 1}" } else { "nothing" }
  }

  expect server.airtime_left(0, hour(1) + 10m) == 413_952us
  expect exchange(edit server, asking(0, sensor: 27), hour(1) + 10m) fails :no_room
}

test "after the clock is set back, a waiting outcome can be due in the future" {
  var server = network()
  number = server.queue_message(7, "open", hour(48), hour(10))
  expect server.next_uplink(hour(9)) is none and server.remove_sensor(7)
  expect server.next_outcome_due() == hour(10)
  expect server.collect_outcomes(hour(9)).map(outcome => outcome.number) == [number]
}
