import coordinator { Allowance, Contents, Downlink, Frame, Outcome }
import ./helpers { asking, at, exchange, hour, network, report, said, sf7, sf12, transmit, via }

test "the oldest message goes in the ordinary reply, with its number" {
  var server = network()
  number = server.queue_message(7, "open", hour(24), hour(0))
  _ = server.queue_message(7, "shut", hour(24), hour(0))
  downlink = exchange(edit server, report(0, sf7), hour(1)) else panic("there's room")
  expect said(downlink) == "open #{number}" and downlink.contents.wants_confirmation()
  expect downlink.window == :first and downlink.start == hour(1) + 1s
  expect downlink.end - downlink.start == 46_336us
}

test "a queued message is booked just as one that's passed directly, even with a tuning due" {
  (message, tuning) = ("x".repeat(each(1, 46, 47, 51)), each(sf7, sf12))
  var server = network()
  for n in 0..16 { _ = exchange(edit server, report(n, tuning), hour(n), 5.0) }
  var other = copy server
  frame = Frame { ..report(16, tuning), wants_ack: each(false, true) }
  direct = exchange(edit other, frame, hour(16), 5.0, message) else panic("there's room")
  expect not direct.contents.wants_confirmation()

  number = server.queue_message(7, message, hour(24), hour(16))
  expect exchange(edit server, frame, hour(16), 5.0)
    == Downlink { ..direct, contents: Contents { ..direct.contents, number } }
  expect server.airtime_left(0, hour(16)) == other.airtime_left(0, hour(16))
}

test "a message that there's no airtime for costs no acknowledgment, and causes no refusal" {
  var server = network(allowance: Allowance { airtime: 45ms })
  number = server.queue_message(7, "open", hour(24), hour(0))
  downlink = exchange(edit server, asking(0, sf7), hour(1)) else panic("an ack fits")
  expect said(downlink) == "ack" and downlink.end - downlink.start == 41_216us
  expect exchange(edit server, asking(1, sf7), hour(1) + 10s) fails :no_room
  expect exchange(edit server, Frame { ..report(2, sf7), confirms: true }, hour(3)) is none
  expect server.collect_outcomes(hour(24))
    == [Outcome { number, sensor: 7, times_sent: 0, ending: :expired }]
}

test "a message that's too long holds up those behind it, and the next waits for a new report" {
  var server = network()
  long = server.queue_message(7, "x".repeat(52), hour(24), hour(0))
  shut = server.queue_message(7, "shut", hour(24), hour(0))
  expect said(exchange(edit server, asking(0, sf12), hour(1))) == "ack"
  expect server.cancel_message(long, hour(1) + 5s)
  expect server.collect_outcomes(hour(1) + 5s)
    == [Outcome { number: long, sensor: 7, times_sent: 0, ending: :cancelled }]
  expect said(exchange(edit server, asking(0, sf12), hour(1) + 10s)) == "ack"
  expect said(exchange(edit server, report(1, sf12), hour(2), message: "ping")) == "ping"
  expect said(exchange(edit server, report(2, sf12), hour(3))) == "shut #{shut}"
}

test "a message that's too long doesn't stop the tuning that would make it fit" {
  var server = network()
  long = "x".repeat(52)
  number = server.queue_message(7, long, hour(24), hour(0))
  for n in 0..15 {
    expect exchange(edit server, report(n, sf12), hour(n), 5.0) is none
  }

  expect said(exchange(edit server, report(15, sf12), hour(15), 5.0)) == "tuning"
  expect said(exchange(edit server, report(16, sf7), hour(16), 5.0)) == "{long} #{number} tuning"
}

test "a direct message that's refused isn't replaced by the queued one" {
  var server = network()
  number = server.queue_message(7, "open", hour(24), hour(0))
  uplink = transmit(edit server, report(0, sf7), [via(0, at(0))])
  expect server.reply(uplink, at(200), "x".repeat(223)) fails :too_long
  expect said(server.reply(uplink, at(200))) == "open #{number}"
  expect server.reply(uplink, at(200)) is none
}

test "a reply that's too late leaves the message waiting, with no refusal" {
  var server = network()
  number = server.queue_message(7, "open", hour(24), hour(0))
  uplink = transmit(edit server, report(0, sf7), [via(0, at(0))])
  expect server.reply(uplink, at(5000)) is none
  expect server.collect_outcomes(hour(24))
    == [Outcome { number, sensor: 7, times_sent: 0, ending: :expired }]
}

test "a message is sent three times at most, and not from its deadline on" {
  var server = network()
  (deadline, times_sent) = each((hour(24), 3), (at(20_201), 3), (at(20_200), 2))
  number = server.queue_message(7, "open", deadline, hour(0))
  _ = server.queue_message(7, "shut", hour(99), hour(0))
  for n in 0..5 {
    expected = if n < times_sent { "open #{number}" } else { "nothing" }
    expect said(exchange(edit server, report(0, sf7), at(10_000 * n))) == expected
  }

  expect server.next_outcome_due() == deadline + 24h
  expect server.collect_outcomes(deadline + 24h - 1us) == []
  expect server.collect_outcomes(deadline + 24h)
    == [Outcome { number, sensor: 7, times_sent, ending: :unconfirmed }]
}

test "an expired message makes way for the next, even before it's collected" {
  var server = network()
  _ = server.queue_message(7, "open", hour(1) + 200ms, hour(0))
  shut = server.queue_message(7, "shut", Moment.from_seconds(500_000_000_000), hour(0))
  expect said(exchange(edit server, report(0, sf7), hour(1))) == "shut #{shut}"
  expect exchange(edit server, report(0, sf7, sensor: 8), hour(2)) is none
}
