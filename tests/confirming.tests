import coordinator { Coordinator, Ending, Frame, MessageNumber, Outcome, Sendings }
import ./helpers { drain, exchange, hour, network, report, said, sf7, transmit, via }

fn ended(number: MessageNumber, ending: Ending, times_sent: Sendings) -> Outcome {
  Outcome { number, sensor: 7, times_sent, ending }
}

fn flagged(counter: Int) -> Frame { Frame { ..report(counter, sf7), confirms: true } }

// Passes on the first copy of a report that ended earlier, and expects it to be delivered.
fn hear_late(edit server: Coordinator, frame: Frame, ended_at: Moment, now: Moment) {
  expect server.hear(frame, via(0, ended_at), now) == :new_report
  expect drain(edit server, now + 200ms).count(uplink => uplink.carries(7, frame.counter)) == 1
}

// "open" has been confirmed by report 1, which two gateways heard, and "shut" went in its reply.
fn after_report_1() -> (Coordinator, MessageNumber) {
  var server = network()
  open = server.queue_message(7, "open", hour(24), hour(0))
  shut = server.queue_message(7, "shut", hour(24), hour(0))
  expect said(exchange(edit server, report(0, sf7), hour(1))) == "open #{open}"

  copies = [0, 1].map(gateway => via(gateway, hour(2)))
  uplink = transmit(edit server, flagged(1), copies)
  expect server.next_outcome_due() == hour(2)
  expect server.collect_outcomes(hour(2) + 200ms) == [ended(open, :confirmed, 1)]
  expect said(server.reply(uplink, hour(2) + 200ms)) == "shut #{shut}"
  (server, shut)
}

test "each flagged report confirms one message, and gets the next" {
  var (server, shut) = after_report_1()
  expect exchange(edit server, flagged(2), hour(3)) is none
  expect server.collect_outcomes(hour(4)) == [ended(shut, :confirmed, 1)]
  expect server.next_outcome_due() is none
}

test "a repeat confirms nothing, and the report after the third sending decides" {
  var (server, shut) = after_report_1()
  expect said(exchange(edit server, flagged(1), hour(2) + 10s)) == "shut #{shut}"
  expect said(exchange(edit server, report(2, sf7), hour(3))) == "shut #{shut}"
  expect exchange(edit server, report(2, sf7), hour(3) + 10s) is none
  expect server.collect_outcomes(hour(3) + 11s) == []

  (confirms, ending) = each((false, Ending.unconfirmed), (true, Ending.confirmed))
  expect exchange(edit server, Frame { ..report(3, sf7), confirms }, hour(4)) is none
  expect server.collect_outcomes(hour(5)) == [ended(shut, ending, 3)]
}

test "a message that was sent can be confirmed for 24 hours after its deadline" {
  var server = network()
  deadline = hour(1) + 30m
  sent = server.queue_message(7, "open", deadline, hour(0))
  unsent = server.queue_message(8, "open", deadline, hour(0))
  expect said(exchange(edit server, report(0, sf7), hour(1))) == "open #{sent}"
  expect server.next_outcome_due() == deadline and server.collect_outcomes(deadline - 1us) == []
  expect server.collect_outcomes(deadline) == [Outcome { ..ended(unsent, :expired, 0), sensor: 8 }]

  last = hour(25) + 30m
  if each(true, false) {
    (now, ending) =
      each((hour(2), Ending.confirmed), (last - 1us, Ending.confirmed), (last, Ending.unconfirmed))
    expect exchange(edit server, flagged(1), now) is none
    expect server.collect_outcomes(now + 1s) == [ended(sent, ending, 1)]
  } else {
    expect server.next_outcome_due() == last and server.collect_outcomes(last - 1us) == []
    expect server.collect_outcomes(last) == [ended(sent, :unconfirmed, 1)]
  }
}

test "from the deadline on, only a report that isn't overtaken gives up on a message" {
  var server = network()
  open = server.queue_message(7, "open", hour(2), hour(0))
  shut = server.queue_message(7, "shut", hour(24), hour(0))
  _ = exchange(edit server, report(4, sf7), hour(1))
  expect exchange(edit server, report(6, sf7), hour(2) - 1us) is none
  hear_late(edit server, report(5, sf7), hour(1) + 30m, hour(3))
  expect server.collect_outcomes(hour(3) + 1s) == []
  expect said(exchange(edit server, report(7, sf7), hour(4))) == "shut #{shut}"
  expect server.collect_outcomes(hour(5)) == [ended(open, :unconfirmed, 1)]
}

test "an overtaken report confirms a message only if it came after the first sending" {
  var server = network()
  open = server.queue_message(7, "open", hour(24), hour(0))
  expect said(exchange(edit server, report(4, sf7), hour(1))) == "open #{open}"
  expect said(exchange(edit server, report(6, sf7), hour(3))) == "open #{open}"
  hear_late(edit server, flagged(3), hour(0) + 30m, hour(3) + 10s)
  expect server.collect_outcomes(hour(3) + 11s) == []
  hear_late(edit server, flagged(5), hour(2), hour(3) + 20s)
  expect server.collect_outcomes(hour(3) + 21s) == [ended(open, :confirmed, 2)]
}

test "the flag for a cancelled message doesn't confirm the next" {
  var server = network()
  open = server.queue_message(7, "open", hour(24), hour(0))
  shut = server.queue_message(7, "shut", hour(24), hour(0))
  _ = exchange(edit server, report(0, sf7), hour(1))
  server.cancel_message(open, hour(1) + 5s)
  expect exchange(edit server, report(0, sf7), hour(1) + 10s) is none
  expect said(exchange(edit server, flagged(1), hour(2))) == "shut #{shut}"
  expect server.collect_outcomes(hour(3)) == [ended(open, :cancelled, 1)]
}

test "a restart keeps a sensor's messages, and only sendings after it are confirmed" {
  var server = network()
  open = server.queue_message(7, "open", hour(24), hour(0))
  shut = server.queue_message(7, "shut", hour(24), hour(0))

  // The new counter may be lower than the old one, or higher.
  (before, after) = each((500, 0), (0, 5))
  expect said(exchange(edit server, report(before, sf7), hour(1))) == "open #{open}"
  expect server.restart_sensor(7, hour(2))
  expect said(exchange(edit server, flagged(after), hour(2))) == "open #{open}"
  expect not server.restart_sensor(7, hour(2))
  expect server.collect_outcomes(hour(2) + 1s) == []
  expect said(exchange(edit server, flagged(after + 1), hour(3))) == "shut #{shut}"
  server.remove_sensor(7)
  expect server.collect_outcomes(hour(4))
    == [ended(open, :confirmed, 2), ended(shut, :cancelled, 1)]
}
