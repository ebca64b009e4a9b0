// Sensors that lose power, and a caller that restarts one whenever its counter goes back.

import coordinator { Coordinator, Downlink, Frame, Heard, Outcome, Reception }
import random
import ./helpers { at, drain, hour, network, report, said, sf7, via }

type Caller {
  server: Coordinator = network(),
  restarts: Int = 0,
  delivered: List<Text> = [],

  // The reply to the latest copy that was passed on.
  reply: Downlink? = none,
}

fn Caller.hear(edit self, frame: Frame, reception: Reception, now: Moment) -> Heard {
  @server.hear(frame, reception, now) catch :counter_went_back {
    expect @server.restart_sensor(frame.sensor, reception.ended_at)
    @restarts += 1
    @server.hear(frame, reception, now)
  }
}

fn Caller.serve(edit self, now: Moment) {
  for uplink in drain(edit @server, now) {
    if uplink.report is some(payload) { @delivered.push(payload.utf8_lossy()) }
    @reply = @server.reply(uplink, now)
  }
}

// Passes on one copy, as it ends unless `now` is given, and asks for the reply 200 ms later.
fn Caller.pass_on(
  edit self,
  frame: Frame,
  reception: Reception,
  now: Moment? = none,
) -> ignorable Heard {
  came_in = now else reception.ended_at
  @reply = none
  outcome = @hear(frame, reception, came_in)
  @serve(came_in + 200ms)
  outcome
}

// Gateway 0 hears each of these reports as it ends, at the hour of its counter.
fn Caller.pass_on_hourly(edit self, counters: [Int]) {
  for n in counters { @pass_on(report(n, payload: "old {n}"), via(0, hour(n))) }
}

test "a restarted sensor's report comes once, though its counter was missed before" {
  var caller = Caller {}
  caller.pass_on_hourly([1, 2, 3])
  frame = Frame { ..report(0, payload: "new 0"), wants_ack: true }
  expect caller.hear(frame, via(0, hour(4)), hour(4)) == :new_report and caller.restarts == 1
  expect caller.pass_on(frame, via(1, hour(4))) == :merged
  expect said(caller.reply) == "ack" and caller.reply?.window == :first

  expect caller.pass_on(frame, via(0, hour(4) + 5s)) == :repeat and said(caller.reply) == "ack"
  expect caller.delivered == ["old 1", "old 2", "old 3", "new 0"]
}

test "a sensor that restarts below the first counter that was heard gets its message" {
  var caller = Caller {}
  caller.pass_on(report(40, payload: "old 40"), via(0, hour(0)))
  open = caller.server.queue_message(7, "open", hour(24), hour(0) + 30m)
  caller.pass_on(report(0, payload: "new 0"), via(0, hour(1)))
  expect caller.restarts == 1 and said(caller.reply) == "open #{open}"
}

test "a missed counter is an overtaken report until it ends a second after the latest" {
  var caller = Caller {}
  caller.pass_on_hourly([3])
  _ = caller.server.queue_message(7, "open", hour(24), hour(3) + 1s)
  (frame, now) = (report(2, payload: "old 2"), hour(3) + 2s)
  expect caller.server.hear(frame, via(0, hour(3) + 1s), now) fails :counter_went_back
  expect caller.pass_on(frame, via(0, each(hour(2), hour(3) + 999ms)), now) == :new_report
  expect caller.restarts == 0 and caller.reply is none and caller.delivered == ["old 3", "old 2"]
}

test "after a quick restart, an old report confirms nothing, and the new one comes once" {
  var caller = Caller {}
  for n in 0..4 { caller.pass_on(report(n, sf7, "old {n}"), via(0, hour(n))) }

  open = caller.server.queue_message(7, "open", hour(4) + 30m, hour(3) + 30m)
  shut = caller.server.queue_message(7, "shut", hour(24), hour(3) + 30m)
  caller.pass_on(report(4, sf7, "old 4"), via(0, hour(4)))
  expect said(caller.reply) == "open #{open}"

  first = report(0, sf7, "new 0")
  caller.pass_on(first, via(0, hour(5) + 1500ms))
  expect caller.restarts == 1 and said(caller.reply) == "shut #{shut}"
  expect caller.server.collect_outcomes(hour(5) + 2s)
    == [Outcome { number: open, sensor: 7, times_sent: 1, ending: :unconfirmed }]

  flagged = Frame { ..report(5, sf7, "old 5"), confirms: true }
  expect caller.server.hear(flagged, via(1, hour(5) + 600ms), hour(5) + 2s) fails :too_old
  expect caller.pass_on(first, via(1, hour(5) + 2100ms), hour(5) + 3500ms) == :duplicate
  caller.pass_on(report(1, sf7, "new 1"), via(0, hour(6)))
  expect said(caller.reply) == "shut #{shut}" and caller.server.collect_outcomes(hour(7)) == []
  expect caller.delivered[5..] == ["new 0", "new 1"]
}

// Reports 0 to 3 were heard, and then a new report 0 got the sensor restarted.
fn restarted_at(ended_at: Moment) -> Caller {
  var caller = Caller {}
  caller.pass_on_hourly([0, 1, 2, 3])
  caller.pass_on(report(0, payload: "new 0"), via(0, ended_at))
  expect caller.restarts == 1
  caller
}

test "another report is too old for a second after the one that showed a restart, and not for two" {
  ended_at = each(hour(4), hour(3) + 1s, hour(3) + 1500ms)
  var caller = restarted_at(ended_at)
  (frame, now) = (report(1, payload: "new 1"), ended_at + 2s)
  too_soon = via(0, ended_at + each(0s, 999ms, 1s - 1us))
  expect caller.server.hear(frame, too_soon, now) fails :too_old
  expect caller.pass_on(frame, via(0, now)) == :new_report
  expect caller.delivered[4..] == ["new 0", "new 1"]
}

test "just around a restart, a counter that's been used again is too old, unless it's the first" {
  var caller = restarted_at(hour(4))
  expect caller.pass_on(report(0, payload: "new 0"), via(0, hour(4) + 1s)) == :repeat
  caller.pass_on(report(1, payload: "new 1"), via(0, hour(5)))
  slow = via(1, hour(4) + each(-999ms, 999ms))
  expect caller.server.hear(report(0, payload: "new 0"), slow, hour(6)) == :duplicate
  expect caller.server.hear(report(1, payload: "old 1"), slow, hour(6)) fails :too_old
}

test "if a sensor is restarted too early, its old reports are kept out from its first new one" {
  var caller = Caller {}
  caller.pass_on_hourly([3])
  shut = caller.server.queue_message(7, "shut", hour(24), hour(3) + 30m)
  expect caller.server.restart_sensor(7, hour(3) + 30m)
  caller.pass_on(report(0, payload: "new 0"), via(0, hour(5)))
  expect said(caller.reply) == "shut #{shut}"

  flagged = Frame { ..report(4, payload: "old 4"), confirms: true }
  expect caller.server.hear(flagged, via(1, hour(4)), hour(6)) fails :too_old
  expect caller.server.collect_outcomes(hour(6)) == []
}

test "an old report with a higher counter doesn't make a further copy restart its sensor" {
  var caller = Caller {}
  caller.pass_on(report(0, payload: "old 0"), via(0, at(0)))
  caller.pass_on(report(1, payload: "new 1"), via(0, at(40_000)))
  if each(false, true) {
    expect caller.server.remove_sensor(7) and caller.server.add_sensor(7, last_counter: 1)
  }

  caller.pass_on(report(2, payload: "old 2"), via(1, at(20_000)), at(50_000))
  expect caller.pass_on(report(1, payload: "new 1"), via(1, at(40_000)), at(51_000)) == :duplicate
  expect caller.restarts == 0 and caller.delivered == ["old 0", "new 1", "old 2"]
}

test "a further copy of an overtaken report doesn't restart its sensor" {
  var caller = Caller {}
  caller.pass_on_hourly([3])
  caller.pass_on(report(0, payload: "new 0"), via(0, hour(3) + 900ms))
  expect caller.pass_on(report(0, payload: "new 0"), via(1, hour(3) + 1500ms)) == :duplicate
  expect caller.restarts == 0 and caller.delivered == ["old 3", "new 0"]
}

// The next three are the limits that README.md gives.

test "a restart that's only in a backlog goes unnoticed, and its reports pass for duplicates" {
  var caller = Caller {}
  caller.pass_on_hourly([0, 1])
  caller.pass_on(report(2, payload: "new 2"), via(0, hour(4)))
  expect caller.pass_on(report(0, payload: "new 0"), via(1, hour(2)), hour(5)) == :duplicate
  expect caller.restarts == 0
}

test "a report that was delivered before its restart was noticed comes again by a repeat" {
  var caller = Caller {}
  caller.pass_on_hourly([3])
  for after in [900ms, 5s] {
    caller.pass_on(report(0, payload: "new 0"), via(0, hour(3) + after))
  }

  expect caller.restarts == 1 and caller.delivered == ["old 3", "new 0", "new 0"]
}

test "while a restart is unnoticed, an old report can confirm a message" {
  var caller = Caller {}
  caller.pass_on_hourly([0])
  _ = caller.server.queue_message(7, "shut", hour(24), hour(3))
  caller.pass_on(report(1, payload: "new 1"), via(0, hour(4)))
  caller.pass_on(Frame { ..report(2, payload: "old 2"), confirms: true }, via(1, hour(2)), hour(5))
  expect caller.server.collect_outcomes(hour(6)).map(outcome => outcome.ending) == [:confirmed]
}

// `transmission` and `report` count them all, across restarts.
data Copy { now_ms: Int, transmission: Int, report: u8, counter: u32, reception: Reception }

// Sixty transmissions from a sensor that often loses power or repeats itself, and may speak again
// at once. The gateways' clocks are 999 ms apart, and any copy may be lost or take half a minute.
fn lossy_brownouts(edit rng: random.Rng) -> List<Copy> {
  var copies = List<Copy>(), ended_ms = 0, number: u8 = 0, counter: u32 = 0
  for transmission in 0..60 {
    ended_ms += rng.between(100, 5000)
    for _ in 0..rng.below(5) {
      gateway = rng.below(3)
      reception = via(gateway, at(ended_ms + [-500, 0, 499][gateway]))
      now_ms = ended_ms + rng.below(if rng.chance(0.5) { 300 } else { 30_000 })
      copies.push(Copy { now_ms, transmission, report: number, counter, reception })
    }

    if rng.chance(0.2) { continue }
    number += 1
    counter = if rng.chance(0.25) { 0 } else { counter + 1 }
  }

  copies.sorted_by(item => item.now_ms)
}

test "whatever is lost or slow, a transmission is taken once, and none from before a restart" (
  seed: u32,
) {
  var caller = Caller {}, rng = random.new(seed), taken = Set<Int>()
  var showed_restart: Copy? = none, highest = -1, reports = 0
  for item in lossy_brownouts(edit rng) {
    restarts = caller.restarts
    frame = report(item.counter, payload: [item.report])
    outcome: Heard? = caller.hear(frame, item.reception, at(item.now_ms)) catch e {
      expect e is :too_old | :conflicting_copy
      none
    }

    is_new = outcome == :new_report
    if taken.has(item.transmission) { expect not is_new and caller.restarts == restarts }
    if showed_restart is some(first) and item.transmission < first.transmission {
      expect not is_new
    }

    // Only a restart keeps a higher counter out.
    may_be_old =
      showed_restart is some(first) and item.reception.ended_at - first.reception.ended_at < 2s
    if item.counter > highest and not may_be_old { expect is_new }

    if caller.restarts > restarts {
      expect is_new
      showed_restart = item
      highest = -1
    }

    if outcome is some(:new_report | :repeat) { taken.add(item.transmission) }
    if is_new {
      highest = max(highest, item.counter)
      reports += 1
    }
  }

  expect drain(edit caller.server, hour(1)).count(uplink => uplink.report is not none) == reports
}
