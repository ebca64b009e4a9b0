// Sensors that lose power, and a caller that restarts one whenever its counter goes back.

import coordinator { Coordinator, Downlink, Frame, Heard, Outcome, Reception }
import random
import ./helpers { at, drain, exchange, hour, network, report, said, sf7, via }

type Caller {
  server: Coordinator = network(),
  restarts: Int = 0,
  delivered: List<Text> = [],

  // The reply to the latest copy that was passed on.
  reply: Downlink? = none,
}

fn Caller.hear(edit self, frame: Frame, reception: Reception, now: Moment) -> ignorable Heard {
  @server.hear(frame, reception, now) catch :counter_went_back {
    expect @server.restart_sensor(frame.sensor, reception.ended_at)
    @restarts += 1
    @server.hear(frame, reception, now)
  }
}

fn Caller.serve(edit self, now: Moment) {
  for uplink in drain(edit @server, now) {
    if uplink.report is some(payload) { @delivered.push(payload.utf8_lossy()) }
    @reply = @server.reply(uplink, now)
  }
}

// Passes on one copy, as it ends unless `now` is given, and asks for the reply 200 ms later.
fn Caller.pass_on(
  edit self,
  frame: Frame,
  reception: Reception,
  now: Moment? = none,
) -> ignorable Heard {
  came_in = now else reception.ended_at
  @reply = none
  outcome = @hear(frame, reception, came_in)
  @serve(came_in + 200ms)
  outcome
}

// Gateway 0 hears each of these reports as it ends, at the hour of its counter.
fn Caller.pass_on_hourly(edit self, counters: [Int]) {
  for n in counters { @pass_on(report(n, payload: "old {n}"), via(0, hour(n))) }
}

// Noticing a restart.

test "a restarted sensor's report comes once, though its counter was missed before" {
  var caller = Caller {}
  caller.pass_on_hourly([1, 2, 3])
  frame = Frame { ..report(0, payload: "new 0"), wants_ack: true }
  expect caller.hear(frame, via(0, hour(4)), hour(4)) == :new_report and caller.restarts == 1
  expect caller.pass_on(frame, via(1, hour(4))) == :merged
  expect said(caller.reply) == "ack" and caller.reply?.window == :first

  expect caller.pass_on(frame, via(0, hour(4) + 5s)) == :repeat and said(caller.reply) == "ack"
  expect caller.delivered == ["old 1", "old 2", "old 3", "new 0"]
}

test "a sensor that restarts below the first counter that was heard gets its message" {
  var caller = Caller {}
  caller.pass_on(report(40, payload: "old 40"), via(0, hour(0)))
  open = caller.server.queue_message(7, "open", hour(24), hour(0) + 30m)
  caller.pass_on(report(0, payload: "new 0"), via(0, hour(1)))
  expect caller.restarts == 1 and said(caller.reply) == "open #{open}"
}

test "a missed counter is an overtaken report until it ends a second after the latest" {
  var caller = Caller {}
  caller.pass_on_hourly([3])
  _ = caller.server.queue_message(7, "open", hour(24), hour(3) + 1s)
  (frame, now) = (report(2, payload: "old 2"), hour(3) + 2s)
  expect caller.server.hear(frame, via(0, hour(3) + 1s), now) fails :counter_went_back
  expect caller.pass_on(frame, via(0, each(hour(2), hour(3) + 999ms)), now) == :new_report
  expect caller.restarts == 0 and caller.reply is none and caller.delivered == ["old 3", "old 2"]
}

test "a new sensor's restart is noticed in a backlog from before another sensor was removed" {
  var server = network()
  server.hear(report(0, sensor: 2), via(0, at(60_000)), at(60_000))
  expect server.remove_sensor(2) and server.remove_sensor(7) and server.add_sensor(7)
  server.hear(report(3), via(0, at(10_000)), at(61_000))
  expect server.hear(report(0), via(0, at(20_000)), at(61_000)) fails :counter_went_back
}

test "a restored sensor's restart isn't noticed until a second after any removed sensor spoke" {
  var server = network()
  server.remove_sensor(7)
  _ = exchange(edit server, report(0, sensor: 8), hour(1))
  expect server.remove_sensor(8) and server.add_sensor(7, last_counter: 3)
  expect server.hear(report(0), via(0, hour(1) + 999ms), hour(2)) == :duplicate
  expect server.hear(report(0), via(0, hour(1) + 1s), hour(2)) fails :counter_went_back
}

test "an old report with a higher counter doesn't make a further copy restart its sensor" {
  var caller = Caller {}
  caller.pass_on(report(0, payload: "old 0"), via(0, at(0)))
  caller.pass_on(report(1, payload: "new 1"), via(0, at(40_000)))
  if each(false, true) {
    expect caller.server.remove_sensor(7) and caller.server.add_sensor(7, last_counter: 1)
  }

  caller.pass_on(report(2, payload: "old 2"), via(1, at(20_000)), at(50_000))
  expect caller.pass_on(report(1, payload: "new 1"), via(1, at(40_000)), at(51_000)) == :duplicate
  expect caller.restarts == 0 and caller.delivered == ["old 0", "new 1", "old 2"]
}

test "a further copy of an overtaken report doesn't restart its sensor" {
  var caller = Caller {}
  caller.pass_on_hourly([3])
  caller.pass_on(report(0, payload: "new 0"), via(0, hour(3) + 900ms))
  expect caller.pass_on(report(0, payload: "new 0"), via(1, hour(3) + 1500ms)) == :duplicate
  expect caller.restarts == 0 and caller.delivered == ["old 3", "new 0"]
}

// What a restart keeps out.

// The sensor sent report 500 at 0 s, and then report 0 at 10 s. Both are still waiting.
fn restarted_from_500() -> Coordinator {
  var caller = Caller {}
  caller.hear(report(500), via(0, at(0)), at(0))
  expect caller.hear(report(0), via(0, at(10_000)), at(10_000)) == :new_report
  expect caller.restarts == 1
  caller.server
}

test "a slow copy from before a sensor restarted isn't delivered again, and doesn't lock it out" {
  var server = restarted_from_500()
  expect server.hear(report(500), via(1, at(each(-999, 0, 999))), at(20_000)) fails :too_old
  expect server.hear(report(1), via(0, at(60_000)), at(60_000)) == :new_report
  expect drain(edit server, at(61_000)).map(uplink => uplink.counter) == [500, 0, 1]
}

test "an old report that nobody had passed on doesn't lock a restarted sensor out" {
  var server = restarted_from_500()
  expect server.hear(report(501), via(1, at(8999)), at(10_100)) fails :too_old
  expect server.hear(report(0), via(1, at(9001)), at(10_100)) == :merged
}

test "restarting again for each copy that was rejected changes nothing" {
  var server = restarted_from_500()
  expect not server.restart_sensor(7, at(each(9001, 10_000, 10_999)))
  expect not server.restart_sensor(10, at(20_000))
  expect server.hear(report(0), via(1, at(10_000)), at(10_100)) == :merged
}

test "after a quick restart, an old report confirms nothing, and the new one comes once" {
  var caller = Caller {}
  for n in 0..4 { caller.pass_on(report(n, sf7, "old {n}"), via(0, hour(n))) }

  open = caller.server.queue_message(7, "open", hour(4) + 30m, hour(3) + 30m)
  shut = caller.server.queue_message(7, "shut", hour(24), hour(3) + 30m)
  caller.pass_on(report(4, sf7, "old 4"), via(0, hour(4)))
  expect said(caller.reply) == "open #{open}"

  first = report(0, sf7, "new 0")
  caller.pass_on(first, via(0, hour(5) + 1500ms))
  expect caller.restarts == 1 and said(caller.reply) == "shut #{shut}"
  expect caller.server.collect_outcomes(hour(5) + 2s)
    == [Outcome { number: open, sensor: 7, times_sent: 1, ending: :unconfirmed }]

  flagged = Frame { ..report(5, sf7, "old 5"), confirms: true }
  expect caller.server.hear(flagged, via(1, hour(5) + 600ms), hour(5) + 2s) fails :too_old
  expect caller.pass_on(first, via(1, hour(5) + 2100ms), hour(5) + 3500ms) == :duplicate
  caller.pass_on(report(1, sf7, "new 1"), via(0, hour(6)))
  expect said(caller.reply) == "shut #{shut}" and caller.server.collect_outcomes(hour(7)) == []
  expect caller.delivered[5..] == ["new 0", "new 1"]
}

// Reports 0 to 3 were heard, and then a new report 0 got the sensor restarted.
fn restarted_at(ended_at: Moment) -> Caller {
  var caller = Caller {}
  caller.pass_on_hourly([0, 1, 2, 3])
  caller.pass_on(report(0, payload: "new 0"), via(0, ended_at))
  expect caller.restarts == 1
  caller
}

test "another report is too old for a second after the one that showed a restart, and not for two" {
  ended_at = each(hour(4), hour(3) + 1s, hour(3) + 1500ms)
  var caller = restarted_at(ended_at)
  (frame, now) = (report(1, payload: "new 1"), ended_at + 2s)
  too_soon = via(0, ended_at + each(0s, 999ms, 1s - 1us))
  expect caller.server.hear(frame, too_soon, now) fails :too_old
  expect caller.pass_on(frame, via(0, now)) == :new_report
  expect caller.delivered[4..] == ["new 0", "new 1"]
}

test "another report is taken after just a second, unless the restart was quick" {
  frame = report(1, payload: "new 1")
  var slow = restarted_at(hour(4)), quick = restarted_at(hour(3) + 1s)
  expect slow.pass_on(frame, via(0, hour(4) + 1s)) == :new_report
  expect slow.delivered[4..] == ["new 0", "new 1"]
  expect quick.pass_on(frame, via(0, hour(3) + 1s + 2s - 1us)) fails :too_old
}

test "a slow copy of the report that showed a restart is a duplicate until it's 64 behind" {
  var caller = restarted_at(hour(4))
  newest = each(63, 64)
  caller.pass_on(report(newest, payload: "new {newest}"), via(0, hour(5)))
  (first, slow) = (report(0, payload: "new 0"), via(1, hour(4)))
  if newest == 63 {
    expect caller.pass_on(first, slow, hour(6)) == :duplicate
  } else {
    expect caller.pass_on(first, slow, hour(6)) fails :too_old
  }
}

test "just around a restart, a counter that's been used again is too old, unless it's the first" {
  var caller = restarted_at(hour(4))
  expect caller.pass_on(report(0, payload: "new 0"), via(0, hour(4) + 1s)) == :repeat
  caller.pass_on(report(1, payload: "new 1"), via(0, hour(5)))
  slow = via(1, hour(4) + each(-999ms, 999ms))
  expect caller.server.hear(report(0, payload: "new 0"), slow, hour(6)) == :duplicate
  expect caller.server.hear(report(1, payload: "old 1"), slow, hour(6)) fails :too_old
}

test "if a sensor is restarted too early, its old reports are kept out from its first new one" {
  var caller = Caller {}
  caller.pass_on_hourly([3])
  shut = caller.server.queue_message(7, "shut", hour(24), hour(3) + 30m)
  expect caller.server.restart_sensor(7, hour(3) + 30m)
  caller.pass_on(report(0, payload: "new 0"), via(0, hour(5)))
  expect said(caller.reply) == "shut #{shut}"

  flagged = Frame { ..report(4, payload: "old 4"), confirms: true }
  expect caller.server.hear(flagged, via(1, hour(4)), hour(6)) fails :too_old
  expect caller.server.collect_outcomes(hour(6)) == []
}

// The limits that README.md gives.

test "a restart that's only in a backlog goes unnoticed, and its reports pass for duplicates" {
  var caller = Caller {}
  caller.pass_on_hourly([0, 1])
  caller.pass_on(report(2, payload: "new 2"), via(0, hour(4)))
  expect caller.pass_on(report(0, payload: "new 0"), via(1, hour(2)), hour(5)) == :duplicate
  expect caller.restarts == 0
}

test "a report that was delivered before its restart was noticed comes again by a repeat" {
  var caller = Caller {}
  caller.pass_on_hourly([3])
  for after in [900ms, 5s] {
    caller.pass_on(report(0, payload: "new 0"), via(0, hour(3) + after))
  }

  expect caller.restarts == 1 and caller.delivered == ["old 3", "new 0", "new 0"]
}

test "while a restart is unnoticed, an old report can confirm a message" {
  var caller = Caller {}
  caller.pass_on_hourly([0])
  _ = caller.server.queue_message(7, "shut", hour(24), hour(3))
  caller.pass_on(report(1, payload: "new 1"), via(0, hour(4)))
  caller.pass_on(Frame { ..report(2, payload: "old 2"), confirms: true }, via(1, hour(2)), hour(5))
  expect caller.server.collect_outcomes(hour(6)).map(outcome => outcome.ending) == [:confirmed]
}

test "removing a sensor forgets its restart, so an old report can come again" {
  var caller = Caller {}
  caller.pass_on_hourly([0, 1, 2, 3, 4, 5])
  caller.pass_on(report(0, payload: "new 0"), via(0, hour(6)))
  (frame, slow) = (report(5, payload: "old 5"), via(1, hour(5)))
  expect caller.restarts == 1
  expect caller.pass_on(frame, slow, hour(7)) fails :too_old

  expect caller.server.remove_sensor(7) and caller.server.add_sensor(7, last_counter: 0)
  expect caller.pass_on(frame, slow, hour(7)) == :new_report
  expect caller.delivered[5..] == ["old 5", "new 0", "old 5"]
}

test "once the clocks are set back to before its restart, a sensor is shut out until restored" {
  var caller = restarted_at(hour(28))
  frame = report(1, payload: "new 1")
  expect caller.pass_on(frame, via(0, hour(5))) fails :too_old
  expect not caller.server.restart_sensor(7, hour(5))

  expect caller.server.remove_sensor(7) and caller.server.add_sensor(7, last_counter: 0)
  expect caller.pass_on(frame, via(0, hour(5))) == :new_report
  expect caller.delivered[4..] == ["new 0", "new 1"]
}

// Random brownouts.

// `transmission` counts them all, across restarts, and the payload's one byte counts the reports.
data Copy { now: Moment, transmission: Int, payload: [u8; 1], counter: u32, reception: Reception }

fn Copy.frame(self) -> Frame { report(@counter, payload: @payload) }

// A `steady` link passes on a copy of each report before the next is sent. On a `lossy` one, any
// copy may be lost or slow, and the sensor repeats itself and may speak again at once.
table Link | transmissions: Int | min_gap_ms: Int | max_gap_ms: Int | repeats: F64 | restarts: F64 {
  steady   | 40                 | 2100            | 9000            | 0.0          | 0.2
  lossy    | 60                 | 100             | 5000            | 0.2          | 0.25
}

// For each copy of one transmission, the longest that it may take to come in.
fn Link.delays_ms(self, edit rng: random.Rng) -> List<Int> {
  match self {
    :steady => [300, 300, 60_000, 60_000]
    :lossy => List.filled_by(rng.below(5), _ => if rng.chance(0.5) { 300 } else { 30_000 })
  }
}

// The copies from a sensor that often loses power, through gateways whose clocks are 999 ms apart.
fn brownouts(link: Link, seed: u32) -> List<Copy> {
  var copies = List<Copy>(), rng = random.new(seed)
  var ended_at = at(0), number: u8 = 0, counter: u32 = 0
  for transmission in 0..link.transmissions {
    ended_at += rng.between(link.min_gap_ms, link.max_gap_ms) * 1ms
    for longest in link.delays_ms(edit rng) {
      gateway = rng.below(3)
      reception = via(gateway, ended_at + [-500ms, 0ms, 499ms][gateway])
      now = ended_at + rng.below(longest) * 1ms
      copies.push(Copy { now, transmission, payload: [number], counter, reception })
    }

    if rng.chance(link.repeats) { continue }
    number += 1
    counter = if rng.chance(link.restarts) { 0 } else { counter + 1 }
  }

  copies.sorted_by(item => item.now)
}

test "each report is delivered once, however its copies and its sensor's restarts fall" (
  seed: u32,
) {
  var caller = Caller {}
  for item in brownouts(:steady, seed) {
    caller.hear(item.frame(), item.reception, item.now) catch e {
      expect e == :too_old
      continue
    }
  }

  delivered = drain(edit caller.server, hour(1)).flat_map(uplink => uplink.report else [])
  expect delivered == List.filled_by(40, number => u8(number))
}

test "whatever is lost or slow, a transmission is taken once, and none from before a restart" (
  seed: u32,
) {
  var caller = Caller {}, taken = Set<Int>()
  var showed_restart: Copy? = none, highest = -1, reports = 0
  for item in brownouts(:lossy, seed) {
    restarts = caller.restarts
    outcome: Heard? = caller.hear(item.frame(), item.reception, item.now) catch e {
      expect e is :too_old | :conflicting_copy
      none
    }

    is_new = outcome == :new_report
    if taken.has(item.transmission) { expect not is_new and caller.restarts == restarts }
    if showed_restart is some(first) and item.transmission < first.transmission {
      expect not is_new
    }

    // Only a restart keeps a higher counter out.
    may_be_old =
      showed_restart is some(first) and item.reception.ended_at - first.reception.ended_at < 2s
    if item.counter > highest and not may_be_old { expect is_new }

    if caller.restarts > restarts {
      expect is_new
      showed_restart = item
      highest = -1
    }

    if outcome is some(:new_report | :repeat) { taken.add(item.transmission) }
    if is_new {
      highest = max(highest, item.counter)
      reports += 1
    }
  }

  expect drain(edit caller.server, hour(1)).count(uplink => uplink.report is not none) == reports
}
