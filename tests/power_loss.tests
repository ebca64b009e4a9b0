// Sensors that lose power, and a caller that restarts one whenever its counter goes back.

import coordinator { Coordinator, Downlink, Frame, Heard, Reception }
import ./helpers { drain, hour, network, said }

type Caller {
  server: Coordinator = network(),
  restarts: Int = 0,
  delivered: List<Text> = [],

  // The reply to the latest copy that was passed on.
  reply: Downlink? = none,
}

fn report(counter: u32, payload: Str) -> Frame {
  Frame { sensor: 7, counter, payload: payload.bytes }
}

fn heard(gateway: Int, ended_at: Moment) -> Reception { Reception { gateway, ended_at, snr: 0.0 } }

fn Caller.hear(edit self, frame: Frame, reception: Reception, now: Moment) -> Heard {
  @server.hear(frame, reception, now) catch :counter_went_back {
    expect @server.restart_sensor(frame.sensor, reception.ended_at)
    @restarts += 1
    @server.hear(frame, reception, now)
  }
}

fn Caller.serve(edit self, now: Moment) {
  for uplink in drain(edit @server, now) {
    if uplink.report is some(payload) { @delivered.push(payload.utf8_lossy()) }
    @reply = @server.reply(uplink, now)
  }
}

// Passes on one copy, as it ends unless `now` is given, and asks for the reply 200 ms later.
fn Caller.pass_on(
  edit self,
  frame: Frame,
  reception: Reception,
  now: Moment? = none,
) -> ignorable Heard {
  came_in = now else reception.ended_at
  @reply = none
  outcome = @hear(frame, reception, came_in)
  @serve(came_in + 200ms)
  outcome
}

// Gateway 0 hears each of these reports as it ends, at the hour of its counter.
fn Caller.pass_on_hourly(edit self, counters: [u32]) {
  for n in counters { @pass_on(report(n, "old {n}"), heard(0, hour(n))) }
}

test "a restarted sensor's report comes once, though its counter was missed before" {
  var caller = Caller {}
  caller.pass_on_hourly([1, 2, 3])
  frame = Frame { ..report(0, "new 0"), wants_ack: true }
  expect caller.hear(frame, heard(0, hour(4)), hour(4)) == :new_report and caller.restarts == 1
  expect caller.pass_on(frame, heard(1, hour(4))) == :merged
  expect said(caller.reply) == "ack" and caller.reply?.window == :first

  expect caller.pass_on(frame, heard(0, hour(4) + 5s)) == :repeat and said(caller.reply) == "ack"
  expect caller.delivered == ["old 1", "old 2", "old 3", "new 0"]
}

test "a sensor that restarts below the first counter that was heard gets its message" {
  var caller = Caller {}
  caller.pass_on(report(40, "old 40"), heard(0, hour(0)))
  open = caller.server.queue_message(7, "open", hour(24), hour(0) + 30m)
  caller.pass_on(report(0, "new 0"), heard(0, hour(1)))
  expect caller.restarts == 1 and said(caller.reply) == "open #{open}"
}

test "a missed counter is an overtaken report until it ends a second after the latest" {
  var caller = Caller {}
  caller.pass_on_hourly([3])
  _ = caller.server.queue_message(7, "open", hour(24), hour(3) + 1s)
  (frame, now) = (report(2, "old 2"), hour(3) + 2s)
  expect caller.server.hear(frame, heard(0, hour(3) + 1s), now) fails :counter_went_back
  expect caller.pass_on(frame, heard(0, each(hour(2), hour(3) + 999ms)), now) == :new_report
  expect caller.restarts == 0 and caller.reply is none and caller.delivered == ["old 3", "old 2"]
}
