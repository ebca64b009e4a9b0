// Times queued messages at their limits: a hundred thousand sensors, each with eight of 222 bytes.

import coordinator { Coordinator, Ending, Frame, Reception, Tuning }
import random

const sensors = 100_000
const gateways = 4000

fn main() {
  var server = Coordinator(), rng = random.new(1), now = Moment.epoch(), counts = [0; 4]
  for _ in 0..gateways { _ = server.add_gateway() }
  for address in 0..sensors { server.add_sensor(u32(address)) }

  message = rng.bytes(222)
  timed("queueing", 8 * sensors, () => {
    for n in 0..8 * sensors {
      deadline = now + 3h + rng.below(86_400_000) * 1ms
      _ = server.queue_message(u32(n % sensors), message, deadline, now)
    }
  })

  // Each sensor gets its first message, and then confirms it and gets its second.
  timed("a report, its reply, collecting and asking what's due", 2 * sensors, () => {
    for n in 0..2 * sensors {
      now += 36ms
      frame = Frame {
        sensor: u32(n % sensors),
        counter: u32(n / sensors),
        payload: [],
        tuning: Tuning { rate: :sf7 },
        confirms: true,
      }

      server.hear(frame, Reception { gateway: n % gateways, ended_at: now, snr: 5.0 }, now)
      uplink = server.next_uplink(now + 200ms) else panic("the uplink is due")
      _ = server.reply(uplink, now + 200ms)
      collect(edit server, now + 200ms, edit counts)
      if server.next_outcome_due() is none { panic("messages are waiting") }
    }
  })

  timed("cancelling", sensors, () => {
    for n in 0..sensors { server.cancel_message(4 * sensors + n, now) }
    collect(edit server, now, edit counts)
  })

  timed("sleeping until an outcome and collecting it", 6 * sensors, () => {
    while server.next_outcome_due() is some(due) { collect(edit server, due, edit counts) }
  })

  Console.print(Ending.all.map(ending => "{counts[Int(ending)]} {ending}").join(", "))
}

fn collect(edit server: Coordinator, now: Moment, edit counts: [Int; 4]) {
  for outcome in server.collect_outcomes(now) { counts[Int(outcome.ending)] += 1 }
}

fn timed<E>(what: Str, calls: Int, work: fn() fails E) fails E {
  began = Clock.monotonic()
  work()
  Console.print("{what}: {1000 * (Clock.monotonic() - began).micros() / calls} ns each")
}
