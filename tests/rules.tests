// Drives a small, crowded network with generated traffic, and has the audit watch every rule.

import coordinator { Allowance, Decibels, Frame, Rate, Reception, Settings, Softness, Tuning }
import random
import ../simulation/audit { Audit }
import ./helpers { at, drain, network }

data Copy { arrives: Moment, sensor: u32, counter: u32, tuning: Tuning, reception: Reception }

// Ten sensors speak every few seconds, at any tuning, and often repeat themselves. Some copies are
// lost, some come twice, and some come after the sensor's next report.
fn traffic(edit rng: random.Rng) -> List<Copy> {
  var copies = List<Copy>()
  for sensor in 0..10 {
    var ended_at = at(0), counter: u32 = 0
    strength = rng.between(-150, 150)
    for _ in 0..40 {
      ended_at += rng.between(2100, 9000) * 1ms
      if rng.chance(0.8) { counter += 1 }
      tuning = Tuning { rate: Rate.all[rng.below(6)], softness: Softness(rng.below(3)) }
      for _ in 0..rng.below(5) {
        snr = Decibels.units(strength + rng.between(-40, 40))
        delay = rng.below(if rng.chance(0.8) { 250 } else { 20_000 }) * 1ms
        reception = Reception { gateway: rng.below(3), ended_at, snr }
        copies.push(Copy {
          arrives: ended_at + delay,
          sensor: u32(sensor),
          counter,
          tuning,
          reception,
        })
      }
    }
  }

  copies.sorted_by(item => item.arrives)
}

test "no rule is broken in a crowd" (seed: u32) {
  var rng = random.new(seed)
  settings = Settings { window_length: rng.between(1, 300) * 1ms }
  allowance = Allowance { airtime: rng.between(500, 15_000) * 1ms, period: 30s }
  var server = network(settings, allowance), audit = Audit(settings, allowance, 10, 3)
  for item in traffic(edit rng) {
    Copy { arrives: now, sensor, counter, tuning, reception } = item
    frame = Frame { sensor, counter, payload: [], tuning, wants_ack: counter % 2 == 0 }
    server.hear(frame, reception, now)
    audit.note_copy(frame, reception)
    for uplink in drain(edit server, now) {
      audit.note_uplink(uplink)

      // The application sometimes tries to answer twice.
      for _ in 0..rng.between(1, 2) {
        message = rng.bytes(if rng.chance(0.7) { 0 } else { rng.below(120) })
        reply = server.reply(uplink, now, message) catch _ { continue }
        if reply is some(downlink) { audit.note_downlink(downlink, now) }
      }
    }
  }

  for uplink in drain(edit server, at(1_000_000)) { audit.note_uplink(uplink) }
  expect audit.finish() > 0s
}
