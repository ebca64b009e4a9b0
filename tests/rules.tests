// Drives a small, crowded network with generated traffic, and has the audit watch every rule.

import coordinator {
  Allowance, Coordinator, Decibels, Frame, Rate, Reception, Settings, Softness, Tuning,
}
import random
import ../simulation/audit { Audit, Station }
import ./helpers { at, drain }

data Copy { arrives: Moment, sensor: u32, counter: u32, tuning: Tuning, reception: Reception }

fn any_settings(edit rng: random.Rng) -> Settings {
  window_length = rng.between(1, 300) * 1ms
  if rng.chance(0.3) { return Settings { window_length } }
  Settings {
    merge_time: rng.below(600) * 1ms,
    lead_time: rng.below(600) * 1ms,
    window_length,
    margin: Decibels.units(rng.below(120)),
    max_silence: rng.between(15, 60) * 1s,
  }
}

// Three gateways, each with its own allowance. Their clocks may be as far apart as NOTES.md allows.
fn any_stations(edit rng: random.Rng) -> List<Station> {
  spread = if rng.chance(0.2) { 0 } else { 999 }
  slowest = -rng.between(0, spread)
  var stations = List<Station>()
  for ahead in [0, spread, rng.between(0, spread)] {
    airtime = rng.between(500, 15_000) * 1ms
    allowance = Allowance { airtime, period: rng.between(10, 60) * 1s }
    stations.push(Station { allowance, clock_error: (slowest + ahead) * 1ms })
  }

  rng.shuffle(edit stations)
  stations
}

// Ten sensors speak every few seconds, at any tuning, and often repeat themselves. Some copies are
// lost, some come twice, and some come after the sensor's next report.
fn traffic(edit rng: random.Rng, stations: [Station]) -> List<Copy> {
  var copies = List<Copy>()
  for sensor in 0..10 {
    var ended_at = at(0), counter: u32 = 0
    strength = rng.between(-150, 150)
    for _ in 0..40 {
      ended_at += rng.between(2100, 9000) * 1ms
      if rng.chance(0.8) { counter += 1 }
      tuning = Tuning { rate: Rate.all[rng.below(6)], softness: Softness(rng.below(3)) }
      for _ in 0..rng.below(5) {
        snr = Decibels.units(strength + rng.between(-40, 40))
        delay = rng.below(if rng.chance(0.8) { 250 } else { 20_000 }) * 1ms
        gateway = rng.below(3)
        reception = Reception { gateway, ended_at: ended_at + stations[gateway].clock_error, snr }
        copies.push(Copy {
          arrives: ended_at + delay,
          sensor: u32(sensor),
          counter,
          tuning,
          reception,
        })
      }
    }
  }

  copies.sorted_by(item => item.arrives)
}

test "no rule is broken in a crowd" (seed: u32) {
  var rng = random.new(seed)
  (settings, stations) = (any_settings(edit rng), any_stations(edit rng))
  var server = Coordinator(settings), audit = Audit(settings, stations, 10)
  for station in stations { _ = server.add_gateway(station.allowance) }
  for sensor in 0..10 { server.add_sensor(u32(sensor)) }
  for item in traffic(edit rng, stations) {
    Copy { arrives: now, sensor, counter, tuning, reception } = item
    frame = Frame { sensor, counter, payload: [], tuning, wants_ack: counter % 2 == 0 }
    server.hear(frame, reception, now)
    audit.note_copy(frame, reception)
    for uplink in drain(edit server, now) {
      audit.note_uplink(uplink)

      // The application sometimes tries to answer twice.
      for _ in 0..rng.between(1, 2) {
        message = rng.bytes(if rng.chance(0.7) { 0 } else { rng.below(120) })
        reply = server.reply(uplink, now, message) catch _ { continue }
        if reply is some(downlink) { audit.note_downlink(downlink, now) }
      }
    }
  }

  for uplink in drain(edit server, at(1_000_000)) { audit.note_uplink(uplink) }
  expect audit.finish() > 0s
}
