// Times the package alone. A hundred thousand sensors report in a shuffled order, three gateways
// hear each report, and one report in thirty asks for an acknowledgment.

import coordinator { Coordinator, Decibels, Frame, Reception, Tuning }
import random

const sensors = 100_000
const gateways = 400
const rounds = 100
const payload: [u8] = [23, 41, 7, 0, 98, 3]

data Probe { address: u32, first_gateway: u16, strength: i16, tuning: Tuning = Tuning {} }

fn main() {
  var server = Coordinator(), probes = List<Probe>(), rng = random.new(1)
  for _ in 0..gateways { _ = server.add_gateway() }
  while probes.size < sensors {
    address = u32.wrap(rng.next())
    if not server.add_sensor(address) { continue }
    first_gateway = u16(rng.below(gateways - 2))
    probes.push(Probe { address, first_gateway, strength: i16(rng.between(-120, 120)) })
  }

  var now = Moment.epoch(), spent = 0s, downlinks = 0
  for round in 0..rounds {
    rng.shuffle(edit probes)
    began = Clock.monotonic()
    for index, edit probe in probes {
      now += 36ms
      downlinks += Int(exchange(edit server, edit probe, u32(round), index % 30 == 0, now))
    }

    spent += Clock.monotonic() - began
  }

  reports = sensors * rounds
  Console.print("{reports} reports and {downlinks} replies in {spent}")
  Console.print(
    "{1000 * spent.micros() / reports} ns a report, with its three copies and its reply"
  )
}

// Returns whether a reply was sent.
fn exchange(
  edit server: Coordinator,
  edit probe: Probe,
  counter: u32,
  wants_ack: Bool,
  ended_at: Moment,
) -> Bool {
  frame = Frame { sensor: probe.address, counter, payload, tuning: probe.tuning, wants_ack }
  for n in 0..3 {
    fade = 10 * ((probe.address + n) % 3)
    snr = Decibels.units(Int(probe.strength) - 20 * Int(probe.tuning.softness) - fade)
    server.hear(frame, Reception { gateway: probe.first_gateway + n, ended_at, snr }, ended_at)
  }

  now = ended_at + server.settings.merge_time
  uplink = server.next_uplink(now) else panic("the uplink is due")
  reply = server.reply(uplink, now) catch _ { return false }
  downlink = reply else return false
  probe.tuning = downlink.contents.tuning else probe.tuning
  true
}
