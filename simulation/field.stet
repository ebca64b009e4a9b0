// Simulated farmland. Gateways stand in a grid with sensors scattered among them, and each sensor
// reports about once an hour. Signals fade, gateways are deaf while they transmit, some copies are
// slow and some replies are lost. Collisions between sensors aren't simulated.

import coordinator { Coordinator, Decibels, Downlink, Frame, Reception, Settings, Tuning }
import random
import ./audit { Audit, Station }

pub data Plan { sensors: Size, gateways_per_side: Int, hours: Int, seed: Int = 1 }
  where gateways_per_side >= 2

pub data Tally {
  transmissions: Int = 0,
  copies: Int = 0,
  missed_while_deaf: Int = 0,
  reports_made: Int = 0,
  reports_delivered: Int = 0,
  first_window: Int = 0,
  second_window: Int = 0,
  refused: Int = 0,

  // The most that any gateway transmitted in any hour.
  busiest_hour: Duration = 0s,

  // How many sensors ended at each rate, from the slowest.
  rates: [Int; 6] = [0; 6],
}

const spacing_km = 5.0
const payload: [u8] = [23, 41, 7, 0, 98, 3]
const frame_size = 13 + payload.size
const max_tries = 3

type Link { gateway: Int, mean_snr: F64 }

// A sensor in the ground. `tries` counts the transmissions of its current report.
type Probe {
  links: [Link; 4],
  tuning: Tuning = Tuning {},
  counter: u32 = 0,
  tries: Int = 0,
  needs_ack: Bool = false,
}

type Copy { sensor: u32, counter: u32, tuning: Tuning, wants_ack: Bool, reception: Reception }
type Action = finish_transmission(u32) | pass_on(Copy) | stop_listening(u32)
type Event { at: Moment, action: Action }

type Field {
  server: Coordinator,
  audit: Audit,
  probes: List<Probe>,
  rng: random.Rng,
  events: Heap<Event> = Heap(),

  // Each gateway's replies, until no uplink could still overlap them.
  sending: List<List<Downlink>>,

  tally: Tally = Tally {},
}

// Fails if the coordinator breaks a rule, or rejects a copy.
pub fn run(plan: Plan) -> Tally {
  var field = Field(plan)
  last = Moment.epoch() + plan.hours * 1h
  while field.events.pop(is_sooner) is some(event) {
    field.serve(event.at)
    match event.action {
      :finish_transmission(sensor) => if event.at < last { field.transmit(sensor, event.at) }
      :pass_on(item) => field.pass_on(item, event.at)
      :stop_listening(sensor) => field.plan_next(sensor, event.at)
    }
  }

  field.serve(last + 1h)
  for probe in field.probes { field.tally.rates[Int(probe.tuning.rate)] += 1 }
  Tally { ..field.tally, busiest_hour: field.audit.finish() }
}

fn Field.new(plan: Plan) -> Field {
  gateways = plan.gateways_per_side * plan.gateways_per_side
  var field = Field {
    server: Coordinator(),
    audit: Audit(Settings {}, List.filled(gateways, Station {}), plan.sensors),
    probes: [],
    rng: random.new(plan.seed),
    sending: List.filled(gateways, List<Downlink>()),
  }

  for _ in 0..gateways { _ = field.server.add_gateway() }
  for sensor in 0..plan.sensors {
    field.server.add_sensor(u32(sensor))
    field.probes.push(Probe { links: scatter(edit field.rng, plan.gateways_per_side) })
    first = Moment.epoch() + field.rng.below(3_600_000_000) * 1us
    field.schedule(first, :finish_transmission(u32(sensor)))
  }

  field
}

// Places a sensor, and returns its links to the gateways at the corners of its square.
fn scatter(edit rng: random.Rng, side: Int) -> [Link; 4] {
  (column, row) = (rng.below(side - 1), rng.below(side - 1))
  (x, y) = (rng.float(), rng.float())
  var links = [Link { gateway: 0, mean_snr: 0.0 }; 4]
  for corner in 0..4 {
    (right, up) = (corner % 2, corner / 2)
    km = spacing_km * ((x - F64(right)).powi(2) + (y - F64(up)).powi(2)).sqrt()

    // The loss grows with distance, and trees and hills add a fixed share of their own.
    mean_snr = 10.0 - 32.0 * max(km, 0.1).log10() + 4.0 * rng.normal()
    links[corner] = Link { gateway: (row + up) * side + column + right, mean_snr }
  }

  links
}

fn is_sooner(a: Event, b: Event) -> Bool { a.at < b.at }

fn Field.schedule(edit self, at: Moment, action: Action) {
  @events.push(Event { at, action }, is_sooner)
}

fn Field.transmit(edit self, sensor: u32, now: Moment) {
  edit probe = @probes[sensor]
  if probe.tries == 0 {
    probe.needs_ack = @rng.chance(0.03)
    @tally.reports_made += 1
  }

  probe.tries += 1
  @tally.transmissions += 1
  Probe { links, tuning, counter, needs_ack: wants_ack, .. } = probe
  began = now - coordinator.uplink_airtime(tuning.rate, frame_size)
  for Link { gateway, mean_snr } in links {
    measured = min(mean_snr - 2.0 * F64(tuning.softness) + 2.0 * @rng.normal(), 32.0)
    snr = Decibels.from_float(measured, :half_even) else panic("it's a small number")
    if snr < tuning.rate.min_snr { continue }

    @sending[gateway].retain(reply => reply.end > now - 10s)
    if @sending[gateway].any(reply => reply.start < now and began < reply.end) {
      @tally.missed_while_deaf += 1
      continue
    }

    delay = @rng.between(10, if @rng.chance(0.01) { 30_000 } else { 150 }) * 1ms
    reception = Reception { gateway, ended_at: now, snr }
    @schedule(now + delay, :pass_on(Copy { sensor, counter, tuning, wants_ack, reception }))
  }

  @schedule(now + 5s, :stop_listening(sensor))
}

fn Field.pass_on(edit self, item: Copy, now: Moment) {
  Copy { sensor, counter, tuning, wants_ack, reception } = item
  frame = Frame { sensor, counter, payload, tuning, wants_ack }
  @audit.note_copy(frame, reception, now, @server.hear(frame, reception, now))
  @tally.copies += 1
}

// Plays the application, for each uplink that comes due by `until`.
fn Field.serve(edit self, until: Moment) {
  while @server.next_due() is some(now) and now <= until {
    uplink = @server.next_uplink(now) else panic("an uplink is due")
    @audit.note_uplink(uplink)
    if uplink.report is not none { @tally.reports_delivered += 1 }

    message = if @rng.chance(0.005) { "valve" } else { "" }
    reply = @server.reply(uplink, now, message) catch _ {
      @tally.refused += 1
      none
    }

    @audit.note_reply(uplink, now, message, reply)
    if reply is some(downlink) { @send(downlink) }
  }
}

fn Field.send(edit self, downlink: Downlink) {
  @sending[downlink.gateway].push(downlink)
  if downlink.window == :first { @tally.first_window += 1 } else { @tally.second_window += 1 }
  if @rng.chance(0.05) { return }

  edit probe = @probes[downlink.sensor]
  if downlink.contents.is_ack { probe.needs_ack = false }
  probe.tuning = downlink.contents.tuning else probe.tuning
}

fn Field.plan_next(edit self, sensor: u32, now: Moment) {
  edit probe = @probes[sensor]
  is_repeating = probe.needs_ack and probe.tries < max_tries
  if not is_repeating {
    probe.counter += 1
    probe.tries = 0
  }

  wait_ms = if is_repeating {
    @rng.between(3000, 20_000)
  } else {
    @rng.between(3_300_000, 3_900_000)
  }

  @schedule(now + wait_ms * 1ms, :finish_transmission(sensor))
}
