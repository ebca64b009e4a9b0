// Drives a small, crowded network with generated traffic, and has the audit watch every rule.

import coordinator {
  Allowance, Coordinator, Decibels, Frame, Rate, Reception, Settings, Softness, Tuning,
}
import random
import ../simulation/audit { Audit, Station }
import ../simulation/letters { Letter }
import ./helpers { at, drain }

data Copy { counter: u32, tuning: Tuning, reception: Reception }
type Action = pass_on(Copy) | remove | restore | replace
data Event { now: Moment, sensor: u32, action: Action }

fn any_settings(edit rng: random.Rng) -> Settings {
  window_length = rng.between(1, 300) * 1ms
  if rng.chance(0.3) { return Settings { window_length } }
  Settings {
    merge_time: rng.below(600) * 1ms,
    lead_time: rng.below(600) * 1ms,
    window_length,
    margin: Decibels.units(rng.below(120)),
    max_silence: rng.between(15, 60) * 1s,
  }
}

// Three gateways, each with its own allowance. Their clocks may be as far apart as README.md
// allows.
fn any_stations(edit rng: random.Rng) -> List<Station> {
  spread = if rng.chance(0.2) { 0 } else { 999 }
  slowest = -rng.between(0, spread)
  var stations = List<Station>()
  for ahead in [0, spread, rng.between(0, spread)] {
    airtime = rng.between(500, 15_000) * 1ms
    allowance = Allowance { airtime, period: rng.between(10, 60) * 1s }
    stations.push(Station { allowance, clock_error: (slowest + ahead) * 1ms })
  }

  rng.shuffle(edit stations)
  stations
}

// A sensor speaks every few seconds, at any tuning, and often repeats itself. Some copies are lost,
// some come twice, and some come after its next report. Now and then it's removed and restored
// while its copies are on their way, or it falls silent and is replaced: it's removed, and added
// back as a new sensor that counts from 0.
fn traffic(edit rng: random.Rng, sensor: u32, stations: [Station]) -> List<Event> {
  var events = List<Event>(), ended_at = at(0), counter: u32 = 0
  strength = rng.between(-150, 150)
  upsets = if sensor < 6 { 0.0 } else { 0.1 }
  for _ in 0..40 {
    if rng.chance(upsets / 4.0) {
      ended_at += 25s
      counter = 0
      events.push(Event { now: ended_at, sensor, action: :replace })
    }

    ended_at += rng.between(2100, 9000) * 1ms
    if rng.chance(0.8) { counter += 1 }
    tuning = Tuning { rate: Rate.all[rng.below(6)], softness: Softness(rng.below(3)) }
    for _ in 0..rng.below(5) {
      snr = Decibels.units(strength + rng.between(-40, 40))
      delay = rng.below(if rng.chance(0.8) { 250 } else { 20_000 }) * 1ms
      gateway = rng.below(3)
      reception = Reception { gateway, ended_at: ended_at + stations[gateway].clock_error, snr }
      action = Action.pass_on(Copy { counter, tuning, reception })
      events.push(Event { now: ended_at + delay, sensor, action })
    }

    if rng.chance(upsets) {
      removed = ended_at + rng.below(1000) * 1ms
      absence = rng.below(if rng.chance(0.7) { 50 } else { 4000 }) * 1ms
      events.push(Event { now: removed, sensor, action: :remove })
      events.push(Event { now: removed + absence, sensor, action: :restore })
    }
  }

  events
}

const sensors = 10

type Crowd {
  server: Coordinator,
  audit: Audit,
  rng: random.Rng,

  // What the application stores, to restore a sensor with.
  highest: Map<u32, u32> = Map(),
  removed: Set<u32> = Set(),
}

fn Crowd.remove(edit self, sensor: u32, now: Moment) {
  expect @server.remove_sensor(sensor) == not @removed.has(sensor)
  @removed.add(sensor)
  @audit.note_removal(sensor, now)
}

fn Crowd.restore(edit self, sensor: u32) {
  expect @server.add_sensor(sensor, @highest.get(sensor)) == @removed.has(sensor)
  if @removed.swap_remove(sensor) { @audit.note_return(sensor, @highest.get(sensor)) }
}

fn Crowd.pass_on(edit self, sensor: u32, item: Copy, now: Moment) {
  Copy { counter, tuning, reception } = item
  frame = Frame {
    sensor,
    counter,
    payload: [],
    tuning,
    channel: u8(counter % 3),
    wants_ack: counter % 2 == 0,
    confirms: (sensor + counter) % 5 < 2,
  }

  if @removed.has(sensor) {
    expect @server.hear(frame, reception, now) fails :unknown_sensor
    return
  }

  @audit.note_copy(frame, reception, now, @server.hear(frame, reception, now))
  @highest[sensor] = max(@highest.get(sensor) else 0, counter)
}

fn Crowd.serve(edit self, now: Moment) {
  for uplink in drain(edit @server, now) {
    @audit.note_uplink(uplink)

    // The application sometimes tries to answer twice.
    for _ in 0..@rng.between(1, 2) {
      longest = if @rng.chance(0.8) { 120 } else { 230 }
      message = @rng.bytes(if @rng.chance(0.7) { 0 } else { @rng.below(longest) })
      reply = @server.reply(uplink, now, message) catch _ { none }
      @audit.note_reply(uplink, now, message, reply)
    }
  }
}

// The application queues a message, or now and then collects the outcomes.
fn Crowd.write(edit self, sensor: u32, now: Moment) {
  if @rng.chance(0.1) { return @collect(now) }
  bytes = @rng.bytes(@rng.between(1, if @rng.chance(0.8) { 55 } else { 222 }))
  deadline = now + @rng.between(1, 60) * 1s
  refusal = @audit.letters.refusal(sensor, bytes.size, deadline, now)
  number = @server.queue_message(sensor, bytes, deadline, now) catch e {
    expect e == if @removed.has(sensor) { :unknown_sensor } else { refusal }
    return
  }

  expect refusal is none and not @removed.has(sensor)
  expect @audit.letters.add(Letter { number, sensor, bytes, deadline })
}

fn Crowd.collect(edit self, now: Moment) {
  outcomes = @server.collect_outcomes(now)
  expect outcomes.sorted_by(outcome => outcome.number) == @audit.letters.collect(now)
  expect @server.next_outcome_due() == @audit.letters.next_due()
}

// The application pins a sensor to any tuning, or unpins it.
fn Crowd.pin(edit self, sensor: u32) {
  before = @audit.pin(sensor)
  expect @server.pinned_tuning(sensor) == before
  if @rng.chance(0.4) {
    expect @server.unpin_tuning(sensor) == (before is not none)
    return @audit.note_pin(sensor, none)
  }

  pin = Tuning { rate: Rate.all[@rng.below(6)], softness: Softness(@rng.below(8)) }
  expect @server.pin_tuning(sensor, pin) == not @removed.has(sensor)
  if not @removed.has(sensor) { @audit.note_pin(sensor, pin) }
}

test "no rule is broken in a crowd" (seed: u32) { run_crowd(seed, writing: 0.0) }

test "no rule is broken in a crowd with queued messages" (seed: u32) {
  run_crowd(seed, writing: 0.2)
}

test "no rule is broken in a crowd with pins and queued messages" (seed: u32) {
  run_crowd(seed, writing: 0.1, pinning: 0.2)
}

// The chances are that the application uses the queue, and changes a pin, after each event.
fn run_crowd(seed: u32, writing: F64, pinning: F64 = 0.0) {
  var rng = random.new(seed), events = List<Event>()
  (settings, stations) = (any_settings(edit rng), any_stations(edit rng))
  for sensor in 0..sensors { events.append(traffic(edit rng, u32(sensor), stations)) }

  var crowd = Crowd {
    server: Coordinator(settings),
    audit: Audit(settings, stations, sensors),
    rng,
  }

  for station in stations { _ = crowd.server.add_gateway(station.allowance) }
  for sensor in 0..sensors { crowd.server.add_sensor(u32(sensor)) }
  for Event { now, sensor, action } in events.sorted_by(event => event.now) {
    match action {
      :pass_on(item) => crowd.pass_on(sensor, item, now)
      :remove => crowd.remove(sensor, now)
      :restore => crowd.restore(sensor)
      :replace => {
        // The old reports have to be out, since the new ones will have the same counters.
        crowd.serve(now)
        crowd.remove(sensor, now)
        _ = crowd.highest.swap_remove(sensor)
        crowd.restore(sensor)
      }
    }

    if crowd.rng.chance(writing) { crowd.write(sensor, now) }
    if crowd.rng.chance(pinning) { crowd.pin(sensor) }
    crowd.serve(now)
  }

  crowd.serve(at(1_000_000))
  expect crowd.audit.finish() > 0s
  crowd.collect(at(100_000_000))
  expect crowd.server.next_outcome_due() is none
}
