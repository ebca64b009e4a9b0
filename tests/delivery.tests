// Sensors that set the flag honestly, over a link that loses and delays frames. The test knows what
// each one really received, which the coordinator can only infer.

import coordinator { Coordinator, Ending, Frame, MessageNumber, Reception, Tuning }
import random
import ../simulation/letters { Letter, Letters }
import ./helpers { drain, hour, network, via }

// `has_news` is whether it has received a message since its latest report.
data Probe { counter: u32 = 0, confirms: Bool = false, has_news: Bool = false, last_sent: Int = 0 }

type Farm {
  server: Coordinator,
  rng: random.Rng,
  letters: Letters = Letters(),
  now: Moment,
  probes: [Probe; 2] = [Probe {}; 2],
  delayed: List<(Frame, Reception)> = [],
  highest: [u32; 2] = [0; 2],
  queued: List<MessageNumber> = [],
  received: Set<MessageNumber> = Set(),
  endings: Map<MessageNumber, Ending> = Map(),
}

fn Farm.queue(edit self, sensor: u32) {
  (bytes, deadline) = (@rng.bytes(4), @now + @rng.between(0, 12) * 1h)
  refusal = @letters.refusal(sensor, 4, deadline, @now)
  number = @server.queue_message(sensor, bytes, deadline, @now) catch e {
    expect refusal == e
    return
  }

  expect refusal is none and @letters.add(Letter { number, sensor, bytes, deadline })
  @queued.push(number)
}

fn Farm.speak(edit self, sensor: u32, is_repeat: Bool) {
  if not is_repeat {
    probe = @probes[sensor]
    @probes[sensor] = Probe {
      ..probe,
      counter: probe.counter + 1,
      confirms: probe.has_news,
      has_news: false,
    }
  }

  Probe { counter, confirms, .. } = @probes[sensor]
  frame = Frame { sensor, counter, payload: [], tuning: Tuning { rate: :sf7 }, confirms }
  reception = via(0, @now)
  if @rng.chance(0.3) {
    @delayed.push((frame, reception))
  } else if @rng.chance(0.9) {
    @hear(frame, reception)
  }
}

fn Farm.hear(edit self, frame: Frame, reception: Reception) {
  heard = @server.hear(frame, reception, @now) catch :too_old { return }
  if heard == :new_report {
    @letters.note_new_report(frame, is_overtaken: frame.counter < @highest[frame.sensor], now: @now)
    @highest[frame.sensor] = max(@highest[frame.sensor], frame.counter)
  }

  @now += 200ms
  for uplink in drain(edit @server, @now) {
    owed = @letters.owed(uplink, @now)?.number
    sent = @server.reply(uplink, @now)?.contents.number
    expect sent == if reception.ended_at == @now - 200ms { owed } else { none }
    number = sent else continue
    @letters.note_sending(number, uplink.counter)

    edit probe = @probes[uplink.sensor]
    expect number >= probe.last_sent and not @endings.has(number)
    probe.last_sent = number
    if @rng.chance(0.5) {
      probe.has_news = true
      @received.add(number)
    }
  }
}

fn Farm.restart(edit self, sensor: u32) {
  expect @server.restart_sensor(sensor, @now)
  @letters.note_restart(sensor)
  @probes[sensor] = Probe { last_sent: @probes[sensor].last_sent }
  @highest[sensor] = 0
}

fn Farm.collect(edit self) {
  outcomes = @server.collect_outcomes(@now)
  expect outcomes.sorted_by(outcome => outcome.number) == @letters.collect(@now)
  expect @server.next_outcome_due() == @letters.next_due()
  for outcome in outcomes {
    expect @endings.put(outcome.number, outcome.ending) is none
    if outcome.ending == :confirmed { expect @received.has(outcome.number) }
    if outcome.ending == :expired { expect not @received.has(outcome.number) }
  }
}

fn Farm.step(edit self) {
  @now += if @rng.chance(0.01) { 25h } else { @rng.between(3, 1200) * 1s }
  sensor = u32(@rng.below(2))
  match @rng.below(40) {
    0..=11 => @speak(sensor, is_repeat: false)
    12..=17 => @speak(sensor, is_repeat: true)
    18..=27 => @queue(sensor)
    28..=33 => if not @delayed.is_empty() {
      (frame, reception) = @delayed.swap_remove(@rng.below(@delayed.size))
      @hear(frame, reception)
    }
    34..=35 => {
      number = @queued.get(@queued.size - @rng.between(1, 8)) else 0
      expect @server.cancel_message(number, @now) == @letters.cancel(number, @now)
    }
    36 => @restart(sensor)
    else => @collect()
  }
}

test "each message ends once and goes in order, and one that's confirmed really arrived" (
  seed: u32,
) {
  var farm = Farm { server: network(), rng: random.new(seed), now: hour(0) }
  for _ in 0..400 { farm.step() }
  farm.now += 36h
  farm.collect()
  expect farm.endings.keys().sorted() == farm.queued
}
