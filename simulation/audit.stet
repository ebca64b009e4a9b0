// Watches what goes into a coordinator and what comes out, and fails when a rule is broken. It
// keeps everything, works the slow and plain way, and calls none of the package's code.

import coordinator {
  Allowance, Contents, Downlink, Frame, Heard, Rate, Reception, Settings, Tuning, Uplink, Window,
}
import ./letters { Letters }
import ./plain

pub data Violation { rule: Text }

pub Violation is Shown {
  fn text(self) -> Text { "broken rule: {@rule}" }
}

// A gateway as it really is. The coordinator isn't told how far ahead its clock runs.
pub data Station { allowance: Allowance = Allowance {}, clock_error: Duration = 0s }

// Sensors and gateways are both numbered from 0, and so are each sensor's counters.
pub type Audit {
  settings: Settings,
  stations: List<Station>,
  sensors: List<SensorLog>,
  sent: List<List<(Moment, Moment)>>,
  last_removal: Moment? = none,

  // Whoever queues, cancels or collects has to do the same here.
  pub letters: Letters = Letters(),
}

type Progress = unheard | heard | delivered

type SensorLog {
  reports: List<Progress> = [],
  latest: Transmission? = none,

  // For each transmission, the best ratio at any gateway, in tenths of a decibel at full power.
  levels: List<i32> = [],

  // The counter that it was added with, until it's heard to transmit.
  restored: u32? = none,

  pin: Tuning? = none,
}

// `ended_at` is the true time. `copies` has each gateway's first, of those that came in time.
type Transmission {
  ended_at: Moment,
  first_heard: Moment,
  tuning: Tuning,
  copies: List<Reception>,
  stage: Stage = :merging,
}

// A transmission is `forgotten` if its sensor was removed before it was answered.
type Stage = merging | delivered | answered | forgotten

pub fn Audit.new(settings: Settings, stations: [Station], sensors: Size) -> Audit {
  Audit {
    settings,
    stations: copy stations,
    sensors: List.filled(sensors, SensorLog {}),
    sent: List.filled(stations.size, List<(Moment, Moment)>()),
  }
}

pub fn Audit.note_removal(edit self, sensor: u32, now: Moment) {
  edit log = @sensors[sensor]
  if edit log.latest is some(latest) and latest.stage != :answered { latest.stage = :forgotten }
  log.levels.clear()
  log.pin = none
  @last_removal = now
  @letters.note_removal(sensor)
}

// A sensor that was removed is added back. With no last counter, it's a new one that counts from 0.
pub fn Audit.note_return(edit self, sensor: u32, last_counter: u32?) {
  edit log = @sensors[sensor]
  last = last_counter else {
    check(not log.reports.has(:heard), "every report is delivered")
    log = SensorLog {}
    return
  }

  log.restored = last
  for edit progress in log.reports {
    if progress == :unheard { progress = :delivered }
  }
}

// A sensor is pinned, or with none, unpinned.
pub fn Audit.note_pin(edit self, sensor: u32, pin: Tuning?) { @sensors[sensor].pin = pin }

pub fn Audit.pin(self, sensor: u32) -> Tuning? { @sensors[sensor].pin }

// A copy that the coordinator didn't reject, and what it made of it.
pub fn Audit.note_copy(edit self, frame: Frame, reception: Reception, now: Moment, heard: Heard) {
  edit log = @sensors[frame.sensor]
  if log.reports.size <= frame.counter { log.reports.grow_to(frame.counter + 1, :unheard) }
  if log.reports[frame.counter] == :unheard {
    log.reports[frame.counter] = :heard
    @letters.note_new_report(frame, is_overtaken: frame.counter + 1 < log.reports.size, now: now)
  }

  ended_at = reception.ended_at - @stations[reception.gateway].clock_error
  level = i32(reception.snr.units + 20 * Int(frame.tuning.softness))
  if edit log.latest is some(latest) {
    if ended_at <= latest.ended_at {
      check(heard != :repeat, "a slow copy isn't taken for a repeat")
    }

    if ended_at < latest.ended_at { return }
    if ended_at == latest.ended_at {
      if latest.stage != :merging or latest.was_heard_by(reception.gateway) { return }
      latest.copies.push(reception)
      last = log.levels.size - 1
      log.levels[last] = max(log.levels[last], level)
      return
    }

    // Just after a removal, a restored sensor's repeat may be taken for a slow copy.
    if heard == :duplicate {
      is_excused =
        log.restored == frame.counter and @last_removal is some(at) and ended_at < at + 2s
      check(is_excused, "a new transmission isn't taken for a duplicate")
      return
    }

    // The coordinator can only measure a silence by the gateways' clocks.
    if reception.ended_at - latest.copies[0].ended_at > @settings.max_silence { log.levels.clear() }
  }

  log.latest = Transmission {
    ended_at,
    first_heard: now,
    tuning: frame.tuning,
    copies: [reception],
  }

  log.levels.push(level)
  log.restored = none
}

fn Transmission.was_heard_by(self, gateway: Int) -> Bool {
  @copies.any(reception => reception.gateway == gateway)
}

pub fn Audit.note_uplink(edit self, uplink: Uplink) {
  ended_at = @true_end(uplink)
  edit log = @sensors[uplink.sensor]
  if uplink.report is not none {
    check(log.reports[uplink.counter] == :heard, "a report is delivered only once")
    log.reports[uplink.counter] = :delivered
  }

  if edit log.latest is some(latest)
      and latest.ended_at == ended_at
      and latest.stage != :forgotten {
    check(latest.stage == :merging, "a transmission makes only one uplink")
    ranked = latest.copies.sorted_by(reception => -reception.snr.units)
    check(uplink.receptions == ranked, "an uplink lists its gateways, with the strongest first")
    latest.stage = :delivered
  }
}

fn Audit.true_end(self, uplink: Uplink) -> Moment {
  uplink.receptions[0].ended_at - @stations[uplink.receptions[0].gateway].clock_error
}

// What came of a call of `reply`, which is none if it was refused. It has to be the reply that's
// owed.
pub fn Audit.note_reply(edit self, uplink: Uplink, now: Moment, message: [u8], reply: Downlink?) {
  var owed = @owed_reply(uplink, now, message)
  if @letters.owed(uplink, now) is some(letter)
      and message.is_empty()
      and @owed_reply(uplink, now, letter.bytes) is some(direct) {
    owed = Downlink { ..direct, contents: Contents { ..direct.contents, number: letter.number } }
    @letters.note_sending(letter.number, uplink.counter)
  }

  downlink = reply else return check(owed is none, "a reply goes out whenever there's room")
  @note_downlink(downlink, now)
  check(owed?.contents == downlink.contents, "a reply carries just what's due")
  check(owed == downlink, "a reply takes the first window, strongest gateway and earliest moment")
}

fn Audit.owed_reply(self, uplink: Uplink, now: Moment, message: [u8]) -> Downlink? {
  log = @sensors[uplink.sensor]
  latest = try log.latest
  if latest.ended_at != @true_end(uplink) or latest.stage != :delivered { return none }

  // What it might carry, with the best first.
  bare = Contents { is_ack: uplink.wants_ack, message: copy message, tuning: none }
  tuning = match log.pin {
    none => plain.advice(log.levels, latest.tuning, @settings.margin)
    some(pin) if plain.is_safe(log.levels, latest.tuning, pin, @settings.margin) => pin
    else => latest.tuning
  }

  var choices = List<Contents>()
  if tuning != latest.tuning { choices.push(Contents { ..bare, tuning }) }
  if bare.is_ack or message.size > 0 { choices.push(bare) }

  for window in Window.all {
    for contents in choices {
      for reception in uplink.receptions {
        // The gateway's clock has run at least this far.
        its_now = max(now, reception.ended_at + (now - latest.first_heard))
        if @place(uplink, contents, window, reception, now, its_now) is some(downlink) {
          return downlink
        }
      }
    }
  }

  none
}

// The reply that one gateway could send in one window.
fn Audit.place(
  self,
  uplink: Uplink,
  contents: Contents,
  window: Window,
  reception: Reception,
  now: Moment,
  its_now: Moment,
) -> Downlink? {
  (delay, rate) = if window == :first { (1s, uplink.tuning.rate) } else { (2s, Rate.sf12) }
  if not plain.fits(rate, contents) { return none }

  gateway = reception.gateway
  allowance = @stations[gateway].allowance
  length = plain.airtime(rate, contents)
  reserve = if contents.is_ack or contents.message.size > 0 { 0s } else { allowance.airtime / 4 }
  if plain.airtime_left(@sent[gateway], allowance, now) < length + reserve { return none }

  opens = reception.ended_at + delay
  start = plain.first_free(@sent[gateway], max(opens, its_now + @settings.lead_time), length)
  if start >= opens + @settings.window_length { return none }

  channel = if window == :first { uplink.channel } else { none }
  end = start + length
  Downlink { sensor: uplink.sensor, gateway, window, channel, rate, start, end, contents }
}

// Checks the rules that forbid a reply.
fn Audit.note_downlink(edit self, downlink: Downlink, now: Moment) {
  edit log = @sensors[downlink.sensor]
  edit latest = log.latest else fail Violation { rule: "only a sensor that spoke is answered" }
  check(latest.stage != :answered, "a transmission is answered only once")
  check(latest.stage != :forgotten, "a sensor that was removed isn't answered")
  check(latest.was_heard_by(downlink.gateway), "the gateway is one that heard the sensor")
  latest.stage = :answered

  (delay, rate) = if downlink.window == :first { (1s, latest.tuning.rate) } else { (2s, Rate.sf12) }
  offset = downlink.start - @stations[downlink.gateway].clock_error - latest.ended_at - delay
  check(0s <= offset < @settings.window_length, "a reply begins inside a window")
  check(downlink.rate == rate, "a reply uses the rate that the sensor listens at")
  check(downlink.start >= now + @settings.lead_time, "a gateway is told in time")
  waited = now + @settings.lead_time - latest.first_heard
  check(delay + offset >= waited, "a reply isn't booked for a moment that's known to have passed")
  check(
    downlink.end - downlink.start == plain.airtime(downlink.rate, downlink.contents),
    "a reply is booked for its airtime",
  )

  if downlink.contents.tuning is some(tuning)
      and (plain.needs_margin(latest.tuning, tuning)
        or (log.pin is none and tuning.softness > latest.tuning.softness)) {
    needed = @settings.margin.units
    is_safe = log.levels.size >= 16
      and log.levels.last_items(16).all(level => plain.headroom(level, tuning) >= needed)
    check(is_safe, "a sensor is sped up only with the margin")
  }

  if downlink.contents.tuning is some(tuning) and log.pin is some(pin) {
    check(tuning == pin, "a pinned sensor is told no other tuning")
  }

  @sent[downlink.gateway].push((downlink.start, downlink.end))
}

// Checks the rules that are about a whole run. Returns the most that any gateway sent in a period.
pub fn Audit.finish(self) -> Duration {
  check(@sensors.all(log => not log.reports.has(:heard)), "every report is delivered")

  var most = 0s
  for gateway, booked in @sent {
    allowance = @stations[gateway].allowance
    spans = booked.sorted_by(span => span.0)
    for i, (from, end) in spans {
      check(i + 1 == spans.size or end <= spans[i + 1].0, "a gateway sends one reply at a time")

      // Some fullest period begins just as a transmission does.
      to = from + allowance.period
      var total = 0s
      for (later_start, later_end) in spans[i..] {
        if later_start >= to { break }
        total += min(later_end, to) - later_start
      }

      check(total <= allowance.airtime, "a gateway keeps to its allowance")
      most = max(most, total)
    }
  }

  most
}

fn check(holds: Bool, rule: Str) {
  if not holds { fail Violation { rule } }
}
