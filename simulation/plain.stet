// The rules of README.md and NOTES.md, worked out the slow and plain way for the audit. It calls
// none of the package's code, and has to stay apart from it, so that one slip can't change both.

import coordinator { Allowance, Contents, Margin, Rate, Softness, Tuning }

// How far above the limit of its rate a level would arrive with this tuning, in tenths of a
// decibel.
pub fn headroom(level: Int, tuning: Tuning) -> Int {
  level - 20 * Int(tuning.softness) + 200 - 25 * Int(tuning.rate)
}

// How a sensor should speak, given the levels of its transmissions so far.
pub fn advice(levels: [i32], current: Tuning, margin: Margin) -> Tuning {
  lowest = levels.last_items(16).min() else return current
  weakest = reading(lowest)
  var tuning = current

  // If it can go any faster at full power, it goes on from there.
  if levels.size >= 16
      and Rate.all.get(Int(current.rate) + 1) is some(rate)
      and headroom(weakest, Tuning { rate }) >= margin.units {
    tuning = Tuning { rate }
  }

  if 2 * headroom(weakest, tuning) < margin.units {
    while headroom(weakest, tuning) < margin.units and farther(tuning) is some(next) {
      tuning = next
    }
  } else if levels.size >= 16 {
    while thriftier(tuning) is some(next) and headroom(weakest, next) >= margin.units {
      tuning = next
    }
  }

  tuning
}

// Whether a sensor may be told to change from `current` to the pin `wanted`.
pub fn is_safe(levels: [i32], current: Tuning, wanted: Tuning, margin: Margin) -> Bool {
  not needs_margin(current, wanted)
    or levels.last_items(16).count(level => headroom(reading(level), wanted) >= margin.units) == 16
}

// Whether `wanted` is faster than `current`, or doesn't carry as far.
pub fn needs_margin(current: Tuning, wanted: Tuning) -> Bool {
  Int(wanted.rate) > Int(current.rate) or headroom(0, wanted) < headroom(0, current)
}

// A level, rounded down to half a decibel.
fn reading(level: Int) -> Int { 5 * level.floor_div(5) }

fn farther(tuning: Tuning) -> Tuning? {
  if tuning.softness > 0 { return Tuning { ..tuning, softness: tuning.softness - 1 } }
  Tuning { ..tuning, rate: try Rate.all.get(Int(tuning.rate) - 1) }
}

fn thriftier(tuning: Tuning) -> Tuning? {
  if Rate.all.get(Int(tuning.rate) + 1) is some(rate) { return Tuning { ..tuning, rate } }
  Tuning { ..tuning, softness: try Softness.of(tuning.softness + 1) }
}

pub fn fits(rate: Rate, contents: Contents) -> Bool {
  size = contents.message.size + if contents.tuning is none { 0 } else { 5 }
  size <= [51, 51, 51, 115, 222, 222][Int(rate)]
}

// `sent` is each of a gateway's transmissions, in the order of booking.
pub fn airtime_left(sent: [(Moment, Moment)], allowance: Allowance, now: Moment) -> Duration {
  refunded = sent.find_where(((_, end)) => end + allowance.period > now) else sent.size
  var left = allowance.airtime
  for (start, end) in sent[refunded..] { left -= end - start }
  left
}

// The first moment at which a frame of this length could begin. That's `from`, or as another ends.
pub fn first_free(sent: [(Moment, Moment)], from: Moment, length: Duration) -> Moment {
  ahead = sent.filter(((_, end)) => end > from)
  ([from] + ahead.map(((_, end)) => end))
      .filter(at => ahead.all(((start, end)) => end <= at or at + length <= start))
      .min()
    else panic("it's free after its last transmission")
}

// The formula as Semtech's data sheet gives it.
pub fn airtime(rate: Rate, contents: Contents) -> Duration {
  Contents { message, tuning, .. } = contents
  size = 12
    + (if message.is_empty() { 0 } else { 1 + message.size })
    + (if tuning is none { 0 } else { 5 })
  spreading = F64(12 - Int(rate))
  slow = if spreading >= 11.0 { 1.0 } else { 0.0 }
  blocks = ((8.0 * F64(size) - 4.0 * spreading + 28.0) / (4.0 * (spreading - 2.0 * slow))).ceil()
  symbols = 8.0 + 4.25 + 8.0 + max(blocks * 5.0, 0.0)
  micros = (symbols * 2.0.pow(spreading) / 0.125).round()
  (micros.to_int() else panic("a frame takes seconds")) * 1us
}
