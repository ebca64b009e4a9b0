// A sensor's recent signal history, and the tuning that it calls for.

import ./radio { Decibels, Rate, Snr, Tuning, max_softness }

pub const history_size = 16

// How far above the weakest signal that can be received a sensor's own has to stay.
pub type Margin = Decibels where 0.0 <= it <= 100.0

// A reading is the ratio that would have been measured at full power, so the history stays good
// when the tuning changes. It's kept in half decibels, rounded down, to fit a byte.
type Reading = i8

// The newest reading is first.
pub type History { readings: [Reading; history_size], pub readonly size: u8 }
  where size <= history_size

pub fn History.new() -> History {
  claim result.size == 0

  History { readings: [0; history_size], size: 0 }
}

// Adds a transmission, and forgets the oldest if the history is full.
pub fn History.add(edit self, snr: Snr, tuning: Tuning) {
  claim @extends(old self, at_full_power(snr, tuning))

  earlier = @readings
  @readings[1..].copy_from(earlier[..history_size - 1])
  @readings[0] = reading(snr, tuning)
  if @size < history_size { @size += 1 }
}

// Takes in another gateway's measure of the newest transmission. Only the best one counts.
pub fn History.improve(edit self, snr: Snr, tuning: Tuning) {
  claim @improves(old self, at_full_power(snr, tuning))

  @readings[0] = max(@readings[0], reading(snr, tuning))
}

// Returns how a sensor should speak, which is `current` if nothing needs to change.
pub fn History.advise(self, current: Tuning, margin: Margin) -> Tuning {
  // It's only faster or softer if every reading of a full history leaves the margin there.
  claim if Int(result.rate) > Int(current.rate) or result.softness > current.softness {
    @size == history_size and @leaves(result, margin)
  }

  // And it is faster whenever they do, at any power.
  claim every other: Tuning {
    if @size == history_size and @leaves(other, margin) { Int(result.rate) >= Int(other.rate) }
  }

  // Short of the fastest rate, it's sped up at full power.
  claim if Int(result.rate) > Int(current.rate) { result.rate == :sf7 or result.softness == 0 }

  // A sensor that has the margin keeps it.
  claim if @leaves(current, margin) { @leaves(result, margin) }

  // One that has lost more than half of it gets it back, or else speaks to carry the farthest.
  claim if any age in 0..@size { 2 * @headroom(age, current) < margin.units } {
    @leaves(result, margin) or result == Tuning { rate: :sf12, softness: 0 }
  }

  // It spends no more battery than it has to. At the fastest rate, it's made as soft as a full
  // history allows. One that's made louder couldn't have been a step softer.
  spec has_spare_power = every age in 0..@size { @headroom(age, result) - 20 >= margin.units }

  claim if @size == history_size and result.rate == :sf7 {
    result.softness == 7 or not has_spare_power
  }

  claim if result.softness < current.softness and result.rate == current.rate {
    not has_spare_power
  }

  claim if result.softness > current.softness { result.rate == :sf7 }

  // It's only slowed at full power, and no more than it has to be.
  claim if Int(result.rate) < Int(current.rate) {
    result.softness == 0 and any age in 0..@size { @headroom(age, result) - 25 < margin.units }
  }

  // While every reading keeps half of the margin, it isn't slowed, or made louder at the same rate.
  claim if Int(result.rate) < Int(current.rate)
      or (result.rate == current.rate and result.softness < current.softness) {
    any age in 0..@size { 2 * @headroom(age, current) < margin.units }
  }

  if @size == 0 { return current }
  level = @weakest() - margin
  tuning = if @size == history_size { sped_up(current, level) } else { current }
  shortfall = needed_level(tuning) - level

  // Waiting until half the margin is gone keeps a fading signal from costing a command each way.
  if shortfall * 2 > margin { return recovered(tuning, level) }
  if shortfall <= 0.0 and @size == history_size { softened(tuning, level) } else { tuning }
}

// Whether a sensor that's heard at `current` may be told to use `wanted`.
pub fn History.allows(self, current: Tuning, wanted: Tuning, margin: Margin) -> Bool {
  claim result == (not needs_margin(wanted, current) or (@size == 16 and @leaves(wanted, margin)))

  // A sensor that has the margin keeps it.
  claim if result and @leaves(current, margin) { @leaves(wanted, margin) }

  if Int(wanted.rate) <= Int(current.rate) and needed_level(wanted) <= needed_level(current) {
    return true
  }

  @size == history_size and needed_level(wanted) <= @weakest() - margin
}

fn History.weakest(self) -> Decibels {
  var weakest = i8.max_value()
  for age in 0..history_size {
    weakest = min(weakest, if age < @size { @readings[age] } else { i8.max_value() })
  }

  Decibels.units(5 * Int(weakest))
}

// Speed comes first, even if it takes full power, since it saves everyone's airtime as well as the
// sensor's battery.
fn sped_up(current: Tuning, level: Decibels) -> Tuning {
  var best = current
  for rate in Rate.all {
    faster = Tuning { rate, softness: 0 }
    if Int(rate) > Int(best.rate) and needed_level(faster) <= level { best = faster }
  }

  best
}

fn softened(current: Tuning, level: Decibels) -> Tuning {
  var best = current
  while best.rate == :sf7 and best.softness < max_softness {
    decreases max_softness - best.softness

    softer = Tuning { ..best, softness: best.softness + 1 }
    if needed_level(softer) > level { break }
    best = softer
  }

  best
}

// Undoes those two, so power comes first. If nothing is enough, it ends at the farthest tuning.
fn recovered(current: Tuning, level: Decibels) -> Tuning {
  var best = current
  while needed_level(best) > level and best.softness > 0 {
    decreases best.softness

    best.softness -= 1
  }

  while needed_level(best) > level and Int(best.rate) > 0 {
    decreases Int(best.rate)

    best.rate = Rate.all[Int(best.rate) - 1]
  }

  best
}

// The weakest reading at which a sensor with this tuning can still be received.
fn needed_level(tuning: Tuning) -> Decibels { tuning.rate.min_snr + tuning.power_cut() }

fn reading(snr: Snr, tuning: Tuning) -> Reading {
  i8((snr + tuning.power_cut()).units.floor_div(5))
}

// The claims' terms. They count in tenths of a decibel, and share no arithmetic with the code.

pub spec fn History.at(self, age: Int) -> Int { 5 * (@readings.get(age) else 0) }

// Whether it's `before` with one more reading.
pub spec fn History.extends(self, before: History, level: Int) -> Bool {
  @size == min(before.size + 1, history_size)
    and is_rounded_down(@at(0), level)
    and every age in 1..history_size { @at(age) == before.at(age - 1) }
}

// Whether it's `before` with its newest reading raised to `level`, if that's higher.
pub spec fn History.improves(self, before: History, level: Int) -> Bool {
  @size == before.size
    and (if level < before.at(0) { @at(0) == before.at(0) } else { is_rounded_down(@at(0), level) })
    and every age in 1..history_size { @at(age) == before.at(age) }
}

// Whether each remembered transmission, if it had been made with this tuning, would have arrived at
// least `margin` above the weakest signal that its rate can carry.
pub spec fn History.leaves(self, tuning: Tuning, margin: Margin) -> Bool {
  every age in 0..@size { @headroom(age, tuning) >= margin.units }
}

pub spec fn History.headroom(self, age: Int, tuning: Tuning) -> Int {
  @at(age) - 20 * tuning.softness - (-200 + 25 * Int(tuning.rate))
}

// Whether a tuning is faster than the one that was heard, or doesn't carry as far.
pub spec fn needs_margin(tuning: Tuning, heard: Tuning) -> Bool {
  steps_slower = Int(heard.rate) - Int(tuning.rate)
  steps_slower < 0 or 25 * steps_slower < 20 * (tuning.softness - heard.softness)
}

pub spec fn at_full_power(snr: Snr, tuning: Tuning) -> Int { snr.units + 20 * tuning.softness }
pub spec fn is_rounded_down(stored: Int, exact: Int) -> Bool { exact - 5 < stored <= exact }
