// The one record that's kept for each sensor. It owns no other memory.

import ./counters { Counters }
import ./radio { Snr, Tuning, long_ago }
import ./signal { History, Margin }

// Gateways' clocks have to agree more closely than this, so two copies of a frame that ended closer
// together are taken for one transmission. A sensor listens for longer than this before it speaks
// again, but one that loses power can speak again at once.
pub const clock_tolerance = 1s

// The border of a restart is the time around its first report, in which the clocks can't tell an
// old report from a new one.
const border_length = 2 * clock_tolerance

// How a sensor came by its counters. It begins as `added` or `restored`, and `restart` makes it
// `restarting` from any stage.
pub type Stage =
  // It was added with no last counter, and keeps nothing out. Its first report makes it `counting`.
  | added

  // It was added with a last counter, and keeps nothing out. But a copy that ended before
  // `counting_since` may have been taken before it was removed, so it doesn't show a restart. It
  // becomes `counting` if the clock is set back.
  | restored

  // It keeps nothing out, and any copy can show a restart.
  | counting

  // It keeps out every copy that ended before `counting_since`. Its next report makes it
  // `restarted`.
  | restarting

  // It keeps those out too. The restart's border begins at `counting_since`, and there it keeps out
  // every report but its first.
  | restarted

// This fills its 64 bytes. That's why `counting_since` isn't held by the stages that use it, and
// why the checksum shares a word with the newest counter.
pub type Sensor {
  pub readonly counters: Counters,
  pub readonly history: History = History(),

  // The tuning that the application chose for it.
  pub pin: Tuning? = none,

  pub readonly stage: Stage,

  // A copy that ended before this may be from before its counters were restarted or restored.
  pub readonly counting_since: Moment = long_ago,

  // When the latest of the transmissions that were taken ended, whatever its counter.
  pub readonly heard_until: Moment,

  // The latest uplink for its newest report, or `no_serial` if there's none left to answer.
  pub serial: Serial = no_serial,
}
  // A stage says whether any counter has been seen, and what `counting_since` can be.
  claim @counters.is_empty() == (@stage is :added | :restarting)
  claim if @stage is :added | :counting { @counting_since == long_ago }
  claim if @stage == :restarted { @counting_since <= @heard_until }

// Uplinks are numbered from 1, in the order that they were first heard.
pub type Serial = Size

pub const no_serial = 0

// What a copy turns out to be.
pub table Arrival   | is_new_report: Bool {
  newest_report     | true
  overtaken_report  | true
  repeat            | false
  newest_again      | false
  earlier_again     | false
  too_old           | false
  counter_went_back | false
}

// `removed_until` is when the latest transmission of any removed sensor ended, which may have been
// this one's.
pub fn Sensor.new(last_counter: u32?, removed_until: Moment) -> Sensor {
  counters = Counters(last_counter)
  if last_counter is none {
    return Sensor { counters, stage: :added, heard_until: removed_until }
  }

  counting_since = removed_until + clock_tolerance
  Sensor { counters, stage: :restored, counting_since, heard_until: removed_until }
}

// Decides what a copy is. Only a counter that hasn't been seen makes a new report, so a wrong clock
// can't deliver one twice. The time tells a sensor that's speaking again from a gateway that's
// slow.
pub fn Sensor.classify(self, counter: u32, payload: [u8], ended_at: Moment) -> Arrival {
  claim result.is_new_report
    == (not @keeps_out(counter, ended_at)
      and @counters.status(counter) == :unseen
      and (counter >= @counters.newest
        or ended_at - @heard_until < 1s
        or ended_at < @counting_since))

  if @keeps_out(counter, ended_at) { return :too_old }
  is_newest = counter >= @counters.newest
  is_later = ended_at - @heard_until >= clock_tolerance
  if is_later and not is_newest and ended_at >= @counting_since { return :counter_went_back }
  match @counters.status(counter) {
    :unseen => if is_newest { :newest_report } else { :overtaken_report }
    :seen if not is_newest => :earlier_again
    :seen if not is_later => :newest_again
    :seen => if @may_repeat(payload) { :repeat } else { :counter_went_back }
    :forgotten => :too_old
  }
}

// Whether a copy may have been numbered before the latest restart.
fn Sensor.keeps_out(self, counter: u32, ended_at: Moment) -> Bool {
  match @stage {
    :added | :restored | :counting => false
    :restarting => ended_at < @counting_since
    :restarted if @is_in_border(ended_at) => not @passes_for_first(counter)
    :restarted => ended_at < @counting_since
  }
}

fn Sensor.is_in_border(self, ended_at: Moment) -> Bool {
  0s <= ended_at - @counting_since < border_length
}

// Where a border begins, if it's centered on a report that ended at this time. After a quick
// restart it begins later, so as to leave out the copies of the last old transmission.
fn border_start(ended_at: Moment) -> Moment { ended_at - border_length / 2 }

// The record has no room for the counter of the first report since the restart, so the lowest that
// it remembers stands in for that. It may be another report's, if a lower one came late or the
// first is 64 behind. That's safe, since a counter that has been seen can't make a new report.
fn Sensor.passes_for_first(self, counter: u32) -> Bool { @counters.is_lowest(counter) }

// Whether this may be its latest payload. That's unknown until a transmission has been noted.
fn Sensor.may_repeat(self, payload: [u8]) -> Bool {
  @history.size == 0 or @counters.matches_payload(payload)
}

// Notes a transmission of its newest report. After a long silence the history starts again, since
// the crop may have grown or the sensor may have been moved.
pub fn Sensor.note_transmission(
  edit self,
  counter: u32,
  payload: [u8],
  ended_at: Moment,
  snr: Snr,
  tuning: Tuning,
  max_silence: Duration,
  now: Moment,
) {
  require counter >= @counters.newest
  proved require not @keeps_out(counter, ended_at)

  // A higher counter needn't be a later transmission, since it may be from before a restart that
  // wasn't noticed. The later one's time has to be kept, or its next copy would pass for a restart.
  // But once the clock is set back, the old times would hide its repeats and restarts.
  is_set_back = @heard_until - now >= clock_tolerance
  keeps_time = @has_own_time() and not is_set_back

  if ended_at - @heard_until > max_silence { @history = History() }
  @history.add(snr, tuning)
  @heard_until = if keeps_time { max(@heard_until, ended_at) } else { ended_at }
  @counters.mark(counter)
  @counters.note_payload(payload)

  match @stage {
    :added => @stage = :counting
    :restored => if is_set_back {
      @stage = :counting
      @counting_since = long_ago
    }
    :restarting => {
      @stage = :restarted
      @counting_since = max(@counting_since, border_start(ended_at))
    }
    :counting | :restarted => {}
  }
}

// Whether `heard_until` is known to be the time of a transmission with its present counters.
fn Sensor.has_own_time(self) -> Bool {
  match @stage {
    :added | :restarting => false
    :restarted => true

    // It may be a removed sensor's, for as long as `counting_since` covers all of its copies.
    :restored => @counting_since - @heard_until < clock_tolerance

    // It is, unless a gateway gave a time that no transmission can have had.
    :counting => @heard_until > long_ago - clock_tolerance
  }
}

// Notes a report that came in after one with a higher counter.
pub fn Sensor.note_overtaken(edit self, counter: u32, ended_at: Moment) {
  require @counters.status(counter) == :unseen
  proved require counter < @counters.newest

  @counters.mark(counter)
  @heard_until = max(@heard_until, ended_at)
}

// Notes another gateway's copy of its latest transmission.
pub fn Sensor.note_merged(edit self, snr: Snr, tuning: Tuning) { @history.improve(snr, tuning) }

// Returns how it should speak, which is `current` if it's to be told nothing. Even a pin may have
// to wait for the margin, since a sensor that no gateway can hear can't be told to come back.
pub fn Sensor.advise(self, current: Tuning, margin: Margin) -> Tuning {
  pin = @pin else return @history.advise(current, margin)
  if @history.allows(current, pin, margin) { pin } else { current }
}

// Forgets its counters and history, given when a transmission with the new counters ended. Returns
// false, and changes nothing, if that isn't later than the latest one that was taken.
pub fn Sensor.restart(edit self, ended_at: Moment) -> Bool {
  if ended_at - @heard_until < clock_tolerance { return false }
  after_latest = @heard_until + clock_tolerance
  self = Sensor {
    counters: Counters(),
    pin: @pin,
    stage: :restarting,
    counting_since: max(@counting_since, max(after_latest, border_start(ended_at))),
    heard_until: @heard_until,
  }

  true
}

// Whether the two records differ in nothing but their serials and pins.
pub spec fn Sensor.has_heard_same_as(self, other: Sensor) -> Bool {
  self == Sensor { ..other, serial: @serial, pin: @pin }
}
