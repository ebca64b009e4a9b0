// The one record that's kept for each sensor. It owns no other memory.

import ./counters { Counters }
import ./radio { Snr, Tuning, long_ago }
import ./signal { History, Margin }

// Gateways' clocks have to agree more closely than this. A sensor can't transmit twice within it,
// since it stops to listen in between.
pub const clock_tolerance = 1s

pub data Sensor {
  counters: Counters,
  history: History = History(),

  // The tuning that the application chose for it.
  pin: Tuning? = none,

  // Whether its counters have been started again since it was added.
  were_restarted: Bool = false,

  // When the latest of the transmissions that were taken ended, whatever its counter.
  heard_until: Moment = long_ago,

  // The latest uplink for its newest report, or `no_serial` if there's none left to answer.
  serial: Serial = no_serial,

  // A copy that ended before this is from before its counters were last restarted or restored. The
  // first report after a restart ended at most a second later.
  counting_since: Moment = long_ago,
}

// Uplinks are numbered from 1, in the order that they were first heard.
pub type Serial = Size

pub const no_serial = 0

// What a copy turns out to be.
pub table Arrival   | is_new_report: Bool {
  newest_report     | true
  overtaken_report  | true
  repeat            | false
  newest_again      | false
  earlier_again     | false
  too_old           | false
  counter_went_back | false
}

// Whether a copy may have been numbered before the latest restart. On a clock that's ahead, an old
// report can seem to end up to a second after the first new one, so until then only that one's
// copies are let in.
pub fn Sensor.keeps_out(self, counter: u32, ended_at: Moment) -> Bool {
  if not @were_restarted { return false }
  is_first = @counters.is_empty() or @counters.is_lowest(counter)
  ended_at - @counting_since < if is_first { 0s } else { 2 * clock_tolerance }
}

// Only a counter that hasn't been seen makes a new report, so a wrong clock can't deliver one
// twice. The time tells a sensor that's speaking again from a gateway that's slow.
pub fn Sensor.classify(self, counter: u32, ended_at: Moment) -> Arrival {
  claim result.is_new_report
    == (@counters.status(counter) == :unseen
      and (counter >= @counters.newest
        or ended_at - @heard_until < 1s
        or ended_at < @counting_since))

  is_newest = counter >= @counters.newest
  is_later = ended_at - @heard_until >= clock_tolerance
  if is_later and not is_newest and ended_at >= @counting_since { return :counter_went_back }
  match @counters.status(counter) {
    :unseen => if is_newest { :newest_report } else { :overtaken_report }
    :seen if is_newest => if is_later { :repeat } else { :newest_again }
    :seen => :earlier_again
    :forgotten => :too_old
  }
}

// Whether this may be its latest payload. That's unknown until a transmission has been noted.
pub fn Sensor.may_repeat(self, payload: [u8]) -> Bool {
  @history.size == 0 or @counters.matches_payload(payload)
}

// Notes a transmission of its newest report. After a long silence the history starts again, since
// the crop may have grown or the sensor may have been moved.
pub fn Sensor.note_transmission(
  edit self,
  counter: u32,
  payload: [u8],
  ended_at: Moment,
  snr: Snr,
  tuning: Tuning,
  max_silence: Duration,
  now: Moment,
) {
  require counter >= @counters.newest

  if ended_at - @heard_until > max_silence { @history = History() }
  @history.add(snr, tuning)
  @note_time(ended_at, now)
  @counters.mark(counter)
  @counters.note_payload(payload)
}

// A higher counter needn't be a later transmission, since it may be from before a restart that
// wasn't noticed. The later one's time has to be kept, or its next copy would pass for a restart.
fn Sensor.note_time(edit self, ended_at: Moment, now: Moment) {
  if @counters.is_empty() {
    @heard_until = ended_at
    if @were_restarted {
      @counting_since = max(@counting_since, ended_at - clock_tolerance)
    }
  } else if @heard_until - now >= clock_tolerance {
    // The clocks have been set back, and the old times would hide its repeats and restarts.
    @heard_until = ended_at
    if not @were_restarted { @counting_since = long_ago }
  } else if @counting_since - @heard_until >= clock_tolerance {
    // It was restored with what may be another sensor's time, which `counting_since` still covers.
    @heard_until = ended_at
  } else {
    @heard_until = max(@heard_until, ended_at)
  }
}

// Notes a report that came in after one with a higher counter.
pub fn Sensor.note_overtaken(edit self, counter: u32, ended_at: Moment) {
  require @counters.status(counter) == :unseen

  @counters.mark(counter)
  @heard_until = max(@heard_until, ended_at)
}

// Returns how it should speak, which is `current` if it's to be told nothing. Even a pin may have
// to wait for the margin, since a sensor that no gateway can hear can't be told to come back.
pub fn Sensor.advise(self, current: Tuning, margin: Margin) -> Tuning {
  pin = @pin else return @history.advise(current, margin)
  if @history.allows(current, pin, margin) { pin } else { current }
}

// Forgets its counters and history, given when a transmission with the new counters ended. Returns
// false, and changes nothing, if that isn't later than the latest one that was taken.
pub fn Sensor.restart(edit self, ended_at: Moment) -> Bool {
  if ended_at - @heard_until < clock_tolerance { return false }
  cutoff = max(@heard_until + clock_tolerance, ended_at - clock_tolerance)
  self = Sensor {
    counters: Counters(),
    were_restarted: true,
    pin: @pin,
    heard_until: @heard_until,
    counting_since: max(@counting_since, cutoff),
  }

  true
}
