// The one record that's kept for each sensor. It owns no other memory.

import crc
import ./counters { Counters }
import ./radio { Snr, Tuning, long_ago }
import ./signal { History, Margin }

// Gateways' clocks have to agree more closely than this. A sensor can't transmit twice within it,
// since it stops to listen in between.
pub const clock_tolerance = 1s

pub data Sensor {
  counters: Counters,
  history: History = History(),

  // The tuning that the application chose for it.
  pin: Tuning? = none,

  // Stands for its latest payload. Here it and the pin take no room, since they fill the history's
  // padding.
  checksum: u32 = 0,

  // When its latest transmission ended.
  ended_at: Moment = long_ago,

  // The uplink for that transmission, or `no_serial` if there's none left to answer.
  serial: Serial = no_serial,

  // A copy that ended before this was numbered before the counter last started again. The first
  // report since then ended at most a second later.
  counting_since: Moment = long_ago,
}

// Uplinks are numbered from 1, in the order that they were first heard.
pub type Serial = Size

pub const no_serial = 0

// What a copy turns out to be.
pub table Arrival   | is_new_report: Bool {
  newest_report     | true
  overtaken_report  | true
  repeat            | false
  latest_again      | false
  earlier_again     | false
  too_old           | false
  counter_went_back | false
}

// Whether a copy may have been numbered before the latest restart. On a clock that's ahead, an old
// report can seem to end up to a second after the first new one, so until then only that one's
// copies are let in.
pub fn Sensor.keeps_out(self, counter: u32, ended_at: Moment) -> Bool {
  if ended_at < @counting_since { return true }
  if not @counters.were_restarted or @counters.is_empty() { return false }
  ended_at - @counting_since < 2 * clock_tolerance and not @counters.is_lowest(counter)
}

// Only a counter that hasn't been seen makes a new report, so a wrong clock can't deliver one
// twice. The time tells a sensor that's speaking again from a gateway that's slow.
pub fn Sensor.classify(self, counter: u32, ended_at: Moment) -> Arrival {
  claim result.is_new_report
    == (@counters.status(counter) == :unseen
      and (counter >= @counters.newest or ended_at - @ended_at < 1s))

  is_newest = counter >= @counters.newest
  is_later = ended_at - @ended_at >= clock_tolerance
  is_earlier = @ended_at - ended_at >= clock_tolerance
  if is_later and not is_newest { return :counter_went_back }
  match @counters.status(counter) {
    :unseen => if is_newest { :newest_report } else { :overtaken_report }
    :seen if is_later => :repeat
    :seen => if is_newest and not is_earlier { :latest_again } else { :earlier_again }
    :forgotten => :too_old
  }
}

// Whether this may be its latest payload. That's unknown until a transmission has been noted.
pub fn Sensor.may_repeat(self, payload: [u8]) -> Bool {
  @history.size == 0 or @checksum == crc.crc32(0, payload)
}

// Notes a transmission of its newest report. After a long silence the history starts again, since
// the crop may have grown or the sensor may have been moved.
pub fn Sensor.note_transmission(
  edit self,
  counter: u32,
  payload: [u8],
  ended_at: Moment,
  snr: Snr,
  tuning: Tuning,
  max_silence: Duration,
) {
  require counter >= @counters.newest

  if @counters.were_restarted and @counters.is_empty() {
    @counting_since = max(@counting_since, ended_at - clock_tolerance)
  }

  @counters.mark(counter)
  if ended_at - @ended_at > max_silence { @history = History() }
  @history.add(snr, tuning)
  @ended_at = ended_at
  @checksum = crc.crc32(0, payload)
}

// Returns how it should speak, which is `current` if it's to be told nothing. Even a pin has to
// wait for the margin, since a sensor that no gateway can hear can't be told to come back.
pub fn Sensor.advise(self, current: Tuning, margin: Margin) -> Tuning {
  pin = @pin else return @history.advise(current, margin)
  if @history.allows(current, pin, margin) { pin } else { current }
}

// Forgets its counters and history, given when a transmission with the new counters ended. Returns
// false, and changes nothing, if that isn't later than the latest one that was taken.
pub fn Sensor.restart(edit self, ended_at: Moment) -> Bool {
  if ended_at - @ended_at < clock_tolerance { return false }
  cutoff = max(@ended_at + clock_tolerance, ended_at - clock_tolerance)
  self = Sensor {
    counters: Counters.restarted(),
    pin: @pin,
    ended_at: @ended_at,
    counting_since: max(@counting_since, cutoff),
  }

  true
}
