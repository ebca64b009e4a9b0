// Holds each transmission for a moment, so that its copies can be merged into one uplink.

import ./radio { Snr, Tuning }
import ./sensor { Serial, clock_tolerance, no_serial }

// What a sensor sent. Every gateway that heard it passes on the same frame.
pub data Frame {
  sensor: u32,
  counter: u32,
  payload: [u8],
  tuning: Tuning = Tuning {},
  channel: u8 = 0,
  wants_ack: Bool = false,

  // The sensor has received a message that asked for confirmation, since its previous report.
  confirms: Bool = false,
}

// Gateways are numbered from 0, in the order that they were added.
pub type GatewayId = Int

// How one gateway heard a frame. `ended_at` is when the frame ended, by that gateway's clock.
pub data Reception { gateway: GatewayId, ended_at: Moment, snr: Snr }

// Whether a gateway whose clock agrees with the caller's can't have heard this yet.
pub fn is_from_the_future(reception: Reception, now: Moment) -> Bool {
  reception.ended_at - now >= clock_tolerance
}

// One transmission, however many gateways heard it.
pub type Uplink {
  pub readonly sensor: u32,
  pub readonly counter: u32,

  // The payload, or none if the sensor is repeating a report that has already come in.
  pub readonly report: List<u8>?,

  pub readonly tuning: Tuning,
  pub readonly channel: u8,
  pub readonly wants_ack: Bool,

  // One for each gateway, with the strongest first.
  pub readonly receptions: List<Reception>,

  pub readonly serial: Serial,
  first_heard: Moment,

  // The first copy's time and flag, and a repeat's payload, which are kept to compare others with.
  first_ended: Moment,
  confirms: Bool,
  repeated: List<u8>,
}
  claim @serial != no_serial
  claim @receptions.size >= 1 and every later in 0..@receptions.size {
    every earlier in 0..later {
      @receptions[earlier].snr >= @receptions[later].snr
        and @receptions[earlier].gateway != @receptions[later].gateway
    }
  }

// `taken` counts the uplinks that have left, so a serial gives a place in the queue with no search.
pub type Inbox { waiting: Deque<Uplink> = Deque(), taken: Size = 0 }
  claim every place, uplink in @items() { uplink.serial == @taken + place + 1 }

pub type Merge = merged | too_late | different_time | same_gateway | different_frame

pub fn Inbox.new() -> Inbox { Inbox {} }

// Starts an uplink from its first copy, and returns its serial.
pub fn Inbox.open(
  edit self,
  frame: Frame,
  reception: Reception,
  is_new_report: Bool,
  now: Moment,
) -> Serial {
  claim every sensor: u32, counter: u32 {
    @count(sensor, counter)
      == (old self).count(sensor, counter)
        + Int(is_new_report and sensor == frame.sensor and counter == frame.counter)
  }

  claim @extends(old self, frame, reception, is_new_report, now) and result == @last_serial()

  serial = Serial.of(@taken + @waiting.size + 1) else panic("there are fewer than 2^56 uplinks")
  @waiting.push_back(Uplink {
    sensor: frame.sensor,
    counter: frame.counter,
    report: if is_new_report { copy frame.payload } else { none },
    tuning: frame.tuning,
    channel: frame.channel,
    wants_ack: frame.wants_ack,
    receptions: [reception],
    serial,
    first_heard: now,
    first_ended: reception.ended_at,
    confirms: frame.confirms,
    repeated: if is_new_report { [] } else { copy frame.payload },
  })

  serial
}

// Adds a copy to an uplink, if that's still waiting.
pub fn Inbox.merge(edit self, serial: Serial, frame: Frame, reception: Reception) -> Merge {
  claim result == :merged or identical(self, old self)
  claim every sensor: u32, counter: u32 {
    @count(sensor, counter) == (old self).count(sensor, counter)
  }

  claim if result == :merged { @has_merged(old self, serial, frame, reception) }

  // A copy is only turned away for the reason that's given.
  claim match (old self).find(serial) {
    none => result == :too_late
    some(uplink) if not uplink.coincides_with(reception) => result == :different_time
    some(uplink) if not uplink.agrees_with(frame) => result == :different_frame
    some(uplink) if uplink.was_heard_by(reception.gateway) => result == :same_gateway
    else => result == :merged
  }

  edit uplink = @waiting.get(serial - @taken - 1) else return :too_late
  gap = reception.ended_at - uplink.first_ended
  if not -clock_tolerance < gap < clock_tolerance { return :different_time }
  if not uplink.matches(frame) { return :different_frame }
  if uplink.receptions.any(other => other.gateway == reception.gateway) { return :same_gateway }
  rank = uplink.receptions.count(other => other.snr >= reception.snr)
  uplink.receptions.insert(rank, reception)
  :merged
}

fn Uplink.matches(self, frame: Frame) -> Bool {
  payload: [u8] = if @report is some(report) { report } else { @repeated }
  payload == frame.payload
    and @tuning == frame.tuning
    and @channel == frame.channel
    and @wants_ack == frame.wants_ack
    and @confirms == frame.confirms
}

// The least that a gateway's clock is ahead of the caller's, since a frame ends before it's heard.
internal fn Uplink.clock_lead(self, reception: Reception) -> Duration {
  max(reception.ended_at - @first_heard, 0s)
}

// When the oldest uplink will have waited for `merge_time`. If the clock was set back so far that
// the newest is due before the oldest was heard, it's then.
pub fn Inbox.due_at(self, merge_time: Duration) -> Moment? {
  oldest = (try @waiting.first()).first_heard
  newest_due = (try @waiting.last()).first_heard + merge_time
  if newest_due < oldest { newest_due } else { oldest + merge_time }
}

// Removes the oldest uplink, once it has waited for `merge_time`.
pub fn Inbox.take_due(edit self, merge_time: Duration, now: Moment) -> Uplink? {
  claim every sensor: u32, counter: u32 {
    (old self).count(sensor, counter)
      == @count(sensor, counter) + Int(result is some(uplink) and uplink.carries(sensor, counter))
  }

  // If the clock was set back, waiting for it to catch up would hold up every report behind this.
  waited = now - (try @waiting.first()).first_heard
  if 0s <= waited < merge_time { return none }
  @taken += 1
  @waiting.pop_front()
}

// How many of the waiting uplinks carry this report.
pub spec fn Inbox.count(self, sensor: u32, counter: u32) -> Int {
  @waiting.items().count(uplink => uplink.carries(sensor, counter))
}

pub fn Uplink.carries(self, sensor: u32, counter: u32) -> Bool {
  @report is not none and @sensor == sensor and @counter == counter
}

// The uplinks that are waiting, with the oldest first.
pub spec fn Inbox.items(self) -> [Uplink] { @waiting.items() }

pub spec fn Inbox.find(self, serial: Serial) -> Uplink? { @items().get(serial - @taken - 1) }

pub spec fn Inbox.last_serial(self) -> Int { @taken + @items().size }

pub spec fn Uplink.heard_at(self) -> Moment { @first_heard }

// Whether it's `before` with one more uplink, which is made from this copy.
pub spec fn Inbox.extends(
  self,
  before: Inbox,
  frame: Frame,
  reception: Reception,
  is_new_report: Bool,
  now: Moment,
) -> Bool {
  @taken == before.taken
    and @items().last() is some(uplink)
    and @items() == before.items() + [uplink]
    and uplink.sensor == frame.sensor
    and uplink.counter == frame.counter
    and (uplink.report is not none) == is_new_report
    and uplink.agrees_with(frame)
    and uplink.receptions == [reception]
    and uplink.first_heard == now
    and uplink.first_ended == reception.ended_at
}

// Whether it's `before` with this copy added to one uplink, behind those that were as strong.
pub spec fn Inbox.has_merged(
  self,
  before: Inbox,
  serial: Serial,
  frame: Frame,
  reception: Reception,
) -> Bool {
  earlier = before.find(serial) else return false
  later = @find(serial) else return false
  @taken == before.taken
    and @items() == before.items().with_item_at(serial - @taken - 1, later)
    and earlier.coincides_with(reception)
    and earlier.agrees_with(frame)
    and later.differs_only_in_receptions(earlier)
    and any rank in 0..later.receptions.size {
      later.receptions[rank] == reception
        and later.receptions.without(rank) == earlier.receptions
        and every weaker in rank + 1..later.receptions.size {
          later.receptions[weaker].snr < reception.snr
        }
    }
}

spec fn Uplink.differs_only_in_receptions(self, other: Uplink) -> Bool {
  self == Uplink { ..other, receptions: @receptions }
}

// Whether this ended within a second of the first copy.
pub spec fn Uplink.coincides_with(self, reception: Reception) -> Bool {
  -1s < reception.ended_at - @first_ended < 1s
}

pub spec fn Uplink.agrees_with(self, frame: Frame) -> Bool {
  (@tuning, @channel, @wants_ack) == (frame.tuning, frame.channel, frame.wants_ack)
    and @confirms == frame.confirms
    and if @report is some(payload) { payload == frame.payload } else { @repeated == frame.payload }
}

pub spec fn Uplink.was_heard_by(self, gateway: GatewayId) -> Bool {
  any reception in @receptions { reception.gateway == gateway }
}
