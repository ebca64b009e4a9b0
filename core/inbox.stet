// Holds each transmission for a moment, so that its copies can be merged into one uplink.

import ./radio { Snr, Tuning }
import ./sensor { Serial, no_serial }

// What a sensor sent. Every gateway that heard it passes on the same frame.
pub data Frame {
  sensor: u32,
  counter: u32,
  payload: [u8],
  tuning: Tuning = Tuning {},
  channel: u8 = 0,
  wants_ack: Bool = false,
}

// Gateways are numbered from 0, in the order that they were added.
pub type GatewayId = Int

// How one gateway heard a frame. `ended_at` is when the frame ended, by that gateway's clock.
pub data Reception { gateway: GatewayId, ended_at: Moment, snr: Snr }

// One transmission, however many gateways heard it.
pub type Uplink {
  pub readonly sensor: u32,
  pub readonly counter: u32,

  // The payload, or none if the sensor is repeating a report that has already come in.
  pub readonly report: List<u8>?,

  pub readonly tuning: Tuning,
  pub readonly channel: u8,
  pub readonly wants_ack: Bool,

  // One for each gateway, with the strongest first.
  pub readonly receptions: List<Reception>,

  pub readonly serial: Serial,
  first_heard: Moment,

  // A repeat's payload, which is only kept to compare its copies with.
  repeated: List<u8>,
}
  claim @serial != no_serial

// `taken` counts the uplinks that have left, so a serial gives a place in the queue with no search.
pub type Inbox { waiting: Deque<Uplink> = Deque(), taken: Size = 0 }

pub type Merge = merged | too_late | same_gateway | different_frame

pub fn Inbox.new() -> Inbox { Inbox {} }

// Starts an uplink from its first copy, and returns its serial.
pub fn Inbox.open(
  edit self,
  frame: Frame,
  reception: Reception,
  is_new_report: Bool,
  now: Moment,
) -> Serial {
  claim every sensor: u32, counter: u32 {
    @count(sensor, counter)
      == (old self).count(sensor, counter)
        + Int(is_new_report and sensor == frame.sensor and counter == frame.counter)
  }

  serial = Serial.of(@taken + @waiting.size + 1) else panic("there are fewer than 2^56 uplinks")
  @waiting.push_back(Uplink {
    sensor: frame.sensor,
    counter: frame.counter,
    report: if is_new_report { copy frame.payload } else { none },
    tuning: frame.tuning,
    channel: frame.channel,
    wants_ack: frame.wants_ack,
    receptions: [reception],
    serial,
    first_heard: now,
    repeated: if is_new_report { [] } else { copy frame.payload },
  })

  serial
}

// Adds a copy to an uplink, if that's still waiting.
pub fn Inbox.merge(edit self, serial: Serial, frame: Frame, reception: Reception) -> Merge {
  claim result == :merged or identical(self, old self)
  claim every sensor: u32, counter: u32 {
    @count(sensor, counter) == (old self).count(sensor, counter)
  }

  edit uplink = @waiting.get(serial - @taken - 1) else return :too_late
  if not uplink.matches(frame) { return :different_frame }
  if uplink.receptions.any(other => other.gateway == reception.gateway) { return :same_gateway }
  rank = uplink.receptions.count(other => other.snr >= reception.snr)
  uplink.receptions.insert(rank, reception)
  :merged
}

fn Uplink.matches(self, frame: Frame) -> Bool {
  payload: [u8] = if @report is some(report) { report } else { @repeated }
  payload == frame.payload
    and @tuning == frame.tuning
    and @channel == frame.channel
    and @wants_ack == frame.wants_ack
}

// When the oldest uplink will have waited for `merge_time`.
pub fn Inbox.due_at(self, merge_time: Duration) -> Moment? {
  (try @waiting.first()).first_heard + merge_time
}

// Removes the oldest uplink, once it has waited for `merge_time`.
pub fn Inbox.take_due(edit self, merge_time: Duration, now: Moment) -> Uplink? {
  claim every sensor: u32, counter: u32 {
    (old self).count(sensor, counter)
      == @count(sensor, counter) + Int(result is some(uplink) and uplink.carries(sensor, counter))
  }

  // If the clock was set back, waiting for it to catch up would hold up every report behind this.
  waited = now - (try @waiting.first()).first_heard
  if 0s <= waited < merge_time { return none }
  @taken += 1
  @waiting.pop_front()
}

// How many of the waiting uplinks carry this report.
pub spec fn Inbox.count(self, sensor: u32, counter: u32) -> Int {
  @waiting.items().count(uplink => uplink.carries(sensor, counter))
}

pub fn Uplink.carries(self, sensor: u32, counter: u32) -> Bool {
  @report is not none and @sensor == sensor and @counter == counter
}
