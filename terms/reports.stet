// The claims' terms for sensors and their reports. They're never compiled.

part of coordinator

pub spec fn Coordinator.knows(self, address: u32) -> Bool { @sensors.has(address) }

// The sensor's highest counter.
pub spec fn Coordinator.newest(self, address: u32) -> u32? {
  @sensors.get(address)?.counters.newest
}

// Whether a copy of this report would be taken as new, unless it predates a restart or shows one.
pub spec fn Coordinator.awaits(self, address: u32, counter: u32) -> Bool {
  @sensors.get(address) is some(record) and record.counters.status(counter) == :unseen
}

// How many times this report is waiting for `next_uplink`.
pub spec fn Coordinator.queued(self, address: u32, counter: u32) -> Int {
  @inbox.count(address, counter)
}

// The time from which this sensor's next repeat would be measured.
pub spec fn Coordinator.heard_until(self, address: u32) -> Moment {
  @sensors.get(address)?.heard_until else @removed_until
}

// Whether a transmission that was taken would now be from the future.
pub spec fn Coordinator.is_set_back_at(self, now: Moment) -> Bool {
  @removed_until - now >= 1s or any _, record in @sensors { record.heard_until - now >= 1s }
}

// Whether the sensor's times are those that this copy calls for, given what they were `earlier`.
spec fn Coordinator.has_noted_time(
  self,
  earlier: Coordinator,
  frame: Frame,
  reception: Reception,
  heard: Heard,
  now: Moment,
) -> Bool {
  before = earlier.sensors.get(frame.sensor) else return true
  after = @sensors.get(frame.sensor) else return true
  is_taken = heard is :new_report | :repeat
  is_newest = is_taken and frame.counter >= before.counters.newest
  is_set_back = before.heard_until - now >= 1s
  is_stale = before.counters.is_empty() or before.counting_since - before.heard_until >= 1s
  moves = (is_taken and reception.ended_at > before.heard_until)
    or (is_newest and (is_set_back or is_stale))
  after.heard_until == (if moves { reception.ended_at } else { before.heard_until })
    and if before.stage is :restarting | :restarted {
      after.counting_since >= before.counting_since
    } else {
      after.counting_since == before.counting_since
        or (is_set_back and after.counting_since == radio.long_ago)
    }
}
