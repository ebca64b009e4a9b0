// The claims' terms for tuning and pins. They're never compiled.

part of coordinator

// Whether the sensor's history is the one that this copy calls for, given what it was `earlier`.
// Its checksum and serial change just when a reading is added.
spec fn Coordinator.has_noted_signal(
  self,
  earlier: Coordinator,
  frame: Frame,
  reception: Reception,
  heard: Heard,
) -> Bool {
  before = earlier.sensors.get(frame.sensor) else return true
  after = @sensors.get(frame.sensor) else return true
  level = signal.at_full_power(reception.snr, frame.tuning)
  is_newest = frame.counter >= before.counters.newest
  gap = reception.ended_at - before.heard_until
  if heard == :repeat or (heard == :new_report and is_newest) {
    is_newest
      and (heard == :new_report or gap >= 1s)
      and after.counters.checksum == crc.crc32_of(0, frame.payload)
      and after.serial == @inbox.last_serial()
      and if gap > @settings.max_silence {
        after.history.size == 1 and signal.is_rounded_down(after.history.at(0), level)
      } else {
        after.history.extends(before.history, level)
      }
  } else {
    after.counters.checksum == before.counters.checksum
      and after.serial == before.serial
      and if heard == :merged {
        is_newest and gap < 1s and after.history.improves(before.history, level)
      } else {
        after.history == before.history
      }
  }
}

// The sensor's pin if that's safe, or with no pin, the tuning that its history calls for. It's none
// if the sensor is already using that.
spec fn Coordinator.due_tuning(self, uplink: Uplink) -> Tuning? {
  record = try @sensors.get(uplink.sensor)
  if record.pin is some(pin) {
    is_safe = not signal.needs_margin(pin, uplink.tuning)
      or (record.history.size == 16 and record.history.leaves(pin, @settings.margin))
    return if is_safe and pin != uplink.tuning { pin } else { none }
  }

  advised = record.history.advise(uplink.tuning, @settings.margin)
  if advised == uplink.tuning { none } else { advised }
}

// Whether this sensor's pin is now `pin`, and every other's is as it was.
spec fn Coordinator.has_set_pin(self, before: Coordinator, address: u32, pin: Tuning?) -> Bool {
  every other: u32 {
    @pinned_tuning(other) == if other == address { pin } else { before.pinned_tuning(other) }
  }
}
