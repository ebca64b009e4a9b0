// The claims' terms for tuning and pins. They're never compiled.

part of coordinator

// The sensor's pin if that's safe, or with no pin, the tuning that its history calls for. It's none
// if the sensor is already using that.
spec fn Coordinator.due_tuning(self, uplink: Uplink) -> Tuning? {
  record = try @sensors.get(uplink.sensor)
  if record.pin is some(pin) {
    is_safe = not signal.needs_margin(pin, uplink.tuning)
      or (record.history.size == 16 and record.history.leaves(pin, @settings.margin))
    return if is_safe and pin != uplink.tuning { pin } else { none }
  }

  advised = record.history.advise(uplink.tuning, @settings.margin)
  if advised == uplink.tuning { none } else { advised }
}

// Whether this sensor's pin is now `pin`, and every other's is as it was.
spec fn Coordinator.has_set_pin(self, before: Coordinator, address: u32, pin: Tuning?) -> Bool {
  every other: u32 {
    @pinned_tuning(other) == if other == address { pin } else { before.pinned_tuning(other) }
  }
}
