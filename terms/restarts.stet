// The claims' terms for a sensor whose counter starts again. They're never compiled.

part of coordinator

// A copy that ended before this is from before the sensor was last restarted or restored.
pub spec fn Coordinator.counting_since(self, address: u32) -> Moment {
  @sensors.get(address)?.counting_since else radio.long_ago
}

// Whether no report has been taken since the sensor was restarted.
pub spec fn Coordinator.has_just_restarted(self, address: u32) -> Bool {
  @sensors.get(address) is some(record) and record.stage == :restarting
}

// Whether this is too early for any report since the sensor was restarted.
pub spec fn Coordinator.predates_restart(self, address: u32, ended_at: Moment) -> Bool {
  @sensors.get(address) is some(record)
    and record.stage is :restarting | :restarted
    and ended_at < record.counting_since
}

// Whether this is too early for any report but the first that was taken since the restart.
pub spec fn Coordinator.borders_restart(self, address: u32, ended_at: Moment) -> Bool {
  @sensors.get(address) is some(record)
    and record.stage == :restarted
    and ended_at - record.counting_since < 2s
}

// Whether a copy may be from before the restart. The lowest counter stands in for the first.
spec fn Coordinator.may_predate_restart(self, frame: Frame, ended_at: Moment) -> Bool {
  @predates_restart(frame.sensor, ended_at)
    or (@borders_restart(frame.sensor, ended_at)
      and @sensors.get(frame.sensor)?.counters.is_lowest(frame.counter) == false)
}
