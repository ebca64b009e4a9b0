// The claims' terms for replies. They're never compiled.

part of coordinator

// Whether the uplink's serial has been given out.
pub spec fn Coordinator.has_made(self, uplink: Uplink) -> Bool {
  uplink.serial <= @inbox.last_serial()
}

pub spec fn Coordinator.may_answer(self, uplink: Uplink) -> Bool {
  @sensors.get(uplink.sensor) is some(record) and record.serial == uplink.serial
}

spec fn Coordinator.is_listening(self, uplink: Uplink, now: Moment) -> Bool {
  @may_answer(uplink)
    and not replies.has_closed(uplink, @timing_at(now))
    and every reception in uplink.receptions { reception.ended_at - now < 1s }
}

spec fn Coordinator.has_no_room(self, uplink: Uplink, contents: Contents, now: Moment) -> Bool {
  @are_up_to_date(uplink, now)
    and replies.is_full(@gateways, uplink, contents, @timing_at(now), :first)
    and replies.is_full(@gateways, uplink, contents, @timing_at(now), :second)
}

// Whether every gateway that heard the sensor has been refunded up to `now`.
spec fn Coordinator.are_up_to_date(self, uplink: Uplink, now: Moment) -> Bool {
  every reception in uplink.receptions {
    @gateways.get(reception.gateway) is some(gateway) and gateway.ledger.now >= now
  }
}

// Whether no gateway's time has been moved beyond `now`.
spec fn Coordinator.has_not_passed(self, before: Coordinator, now: Moment) -> Bool {
  @gateways.size == before.gateways.size and every id, gateway in @gateways {
    gateway.ledger.now <= max(before.gateways[id].ledger.now, now)
  }
}

spec fn Coordinator.timing_at(self, now: Moment) -> Timing {
  Timing { earliest: now + @settings.lead_time, window_length: @settings.window_length }
}
