import coordinator { Allowance, Coordinator, Frame, Reception, Settings, Snr, Uplink }

pub fn at(ms: Int) -> Moment { Moment.from_ms(ms) }
pub fn hour(n: Int) -> Moment { at(0) + n * 1h }

// It has the gateways 0 to 2, and the sensors 0 to 9.
pub fn network(
  settings: Settings = Settings {},
  allowance: Allowance = Allowance {},
) -> Coordinator {
  var server = Coordinator(settings)
  for _ in 0..3 { _ = server.add_gateway(allowance) }
  for address in 0..10 { server.add_sensor(u32(address)) }
  server
}

pub fn via(gateway: Int, ended_ms: Int, snr: Snr = 0.0) -> Reception {
  Reception { gateway, ended_at: at(ended_ms), snr }
}

pub fn drain(edit server: Coordinator, now: Moment) -> List<Uplink> {
  var uplinks = List<Uplink>()
  while server.next_uplink(now) is some(uplink) { uplinks.push(uplink) }
  uplinks
}

// Passes on every copy as soon as the frame has ended, and returns the merged uplink.
pub fn transmit(edit server: Coordinator, frame: Frame, receptions: [Reception]) -> Uplink {
  now = receptions[0].ended_at
  for reception in receptions { server.hear(frame, reception, now) }
  server.next_uplink(now + server.settings.merge_time) else panic("the uplink is due")
}
