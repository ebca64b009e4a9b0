import coordinator {
  Allowance, Coordinator, Downlink, Frame, Reception, Settings, Snr, Tuning, Uplink,
}

// These are all at full power.
pub const sf7 = Tuning { rate: :sf7 }
pub const sf10 = Tuning { rate: :sf10 }
pub const sf11 = Tuning { rate: :sf11 }
pub const sf12 = Tuning { rate: :sf12 }

pub fn at(ms: Int) -> Moment { Moment.from_ms(ms) }
pub fn hour(n: Int) -> Moment { at(0) + n * 1h }

// It has the gateways 0 to 2, and the sensors 0 to 9.
pub fn network(
  settings: Settings = Settings {},
  allowance: Allowance = Allowance {},
) -> Coordinator {
  var server = Coordinator(settings)
  for _ in 0..3 { _ = server.add_gateway(allowance) }
  for address in 0..10 { server.add_sensor(u32(address)) }
  server
}

// A frame that has no flag and asks for no acknowledgment.
pub fn report(
  counter: Int,
  tuning: Tuning = sf12,
  payload: [u8] = "wet",
  sensor: u32 = 7,
) -> Frame {
  Frame { sensor, counter: u32(counter), payload, tuning }
}

// A frame that asks for an acknowledgment.
pub fn asking(counter: Int, tuning: Tuning = sf12, sensor: u32 = 7) -> Frame {
  Frame { ..report(counter, tuning, sensor: sensor), wants_ack: true }
}

// How a gateway heard a frame.
pub fn via(gateway: Int, ended_at: Moment, snr: Snr = 0.0) -> Reception {
  Reception { gateway, ended_at, snr }
}

pub fn drain(edit server: Coordinator, now: Moment) -> List<Uplink> {
  var uplinks = List<Uplink>()
  while server.next_uplink(now) is some(uplink) { uplinks.push(uplink) }
  uplinks
}

// Passes on every copy as soon as the frame has ended, and returns the merged uplink.
pub fn transmit(edit server: Coordinator, frame: Frame, receptions: [Reception]) -> Uplink {
  now = receptions[0].ended_at
  for reception in receptions { server.hear(frame, reception, now) }
  server.next_uplink(now + server.settings.merge_time) else panic("the uplink is due")
}

// Gateway 0 hears the frame as it ends, and its reply is asked for 200 ms later.
pub fn exchange(
  edit server: Coordinator,
  frame: Frame,
  ended_at: Moment,
  snr: Snr = 0.0,
  message: [u8] = [],
) -> Downlink? {
  uplink = transmit(edit server, frame, [via(0, ended_at, snr)])
  server.reply(uplink, ended_at + 200ms, message)
}

// What a reply carries, such as "ack open #1".
pub fn said(reply: Downlink?) -> Text {
  contents = reply?.contents else return "nothing"
  var words = List<Text>()
  if contents.is_ack { words.push("ack") }
  if not contents.message.is_empty() { words.push(contents.message.utf8_lossy()) }
  if contents.number is some(number) { words.push("#{number}") }
  if contents.tuning is not none { words.push("tuning") }
  words.join(" ")
}
