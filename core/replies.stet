// Chooses the gateway and the moment for a reply.

import ./gateway { Gateway, Opening }
import ./inbox { GatewayId, Uplink }
import ./radio { Rate, downlink_airtime }

// A sensor listens twice after each transmission. In the first window it keeps the channel and the
// rate that it spoke on. In the second it uses the band's fixed channel, at the slowest rate.
pub table Window | delay: Duration {
  first          | 1s
  second         | 2s
}

// A window can't be so long that it runs into the next.
pub type WindowLength = Duration where 0s < it <= 1s

// When a reply may begin: not before `earliest`, and within `window_length` of a window's opening.
pub data Timing { earliest: Moment, window_length: WindowLength }

// A reply that has been booked. The gateway has to send it from `start` to `end`.
pub data Downlink {
  sensor: u32,
  gateway: GatewayId,
  window: Window,
  rate: Rate,
  start: Moment,
  end: Moment,
  contents: Contents,
}

pub data Contents { is_ack: Bool, message: List<u8> }

// The address, the counter, the flags and the signature.
const header_size = 12

// The bytes in the whole frame. A message takes one more, for its port.
pub fn Contents.frame_size(self) -> Int {
  header_size + @message.size + Int(not @message.is_empty())
}

pub fn Contents.fits(self, rate: Rate) -> Bool { @message.size <= rate.max_body }

// Whether any of the gateways could still reach the sensor in time, if it were free.
pub fn is_in_time(uplink: Uplink, timing: Timing) -> Bool {
  uplink.receptions.any(reception => {
    timing.earliest < opening(reception.ended_at, :second, timing).closes
  })
}

// Books a reply, or returns none if no gateway that heard the sensor has room for it.
//
// A gateway is deaf for as long as it transmits, and the second window's slow rate can take 24
// times as long. So any gateway in the first window is preferred to the strongest in the second.
pub fn book(
  edit gateways: [Gateway],
  uplink: Uplink,
  take contents: Contents,
  timing: Timing,
) -> Downlink? {
  for window in Window.all {
    rate = if window == :first { uplink.tuning.rate } else { :sf12 }
    if not contents.fits(rate) { continue }
    airtime = downlink_airtime(rate, contents.frame_size())
    for reception in uplink.receptions {
      gateway = reception.gateway
      span = gateways[gateway].book(opening(reception.ended_at, window, timing), airtime, 0s)
        else continue
      (start, end) = (span.start, span.end)
      return Downlink { sensor: uplink.sensor, gateway, window, rate, start, end, contents }
    }
  }

  none
}

fn opening(ended_at: Moment, window: Window, timing: Timing) -> Opening {
  opens = ended_at + window.delay
  Opening { opens: max(opens, timing.earliest), closes: opens + timing.window_length }
}
