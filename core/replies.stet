// Chooses the gateway and the moment for a reply.

import ./gateway { Gateway, Opening }
import ./inbox { GatewayId, Reception, Uplink }
import ./ledger { Span }
import ./radio { Rate, Tuning, downlink_airtime }

// A sensor listens twice after each transmission. In the first window it keeps the channel and the
// rate that it spoke on. In the second it uses the band's fixed channel, at the slowest rate.
pub table Window | delay: Duration {
  first          | 1s
  second         | 2s
}

// A window can't be so long that it runs into the next.
pub type WindowLength = Duration where 0s < it <= 1s

// When a reply may begin: not before `earliest`, and within `window_length` of a window's opening.
pub data Timing { earliest: Moment, window_length: WindowLength }

// A reply that has been booked. The gateway has to send it from `start` to `end`.
pub data Downlink {
  sensor: u32,
  gateway: GatewayId,
  window: Window,

  // The uplink's channel, or none for the second window's fixed one.
  channel: u8?,

  rate: Rate,
  start: Moment,
  end: Moment,
  contents: Contents,
}

// `tuning` is how the sensor should speak from now on. An empty message isn't sent.
pub data Contents { is_ack: Bool, message: List<u8>, tuning: Tuning? }

// The address, the counter, the flags and the signature.
const header_size = 12

const tuning_size = 5

// A reply that only tunes can wait for another day, so it has to leave a quarter of the allowance.
const reserve_divisor = 4

// The bytes in the whole frame. A message takes one more, for its port.
pub fn Contents.frame_size(self) -> Int {
  header_size + @body_size() + Int(not @message.is_empty())
}

pub fn Contents.fits(self, rate: Rate) -> Bool {
  claim result == is_within_limit(self, rate)

  @body_size() <= rate.max_body
}

fn Contents.body_size(self) -> Int { @message.size + tuning_size * Int(@tuning is not none) }

// Whether the sensor or the application is waiting for it.
pub fn Contents.is_needed(self) -> Bool { @is_ack or not @message.is_empty() }

// Whether any of the gateways could still reach the sensor in time, if it were free.
pub fn is_in_time(uplink: Uplink, timing: Timing) -> Bool {
  uplink.receptions.any(reception => {
    timing.earliest < opening(reception.ended_at, :second, timing).closes
  })
}

// Books a reply, or returns none if no gateway that heard the sensor has room for it.
//
// A gateway is deaf for as long as it transmits, and the second window's slow rate can take 24
// times as long. So any gateway in the first window is preferred to the strongest in the second,
// even if the tuning has to be left out to fit.
pub fn book(
  edit gateways: [Gateway],
  uplink: Uplink,
  take contents: Contents,
  timing: Timing,
) -> Downlink? {
  claim is_booked(old gateways, gateways, result)
  claim if result is some(downlink) {
    downlink.sensor == uplink.sensor
      and downlink.start >= timing.earliest
      and is_in_window(downlink, uplink, timing.window_length)
      and is_receivable(downlink, uplink)
  }

  tuning = contents.tuning
  for window in Window.all {
    invariant identical(gateways, old gateways)

    contents.tuning = tuning
    var slot = book_in(window, edit gateways, uplink, contents, timing)
    if slot is none and tuning is not none and contents.is_needed() {
      contents.tuning = none
      slot = book_in(window, edit gateways, uplink, contents, timing)
    }

    (gateway, Span { start, end }) = slot else continue
    channel = if window == :first { uplink.channel } else { none }
    rate = window.rate(uplink)
    return Downlink { sensor: uplink.sensor, gateway, window, channel, rate, start, end, contents }
  }

  none
}

// Books the strongest gateway that has room in one window.
fn book_in(
  window: Window,
  edit gateways: [Gateway],
  uplink: Uplink,
  contents: Contents,
  timing: Timing,
) -> (GatewayId, Span)? {
  claim if result is some((id, span)) {
    span.start >= timing.earliest and any reception in uplink.receptions {
      reception.gateway == id
        and is_listening(window, reception.ended_at, timing.window_length, span.start)
    }
  }

  rate = window.rate(uplink)
  if not contents.fits(rate) { return none }
  airtime = downlink_airtime(rate, contents.frame_size())
  for reception in uplink.receptions {
    invariant identical(gateways, old gateways)

    edit gateway = gateway_of(edit gateways, reception)
    reserve = if contents.is_needed() {
      0s
    } else {
      gateway.ledger.allowance.airtime / reserve_divisor
    }

    if gateway.book(opening(reception.ended_at, window, timing), airtime, reserve) is some(span) {
      return (reception.gateway, span)
    }
  }

  none
}

pub fn gateway_of(gateways: [Gateway], reception: Reception) -> edit Gateway {
  gateways.get(reception.gateway)
    else panic("an uplink is answered by the coordinator that made it")
}

fn Window.rate(self, uplink: Uplink) -> Rate {
  match self {
    :first => uplink.tuning.rate
    :second => :sf12
  }
}

fn opening(ended_at: Moment, window: Window, timing: Timing) -> Opening {
  opens = ended_at + window.delay
  Opening { opens: max(opens, timing.earliest), closes: opens + timing.window_length }
}

// Whether the gateways' histories have gained this downlink, if there is one, and nothing else.
pub spec fn is_booked(before: [Gateway], after: [Gateway], sent: Downlink?) -> Bool {
  after.size == before.size and every id, gateway in after {
    gateway.ledger.allowance == before[id].ledger.allowance
      and if sent is some(downlink) and downlink.gateway == id {
        downlink.start <= downlink.end
          and gateway.ledger.history()
            == before[id].ledger.history() + [Span { start: downlink.start, end: downlink.end }]
      } else {
        gateway.ledger.history() == before[id].ledger.history()
      }
  }
}

// Whether a downlink begins in its window, as timed by a gateway that heard the sensor and sends
// it.
pub spec fn is_in_window(downlink: Downlink, uplink: Uplink, length: WindowLength) -> Bool {
  any reception in uplink.receptions {
    reception.gateway == downlink.gateway
      and is_listening(downlink.window, reception.ended_at, length, downlink.start)
  }
}

spec fn is_listening(window: Window, ended_at: Moment, length: WindowLength, at: Moment) -> Bool {
  opens = ended_at.micros() + if window == :first { 1_000_000 } else { 2_000_000 }
  opens <= at.micros() < opens + length.micros()
}

// Whether a downlink is on the channel and at the rate that the sensor listens to, and fits a
// frame.
pub spec fn is_receivable(downlink: Downlink, uplink: Uplink) -> Bool {
  is_within_limit(downlink.contents, downlink.rate)
    and if downlink.window == :first {
      downlink.channel == uplink.channel and downlink.rate == uplink.tuning.rate
    } else {
      downlink.channel is none and downlink.rate == :sf12
    }
}

spec fn is_within_limit(contents: Contents, rate: Rate) -> Bool {
  contents.message.size + (if contents.tuning is none { 0 } else { 5 }) <= body_limit(rate)
}

// These are written out apart from `Rate.max_body`, so that a slip in that table is noticed.
pub spec fn body_limit(rate: Rate) -> Int {
  match rate {
    :sf12 | :sf11 | :sf10 => 51
    :sf9 => 115
    :sf8 | :sf7 => 222
  }
}
