// Chooses the gateway and the moment for a reply.

import ./gateway { Gateway, Opening }
import ./inbox { GatewayId, Reception, Uplink }
import ./ledger { Span }
import ./outbox { MessageNumber }
import ./radio { Rate, Tuning, downlink_airtime }

// A sensor listens twice after each transmission. In the first window it keeps the channel and the
// rate that it spoke on. In the second it uses the band's fixed channel, at the slowest rate.
pub table Window | delay: Duration {
  first          | 1s
  second         | 2s
}

// A window can't be so long that it runs into the next.
pub type WindowLength = Duration where 0s < it <= 1s

// When a reply may begin: not before `earliest` on the caller's clock, and within `window_length`
// of a window's opening.
pub data Timing { earliest: Moment, window_length: WindowLength }

// A reply that has been booked. The gateway has to send it from `start` to `end`.
pub data Downlink {
  sensor: u32,
  gateway: GatewayId,
  window: Window,

  // The uplink's channel, or none for the second window's fixed one.
  channel: u8?,

  rate: Rate,
  start: Moment,
  end: Moment,
  contents: Contents,
}

// `tuning` is how the sensor should speak from now on. An empty message isn't sent.
pub data Contents {
  is_ack: Bool,
  message: List<u8>,
  tuning: Tuning?,

  // The message's number, if it was queued. That's for the application, and isn't transmitted.
  number: MessageNumber? = none,
}

// Whether the frame asks the sensor to confirm its message. The header has room for that.
pub fn Contents.wants_confirmation(self) -> Bool { @number is not none }

// The address, the counter, the flags and the signature.
const header_size = 12

const tuning_size = 5

// A reply that only tunes can wait for another day, so it has to leave a quarter of the allowance.
const reserve_divisor = 4

// The bytes in the whole frame. A message takes one more, for its port.
pub fn Contents.frame_size(self) -> Int {
  header_size + @body_size() + Int(not @message.is_empty())
}

pub fn Contents.fits(self, rate: Rate) -> Bool {
  claim result == is_within_limit(self, rate)

  @body_size() <= rate.max_body
}

fn Contents.body_size(self) -> Int { @message.size + tuning_size * Int(@tuning is not none) }

// Whether the sensor or the application is waiting for it.
pub fn Contents.is_needed(self) -> Bool { @is_ack or not @message.is_empty() }

// Whether any of the gateways could still reach the sensor in time, if it were free.
pub fn is_in_time(uplink: Uplink, timing: Timing) -> Bool {
  claim result == not has_closed(uplink, timing)

  uplink.receptions.any(reception => {
    timing.earliest_at(uplink, reception) < opening(uplink, reception, :second, timing).closes
  })
}

// Books a reply, or returns none if no gateway that heard the sensor has room for it.
//
// A gateway is deaf for as long as it transmits, and the second window's slow rate can take 24
// times as long. So any gateway in the first window is preferred to the strongest in the second,
// even if the tuning has to be left out to fit.
pub fn book(
  edit gateways: [Gateway],
  uplink: Uplink,
  take contents: Contents,
  timing: Timing,
) -> Downlink? {
  claim is_booked(old gateways, gateways, result)
  claim every id, gateway in gateways { gateway.ledger.now == (old gateways)[id].ledger.now }
  claim if result is some(downlink) {
    downlink.sensor == uplink.sensor
      and is_reachable(downlink, uplink, timing)
      and is_in_window(downlink, uplink, timing.window_length)
      and is_receivable(downlink, uplink)
      and downlink.end
        == downlink.start + downlink_airtime(downlink.rate, downlink.contents.frame_size())
  }

  // It takes the first window that has room, without the tuning if something else is needed.
  claim every window: Window {
    if not is_full(old gateways, uplink, old contents, timing, window)
        or (has_ack_or_message(old contents)
          and not is_full(old gateways, uplink, untuned(old contents), timing, window)) {
      result is some(downlink) and Int(downlink.window) <= Int(window)
    }
  }

  // The tuning is only left out for that reason.
  claim if result is some(downlink) and downlink.contents != old contents {
    downlink.contents == untuned(old contents)
      and has_ack_or_message(old contents)
      and is_full(old gateways, uplink, old contents, timing, downlink.window)
  }

  // No stronger gateway could have sent it in that window.
  claim if result is some(downlink) {
    is_first_choice(
      old gateways,
      uplink,
      downlink.contents,
      timing,
      downlink.window,
      downlink.gateway,
    )
  }

  tuning = contents.tuning
  for tried, window in Window.all {
    invariant identical(gateways, old gateways)
    invariant every earlier: Window {
      if Int(earlier) < tried {
        is_full(old gateways, uplink, old contents, timing, earlier)
          and if has_ack_or_message(old contents) {
            is_full(old gateways, uplink, untuned(old contents), timing, earlier)
          }
      }
    }

    contents.tuning = tuning
    var slot = book_in(window, edit gateways, uplink, contents, timing)
    if slot is none and tuning is not none and contents.is_needed() {
      contents.tuning = none
      slot = book_in(window, edit gateways, uplink, contents, timing)
    }

    (gateway, Span { start, end }) = slot else continue
    channel = if window == :first { uplink.channel } else { none }
    rate = window.rate(uplink)
    return Downlink { sensor: uplink.sensor, gateway, window, channel, rate, start, end, contents }
  }

  none
}

// Books the strongest gateway that has room in one window.
fn book_in(
  window: Window,
  edit gateways: [Gateway],
  uplink: Uplink,
  contents: Contents,
  timing: Timing,
) -> (GatewayId, Span)? {
  claim if result is some((_, span)) {
    contents.fits(window.rate(uplink))
      and span.end == span.start + downlink_airtime(window.rate(uplink), contents.frame_size())
  }

  claim if result is some((id, span)) {
    any reception in uplink.receptions {
      reception.gateway == id
        and is_still_ahead(span.start, uplink, reception, timing)
        and is_window_open(window, reception.ended_at, timing.window_length, span.start)
    }
  }

  claim if result is some((id, _)) {
    is_first_choice(old gateways, uplink, contents, timing, window, id)
  } else {
    is_full(old gateways, uplink, contents, timing, window)
  }

  rate = window.rate(uplink)
  if not contents.fits(rate) { return none }
  airtime = downlink_airtime(rate, contents.frame_size())
  for rank, reception in uplink.receptions {
    invariant identical(gateways, old gateways)
    invariant every stronger in 0..rank {
      is_full_at(gateways, uplink, contents, timing, window, uplink.receptions[stronger])
    }

    edit gateway = gateway_of(edit gateways, reception)
    reserve = if contents.is_needed() {
      0s
    } else {
      gateway.ledger.allowance.airtime / reserve_divisor
    }

    if gateway.book(opening(uplink, reception, window, timing), airtime, reserve) is some(span) {
      return (reception.gateway, span)
    }
  }

  none
}

pub fn gateway_of(gateways: [Gateway], reception: Reception) -> edit Gateway {
  gateways.get(reception.gateway)
    else panic("an uplink is answered by the coordinator that made it")
}

fn Window.rate(self, uplink: Uplink) -> Rate {
  match self {
    :first => uplink.tuning.rate
    :second => :sf12
  }
}

fn Timing.earliest_at(self, uplink: Uplink, reception: Reception) -> Moment {
  @earliest + uplink.clock_lead(reception)
}

// What's left of a window, on the clock of one gateway.
fn opening(uplink: Uplink, reception: Reception, window: Window, timing: Timing) -> Opening {
  opens = reception.ended_at + window.delay
  earliest = timing.earliest_at(uplink, reception)
  Opening { opens: max(opens, earliest), closes: opens + timing.window_length }
}

// Whether the gateways' histories have gained this downlink, if there is one, and nothing else.
pub spec fn is_booked(before: [Gateway], after: [Gateway], sent: Downlink?) -> Bool {
  after.size == before.size and every id, gateway in after {
    gateway.ledger.allowance == before[id].ledger.allowance
      and if sent is some(downlink) and downlink.gateway == id {
        downlink.start <= downlink.end
          and gateway.ledger.history()
            == before[id].ledger.history() + [Span { start: downlink.start, end: downlink.end }]
      } else {
        gateway.ledger.history() == before[id].ledger.history()
      }
  }
}

// Whether a downlink begins in its window, as timed by a gateway that heard the sensor and sends
// it.
pub spec fn is_in_window(downlink: Downlink, uplink: Uplink, length: WindowLength) -> Bool {
  any reception in uplink.receptions {
    reception.gateway == downlink.gateway
      and is_window_open(downlink.window, reception.ended_at, length, downlink.start)
  }
}

spec fn is_window_open(window: Window, ended_at: Moment, length: WindowLength, at: Moment) -> Bool {
  opens = ended_at.micros() + if window == :first { 1_000_000 } else { 2_000_000 }
  opens <= at.micros() < opens + length.micros()
}

// Whether a downlink's gateway can be told of it in time.
spec fn is_reachable(downlink: Downlink, uplink: Uplink, timing: Timing) -> Bool {
  any reception in uplink.receptions {
    reception.gateway == downlink.gateway
      and is_still_ahead(downlink.start, uplink, reception, timing)
  }
}

// Whether a moment on a gateway's clock is late enough, both by the caller's clock and by how long
// ago the sensor was first heard.
spec fn is_still_ahead(at: Moment, uplink: Uplink, reception: Reception, timing: Timing) -> Bool {
  at >= timing.earliest and at - reception.ended_at >= timing.earliest - uplink.heard_at()
}

// Whether a downlink is on the channel and at the rate that the sensor listens to, and fits a
// frame.
pub spec fn is_receivable(downlink: Downlink, uplink: Uplink) -> Bool {
  is_within_limit(downlink.contents, downlink.rate)
    and if downlink.window == :first {
      downlink.channel == uplink.channel and downlink.rate == uplink.tuning.rate
    } else {
      downlink.channel is none and downlink.rate == :sf12
    }
}

spec fn is_within_limit(contents: Contents, rate: Rate) -> Bool {
  contents.message.size + (if contents.tuning is none { 0 } else { 5 }) <= body_limit(rate)
}

// These are written out apart from `Rate.max_body`, so that a slip in that table is noticed.
pub spec fn body_limit(rate: Rate) -> Int {
  match rate {
    :sf12 | :sf11 | :sf10 => 51
    :sf9 => 115
    :sf8 | :sf7 => 222
  }
}

// Whether it's too late for the second window, by the clock of every gateway that heard the sensor.
pub spec fn has_closed(uplink: Uplink, timing: Timing) -> Bool {
  every reception in uplink.receptions {
    closes = reception.ended_at + 2s + timing.window_length
    closes <= timing.earliest or closes - reception.ended_at <= timing.earliest - uplink.heard_at()
  }
}

// Whether none of the gateways that heard the sensor could send these contents in this window.
pub spec fn is_full(
  gateways: [Gateway],
  uplink: Uplink,
  contents: Contents,
  timing: Timing,
  window: Window,
) -> Bool {
  every reception in uplink.receptions {
    is_full_at(gateways, uplink, contents, timing, window, reception)
  }
}

// Whether the gateway heard the sensor, and none that's listed before it could send these contents.
spec fn is_first_choice(
  gateways: [Gateway],
  uplink: Uplink,
  contents: Contents,
  timing: Timing,
  window: Window,
  id: GatewayId,
) -> Bool {
  any rank in 0..uplink.receptions.size {
    uplink.receptions[rank].gateway == id and every stronger in 0..rank {
      is_full_at(gateways, uplink, contents, timing, window, uplink.receptions[stronger])
    }
  }
}

// Whether there's no moment of the window at which one gateway could begin to send these contents.
spec fn is_full_at(
  gateways: [Gateway],
  uplink: Uplink,
  contents: Contents,
  timing: Timing,
  window: Window,
  reception: Reception,
) -> Bool {
  rate = if window == :first { uplink.tuning.rate } else { Rate.sf12 }
  if not is_within_limit(contents, rate) { return true }
  gateway = gateways.get(reception.gateway) else return true
  reserve = if has_ack_or_message(contents) {
    0
  } else {
    gateway.ledger.allowance.airtime.micros() / 4
  }

  every span: Span {
    if is_still_ahead(span.start, uplink, reception, timing)
        and is_window_open(window, reception.ended_at, timing.window_length, span.start)
        and span.end - span.start == downlink_airtime(rate, contents.frame_size()) {
      not gateway.has_room(span, reserve)
    }
  }
}

// This is written out apart from `Contents.is_needed`, so that a slip there is noticed.
pub spec fn has_ack_or_message(contents: Contents) -> Bool {
  contents.is_ack or contents.message.size > 0
}

spec fn untuned(contents: Contents) -> Contents { Contents { ..contents, tuning: none } }
