import coordinator { Allowance, Coordinator, Frame, Settings, Snr, Tuning }
import ./helpers { asking, at, exchange, hour, network, report, sf7, sf12, transmit, via }

const week = 7 * 24h

fn minute(n: Int) -> Moment { at(0) + n * 1m }

// Leaves sensor 7 one report short of a full history.
fn warm_up(edit server: Coordinator, snr: Snr, tuning: Tuning = sf12) {
  for n in 0..15 {
    expect exchange(edit server, report(n, tuning), minute(n), snr) is none
  }
}

test "a strong sensor is tuned on its sixteenth report, and again until it obeys" {
  var server = network()
  warm_up(edit server, 2.0)
  tuned = Tuning { rate: :sf7, softness: 2 }
  expect exchange(edit server, report(15), minute(15), 2.0)?.contents.tuning == tuned
  expect exchange(edit server, report(16), minute(16), 2.0)?.contents.tuning == tuned

  // It now sounds 4 dB weaker, which is no reason to change anything.
  for n in 17..50 {
    expect exchange(edit server, report(n, tuned), minute(n), -2.0) is none
  }

  // Then the rains come.
  louder = exchange(edit server, report(50, tuned), minute(50), -7.5)
  expect louder?.contents.tuning == Tuning { rate: :sf8 }
}

test "a slow, soft sensor that was never pinned is sped up once its history is full" {
  var server = network()
  soft = Tuning { ..sf12, softness: 7 }
  for n in 0..15 {
    expect exchange(edit server, report(n, soft), hour(n + 1), -14.0) is none
  }

  expect exchange(edit server, report(15, soft), hour(16), -14.0)?.contents.tuning
    == Tuning { ..sf7, softness: 1 }
}

test "the margin is a setting" {
  var server = network(Settings { margin: 15.0 })
  warm_up(edit server, 2.0)
  downlink = exchange(edit server, report(15), minute(15), 2.0)
  expect downlink?.contents.tuning == Tuning { rate: :sf10 }
}

test "copies don't fill the history, but the best of them sets its reading" {
  var server = network()
  for n in 0..16 {
    ended = minute(n)
    copies = [via(0, ended, -19.0), via(1, ended, -5.0), via(2, ended, -18.0)]
    uplink = transmit(edit server, report(n), copies)
    server.hear(report(n), via(0, ended, 30.0), ended + 200ms)
    rate = server.reply(uplink, ended + 200ms)?.contents.tuning?.rate
    expect rate == if n == 15 { :sf8 } else { none }
  }
}

test "a duplicate or a rejected copy doesn't raise the reading of an uplink that's waiting" {
  var server = network()
  warm_up(edit server, 2.0)
  ended = minute(15)
  server.hear(report(15), via(0, ended, -14.0), ended)
  expect server.hear(report(15), via(0, ended, 30.0), ended + 10ms) == :duplicate
  other = Frame { ..report(15), channel: 1 }
  expect server.hear(other, via(1, ended, 30.0), ended + 20ms) fails :conflicting_copy

  uplink = server.next_uplink(ended + 200ms) else panic("the uplink is due")
  expect server.reply(uplink, ended + 200ms) is none
}

test "a backlog of old strong reports doesn't push a weak one out of the history" {
  var server = network()
  expect exchange(edit server, report(20), minute(20), -19.0) is none
  for n in 0..20 {
    expect exchange(edit server, report(n), minute(n), 20.0) is none
  }

  expect exchange(edit server, report(21), minute(21), 20.0) is none
}

test "a history from before a long silence doesn't count" {
  var server = network()
  warm_up(edit server, 2.0)
  extra = each(0ms, 1ms)
  downlink = exchange(edit server, report(15), minute(14) + week + extra, 2.0)
  expect (downlink is none) == (extra == 1ms)
}

test "the silence that ends a history is a setting" {
  (silence, extra) = (each(1h, 4 * week), each(0ms, 1ms))
  var server = network(Settings { max_silence: silence })
  warm_up(edit server, 2.0)
  downlink = exchange(edit server, report(15), minute(14) + silence + extra, 2.0)
  expect (downlink is none) == (extra == 1ms)
}

test "a tuning rides with a message, unless the two don't fit" {
  var server = network()
  warm_up(edit server, 2.0)
  size = each(46, 47)
  downlink = exchange(edit server, report(15), minute(15), 2.0, List.filled(size, u8(1)))
    else panic("there's a message")
  expect downlink.contents.message.size == size and downlink.window == :first
  expect (downlink.contents.tuning is none) == (size == 47)
}

test "a tuning by itself leaves a quarter of the allowance for acknowledgments" {
  // At the slowest rate, a tuning takes 1.155 s and an acknowledgment 0.991 s.
  var server = network(allowance: Allowance { airtime: 2500ms })
  warm_up(edit server, 2.0)
  expect exchange(edit server, report(15), minute(15), 2.0) is not none
  expect exchange(edit server, report(16), minute(16), 2.0) is none
  expect exchange(edit server, asking(17), minute(17), 2.0)?.contents.tuning is not none
}

test "a tuning is dropped if there's only airtime for the acknowledgment" {
  var server = network(allowance: Allowance { airtime: 1s })
  warm_up(edit server, 2.0)
  downlink = exchange(edit server, asking(15), minute(15), 2.0) else panic("it asked for a reply")
  expect downlink.contents.is_ack and downlink.contents.tuning is none
}

test "a tuning by itself may spend up to three quarters of the allowance" {
  // Three quarters of the first is the 1,155,072 µs that a tuning takes.
  short = each(0us, 2us)
  var server = network(allowance: Allowance { airtime: 1_540_096us - short })
  warm_up(edit server, 2.0)
  expect (exchange(edit server, report(15), minute(15), 2.0) is not none) == (short == 0us)
}

test "a tuning that missed the first window rides in the second" {
  var server = network()
  warm_up(edit server, 2.0)
  uplink = transmit(edit server, asking(15), [via(0, minute(15), 2.0)])
  downlink = server.reply(uplink, minute(15) + 1500ms) else panic("it asked for a reply")
  expect downlink.window == :second
  expect downlink.contents.tuning == Tuning { rate: :sf7, softness: 2 }
}
