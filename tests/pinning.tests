import coordinator { Airtime, Allowance, Frame, Outcome, Settings, Snr, Tuning }
import ./helpers {
  asking, exchange, hour, network, report, said, sf7, sf10, sf11, sf12, transmit, via,
}

test "any tuning can be pinned, and pinning again replaces it" (first: Tuning, second: Tuning) {
  var server = network()
  expect server.pin_tuning(7, first) and server.pinned_tuning(7) == first
  expect server.pin_tuning(7, second) and server.pinned_tuning(7) == second
  expect server.pinned_tuning(8) is none
}

test "an unknown sensor can't be pinned, and has no pin once it's added" {
  var server = network()
  server.remove_sensor(9)
  expect not server.pin_tuning(9, Tuning {})
  expect server.pinned_tuning(9) is none
  expect server.add_sensor(9)
  expect server.pinned_tuning(9) is none
}

test "unpinning says whether there was a pin" {
  var server = network()
  expect not server.unpin_tuning(each(7, 99))
  server.pin_tuning(7, Tuning {})
  expect server.unpin_tuning(7) and server.pinned_tuning(7) is none
  expect not server.unpin_tuning(7)
}

test "restarting a sensor or adding it twice keeps its pin, and removing it forgets the pin" {
  var server = network()
  pin = Tuning { rate: :sf11, softness: 1 }
  server.pin_tuning(7, pin)
  expect server.restart_sensor(7, hour(1)) and not server.add_sensor(7)
  expect server.pinned_tuning(7) == pin
  expect server.remove_sensor(7) and server.add_sensor(7, last_counter: 0)
  expect server.pinned_tuning(7) is none
}

test "a strong sensor stays at its pin, and its readings count once it's unpinned" {
  var server = network()
  server.pin_tuning(7, sf12)
  for n in 0..20 {
    expect exchange(edit server, report(n, sf12), hour(n + 1), 5.0) is none
  }

  server.unpin_tuning(7)
  expect exchange(edit server, report(20, sf12), hour(21), 5.0)?.contents.tuning
    == Tuning { rate: :sf7, softness: 3 }
}

test "a pin is told until it's used, and then stands however weak the signal" {
  var server = network()
  server.pin_tuning(7, sf10)
  for n in 0..2 {
    downlink = exchange(edit server, report(n, Tuning { ..sf7, softness: 2 }), hour(n + 1))
      else panic("the pin is due")
    expect downlink.contents.tuning == sf10 and downlink.window == :first
    expect downlink.end - downlink.start == 46_336us
  }

  expect exchange(edit server, report(2, sf10), hour(3), -14.0) is none
  server.unpin_tuning(7)
  expect exchange(edit server, report(3, sf10), hour(4))?.contents.tuning == sf12
}

test "the pin that counts is the one in force when the reply is asked for" {
  var server = network()
  for n in 0..15 {
    expect exchange(edit server, report(n, sf12), hour(n + 1), 5.0) is none
  }

  uplink = transmit(edit server, report(15, sf12), [via(0, hour(16), 5.0)])
  pin = Tuning { rate: :sf9, softness: 1 }
  server.pin_tuning(7, pin)
  expect server.reply(uplink, hour(16) + 200ms)?.contents.tuning == pin
  expect exchange(edit server, report(16, pin), hour(17), 5.0) is none
}

test "a pin that's gone by the time of the reply isn't told" {
  var server = network()
  server.pin_tuning(7, sf12)
  uplink = transmit(edit server, report(0, sf7), [via(0, hour(1))])
  server.unpin_tuning(7)
  expect server.reply(uplink, hour(1) + 200ms) is none
}

test "a pin gives way to an acknowledgment" {
  var server = network(allowance: Allowance { airtime: 45ms })
  server.pin_tuning(7, sf12)
  downlink = exchange(edit server, asking(0, sf7), hour(1)) else panic("an ack fits")
  expect said(downlink) == "ack" and downlink.end - downlink.start == 41_216us
}

test "a pin by itself leaves a quarter of the allowance" {
  (airtime, told) = each<(Airtime, Tuning?)>((60ms, none), (62ms, sf12))
  var server = network(allowance: Allowance { airtime })
  server.pin_tuning(7, sf12)
  reply = exchange(edit server, report(0, sf7), hour(1))
  expect reply?.contents.tuning == told and (reply is none) == (told is none)
}

test "a pin rides with a queued message" {
  var server = network()
  server.pin_tuning(7, sf12)
  number = server.queue_message(7, "open", hour(24), hour(0))
  reply = exchange(edit server, report(0, sf7), hour(1))
  expect said(reply) == "open #{number} tuning" and reply?.contents.tuning == sf12
  expect exchange(edit server, Frame { ..report(1, sf12), confirms: true }, hour(2)) is none
  expect server.collect_outcomes(hour(3))
    == [Outcome { number, sensor: 7, times_sent: 1, ending: :confirmed }]
}

test "a pin gives way to a message that fills the frame" {
  var server = network()
  server.pin_tuning(7, sf12)
  long = "x".repeat(47)
  expect said(exchange(edit server, report(0, sf10), hour(1), message: long)) == long
  expect exchange(edit server, report(1, sf10), hour(2))?.contents.tuning == sf12
}

test "a restarted sensor is told its pin, and one that's added back isn't" {
  var server = network()
  server.pin_tuning(7, sf11)
  expect exchange(edit server, report(4, sf11), hour(5)) is none
  expect server.restart_sensor(7, hour(6))
  expect exchange(edit server, report(0, sf7), hour(6))?.contents.tuning == sf11
  expect server.remove_sensor(7) and server.add_sensor(7, last_counter: 0)
  expect server.pinned_tuning(7) is none
  expect exchange(edit server, report(1, sf7), hour(7)) is none
}

test "only the latest pin is told, and only to its own sensor" {
  var server = network()
  server.pin_tuning(7, sf12)
  server.pin_tuning(7, sf10)
  expect server.pinned_tuning(7) == sf10
  expect exchange(edit server, report(0, sf7), hour(1))?.contents.tuning == sf10
  expect exchange(edit server, report(1, sf7, sensor: 8), hour(2)) is none
}

test "a softer pin is told at once if it's no faster and carries as far" {
  var server = network()
  pin = each(Tuning { ..sf12, softness: 1 }, Tuning { ..sf11, softness: 5 })
  server.pin_tuning(7, pin)
  expect exchange(edit server, report(0, sf7), hour(1), each(Snr(0.0), Snr(-7.5)))?.contents.tuning
    == pin
}

test "a pin isn't told at once if it carries less far, or is faster though it carries farther" {
  var server = network()
  (heard, pin) = each((sf7, Tuning { ..sf11, softness: 6 }), (Tuning { ..sf12, softness: 7 }, sf11))
  server.pin_tuning(7, pin)
  expect exchange(edit server, report(0, heard), hour(1)) is none
}

test "a pin that carries less far waits for a full history, and again after a restart" {
  var server = network()
  pin = each(sf7, Tuning { ..sf10, softness: 1 }, Tuning { ..sf12, softness: 3 })
  server.pin_tuning(7, pin)
  for n in 0..15 {
    expect exchange(edit server, report(n, sf10), hour(n + 1), 5.0) is none
  }

  expect exchange(edit server, report(15, sf10), hour(16), 5.0)?.contents.tuning == pin
  expect server.restart_sensor(7, hour(17))
  expect exchange(edit server, report(0, sf10), hour(17), 5.0) is none
}

test "a faster pin waits until every reading leaves the margin, with no other tuning meanwhile" {
  // The pin can just be received at -10.5 dB.
  (settings, enough) = each((Settings {}, Snr(-5.5)), (Settings { margin: 10.0 }, Snr(-0.5)))
  var server = network(settings)
  pin = Tuning { rate: :sf9, softness: 1 }
  server.pin_tuning(7, pin)
  expect exchange(edit server, report(0, sf12), hour(1), enough - 0.1) is none
  for n in 1..16 {
    expect exchange(edit server, report(n, sf12), hour(n + 1), enough) is none
  }

  expect exchange(edit server, report(16, sf12), hour(17), enough)?.contents.tuning == pin
}

test "a fading sensor whose pin is waiting is acknowledged, and isn't slowed until it's unpinned" {
  var server = network()
  server.pin_tuning(7, sf7)
  expect exchange(edit server, report(0, sf10), hour(1), -14.0) is none
  expect said(exchange(edit server, asking(1, sf10), hour(2))) == "ack"
  server.unpin_tuning(7)
  expect exchange(edit server, report(2, sf10), hour(3))?.contents.tuning == sf12
}

test "a sensor that fades for six hours a day loses no reports once it's pinned to SF12" {
  var server = network(), tuning = sf12, lost = 0
  is_pinned = each(false, true)
  if is_pinned { server.pin_tuning(7, sf12) }
  for n in 0..720 {
    snr = (if n % 24 < 18 { Snr(0.0) } else { Snr(-15.0) }) - tuning.power_cut()
    if snr < tuning.rate.min_snr {
      lost += 1
    } else {
      tuning =
        exchange(edit server, report(n, tuning), hour(n + 1), snr)?.contents.tuning else tuning
    }
  }

  expect lost == if is_pinned { 0 } else { 180 }
}

test "a sensor that's unpinned from a slow, soft pin is sped up, though that makes it louder" {
  (snr, told) =
    each((Snr(-14.0), Tuning { ..sf7, softness: 1 }), (Snr(-19.0), Tuning { rate: :sf8 }))
  var server = network()
  pin = Tuning { ..sf12, softness: 7 }
  server.pin_tuning(7, pin)
  for n in 0..20 {
    expect exchange(edit server, report(n, pin), hour(n + 1), snr) is none
  }

  server.unpin_tuning(7)
  expect exchange(edit server, report(20, pin), hour(21), snr)?.contents.tuning == told
}
