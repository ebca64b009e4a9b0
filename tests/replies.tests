import coordinator { Allowance, Coordinator, Downlink, Frame, Rate, Tuning, Window }
import ./helpers { asking, at, network, report, sf7, transmit, via }

// The gateway, the window and the microsecond at which it starts.
fn slot(downlink: Downlink?) -> (Int, Window, Int)? {
  booked = try downlink
  (booked.gateway, booked.window, booked.start.micros())
}

// Gateway 1 hears the sensor well, and gateway 0 hears it faintly.
fn acknowledge(edit server: Coordinator, sensor: u32, ended_at: Moment) -> (Int, Window, Int)? {
  uplink =
    transmit(edit server, asking(0, sf7, sensor), [via(0, ended_at, -1.0), via(1, ended_at, 5.0)])
  slot(server.reply(uplink, ended_at + 200ms))
}

test "a report that needs no reply costs no airtime" {
  var server = network()
  uplink = transmit(edit server, report(0, sf7), [via(0, at(0))])
  expect server.reply(uplink, at(200)) is none
  expect server.airtime_left(0, at(200)) == 36s and server.airtime_left(3, at(200)) is none
}

test "a crowd fills the first window on every gateway, then the second, and then is refused" {
  var server = network()
  expect acknowledge(edit server, 0, at(0)) == (1, :first, 1_000_000)
  expect acknowledge(edit server, 1, at(0)) == (0, :first, 1_000_000)
  expect acknowledge(edit server, 2, at(0)) == (1, :second, 2_000_000)
  expect acknowledge(edit server, 3, at(0)) == (0, :second, 2_000_000)
  expect acknowledge(edit server, 4, at(0)) fails :no_room

  // This one's window is still open when the first reply ends.
  expect acknowledge(edit server, 5, at(30)) == (1, :first, 1_041_216)
  expect server.airtime_left(1, at(300)) == 36s - 2 * 41_216us - 991_232us
}

test "a gateway that's out of airtime gives way to a weaker one, until its period has passed" {
  var server = network(allowance: Allowance { airtime: 41_216us, period: 100s })
  expect acknowledge(edit server, 0, at(0)) == (1, :first, 1_000_000)
  expect acknowledge(edit server, 1, at(10_000)) == (0, :first, 11_000_000)
  expect acknowledge(edit server, 2, at(100_000)) fails :no_room
  expect acknowledge(edit server, 3, at(101_000)) == (1, :first, 102_000_000)
}

test "a weaker gateway gets its airtime back too" {
  var server = network(allowance: Allowance { airtime: 41_216us, period: 100s })
  uplink = transmit(edit server, asking(0, sf7, sensor: 0), [via(0, at(0))])
  expect slot(server.reply(uplink, at(200))) == (0, :first, 1_000_000)
  expect acknowledge(edit server, 1, at(50_000)) == (1, :first, 51_000_000)
  expect acknowledge(edit server, 2, at(101_000)) == (0, :first, 102_000_000)
}

fn reply_at(now: Moment) -> (Int, Window, Int)? {
  var server = network()
  uplink = transmit(edit server, asking(0, sf7), [via(0, at(0))])
  slot(server.reply(uplink, now))
}

test "a slow application gets what's left of the windows, less the lead time" {
  expect reply_at(at(900)) == (0, :first, 1_000_000)
  expect reply_at(at(919)) == (0, :first, 1_019_000)
  expect reply_at(at(920)) == (0, :second, 2_000_000)
  expect reply_at(at(1919)) == (0, :second, 2_019_000)
  expect reply_at(at(each(1920, 3_600_000))) fails :not_listening
}

test "a window is timed by the clock of the gateway that sends in it" {
  var server = network()
  uplink = transmit(edit server, asking(0, sf7), [via(0, at(0), -3.0), via(1, at(70), 3.0)])
  expect slot(server.reply(uplink, at(200))) == (1, :first, 1_070_000)
}

test "a reply goes out while any gateway's second window is open" {
  var server = network()
  uplink = transmit(edit server, asking(0, sf7), [via(1, at(500)), via(0, at(0), each(-3.0, 3.0))])
  expect server.reply(uplink, at(2420)) fails :not_listening
  expect slot(server.reply(uplink, at(2419))) == (1, :second, 2_519_000)
}

test "a transmission is answered once, and a repeat of it is answered again" {
  var server = network()
  uplink = transmit(edit server, asking(0, sf7), [via(0, at(0)), via(1, at(0))])
  expect server.reply(uplink, at(200))?.contents.is_ack == true
  expect server.reply(uplink, at(201)) fails :not_listening
  expect server.hear(asking(0, sf7), via(2, at(0)), at(300)) == :duplicate

  repeat = transmit(edit server, asking(0, sf7), [via(0, at(5000))])
  expect repeat.report is none and slot(server.reply(repeat, at(5200))) == (0, :first, 6_000_000)
}

test "a sensor that has spoken again, or has been removed, isn't listening" {
  var server = network()
  earlier = transmit(edit server, asking(0, sf7), [via(0, at(0))])
  later = transmit(edit server, asking(1, sf7), [via(0, at(500))])
  expect server.reply(earlier, at(700)) fails :not_listening
  server.remove_sensor(7)
  expect server.reply(later, at(700)) fails :not_listening
  server.add_sensor(7)
  expect server.reply(later, at(700)) fails :not_listening
}

test "a slow copy doesn't earn a second reply for a sensor that was removed and restored" {
  var server = network()
  uplink = transmit(edit server, asking(7, sf7), [via(0, at(0))])
  expect server.reply(uplink, at(200)) is not none
  server.remove_sensor(7)
  server.add_sensor(7, last_counter: 7)
  expect server.hear(asking(7, sf7), via(1, at(each(-999, 0, 999))), at(300)) == :duplicate
  expect server.hear(asking(6, sf7), via(1, at(-60_000)), at(400)) == :duplicate

  repeat = transmit(edit server, asking(7, sf7), [via(0, at(3000))])
  expect repeat.report is none and slot(server.reply(repeat, at(3200))) == (0, :first, 4_000_000)
}

test "a message has to fit the rate of the window that carries it" {
  var server = network()
  uplink = transmit(edit server, asking(0, Tuning { rate: :sf9 }), [via(0, at(0))])
  expect server.reply(uplink, at(200), List.filled(116, u8(0))) fails :too_long
  expect server.reply(uplink, at(1500), List.filled(52, u8(0))) fails :no_room

  message = List.filled(51, u8(7))
  downlink = server.reply(uplink, at(1500), message) else panic("there's a message")
  expect downlink.contents.message == message and downlink.contents.frame_size() == 64
  expect downlink.rate == :sf12 and downlink.end - downlink.start == 2_793_472us
}

test "only the first window is on the uplink's channel" {
  var server = network()
  uplink = transmit(edit server, Frame { ..asking(0, sf7), channel: 2 }, [via(0, at(0))])
  now_ms = each(200, 1500)
  expect server.reply(uplink, at(now_ms))?.channel == if now_ms == 200 { 2 } else { none }
}

test "a message only comes with an acknowledgment if the sensor asked for one" {
  var server = network()
  wants_ack = each(false, true)
  uplink = transmit(edit server, Frame { ..report(0, sf7), wants_ack }, [via(0, at(0))])
  expect server.reply(uplink, at(200), "open")?.contents.is_ack == wants_ack
}

test "each rate takes its longest message, and not a byte more" {
  var server = network()
  rate = each(Rate.all)
  longest = [51, 51, 51, 115, 222, 222][Int(rate)]
  uplink = transmit(edit server, asking(0, Tuning { rate }), [via(0, at(0))])
  expect server.reply(uplink, at(200), List.filled(longest + 1, u8(0))) fails :too_long
  expect server.reply(uplink, at(200), List.filled(longest, u8(0)))?.rate == rate
}
