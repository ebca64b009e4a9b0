import coordinator { Frame }
import ./helpers { at, network, via }

const asking = Frame { sensor: 1, counter: 0, payload: [], wants_ack: true }

test "a gateway whose clock is ahead isn't booked for a window that has passed" {
  var server = network()
  ahead = each(200, 900, 999)
  server.hear(asking, via(0, ahead), at(0))
  uplink = server.next_uplink(at(200)) else panic("the uplink is due")
  expect server.reply(uplink, at(2050), "open") fails :not_listening
  expect server.reply(uplink, at(1050), "open")?.start == at(2000 + ahead)
}
