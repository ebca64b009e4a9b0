import coordinator { Airtime, Allowance, Delay, Margin, Period, Settings, WindowLength }
import ./helpers { asking, at, network, transmit, via }

test "the defaults are those in README.md" {
  expect Allowance {} == Allowance { airtime: 36s, period: 1h }
  expect Settings {} == Settings {
    merge_time: 200ms,
    lead_time: 100ms,
    window_length: 20ms,
    margin: 5.0,
    max_silence: 168h,
  }
}

test "a setting that would break a rule can't be made" {
  expect WindowLength.of(each(0s, 1s + 1us)) is none and WindowLength.of(1s) is not none
  expect Delay.of(-1us) is none and Airtime.of(-1us) is none and Period.of(0s) is none
  expect Margin.of(-0.1) is none
}

test "with no time to merge or to lead, a reply can begin at the moment it's booked" {
  var server = network(Settings { merge_time: 0s, lead_time: 0s })
  uplink = transmit(edit server, asking(0), [via(0, at(0))])
  expect server.reply(uplink, at(1019))?.start == at(1019)
}

test "a gateway with no allowance only listens" {
  var server = network(allowance: Allowance { airtime: 0s })
  uplink = transmit(edit server, asking(0), [via(0, at(0))])
  expect server.reply(uplink, at(200)) fails :no_room
}

// A copy that took 300 ms to come in hides that much of a clock that's 900 ms ahead.
test "a lead time that covers a slow copy keeps a reply out of a window that has passed" {
  var server = network(Settings { lead_time: 100ms + 300ms })
  server.hear(asking(0), via(0, at(900)), at(300))
  uplink = server.next_uplink(at(920)) else panic("the uplink is due")
  expect server.reply(uplink, at(920))?.start == at(2900)
}
