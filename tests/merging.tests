import coordinator { Frame, Heard, Settings, Tuning }
import ./helpers { asking, at, drain, exchange, hour, network, report, sf7, transmit, via }

test "three copies make one report, with the strongest gateway first" {
  var server = network()
  expect server.hear(report(7), via(0, at(0), -9.0), at(10)) == :new_report
  expect server.hear(report(7), via(1, at(1), 3.5), at(30)) == :merged
  expect server.hear(report(7), via(1, at(1), 3.5), at(31)) == :duplicate
  expect server.hear(report(7), via(2, at(0), -2.0), at(90)) == :merged
  expect server.next_due() == at(210) and server.next_uplink(at(210) - 1us) is none

  [uplink] = drain(edit server, at(210)) else panic("one uplink")
  expect uplink.sensor == 7 and uplink.counter == 7 and uplink.report == copy "wet".bytes
  expect uplink.receptions.map(reception => reception.gateway) == [1, 2, 0]
  expect server.next_due() is none
}

test "of gateways with equal ratios, the one that passed its copy on first stays first" {
  var server = network()
  for gateway in [2, 0, 1] { server.hear(report(7), via(gateway, at(0), 4.0), at(10)) }
  uplink = server.next_uplink(at(210)) else panic("the uplink is due")
  expect uplink.receptions.map(reception => reception.gateway) == [2, 0, 1]
}

test "the time to wait for copies is a setting" {
  merge_time = each(1us, 50ms, 700ms)
  var server = network(Settings { merge_time })
  server.hear(report(7), via(0, at(0)), at(10))
  due = at(10) + merge_time
  expect server.next_due() == due and server.next_uplink(due - 1us) is none
  expect server.hear(report(7), via(1, at(0)), due - 1us) == :merged
  expect server.next_uplink(due) is not none
}

test "a copy that comes an hour late isn't delivered again" {
  var server = network()
  server.hear(report(7), via(0, at(0)), at(10))
  expect drain(edit server, at(500)).size == 1
  expect server.hear(report(7), via(1, at(0)), at(3_600_000)) == :duplicate
  expect server.next_due() is none
}

test "a report that was overtaken is still delivered, once" {
  var server = network()
  server.hear(report(8), via(0, at(60_000)), at(60_010))
  expect server.hear(report(7), via(1, at(0)), at(60_020)) == :new_report
  expect server.hear(report(7), via(2, at(0)), at(60_030)) == :duplicate
  expect server.hear(report(8), via(2, at(60_000)), at(60_040)) == :merged
  expect drain(edit server, at(61_000)).map(uplink => uplink.counter) == [8, 7]
}

test "copies merge within a second of the first, even if a lower counter ended later" {
  var server = network()
  server.hear(report(6), via(0, at(each(0, 10_500, 40_000))), at(40_000))
  expect server.hear(report(7), via(0, at(10_000)), at(50_000)) == :new_report
  expect server.hear(report(7), via(1, at(9000)), at(50_010)) == :duplicate
  expect server.hear(report(7), via(1, at(9001), 9.0), at(50_020)) == :merged
  expect server.hear(report(7), via(2, at(10_999)), at(50_030)) == :merged
}

test "a repeat from before the sensor's latest transmission is a duplicate, and isn't merged" {
  var server = network()
  server.hear(report(6), via(0, at(40_000)), at(40_000))
  server.hear(report(7), via(0, at(10_000)), at(50_000))
  expect server.hear(report(7), via(1, at(each(11_000, 40_000, 40_999))), at(50_010)) == :duplicate
  expect server.hear(report(7), via(1, at(41_000)), at(50_020)) == :repeat
}

test "a repeat is measured from an overtaken report that ended later" {
  var server = network()
  _ = exchange(edit server, report(3), hour(3))
  overtaken = transmit(edit server, report(2, payload: "dry"), [via(0, hour(3) + 900ms)])
  expect overtaken.report == copy "dry".bytes
  (after, heard) = each((1899ms, Heard.duplicate), (1900ms, Heard.repeat))
  expect server.hear(report(3), via(0, hour(3) + after), hour(3) + after) == heard
}

test "a repeat comes out without its payload" {
  var server = network()
  server.hear(report(7), via(0, at(0)), at(10))
  expect server.hear(report(7), via(0, at(5000)), at(5010)) == :repeat
  expect server.hear(report(7), via(1, at(5000)), at(5020)) == :merged
  expect drain(edit server, at(6000)).map(uplink => uplink.report is none) == [false, true]
}

test "a bad copy is rejected, and leaves no trace" {
  var server = network()
  server.hear(report(100), via(0, at(9000)), at(9000))
  now = at(9100)
  expect server.hear(report(101, sensor: 10), via(0, at(9000)), now) fails :unknown_sensor
  expect server.hear(report(101), via(each(-1, 3), at(9000)), now) fails :unknown_gateway
  expect server.hear(report(101), via(0, at(10_100)), now) fails :from_the_future
  expect server.hear(report(36), via(0, at(0)), now) fails :too_old
  expect server.hear(report(0), via(0, at(10_000)), now) fails :counter_went_back
  expect server.hear(report(100, payload: "dry"), via(1, at(9000)), now) fails :conflicting_copy
  expect server.hear(
    Frame { ..report(100), channel: 2 },
    via(1, at(9000)),
    now,
  ) fails :conflicting_copy
  expect server.hear(asking(100), via(1, at(9000)), now) fails :conflicting_copy
  expect server.hear(report(100, sf7), via(1, at(9000)), now) fails :conflicting_copy

  expect drain(edit server, at(20_000)).map(uplink => uplink.receptions.size) == [1]
  expect server.hear(report(101), via(0, at(20_000)), at(20_000)) == :new_report
}

test "copies that differ in the flag conflict, but a repeat may differ from its report" {
  confirms = each(false, true)
  (first, other) = (Frame { ..report(7), confirms }, Frame { ..report(7), confirms: not confirms })
  var server = network()
  server.hear(first, via(0, at(0)), at(0))
  expect server.hear(other, via(1, at(0)), at(10)) fails :conflicting_copy
  expect server.hear(first, via(1, at(0)), at(10)) == :merged
  expect server.hear(other, via(0, at(5000)), at(5000)) == :repeat
  expect server.hear(first, via(1, at(5000)), at(5010)) fails :conflicting_copy
}

test "copies of a repeat have to agree too" {
  var server = network()
  server.hear(report(7), via(0, at(0)), at(0))
  expect server.hear(report(7), via(0, at(5000)), at(5000)) == :repeat
  expect server.hear(report(7, payload: "dry"), via(1, at(5000)), at(5010)) fails :conflicting_copy
}

test "a different report under the newest counter isn't taken for a repeat" {
  var server = network()
  server.hear(report(0), via(0, at(0)), at(0))
  expect server.hear(
    report(0, payload: "dry"),
    via(0, at(60_000)),
    at(60_000),
  ) fails :counter_went_back

  // A true repeat may be on another channel, and at another rate.
  again = Frame { ..report(0), channel: 2, tuning: Tuning { rate: :sf9 } }
  expect server.hear(again, via(0, at(70_000)), at(70_000)) == :repeat
}

test "adding a sensor again only forgets its counters once it has been removed" {
  var server = network()
  server.hear(report(0), via(0, at(0)), at(0))
  expect not server.add_sensor(7)
  expect server.hear(report(0), via(0, at(0)), at(1)) == :duplicate
  expect server.remove_sensor(7) and not server.remove_sensor(7) and server.add_sensor(7)
  expect server.hear(report(0), via(0, at(9000)), at(9000)) == :new_report
  expect drain(edit server, at(10_000)).size == 2
}

test "after the server is relaunched, reports that the application has aren't delivered again" {
  var server = network()
  server.remove_sensor(7)
  server.add_sensor(7, last_counter: 7)
  expect server.hear(report(7), via(0, at(0)), at(0)) == :repeat
  expect server.hear(report(8), via(0, at(9000)), at(9000)) == :new_report
}

test "a clock that's set back holds up no report" {
  var server = network()
  server.hear(report(0), via(0, at(3_600_000)), at(3_600_000))
  server.hear(report(1), via(0, at(0)), at(0))
  expect drain(edit server, at(200)).size == 2
}

type Few = u8 where it < 3
type Counter = u8 where it < 64
data Copy { sensor: Few, counter: Counter, gateway: Few, wait_ms: u8, is_polled: Bool }

test "copies in any order give each report once, in the order first heard" (copies: List<Copy>) {
  var server = network(), now = 1_000_000
  var sent = List<List<u8>>(), delivered = List<List<u8>>()
  for item in copies {
    now += item.wait_ms
    payload: List<u8> = [item.sensor, item.counter]
    frame = report(item.counter, payload: payload, sensor: item.sensor)
    server.hear(frame, via(item.gateway, at(5000 * Int(item.counter))), at(now))
    sent.push_unique(payload)
    if item.is_polled {
      delivered.append(drain(edit server, at(now)).filter_map(u => u.report))
    }
  }

  delivered.append(drain(edit server, at(now + 200)).filter_map(uplink => uplink.report))
  expect delivered == sent
}

test "whatever a sensor says is either delivered or rejected" (spoken: List<(Few, Few)>) {
  var server = network(), delivered = List<(u32, List<u8>)>()
  for n, (counter, word) in spoken {
    frame = report(counter, payload: ["", "wet", "dry"][word])
    server.hear(frame, via(0, at(5000 * n)), at(5000 * n)) catch :counter_went_back { continue }
    for uplink in drain(edit server, at(5000 * n + 200)) {
      if uplink.report is some(payload) { delivered.push((uplink.counter, payload)) }
    }

    expect delivered.count(item => item.0 == frame.counter and item.1 == frame.payload) == 1
  }
}

test "a hundred thousand sensors can all report in the same moment" {
  set_time_limit(120s)
  var server = network()
  for address in 0..100_000 { server.add_sensor(u32(address)) }
  for gateway in 0..3 {
    for address in 0..100_000 {
      server.hear(report(0, sensor: u32(address)), via(gateway, at(0)), at(0))
    }
  }

  uplinks = drain(edit server, at(200))
  expect uplinks.size == 100_000
  for address, uplink in uplinks {
    expect uplink.sensor == address and uplink.receptions.size == 3
  }
}
