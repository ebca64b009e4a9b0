import coordinator { Coordinator, Reception }
import random
import ./helpers { at, drain, network, report, via }

// The sensor sends report 500 at 0 s, loses power, and sends report 0 at 10 s.
fn restarted() -> Coordinator {
  var server = network()
  server.hear(report(500), via(0, at(0)), at(0))
  expect server.hear(report(0), via(0, at(10_000)), at(10_000)) fails :counter_went_back
  expect server.restart_sensor(7, at(10_000))
  expect server.hear(report(0), via(0, at(10_000)), at(10_000)) == :new_report
  server
}

test "a slow copy from before a sensor restarted isn't delivered again, and doesn't lock it out" {
  var server = restarted()
  expect server.hear(report(500), via(1, at(each(-999, 0, 999))), at(20_000)) fails :too_old
  expect server.hear(report(1), via(0, at(60_000)), at(60_000)) == :new_report
  expect drain(edit server, at(61_000)).map(uplink => uplink.counter) == [500, 0, 1]
}

test "an old report that nobody had passed on doesn't lock a restarted sensor out" {
  var server = restarted()
  expect server.hear(report(501), via(1, at(8999)), at(10_100)) fails :too_old
  expect server.hear(report(0), via(1, at(9001)), at(10_100)) == :merged
}

test "restarting again for each copy that was rejected changes nothing" {
  var server = restarted()
  expect not server.restart_sensor(7, at(each(9001, 10_000, 10_999)))
  expect not server.restart_sensor(10, at(20_000))
  expect server.hear(report(0), via(1, at(10_000)), at(10_100)) == :merged
}

test "a new sensor's restart is noticed in a backlog from before another sensor was removed" {
  var server = network()
  server.hear(report(0, sensor: 2), via(0, at(60_000)), at(60_000))
  expect server.remove_sensor(2) and server.remove_sensor(7) and server.add_sensor(7)
  server.hear(report(3), via(0, at(10_000)), at(61_000))
  expect server.hear(report(0), via(0, at(20_000)), at(61_000)) fails :counter_went_back
}

data Copy { now_ms: Int, counter: u32, number: u8, reception: Reception }

// Forty reports from a sensor that often loses power, through gateways whose clocks are 999 ms
// apart. One copy of each comes before the next is sent, and the others take up to a minute.
fn brownouts(edit rng: random.Rng) -> List<Copy> {
  var copies = List<Copy>(), ended_ms = 0, counter: u32 = 0
  for number in 0..40 {
    ended_ms += rng.between(2100, 9000)
    for longest in [300, 300, 60_000, 60_000] {
      gateway = rng.below(3)
      reception = via(gateway, at(ended_ms + [-500, 0, 499][gateway]))
      now_ms = ended_ms + rng.below(longest)
      copies.push(Copy { now_ms, counter, number: u8(number), reception })
    }

    counter = if rng.chance(0.2) { 0 } else { counter + 1 }
  }

  copies.sorted_by(item => item.now_ms)
}

test "each report is delivered once, however its copies and its sensor's restarts fall" (
  seed: u32,
) {
  var server = network(), rng = random.new(seed)
  for Copy { now_ms, counter, number, reception } in brownouts(edit rng) {
    frame = report(counter, payload: [number])
    _ = server.hear(frame, reception, at(now_ms)) catch e {
      if e != :counter_went_back { continue }
      expect server.restart_sensor(7, reception.ended_at)
      server.hear(frame, reception, at(now_ms))
    }
  }

  delivered = drain(edit server, at(1_000_000)).flat_map(uplink => uplink.report else [])
  expect delivered == List.filled_by(40, number => u8(number))
}
