// The record's own size is tested in core/sensor.tests. These would notice a table beside it.

import bytes
import coordinator { Coordinator, Ending, Frame, Tuning }
import ./helpers { asking, at, hour, network, report, transmit, via }

fn day(n: Int) -> Moment { hour(24 * n) }

fn measure(server: Coordinator) -> Int {
  bytes.memory_size(server) else panic("a coordinator holds only data")
}

test "a hundred thousand sensors that have all reported take at most 100 bytes each" {
  set_time_limit(120s)
  var server = network()
  for address in 0..100_000 {
    server.add_sensor(u32(address))
    frame = report(0, sensor: u32(address))
    _ = transmit(edit server, frame, [via(0, at(0))])
  }

  size = measure(server)
  expect size <= 100 * 100_000

  // Pins take no more.
  for address in 0..100_000 { expect server.pin_tuning(u32(address), Tuning {}) }
  expect measure(server) == size
}

test "reports, replies and sensors that came and went leave nothing behind" {
  var server = network(), sizes = Set<Int>()
  for n in 0..1000 {
    sensor = u32(if n % 2 == 0 { 1 } else { 100 + n })
    is_visitor = server.add_sensor(sensor)
    frame = asking(n, sensor: sensor)
    uplink = transmit(edit server, frame, [via(0, day(n)), via(1, day(n))])
    expect server.reply(uplink, day(n) + 200ms, "open") is not none
    if is_visitor { server.remove_sensor(sensor) }
    sizes.add(measure(server))
  }

  expect server.airtime_left(0, day(1000)) == 36s

  // Each day ends with just that day's reply on the books.
  expect sizes.size == 1
}

test "a message leaves nothing behind once its outcome is collected, however it ended" {
  var server = network(), sizes = Set<Int>(), endings = Set<Ending>()
  for n in 0..200 {
    (sensor, start) = (u32(100 + n), day(3 * n))
    server.add_sensor(sensor)
    for _ in 0..4 { _ = server.queue_message(sensor, "open", start + 24h, start) }

    server.cancel_message(server.queue_message(sensor, "shut", start + 24h, start), start)
    for counter in 0..2 {
      frame = Frame { ..report(counter, sensor: sensor), confirms: true }
      ended_at = start + counter * 10s
      uplink = transmit(edit server, frame, [via(0, ended_at)])
      expect server.reply(uplink, ended_at + 200ms) is not none
    }

    for outcome in server.collect_outcomes(start + 48h) { endings.add(outcome.ending) }
    server.remove_sensor(sensor)
    sizes.add(measure(server))
  }

  expect endings.size == 4 and sizes.size == 1
}
