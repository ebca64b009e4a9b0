import coordinator { Coordinator, Frame }
import ./helpers { at, drain, network, via }

fn report(counter: u32) -> Frame { Frame { sensor: 1, counter, payload: [] } }

// The sensor sends report 500 at 0 s, loses power, and sends report 0 at 10 s.
fn restarted() -> Coordinator {
  var server = network()
  server.hear(report(500), via(0, 0), at(0))
  expect server.hear(report(0), via(0, 10_000), at(10_000)) fails :counter_went_back
  server.remove_sensor(1)
  server.add_sensor(1)
  expect server.hear(report(0), via(0, 10_000), at(10_000)) == :new_report
  server
}

test "a slow copy from before a sensor restarted isn't delivered again, and doesn't lock it out" {
  var server = restarted()
  expect server.hear(report(500), via(1, each(-999, 0, 999)), at(20_000)) fails :too_old
  expect server.hear(report(1), via(0, 60_000), at(60_000)) == :new_report
  expect drain(edit server, at(61_000)).map(uplink => uplink.counter) == [500, 0, 1]
}
