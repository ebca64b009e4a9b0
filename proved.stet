// A law about any run of calls. This file is only here for its proof, and users can't import it.

import ./coordinator { Allowance, Coordinator, Frame, Reception, Uplink }

pub type Call =
  | hear(Frame, Reception, Moment)
  | next_uplink(Moment)
  | reply(Uplink, Moment, List<u8>)
  | add_sensor(u32, u32?)
  | remove_sensor(u32)
  | add_gateway(Allowance)
  | airtime_left(Int, Moment)

// Returns how often one report was taken as new, and how often it was delivered. Any call may be
// made, apart from removing its sensor, which is how a sensor's counters are started again.
pub fn follow_report(
  edit server: Coordinator,
  address: u32,
  counter: u32,
  calls: [Call],
) -> (Int, Int) {
  proved require server.awaits(address, counter) and server.queued(address, counter) == 0
  claim result.0 <= 1
  claim result.0 == result.1 + server.queued(address, counter)

  var taken = 0, delivered = 0
  for call in calls {
    invariant server.knows(address)
    invariant 0 <= taken and taken + Int(server.awaits(address, counter)) <= 1

    match call {
      :hear(frame, reception, now) => {
        heard = server.hear(frame, reception, now) catch _ { continue }
        if heard == :new_report and frame.sensor == address and frame.counter == counter {
          taken += 1
        }
      }
      :next_uplink(now) => if server.next_uplink(now) is some(uplink) {
        if uplink.carries(address, counter) { delivered += 1 }
      }
      :reply(uplink, now, message) => _ = server.reply(uplink, now, message) catch _ { continue }
      :add_sensor(other, last_counter) => server.add_sensor(other, last_counter)
      :remove_sensor(other) => if other != address { server.remove_sensor(other) }
      :add_gateway(allowance) => _ = server.add_gateway(allowance)
      :airtime_left(gateway, now) => _ = server.airtime_left(gateway, now)
    }
  }

  (taken, delivered)
}
