// Laws about any run of calls. This file is only here for its proofs, and users can't import it.

import ./coordinator { Allowance, Coordinator, Frame, Heard, Reception, Uplink }

pub type Call =
  | hear(Frame, Reception, Moment)
  | next_uplink(Moment)
  | reply(Uplink, Moment, List<u8>)
  | add_sensor(u32, u32?)
  | remove_sensor(u32)
  | restart_sensor(u32, Moment)
  | add_gateway(Allowance)
  | airtime_left(Int, Moment)

type Outcome = heard(Heard) | delivered(Uplink) | answered | added | restarted | other

fn make(edit server: Coordinator, call: Call) -> Outcome {
  match call {
    :hear(frame, reception, now) => {
      heard = server.hear(frame, reception, now) catch _ { return :other }
      return :heard(heard)
    }
    :next_uplink(now) => if server.next_uplink(now) is some(uplink) { return :delivered(uplink) }
    :reply(uplink, now, message) => {
      reply = server.reply(uplink, now, message) catch _ { return :other }
      if reply is not none { return :answered }
    }
    :add_sensor(address, last) => if server.add_sensor(address, last) { return :added }
    :remove_sensor(address) => server.remove_sensor(address)
    :restart_sensor(address, at) => if server.restart_sensor(address, at) { return :restarted }
    :add_gateway(allowance) => _ = server.add_gateway(allowance)
    :airtime_left(gateway, now) => _ = server.airtime_left(gateway, now)
  }

  :other
}

// Whether the call restarts this sensor, or adds it with a last counter below `counter` or with
// none. If the sensor was removed, that starts its counters again too.
fn Call.restarts(self, address: u32, counter: u32) -> Bool {
  if self is :restart_sensor(restarted, _) { return restarted == address }
  self is :add_sensor(added, last) and added == address and not (last is some(n) and n >= counter)
}

// Returns how often one report was taken as new, and how often it was delivered. Any call may be
// made, apart from starting its sensor's counters again once it has been taken.
pub fn follow_report(
  edit server: Coordinator,
  address: u32,
  counter: u32,
  calls: [Call],
) -> (Int, Int) {
  proved require server.queued(address, counter) == 0
  claim result.0 <= 1
  claim result.0 == result.1 + server.queued(address, counter)

  var taken = 0, delivered = 0
  for call in calls {
    invariant 0 <= taken and taken + Int(server.awaits(address, counter)) <= 1

    if taken > 0 and call.restarts(address, counter) { continue }
    match make(edit server, call) {
      :heard(:new_report) if call is :hear(frame, _, _) => {
        taken += Int(frame.sensor == address and frame.counter == counter)
      }
      :delivered(uplink) => delivered += Int(uplink.carries(address, counter))
      else => {}
    }
  }

  (taken, delivered)
}

// Returns how many uplinks were made from one transmission, whose copies all say that it ended in
// the second that begins at `from`. Any call may be made, apart from restarting its sensor, or
// restoring it with less than the highest counter that it had.
pub fn follow_transmission(
  edit server: Coordinator,
  address: u32,
  counter: u32,
  from: Moment,
  calls: [Call],
) -> Int {
  proved require not server.knows(address)
  claim result <= 1

  var uplinks = 0, highest: u32 = 0
  for call in calls {
    invariant 0 <= uplinks <= 1
    invariant if server.knows(address) { server.newest(address) == highest }
    invariant if uplinks == 1 {
      not server.awaits(address, counter)
        and (highest > counter or (highest == counter and server.heard_until(address) >= from))
    }

    if uplinks > 0 and call.restarts(address, highest) { continue }
    match make(edit server, call) {
      :heard(:new_report | :repeat) if call is :hear(frame, reception, _) => {
        if frame.sensor != address { continue }
        highest = max(highest, frame.counter)
        uplinks += Int(frame.counter == counter and 0s <= reception.ended_at - from < 1s)
      }
      :added if call is :add_sensor(added, last) and added == address => highest = last else 0
      :restarted if call.restarts(address, highest) => highest = 0
      else => {}
    }
  }

  uplinks
}

// Returns how often an uplink that the coordinator has made was answered. Any call may be made.
pub fn follow_uplink(edit server: Coordinator, uplink: Uplink, calls: [Call]) -> Int {
  proved require server.has_made(uplink)
  claim result <= 1

  var replies = 0
  for call in calls {
    invariant server.has_made(uplink)
    invariant 0 <= replies and replies + Int(server.may_answer(uplink)) <= 1

    if make(edit server, call) is :answered and call is :reply(answered, _, _) {
      replies += Int(answered == uplink)
    }
  }

  replies
}
