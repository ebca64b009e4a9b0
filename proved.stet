// Laws about any run of calls. This file is only here for its proofs, and users can't import it.

import ./coordinator {
  Allowance, Coordinator, Frame, Heard, MessageNumber, Outcome, Reception, Settings, Tuning, Uplink,
}
import ./core/radio { long_ago }

pub type Call =
  | hear(Frame, Reception, Moment)
  | next_uplink(Moment)
  | reply(Uplink, Moment, List<u8>)
  | add_sensor(u32, u32?)
  | remove_sensor(u32)
  | restart_sensor(u32, Moment)
  | add_gateway(Allowance)
  | airtime_left(Int, Moment)
  | queue_message(u32, List<u8>, Moment, Moment)
  | cancel_message(MessageNumber, Moment)
  | collect_outcomes(Moment)
  | pin_tuning(u32, Tuning)
  | unpin_tuning(u32)

type Effect =
  | heard(Heard)
  | went_back
  | delivered(Uplink)
  | answered(MessageNumber?, Tuning?)
  | added
  | restarted
  | pinned
  | collected(List<Outcome>)
  | other

fn make(edit server: Coordinator, call: Call) -> Effect {
  match call {
    :hear(frame, reception, now) => {
      heard = server.hear(frame, reception, now) catch e {
        return if e == :counter_went_back { :went_back } else { :other }
      }

      return :heard(heard)
    }
    :next_uplink(now) => if server.next_uplink(now) is some(uplink) { return :delivered(uplink) }
    :reply(uplink, now, message) => {
      reply = server.reply(uplink, now, message) catch _ { return :other }
      if reply is some(downlink) {
        return :answered(downlink.contents.number, downlink.contents.tuning)
      }
    }
    :add_sensor(address, last) => if server.add_sensor(address, last) { return :added }
    :remove_sensor(address) => server.remove_sensor(address)
    :restart_sensor(address, at) => if server.restart_sensor(address, at) { return :restarted }
    :add_gateway(allowance) => _ = server.add_gateway(allowance)
    :airtime_left(gateway, now) => _ = server.airtime_left(gateway, now)
    :queue_message(address, message, deadline, now) => {
      _ = server.queue_message(address, message, deadline, now) catch _ { return :other }
    }
    :cancel_message(number, now) => server.cancel_message(number, now)
    :collect_outcomes(now) => return :collected(server.collect_outcomes(now))
    :pin_tuning(address, tuning) => if server.pin_tuning(address, tuning) { return :pinned }
    :unpin_tuning(address) => server.unpin_tuning(address)
  }

  :other
}

// Whether the call restarts this sensor, or adds it with a last counter below `counter` or with
// none. If the sensor was removed, that starts its counters again too.
fn Call.restarts(self, address: u32, counter: u32) -> Bool {
  if self is :restart_sensor(restarted, _) { return restarted == address }
  self is :add_sensor(added, last) and added == address and not (last is some(n) and n >= counter)
}

// Returns how often one report was taken as new, and how often it was delivered. Any call may be
// made, apart from starting its sensor's counters again once it has been taken.
pub fn follow_report(
  edit server: Coordinator,
  address: u32,
  counter: u32,
  calls: [Call],
) -> (Int, Int) {
  proved require server.queued(address, counter) == 0
  claim result.0 <= 1
  claim result.0 == result.1 + server.queued(address, counter)

  var taken = 0, delivered = 0
  for call in calls {
    invariant 0 <= taken and taken + Int(server.awaits(address, counter)) <= 1

    if taken > 0 and call.restarts(address, counter) { continue }
    match make(edit server, call) {
      :heard(:new_report) if call is :hear(frame, _, _) => {
        taken += Int(frame.sensor == address and frame.counter == counter)
      }
      :delivered(uplink) => delivered += Int(uplink.carries(address, counter))
      else => {}
    }
  }

  (taken, delivered)
}

// Returns how many uplinks were made from one transmission, whose copies all say that it ended in
// the second that begins at `from`. Any call may be made, apart from restarting its sensor, or
// restoring it with less than the highest counter that it had.
pub fn follow_transmission(
  edit server: Coordinator,
  address: u32,
  counter: u32,
  from: Moment,
  calls: [Call],
) -> Int {
  proved require not server.knows(address)
  claim result <= 1

  var uplinks = 0, highest: u32 = 0
  for call in calls {
    invariant 0 <= uplinks <= 1
    invariant if server.knows(address) { server.newest(address) == highest }
    invariant if uplinks == 1 {
      not server.awaits(address, counter)
        and (highest > counter or (highest == counter and server.heard_until(address) >= from))
    }

    if uplinks > 0 and call.restarts(address, highest) { continue }
    match make(edit server, call) {
      :heard(:new_report | :repeat) if call is :hear(frame, reception, _) => {
        if frame.sensor != address { continue }
        highest = max(highest, frame.counter)
        uplinks += Int(frame.counter == counter and 0s <= reception.ended_at - from < 1s)
      }
      :added if call is :add_sensor(added, last) and added == address => highest = last else 0
      :restarted if call.restarts(address, highest) => highest = 0
      else => {}
    }
  }

  uplinks
}

// Returns whether a further copy of a transmission that had been taken was taken as a new report,
// or rejected as a counter that went back. Its copies all say that it ended in the second that
// begins at `from`. Any call may be made, with any restart, apart from setting the clock back, or
// removing the sensor once the transmission has been taken.
pub fn follow_copies(
  settings: Settings,
  address: u32,
  counter: u32,
  from: Moment,
  calls: [Call],
) -> Bool {
  claim not result

  var server = Coordinator(settings), clock = long_ago, is_taken = false
  for call in calls {
    invariant not server.is_set_back_at(clock)
    invariant if is_taken {
      is_behind = server.counting_since(address) - from >= 1s
      is_remembered = server.heard_until(address) >= from
        or (is_behind and server.newest(address) is some(newest) and newest > counter)
      (is_behind and server.predates_restart(address, from))
        or (server.knows(address) and not server.awaits(address, counter) and is_remembered)
    }

    if call is :hear(_, _, now) {
      if now < clock { continue }
      clock = now
    }

    if is_taken and call is :remove_sensor(removed) and removed == address { continue }
    is_copy = call is :hear(frame, reception, _)
      and (frame.sensor, frame.counter) == (address, counter)
      and 0s <= reception.ended_at - from < 1s
    effect = make(edit server, call)
    if not is_copy { continue }
    if is_taken and effect is :heard(:new_report) | :went_back { return true }
    if effect is :heard(:new_report | :repeat) { is_taken = true }
  }

  false
}

// Returns whether, once a restarted sensor's first report had been taken, another was taken that
// may have ended before it, on a clock that's up to a second ahead. Only a report that's taken can
// confirm a message. Any call may be made, apart from removing the sensor.
pub fn follow_restart(edit server: Coordinator, address: u32, calls: [Call]) -> Bool {
  claim not result

  var is_starting = false, first_ended: Moment? = none
  for call in calls {
    invariant if is_starting { server.has_just_restarted(address) }
    invariant if first_ended is some(first) {
      server.heard_until(address) >= first and every at: Moment {
        at - first >= 1s
          or server.predates_restart(address, at)
          or server.borders_restart(address, at)
      }
    }

    if call is :remove_sensor(removed) and removed == address { continue }
    match make(edit server, call) {
      :restarted if call is :restart_sensor(sensor, _) and sensor == address => is_starting = true
      :heard(:new_report) if call is :hear(frame, reception, _) and frame.sensor == address => {
        if first_ended is some(first) and reception.ended_at - first < 1s { return true }
        if is_starting { first_ended = reception.ended_at }
        is_starting = false
      }
      else => {}
    }
  }

  false
}

// Returns how often an uplink that the coordinator has made was answered. Any call may be made.
pub fn follow_uplink(edit server: Coordinator, uplink: Uplink, calls: [Call]) -> Int {
  proved require server.has_made(uplink)
  claim result <= 1

  var replies = 0
  for call in calls {
    invariant server.has_made(uplink)
    invariant 0 <= replies and replies + Int(server.may_answer(uplink)) <= 1

    if make(edit server, call) is :answered(_, _) and call is :reply(answered, _, _) {
      replies += Int(answered == uplink)
    }
  }

  replies
}

// Returns how many outcomes were collected for a queued message. Any call may be made.
pub fn follow_message(edit server: Coordinator, number: MessageNumber, calls: [Call]) -> Int {
  proved require server.recipient(number) is not none
  claim result + server.owes(number) == 1

  var collected = 0
  for call in calls {
    invariant server.has_numbered(number)
    invariant 0 <= collected and collected + server.owes(number) == 1

    if make(edit server, call) is :collected(outcomes) {
      collected += outcomes.count(outcome => outcome.number == number)
    }
  }

  collected
}

// Returns whether a message that has finished was sent again. Any call may be made.
pub fn follow_finished(edit server: Coordinator, number: MessageNumber, calls: [Call]) -> Bool {
  proved require server.has_numbered(number) and server.recipient(number) is none
  claim not result

  for call in calls {
    invariant server.has_numbered(number) and server.recipient(number) is none

    if make(edit server, call) is :answered(sent, _) and sent == number { return true }
  }

  false
}

// Returns how often a message that hasn't been sent yet went out. Any call may be made.
pub fn follow_sendings(edit server: Coordinator, number: MessageNumber, calls: [Call]) -> Int {
  proved require server.times_sent(number) == 0
  claim result <= 3
  claim every outcome in server.outcomes() {
    outcome.number != number or outcome.times_sent == result
  }

  var sendings = 0
  for call in calls {
    invariant server.has_numbered(number) and 0 <= sendings <= 3
    invariant if server.times_sent(number) is some(times) { times == sendings }
    invariant every outcome in server.outcomes() {
      outcome.number != number or outcome.times_sent == sendings
    }

    if make(edit server, call) is :answered(sent, _) and sent == number { sendings += 1 }
  }

  sendings
}

// Returns whether a new report carried the flag after this very message had been sent in reply to a
// lower counter, with no restart in between. Without that, it's never confirmed. Any call may be
// made.
pub fn follow_confirmation(
  edit server: Coordinator,
  address: u32,
  number: MessageNumber,
  calls: [Call],
) -> Bool {
  proved require server.recipient(number) == address and server.times_sent(number) == 0
  claim result or not is_confirmed(server, number)

  var lowest: u32? = none, is_earned = false
  for call in calls {
    invariant server.has_numbered(number)
    invariant is_earned or not is_confirmed(server, number)
    invariant if server.recipient(number) is some(sensor) { sensor == address }
    invariant if server.first_answered(number) is some(first) {
      lowest is some(counter) and counter <= first
    }

    match make(edit server, call) {
      :answered(sent, _) if sent == number and call is :reply(uplink, _, _) => {
        lowest = min(lowest else uplink.counter, uplink.counter)
      }
      :restarted if call is :restart_sensor(restarted, _) and restarted == address => lowest = none
      :heard(:new_report) if call is :hear(frame, _, _) and frame.sensor == address => {
        if frame.confirms and lowest is some(counter) and counter < frame.counter {
          is_earned = true
        }
      }
      else => {}
    }
  }

  is_earned
}

spec fn is_confirmed(server: Coordinator, number: MessageNumber) -> Bool {
  any outcome in server.outcomes() { outcome.number == number and outcome.ending == :confirmed }
}

// Returns whether a message was sent after one that was queued later for the same sensor. Any call
// may be made.
pub fn follow_order(
  edit server: Coordinator,
  address: u32,
  earlier: MessageNumber,
  later: MessageNumber,
  calls: [Call],
) -> Bool {
  proved require earlier < later
  proved require server.recipient(earlier) == address and server.recipient(later) == address
  claim not result

  var has_sent_later = false
  for call in calls {
    invariant server.has_numbered(later)
    invariant if server.recipient(later) is some(sensor) { sensor == address }
    invariant if server.recipient(earlier) is some(sensor) {
      sensor == address and not has_sent_later
    }

    :answered(sent, _) = make(edit server, call) else continue
    if sent == earlier and has_sent_later { return true }
    if sent == later { has_sent_later = true }
  }

  false
}

// Returns whether a sensor was told any tuning but the last that it was pinned to, before it was
// unpinned or removed. Any call may be made.
pub fn follow_pin(edit server: Coordinator, address: u32, calls: [Call]) -> Bool {
  claim not result

  var pin = server.pinned_tuning(address)
  for call in calls {
    invariant server.pinned_tuning(address) == pin

    if call is :unpin_tuning(sensor) | :remove_sensor(sensor) and sensor == address { pin = none }
    match make(edit server, call) {
      :pinned if call is :pin_tuning(sensor, tuning) and sensor == address => pin = tuning
      :answered(_, some(told)) if call is :reply(uplink, _, _) and uplink.sensor == address => {
        if pin is some(tuning) and told != tuning { return true }
      }
      else => {}
    }
  }

  false
}
