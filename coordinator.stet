// A network server for long-range sensors. It merges the copies of a report that several gateways
// heard, fits replies into the sensor's listening windows, and tunes each sensor's rate and power.
//
// It does no input or output and reads no clock. Pass each copy to `hear`, take the merged uplinks
// from `next_uplink`, and call `reply` for each of them. A message that's given to `queue_message`
// goes out in those replies, and `collect_outcomes` says how it ended. `pin_tuning` chooses a
// sensor's tuning by hand.

pub module

must only panic explicitly

// These define the terms that the claims use.
part terms/reports, terms/restarts, terms/replies, terms/messages, terms/tuning

import crc
import ./core/gateway { Gateway }
import ./core/inbox { Inbox, is_from_the_future }
import ./core/ledger
import ./core/outbox { Message, Outbox }
import ./core/radio
import ./core/replies { Timing }
import ./core/sensor { Sensor, no_serial }
import ./core/signal

pub type Airtime = ledger.Airtime
pub type Allowance = ledger.Allowance
pub type Contents = replies.Contents
pub type Decibels = radio.Decibels
pub type Downlink = replies.Downlink
pub type Ending = outbox.Ending
pub type Frame = inbox.Frame
pub type FrameSize = radio.FrameSize
pub type GatewayId = inbox.GatewayId
pub type Margin = signal.Margin
pub type MessageNumber = outbox.MessageNumber
pub type Outcome = outbox.Outcome
pub type Period = ledger.Period
pub type QueueRefusal = outbox.QueueRefusal
pub type Rate = radio.Rate
pub type Reception = inbox.Reception
pub type Sendings = outbox.Sendings
pub type Snr = radio.Snr
pub type Softness = radio.Softness
pub type Tuning = radio.Tuning
pub type Uplink = inbox.Uplink
pub type Window = replies.Window
pub type WindowLength = replies.WindowLength

pub type Delay = Duration where it >= 0s

pub data Settings {
  // How long a transmission's first copy waits for the others.
  merge_time: Delay = 200ms,

  // How long a downlink takes to reach its gateway. If gateways' clocks can be ahead, add the time
  // that a first copy takes to come in, since that much of their error can't be seen.
  lead_time: Delay = 100ms,

  // How long a sensor waits in each window for a reply to begin.
  window_length: WindowLength = 20ms,

  // How much signal each of a sensor's last 16 transmissions must have to spare at a new tuning.
  margin: Margin = 5.0,

  // A sensor that's silent for longer than this has to build up its history again.
  max_silence: Delay = 7 * 24h,
}

pub type Coordinator {
  pub readonly settings: Settings,
  gateways: List<Gateway>,
  sensors: Map<u32, Sensor>,
  inbox: Inbox,
  outbox: Outbox,

  // When the latest transmission of any removed sensor ended. A sensor that's added starts from
  // here, or a slow copy from before its removal would pass for a repeat, and be answered again.
  removed_until: Moment = radio.long_ago,
}
  // No call changes the settings.
  claim every pub method { @settings == old @settings }

  // == Sensors and their reports ==

  // Only these two change which sensors are heard.
  claim every pub method except [add_sensor, remove_sensor] {
    every address: u32 { @sensors.has(address) == (old @sensors).has(address) }
  }

  // Only these two touch the uplinks that are waiting.
  claim every pub method except [hear, next_uplink] { identical(@inbox, old @inbox) }

  // A record's serial leads to that sensor's newest report, and never to another's.
  claim every address, record in @sensors {
    record.serial <= @inbox.last_serial()
      and if @inbox.find(record.serial) is some(uplink) {
        uplink.sensor == address and uplink.counter == record.counters.newest
      }
  }

  // Only `hear` can move back the time that a sensor's repeats are measured from.
  claim every pub method except [hear] {
    every address: u32 { @heard_until(address) >= (old self).heard_until(address) }
  }

  // No other call brings in a time that could make the clock seem to be set back.
  claim every pub method except [hear] {
    every now: Moment {
      if @is_set_back_at(now) { (old self).is_set_back_at(now) }
    }
  }

  // == Replies ==

  // No other call closes a sensor's windows, or changes its counters.
  claim every pub method except [hear, reply, restart_sensor] {
    every address: u32 {
      if @sensors.get(address) is some(after) and (old @sensors).get(address) is some(before) {
        after.serial == before.serial
          and after.counters == before.counters
          and after.stage == before.stage
      }
    }
  }

  // No call opens an old uplink's windows again.
  claim every pub method {
    every uplink: Uplink {
      if (old self).has_made(uplink) and @may_answer(uplink) { (old self).may_answer(uplink) }
    }
  }

  // No call makes a gateway forget what it has sent, or changes its allowance.
  claim every pub method {
    @gateways.size >= old @gateways.size and every id, before in old @gateways {
      @gateways[id].ledger.allowance == before.ledger.allowance
        and before.ledger.history().is_prefix_of(@gateways[id].ledger.history())
    }
  }

  // Only `reply` books a gateway, or moves its time on.
  claim every pub method except [add_gateway, reply] { identical(@gateways, old @gateways) }

  // == Tuning and pins ==

  // No other call puts a reading in a history, or changes what's been heard of a sensor.
  claim every pub method except [hear, restart_sensor] {
    every address: u32 {
      if @sensors.get(address) is some(after) {
        if (old @sensors).get(address) is some(before) {
          after.has_heard_same_as(before)
        } else {
          after.history.size == 0
        }
      }
    }
  }

  // No other call changes a pin, so a restart keeps it, and a sensor is added with none.
  claim every pub method except [pin_tuning, unpin_tuning, remove_sensor] {
    every address: u32 { @pinned_tuning(address) == (old self).pinned_tuning(address) }
  }

  // == Queued messages ==

  // Every unfinished message is for a sensor that's there.
  claim every _, message in @outbox.messages { @sensors.has(message.sensor) }

  // Only these calls touch the messages, and each claims just what it does to them.
  claim every pub method except [
    hear,
    reply,
    remove_sensor,
    restart_sensor,
    queue_message,
    cancel_message,
    collect_outcomes,
  ] { identical(@outbox, old @outbox) }

  // No other call takes a number, or changes how many outcomes are still to be collected for one.
  claim every pub method except [queue_message] { @outbox.last_number == old @outbox.last_number }
  claim every pub method except [queue_message, collect_outcomes] {
    @outbox.owes_as_much_as(old @outbox)
  }

// What became of a copy.
pub type Heard =
  | new_report  // It's the first copy of a report, which `next_uplink` will return.
  | repeat      // The sensor sent a report again. `next_uplink` will return it without its payload.
  | merged      // It joined an uplink that's waiting.
  | duplicate   // It adds nothing, because it's late or its gateway has already passed it on.

// Why a copy was turned away.
pub table Rejection | explanation: Str {
  unknown_sensor    | "the sensor hasn't been added"
  unknown_gateway   | "the gateway hasn't been added"
  from_the_future   | "the gateway's clock is a second or more ahead"
  too_old           | "the report is 64 or more behind or predates a restart, so may be a duplicate"
  counter_went_back | "the sensor used an old counter, so it restarted or is being replayed"
  conflicting_copy  | "another gateway heard a different frame with the same counter"
}

pub Rejection is Shown {
  fn text(self) -> Text { @explanation }
}

// Why an acknowledgment or a message can't be sent.
pub table Refusal | explanation: Str {
  not_listening   | "the sensor's windows have passed, or it has already been answered"
  too_long        | "the message doesn't fit in a frame at the sensor's rate"
  no_room         | "every gateway that heard the sensor is busy or out of airtime"
}

pub Refusal is Shown {
  fn text(self) -> Text { @explanation }
}

pub fn Coordinator.new(settings: Settings = Settings {}) -> Coordinator {
  claim result.settings == settings

  Coordinator { settings, gateways: [], sensors: Map(), inbox: Inbox(), outbox: Outbox() }
}

pub fn Coordinator.add_gateway(edit self, allowance: Allowance = Allowance {}) -> GatewayId {
  claim result == old @gateways.size and @gateways[result].ledger.allowance == allowance

  @gateways.push(Gateway(allowance))
  @gateways.size - 1
}

// Returns false, and changes nothing, if the sensor has already been added. Giving a last counter
// restores the sensor. After the server is relaunched, pass the highest counter that the
// application has from it since the sensor last restarted, so that no report is delivered again.
// For a sensor that was removed, pass the highest that `hear` took, since that report may still be
// waiting.
pub fn Coordinator.add_sensor(
  edit self,
  address: u32,
  last_counter: u32? = none,
) -> ignorable Bool {
  claim result == not (old self).knows(address)
  claim if result { @newest(address) == (last_counter else 0) }
  claim every other: u32 {
    @knows(other) == (other == address or (old self).knows(other))
  }

  // Every report after its last one will be taken, and no other.
  claim if result { not @predates_restart(address, radio.long_ago) }
  claim if result {
    every counter: u32 {
      @awaits(address, counter) == not (last_counter is some(last) and counter <= last)
    }
  }

  // Only a restored sensor may have transmissions that were taken before it was added.
  claim if result {
    @counting_since(address)
      == if last_counter is none { radio.long_ago } else { @removed_until + 1s }
  }

  if @sensors.has(address) { return false }
  @sensors[address] = Sensor(last_counter, @removed_until)
  true
}

// Forgets a sensor and its pin, and returns false if it wasn't there. Its waiting reports are still
// delivered. Its messages are cancelled, even any whose time has run out since the last call that
// gave the time.
pub fn Coordinator.remove_sensor(edit self, address: u32) -> ignorable Bool {
  claim result == (old self).knows(address)
  claim every other: u32 {
    @knows(other) == (other != address and (old self).knows(other))
  }

  claim @has_set_pin(old self, address, none)
  claim @outbox.has_cancelled_only(old @outbox, address)

  record = @sensors.swap_remove(address) else return false
  @removed_until = max(@removed_until, record.heard_until)
  @outbox.cancel_all(address)
  true
}

// Starts a sensor's counter and history again. Pass the `ended_at` of the copy that was rejected
// with `:counter_went_back`, and then give that copy to `hear` again. Unlike removing the sensor
// and adding it back, this keeps out slow copies of its old reports. Its pin is kept. So are its
// messages, but they have to be sent again before they can be confirmed.
//
// Returns false, and changes nothing, if the sensor isn't there or has been heard since then.
pub fn Coordinator.restart_sensor(edit self, address: u32, ended_at: Moment) -> ignorable Bool {
  claim result == ((old self).knows(address) and ended_at - (old self).heard_until(address) >= 1s)
  claim every other: u32 {
    (result and other == address) or @sensors.get(other) == (old @sensors).get(other)
  }

  claim if result {
    @has_just_restarted(address) and @sensors.get(address)?.history.size == 0
  }

  claim if result {
    every counter: u32 { @awaits(address, counter) }
  }

  // What's kept out from now on is every copy of the latest transmission that was taken, or of one
  // before the restart, and nothing else.
  claim if result {
    every at: Moment {
      @predates_restart(address, at)
        == (at < (old self).counting_since(address)
          or at - (old self).heard_until(address) < 1s
          or ended_at - at > 1s)
    }
  }

  claim @outbox.outcomes == old @outbox.outcomes
  claim every number: Int {
    @outbox.messages.get(number)
      == if result {
        (old @outbox).after_restart(number, address)
      } else {
        (old @outbox).messages.get(number)
      }
  }

  edit record = @sensors.get(address) else return false
  if not record.restart(ended_at) { return false }
  @outbox.note_restart(address)
  true
}

// Chooses how a sensor speaks, in place of any earlier pin. Returns false, and changes nothing, if
// the sensor hasn't been added.
//
// `reply` tells the sensor its pin, and no other tuning. A pin that's faster than the sensor was
// heard, or doesn't carry as far, waits until a full history leaves the margin there.
pub fn Coordinator.pin_tuning(edit self, address: u32, tuning: Tuning) -> ignorable Bool {
  claim result == (old self).knows(address)
  claim if result { @has_set_pin(old self, address, tuning) } else { identical(self, old self) }

  edit record = @sensors.get(address) else return false
  record.pin = tuning
  true
}

// Has a sensor tuned automatically again. Returns false, and changes nothing, if it has no pin.
pub fn Coordinator.unpin_tuning(edit self, address: u32) -> ignorable Bool {
  claim result == ((old self).pinned_tuning(address) is not none)
  claim if result { @has_set_pin(old self, address, none) } else { identical(self, old self) }

  edit record = @sensors.get(address) else return false
  record.pin.take() is not none
}

// A sensor's pin, or none if it has none or hasn't been added.
pub fn Coordinator.pinned_tuning(self, address: u32) -> Tuning? { @sensors.get(address)?.pin }

// Takes in one gateway's copy of a frame. A rejected copy or a duplicate changes nothing. A new
// report may end its sensor's oldest message, as confirmed or unconfirmed.
pub fn Coordinator.hear(
  edit self,
  frame: Frame,
  reception: Reception,
  now: Moment,
) -> ignorable Heard fails Rejection {
  spec is_new = succeeds and result == :new_report
  spec is_outdated = (old self).may_predate_restart(frame, reception.ended_at)
  spec is_later = reception.ended_at - (old self).heard_until(frame.sensor) >= 1s
    and reception.ended_at >= (old self).counting_since(frame.sensor)
  spec has_gone_back =
    is_later and (old self).newest(frame.sensor) is some(newest) and frame.counter < newest
  spec is_valid = 0 <= reception.gateway < old @gateways.size
    and not is_outdated
    and reception.ended_at - now < 1s

  // == Each report is taken once ==

  // The first copy of a report is taken, unless its gateway is unknown or has a wrong clock, it
  // may be from before a restart, or its counter went back.
  claim is_new
    == ((old self).awaits(frame.sensor, frame.counter) and is_valid and not has_gone_back)

  // It's queued once, and is no longer awaited. Nothing else is queued or awaited again.
  claim if is_new { not @awaits(frame.sensor, frame.counter) }
  claim every address: u32, counter: u32 {
    @queued(address, counter)
      == (old self).queued(address, counter)
        + Int(is_new and address == frame.sensor and counter == frame.counter)
  }

  claim every address: u32, counter: u32 {
    if @awaits(address, counter) { (old self).awaits(address, counter) }
  }

  // The only other reports that it gives up on are that sensor's, from 64 or more before.
  claim every address: u32, counter: u32 {
    if (old self).awaits(address, counter) and not @awaits(address, counter) {
      address == frame.sensor and (counter == frame.counter or counter + 64 <= frame.counter)
    }
  }

  // The sensor's newest counter is the highest that was taken.
  claim @newest(frame.sensor) == (old self).newest(frame.sensor)
    .map(newest => if is_new { max(newest, frame.counter) } else { newest })

  // == Each transmission makes one uplink ==

  // A transmission's first copy joins the back of the queue, just as it was heard.
  claim if succeeds and result is :new_report | :repeat {
    @inbox.extends(old @inbox, frame, reception, result == :new_report, now)
  }

  // A merged copy only adds its reception, to the uplink of its own sensor and counter.
  claim if succeeds and result == :merged {
    (old @sensors).get(frame.sensor) is some(record)
      and @inbox.has_merged(old @inbox, record.serial, frame, reception)
      and @inbox.find(record.serial) is some(uplink)
      and (uplink.sensor, uplink.counter) == (frame.sensor, frame.counter)
  }

  // Another copy of the newest report is a repeat if it says the same, or is merged if it can be.
  claim if is_valid
      and (old @sensors).get(frame.sensor) is some(record)
      and frame.counter == record.counters.newest
      and not (old self).awaits(frame.sensor, frame.counter) {
    gap = reception.ended_at - record.heard_until
    if gap >= 1s {
      if record.history.size > 0 and record.counters.checksum != crc.crc32_of(0, frame.payload) {
        fails :counter_went_back
      } else {
        succeeds and result == :repeat
      }
    } else if (old @inbox).find(record.serial) is some(uplink)
        and uplink.coincides_with(reception) {
      if uplink.agrees_with(frame) {
        succeeds
          and result == if uplink.was_heard_by(reception.gateway) { :duplicate } else { :merged }
      } else {
        fails :conflicting_copy
      }
    } else {
      succeeds and result == :duplicate
    }
  }

  // The sensor's time is that of the latest transmission that was taken. A later one is only
  // forgotten if it's from before these counters, or the clock has been set back.
  claim if succeeds { @has_noted_time(old self, frame, reception, result, now) }

  // Only a time that was already ahead can make the clock seem to be set back.
  claim every later: Moment {
    if later >= now and @is_set_back_at(later) { (old self).is_set_back_at(later) }
  }

  // == Restarts ==

  // A later transmission with a lower counter is rejected, so that the caller learns of a restart.
  claim if is_valid and has_gone_back { fails :counter_went_back }

  // A transmission that's later than any other never passes for an old one. Unless it's rejected,
  // it makes an uplink that can be answered.
  claim if succeeds and is_later {
    result is :new_report | :repeat
      and @inbox.items().last() is some(uplink)
      and @may_answer(uplink)
  }

  // A copy that may be from before a restart is never taken in any way.
  claim if is_outdated { fails }

  // The first report after a restart keeps others out for at least a second after it, and less than
  // two. No other copy changes what a restart keeps out.
  claim not (is_new and @has_just_restarted(frame.sensor))
  claim is_new or @has_just_restarted(frame.sensor) == (old self).has_just_restarted(frame.sensor)
  claim every at: Moment {
    if is_new and (old self).has_just_restarted(frame.sensor) {
      gap = at - reception.ended_at
      @predates_restart(frame.sensor, at)
          == ((old self).predates_restart(frame.sensor, at) or gap < -1s)
        and if @borders_restart(frame.sensor, at) { gap < 2s } else { gap >= 1s }
    } else {
      @predates_restart(frame.sensor, at) == (old self).predates_restart(frame.sensor, at)
        and @borders_restart(frame.sensor, at) == (old self).borders_restart(frame.sensor, at)
    }
  }

  // == The signal history ==

  // The sensor's latest transmission adds one reading, which only a merged copy can raise.
  claim if succeeds { @has_noted_signal(old self, frame, reception, result) }

  // == Queued messages ==

  // Only a new report does anything to a message.
  claim if is_new and (old self).newest(frame.sensor) is some(newest) {
    @outbox.has_judged(old @outbox, frame, frame.counter < newest, now)
  } else {
    identical(@outbox, old @outbox)
  }

  // == Nothing else changes ==

  claim if fails or result == :duplicate { identical(self, old self) }
  claim @sensors.has(frame.sensor) == (old @sensors).has(frame.sensor)
  claim every other: u32 {
    other == frame.sensor or @sensors.get(other) == (old @sensors).get(other)
  }

  if not 0 <= reception.gateway < @gateways.size { fail :unknown_gateway }
  if is_from_the_future(reception, now) { fail :from_the_future }
  edit record = @sensors.get(frame.sensor) else fail :unknown_sensor
  arrival = record.classify(frame.counter, frame.payload, reception.ended_at)
  if arrival.is_new_report {
    @outbox.note_report(frame, is_overtaken: arrival == :overtaken_report, now: now)
  }

  match arrival {
    :newest_report | :repeat => {
      record.note_transmission(
        frame.counter, frame.payload, reception.ended_at, reception.snr, frame.tuning,
        @settings.max_silence, now,
      )
      record.serial = @inbox.open(frame, reception, arrival.is_new_report, now)
      if arrival.is_new_report { :new_report } else { :repeat }
    }
    :overtaken_report => {
      record.note_overtaken(frame.counter, reception.ended_at)
      _ = @inbox.open(frame, reception, is_new_report: true, now: now)
      :new_report
    }
    :newest_again => match @inbox.merge(record.serial, frame, reception) {
      :merged => {
        record.note_merged(reception.snr, frame.tuning)
        :merged
      }
      :too_late | :different_time | :same_gateway => :duplicate
      :different_frame => fail :conflicting_copy
    }
    :earlier_again => :duplicate
    :too_old => fail :too_old
    :counter_went_back => fail :counter_went_back
  }
}

// Returns the next uplink that has waited for its copies, in the order they were first heard.
pub fn Coordinator.next_uplink(edit self, now: Moment) -> Uplink? {
  spec waiting = (old @inbox).items()

  claim (result is not none)
    == (waiting.first() is some(oldest)
      and not 0s <= now - oldest.heard_at() < @settings.merge_time)

  claim waiting == if result is some(uplink) { [uplink] + @inbox.items() } else { @inbox.items() }

  @inbox.take_due(@settings.merge_time, now)
}

// When `next_uplink` will next have something, or none if nothing is waiting.
pub fn Coordinator.next_due(self) -> Moment? {
  // It's when the oldest has waited, or else a time before it was heard, which also releases it.
  claim if @inbox.items().first() is some(oldest) and @inbox.items().last() is some(newest) {
    result == oldest.heard_at() + @settings.merge_time
      or (result is some(due) and newest.heard_at() <= due < oldest.heard_at())
  } else {
    result is none
  }

  // A caller that sleeps until then doesn't hold up the newest uplink, even if its clock went back.
  claim if @inbox.items().last() is some(newest) {
    result is some(due) and due - newest.heard_at() <= 2 * @settings.merge_time
  }

  @inbox.due_at(@settings.merge_time)
}

// Books the reply to one of this coordinator's uplinks, with an acknowledgment if the sensor asked
// for one, `message` unless it's empty, and a new tuning if one is due and there's room for it.
// Returns none if there's nothing to send. A tuning that's left out is tried again next time.
//
// With no `message`, it sends the sensor's oldest queued one if it can, and otherwise replies as if
// nothing were queued.
//
// A refusal spends nothing. If you passed a message, offer it again after the sensor's next uplink.
pub fn Coordinator.reply(edit self, uplink: Uplink, now: Moment, message: [u8] = []) -> Downlink?
    fails Refusal {
  spec sent = if succeeds { result } else { none }
  spec sent_number = sent?.contents.number
  spec is_listening = (old self).is_listening(uplink, now)

  // == The sensor is listening, and is answered once ==

  // It begins in one of the sensor's windows, by the clock of a gateway that heard the sensor.
  claim if sent is some(downlink) {
    downlink.sensor == uplink.sensor
      and downlink.start >= now + @settings.lead_time
      and replies.is_in_window(downlink, uplink, @settings.window_length)
  }

  // The sensor has waited at least since its first copy came in. However wrong a gateway's clock
  // is, the reply isn't booked for a part of that wait that's over before the gateway is told.
  claim if sent is some(downlink) {
    any reception in uplink.receptions {
      reception.gateway == downlink.gateway
        and downlink.start - reception.ended_at >= now + @settings.lead_time - uplink.heard_at()
    }
  }

  // Nor is it booked for when any sensor that has spoken by now will be asleep. That's after the
  // second window, on a clock that's a second ahead.
  claim if sent is some(downlink) { downlink.start - now < 3s + @settings.window_length }

  // A transmission is answered once.
  claim if sent is not none { (old self).may_answer(uplink) and not @may_answer(uplink) }

  // == The gateway keeps to its allowance, and sends one reply at a time ==

  // Its whole airtime goes into that gateway's history, whose own claims keep it within the
  // allowance and clear of the other replies. Nothing else goes into any gateway's.
  claim if sent is some(downlink) {
    downlink.end
      == downlink.start + radio.downlink_airtime(downlink.rate, downlink.contents.frame_size())
  }

  claim replies.is_booked(old @gateways, @gateways, sent)

  // == What a reply carries ==

  // It carries just what was asked for, in a frame that the sensor can receive in that window.
  claim if sent is some(downlink) {
    downlink.contents.is_ack == uplink.wants_ack
      and (sent_number is not none or downlink.contents.message == message)
      and replies.is_receivable(downlink, uplink)
  }

  // A reply has no tuning but the one that's due, and is never empty.
  claim if sent is some(downlink) {
    if downlink.contents.tuning is none {
      replies.has_ack_or_message(downlink.contents)
    } else {
      downlink.contents.tuning == @due_tuning(uplink)
    }
  }

  // == Tuning and pins ==

  // A sensor is sped up, or made softer, only if a full history leaves the margin there. The one
  // exception is a pin that's no faster and carries at least as far.
  claim if sent is some(downlink)
      and downlink.contents.tuning is some(tuning)
      and (Int(tuning.rate) > Int(uplink.tuning.rate) or tuning.softness > uplink.tuning.softness)
      and (@pinned_tuning(uplink.sensor) is none or signal.needs_margin(tuning, uplink.tuning)) {
    @sensors.get(uplink.sensor) is some(known)
      and known.history.size == 16
      and known.history.leaves(tuning, @settings.margin)
  }

  // A pinned sensor is told no tuning but its pin, and not even that if it's using it.
  claim if sent?.contents.tuning is some(tuning) and @pinned_tuning(uplink.sensor) is some(pin) {
    tuning == pin and uplink.tuning != pin
  }

  // == Queued messages ==

  // A queued message only goes when it may, and none was passed. Nothing else counts as a sending.
  claim if sent is some(downlink) and downlink.contents.number is some(number) {
    message.size == 0
      and (old @outbox).sendable(number, uplink, now) is some(before)
      and downlink.contents.message == before.bytes
      and @outbox.messages.get(number) is some(after)
      and after.is_sent_again(before, uplink.counter)
  }

  claim every number: Int {
    sent_number == number or @outbox.messages.get(number) == (old @outbox).unfinished(number, now)
  }

  claim every outcome: Outcome {
    @outbox.outcomes.has(outcome) == (old @outbox).has_ended(outcome, now)
  }

  // A queued message that may go is only held back if the sensor isn't listening, or if
  // `replies.book` finds no place for it.
  claim if message.size == 0 and is_listening and sent_number is none {
    every number: Int {
      if (old @outbox).sendable(number, uplink, now) is some(waiting) {
        any replies.book(_, _, offered, _) returned none {
          offered.message == waiting.bytes and offered.is_ack == uplink.wants_ack
        }
      }
    }
  }

  // == Refusals ==

  // An acknowledgment or a message is never dropped silently, and nothing else is refused.
  claim if uplink.wants_ack or message.size > 0 {
    if succeeds { result is not none }
  } else {
    succeeds
  }

  claim (fails :too_long) == (message.size > replies.body_limit(uplink.tuning.rate))

  // Apart from that, a reply is only refused, or a tuning put off, if the sensor isn't listening or
  // there's no room.
  claim if fails :not_listening { not is_listening }
  claim if fails :no_room {
    bare = Contents { is_ack: uplink.wants_ack, message: copy message, tuning: none }
    is_listening and @has_no_room(uplink, bare, now)
  }

  claim if succeeds and result is none and is_listening and @due_tuning(uplink) is some(tuning) {
    @has_no_room(uplink, Contents { is_ack: false, message: [], tuning }, now)
  }

  // It doesn't bring either about itself, by closing other windows or skipping a gateway's time.
  claim @has_not_passed(old self, now)
  claim every address: u32 {
    (address == uplink.sensor and sent is not none)
      or @sensors.get(address) == (old @sensors).get(address)
  }

  // == The reply takes the best place ==

  // The claims of `replies.book` say that it finds the best place. It's offered the tuning that's
  // due and all of the time that's left, and what it books is what's returned.
  claim before replies.book(_, asked, offered, allowed) {
    asked == uplink
      and offered.tuning == (old self).due_tuning(uplink)
      and allowed == (old self).timing_at(now)
  }

  claim if sent is not none {
    any replies.book returned booked { booked == sent }
  }

  // It chose among gateways that had all got back the airtime that was due to them.
  claim if sent is not none { @are_up_to_date(uplink, now) }
  claim before replies.book(gateways, _, _, _) {
    every reception in uplink.receptions {
      gateways.get(reception.gateway) is some(gateway) and gateway.ledger.now >= now
    }
  }

  @outbox.advance(now)
  var contents = Contents { is_ack: uplink.wants_ack, message: copy message, tuning: none }
  if not contents.fits(uplink.tuning.rate) { fail :too_long }
  is_needed = contents.is_needed()

  // If the clocks have been set back since, the uplink's times no longer say when its windows are.
  if uplink.receptions.any(reception => is_from_the_future(reception, now)) {
    return decline(is_needed, :not_listening)
  }

  edit record = @sensors.get(uplink.sensor) else return decline(is_needed, :not_listening)
  if record.serial != uplink.serial { return decline(is_needed, :not_listening) }
  advised = record.advise(uplink.tuning, @settings.margin)
  if advised != uplink.tuning { contents.tuning = advised }
  queued = if message.is_empty() { @outbox.next_to_send(uplink, now) } else { none }

  is_empty = not is_needed and contents.tuning is none
  if is_empty and queued is none { return none }

  timing = Timing { earliest: now + @settings.lead_time, window_length: @settings.window_length }
  if not replies.is_in_time(uplink, timing) { return decline(is_needed, :not_listening) }
  for reception in uplink.receptions { replies.gateway_of(edit @gateways, reception).advance(now) }

  // Refunds leave the histories alone. The proofs are slow without these steps.
  prove replies.is_booked(old @gateways, @gateways, none)
  prove @are_up_to_date(uplink, now) and @has_not_passed(old self, now)
  prove timing == @timing_at(now)

  if queued is some(number) {
    loaded = Contents { ..contents, message: @outbox.messages[number].bytes, number }
    if replies.book(edit @gateways, uplink, loaded, timing) is some(downlink) {
      @outbox.note_sending(number, uplink.counter)
      record.serial = no_serial
      return downlink
    }
  }

  if is_empty { return none }
  spec least = if is_needed { Contents { ..contents, tuning: none } } else { contents }
  downlink = replies.book(edit @gateways, uplink, contents, timing) else {
    // The claims about a lack of room are slow without this step.
    prove @has_no_room(uplink, least, now)
    return decline(is_needed, :no_room)
  }

  record.serial = no_serial
  downlink
}

// It's only a failure if somebody was waiting for the reply.
fn decline(is_needed: Bool, reason: Refusal) -> Downlink? fails Refusal {
  if is_needed { fail reason }
  none
}

// Keeps a message for `reply` to send, until the sensor confirms it or it ends in another way.
// Returns its number, which its reply and its outcome will give.
pub fn Coordinator.queue_message(
  edit self,
  address: u32,
  message: [u8],
  deadline: Moment,
  now: Moment,
) -> MessageNumber fails QueueRefusal {
  claim (fails :unknown_sensor) == not @knows(address)
  claim if fails :wrong_size { not 1 <= message.size <= 222 }
  claim if fails :past_deadline { deadline <= now }
  claim if fails :queue_full { @outbox.queue_size(address) == 8 }
  claim if succeeds { 1 <= message.size <= 222 and now < deadline }

  // It takes a number that's higher than any before, and is owed one outcome for it.
  claim @outbox.last_number == old @outbox.last_number + Int(succeeds)
  claim if succeeds {
    result == @outbox.last_number and (old self).owes(result) == 0
  }

  claim every number: Int {
    if succeeds and number == result {
      @outbox.messages.get(number) == Message { sensor: address, bytes: copy message, deadline }
        and @owes(number) == 1
    } else {
      @outbox.messages.get(number) == (old @outbox).unfinished(number, now)
        and @owes(number) == (old self).owes(number)
    }
  }

  claim every outcome: Outcome {
    @outbox.outcomes.has(outcome) == (old @outbox).has_ended(outcome, now)
  }

  @outbox.advance(now)
  if not @sensors.has(address) { fail :unknown_sensor }
  @outbox.add(address, message, deadline, now)
}

// Returns false if the number is unknown, or its message has finished by `now`. A reply that has
// already been booked isn't taken back.
pub fn Coordinator.cancel_message(edit self, number: MessageNumber, now: Moment) -> ignorable Bool {
  spec cancelled = (old @outbox).unfinished(number, now)

  claim result == (cancelled is not none) and not @outbox.messages.has(number)
  claim every other: Int {
    other == number or @outbox.messages.get(other) == (old @outbox).unfinished(other, now)
  }

  claim every outcome: Outcome {
    @outbox.outcomes.has(outcome)
      == ((old @outbox).has_ended(outcome, now)
        or (cancelled is some(message) and outcome == message.outcome(number, :cancelled)))
  }

  @outbox.advance(now)
  @outbox.cancel(number)
}

// Returns how each message that has finished by `now` ended, once, in the order that they ended.
pub fn Coordinator.collect_outcomes(edit self, now: Moment) -> List<Outcome> {
  claim every outcome: Outcome { result.has(outcome) == (old @outbox).has_ended(outcome, now) }
  claim @outbox.outcomes.size == 0
  claim every number: Int {
    @outbox.messages.get(number) == (old @outbox).unfinished(number, now)
  }

  claim every number: Int {
    (old self).owes(number) == @owes(number) + result.count(outcome => outcome.number == number)
  }

  @outbox.advance(now)
  @outbox.take_outcomes()
}

// When `collect_outcomes` will next have something if no other call is made, or none if it never
// will. If it has something already, that's a time that has come, unless the clock has been set
// back since. Then it can be in the future, though `collect_outcomes` would return the outcome now.
pub fn Coordinator.next_outcome_due(self) -> Moment? {
  claim (result is none) == (@outbox.outcomes.size == 0 and @outbox.messages.size == 0)

  // With none waiting, it's the first moment at which a message runs out of time.
  claim if @outbox.outcomes.size == 0 and result is some(due) {
    every now: Moment {
      (now >= due) == any _, message in @outbox.messages { message.has_run_out(now) }
    }
  }

  @outbox.due_at()
}

// The airtime that a gateway could still be given, or none if it hasn't been added.
pub fn Coordinator.airtime_left(self, id: GatewayId, now: Moment) -> Duration? {
  claim result == @gateways.get(id).map(asked => asked.ledger.as_of(now).left)

  (try @gateways.get(id)).ledger.as_of(now).left
}

// How long a sensor's frame is on the air. LoRaWAN adds 13 bytes to a payload.
pub fn uplink_airtime(rate: Rate, size: FrameSize) -> Duration { radio.uplink_airtime(rate, size) }
