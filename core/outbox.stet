// Keeps each queued message until it ends, and its outcome until that's collected.

import sorted { SortedMap }
import ./inbox { Frame, Uplink }
import ./radio { long_ago }

// Messages are numbered from 1, in the order that they were queued.
pub type MessageNumber = Int

pub type Sendings = Int where 0 <= it <= max_sendings

const max_sendings = 3
const max_unfinished = 8

// What fits in a frame at the fastest rates.
const max_size = 222

// How long after its deadline a message that was sent can still be confirmed.
const grace = 24h

// How a queued message ended.
pub type Ending =
  | confirmed    // A later report said that it had arrived.
  | expired      // Its deadline came, and it was never sent.
  | unconfirmed  // It was sent, and may have arrived, but the sensor didn't say so in time.
  | cancelled    // The application cancelled it, or removed its sensor.

pub data Outcome { number: MessageNumber, sensor: u32, times_sent: Sendings, ending: Ending }

// Why a message can't be queued.
pub table QueueRefusal | explanation: Str {
  unknown_sensor       | "the sensor hasn't been added"
  wrong_size           | "a message has to have from 1 to 222 bytes"
  past_deadline        | "the deadline has already come"
  queue_full           | "the sensor already has eight unfinished messages"
}

pub QueueRefusal is Shown {
  fn text(self) -> Text { @explanation }
}

pub data Message {
  sensor: u32,
  bytes: List<u8>,
  deadline: Moment,
  times_sent: Sendings = 0,

  // The counter that it was first sent in reply to, since its sensor last restarted.
  first_answered: u32? = none,
}

// Whether it won't be sent again. Only one that has been sent can still be unfinished then.
fn Message.is_spent(self, now: Moment) -> Bool { @times_sent == max_sendings or now >= @deadline }

// When it ends, unless something ends it sooner.
fn Message.ends_at(self) -> Moment {
  if @times_sent == 0 { @deadline } else { @deadline + grace }
}

pub type Outbox {
  // The unfinished messages, and two indexes of them. A sensor with none has no queue.
  pub readonly messages: Map<MessageNumber, Message> = Map(),
  queues: Map<u32, List<MessageNumber>> = Map(),
  timers: SortedMap<(Moment, MessageNumber), ()> = SortedMap.new(),

  pub readonly last_number: Size = 0,
  pub readonly outcomes: List<Outcome> = [],

  // The time to give for `outcomes` while any are waiting. It's never after the time of the latest
  // `advance`, but the clock may have been set back since then, so it can be in the future.
  outcomes_due: Moment = long_ago,
}
  // Each message has one timer, which is set for when it runs out of time.
  claim @timers.is_valid()
  claim every number, message in @messages { @timers.has((message.ends_at(), number)) }
  claim every timer in @timers.entries() {
    @messages.get(timer.key.1) is some(message) and message.ends_at() == timer.key.0
  }

  // A sensor's queue lists just its own messages, in the order queued.
  claim every number, message in @messages {
    1 <= number <= @last_number and @queues.get(message.sensor) is some(queue) and queue.has(number)
  }

  claim every sensor, queue in @queues {
    1 <= queue.size <= 8
      and (every number in queue { @messages.get(number)?.sensor == sensor })
      and every later in 0..queue.size {
        every earlier in 0..later { queue[earlier] < queue[later] }
      }
  }

  claim every _, message in @messages { 1 <= message.bytes.size <= 222 }

  // Only a sensor's oldest message has ever been sent.
  claim every number, message in @messages {
    if message.times_sent == 0 { message.first_answered is none } else { @is_oldest(number) }
  }

  // A message that has an outcome is finished.
  claim every outcome in @outcomes {
    outcome.number <= @last_number and not @messages.has(outcome.number)
  }

pub fn Outbox.new() -> Outbox {
  claim result.messages.size == 0

  Outbox {}
}

// Ends the messages whose time is up. Call it before anything else that happens at `now`, so that
// how a message ends doesn't depend on when the application collects.
pub fn Outbox.advance(edit self, now: Moment) {
  claim @last_number == old @last_number and @owes_as_much_as(old self)
  claim every number: Int { @messages.get(number) == (old self).unfinished(number, now) }
  claim every number: Int { @at_front(number, now) == (old self).at_front(number, now) }
  claim every outcome: Outcome { @outcomes.has(outcome) == (old self).has_ended(outcome, now) }

  @outcomes_due = min(@due_at() else now, now)
  while @timers.first()?.key is some((ends_at, number)) and ends_at <= now {
    decreases @messages.size
    invariant @last_number == old @last_number and @owes_as_much_as(old self)
    invariant every other: Int { @unfinished(other, now) == (old self).unfinished(other, now) }
    invariant every outcome: Outcome {
      @has_ended(outcome, now) == (old self).has_ended(outcome, now)
    }

    @finish(number, if @messages[number].times_sent == 0 { :expired } else { :unconfirmed })
  }
}

pub fn Outbox.add(
  edit self,
  sensor: u32,
  bytes: [u8],
  deadline: Moment,
  now: Moment,
) -> MessageNumber fails QueueRefusal {
  claim if fails { identical(self, old self) }
  claim (fails :wrong_size) == not 1 <= bytes.size <= 222
  claim if fails :past_deadline { deadline <= now }
  claim if fails :queue_full { @queue_size(sensor) == 8 }
  claim if succeeds {
    now < deadline and result == old @last_number + 1 and result == @last_number
  }

  claim @outcomes == old @outcomes
  claim every number: Int {
    if succeeds and number == result {
      @messages.get(number) == Message { sensor, bytes: copy bytes, deadline }
    } else {
      @messages.get(number) == (old @messages).get(number)
    }
  }

  if not 1 <= bytes.size <= max_size { fail :wrong_size }
  if deadline <= now { fail :past_deadline }
  if @queues.get(sensor) is some(queue) and queue.size >= max_unfinished { fail :queue_full }

  number = Size.of(@last_number + 1) else panic("there are fewer than 2^56 messages")
  message = Message { sensor, bytes: copy bytes, deadline }
  @last_number = number
  @queues.get_or_insert(sensor, []).push(number)
  _ = @timers.put((message.ends_at(), number), ())
  @messages[number] = message
  number
}

// The message that may go in a reply to this sensor now, if there is one.
//
// A first sending can't answer a repeat. An earlier message may have answered the same report, and
// the flag in the next one wouldn't say which of the two had arrived.
pub fn Outbox.next_to_send(self, uplink: Uplink, now: Moment) -> MessageNumber? {
  proved require every _, message in @messages { not message.has_run_out(now) }
  claim every number: Int {
    (result == number) == (@sendable(number, uplink, now) is not none)
  }

  number = try @oldest(uplink.sensor)
  message = @messages[number]
  if message.is_spent(now) or (message.times_sent == 0 and uplink.report is none) { return none }
  number
}

pub fn Outbox.note_sending(edit self, number: MessageNumber, counter: u32) {
  proved require @is_oldest(number) and @messages[number].times_sent < max_sendings
  claim @last_number == old @last_number and @outcomes == old @outcomes
  claim @messages.get(number) is some(after)
    and after.is_sent_again((old @messages)[number], counter)
  claim every other: Int {
    other == number or @messages.get(other) == (old @messages).get(other)
  }

  edit message = @messages[number]
  _ = @timers.remove((message.ends_at(), number))
  message.times_sent += 1
  if message.first_answered is none { message.first_answered = counter }
  _ = @timers.put((message.ends_at(), number), ())
}

// A new report can confirm its sensor's oldest message, or show that its last sending was in vain.
pub fn Outbox.note_report(edit self, frame: Frame, is_overtaken: Bool, now: Moment) {
  claim @last_number == old @last_number and @owes_as_much_as(old self)
  claim @has_judged(old self, frame, is_overtaken, now)

  @advance(now)
  number = @oldest(frame.sensor) else return
  message = @messages[number]
  if frame.confirms and message.first_answered is some(first) and first < frame.counter {
    @finish(number, :confirmed)
  } else if not is_overtaken and message.times_sent > 0 and message.is_spent(now) {
    @finish(number, :unconfirmed)
  }
}

// The sensor's counter has started again, so it no longer says whether a report came after a
// sending.
pub fn Outbox.note_restart(edit self, sensor: u32) {
  claim @last_number == old @last_number and @outcomes == old @outcomes
  claim every number: Int {
    @messages.get(number) == (old self).after_restart(number, sensor)
  }

  number = @oldest(sensor) else return
  @messages[number].first_answered = none
}

// Returns false if there's no such unfinished message.
pub fn Outbox.cancel(edit self, number: MessageNumber) -> Bool {
  if not @messages.has(number) { return false }
  @finish(number, :cancelled)
  true
}

pub fn Outbox.cancel_all(edit self, sensor: u32) {
  claim @has_cancelled_only(old self, sensor)
  claim every _, message in @messages { message.sensor != sensor }

  while @oldest(sensor) is some(number) {
    decreases @messages.size

    @finish(number, :cancelled)
  }
}

pub fn Outbox.take_outcomes(edit self) -> List<Outcome> { replace(edit @outcomes, []) }

// When there will next be an outcome to take, if nothing else happens.
pub fn Outbox.due_at(self) -> Moment? {
  if @outcomes.is_empty() { @timers.first()?.key.0 } else { @outcomes_due }
}

fn Outbox.oldest(self, sensor: u32) -> MessageNumber? {
  claim if result is some(number) {
    @is_oldest(number) and @messages[number].sensor == sensor
  } else {
    every _, message in @messages { message.sensor != sensor }
  }

  (try @queues.get(sensor)).first()
}

// This is the only way that a message leaves, and the only way that an outcome is made.
fn Outbox.finish(edit self, number: MessageNumber, ending: Ending) {
  proved require @messages.has(number)
  claim @last_number == old @last_number and @messages.size == old @messages.size - 1
  claim @owes_as_much_as(old self)
  claim @outcomes == old @outcomes + [(old @messages)[number].outcome(number, ending)]
  claim every other: Int {
    @messages.get(other) == if other == number { none } else { (old @messages).get(other) }
  }

  Message { sensor, times_sent, .. } = @messages[number]
  _ = @timers.remove((@messages[number].ends_at(), number))
  @messages.swap_remove(number)
  @queues[sensor].retain(other => other != number)
  if @queues[sensor].is_empty() { @queues.swap_remove(sensor) }
  @outcomes.push(Outcome { number, sensor, times_sent, ending })
}

// The claims' terms, which are never compiled.

// How many outcomes the application has yet to collect for this number.
pub spec fn Outbox.owed(self, number: MessageNumber) -> Int {
  Int(@messages.has(number)) + @outcomes.count(outcome => outcome.number == number)
}

pub spec fn Outbox.owes_as_much_as(self, before: Outbox) -> Bool {
  every number: Int { @owed(number) == before.owed(number) }
}

pub spec fn Outbox.queue_size(self, sensor: u32) -> Int { @queues.get(sensor)?.size else 0 }

// Whether it's unfinished, and its sensor has no unfinished message that was queued before it.
pub spec fn Outbox.is_oldest(self, number: MessageNumber) -> Bool {
  @messages.get(number) is some(message)
    and every other, rival in @messages { rival.sensor != message.sensor or number <= other }
}

// The message, unless it has finished or will have run out of time by `now`.
pub spec fn Outbox.unfinished(self, number: MessageNumber, now: Moment) -> Message? {
  message = try @messages.get(number)
  if message.has_run_out(now) { none } else { message }
}

// Whether this outcome is waiting, or will be by `now` if nothing happens.
pub spec fn Outbox.has_ended(self, outcome: Outcome, now: Moment) -> Bool {
  @outcomes.has(outcome)
    or (@messages.get(outcome.number) is some(message)
      and message.has_run_out(now)
      and outcome == message.outcome(
        outcome.number,
        if message.times_sent == 0 { :expired } else { :unconfirmed },
      ))
}

// The message, if it's its sensor's oldest of those that are unfinished at `now`.
pub spec fn Outbox.at_front(self, number: MessageNumber, now: Moment) -> Message? {
  message = try @unfinished(number, now)
  is_first = every other, rival in @messages {
    rival.sensor != message.sensor or rival.has_run_out(now) or number <= other
  }

  if is_first { message } else { none }
}

// The message, if it may go in a reply to this uplink at `now`.
pub spec fn Outbox.sendable(self, number: MessageNumber, uplink: Uplink, now: Moment) -> Message? {
  message = try @at_front(number, now)
  is_allowed = message.sensor == uplink.sensor
    and now < message.deadline
    and message.times_sent < 3
    and (message.times_sent > 0 or uplink.report is not none)
  if is_allowed { message } else { none }
}

// The outcome that a new report gives a message, if any.
pub spec fn Outbox.verdict(
  self,
  number: MessageNumber,
  frame: Frame,
  is_overtaken: Bool,
  now: Moment,
) -> Outcome? {
  message = try @at_front(number, now)
  if message.sensor != frame.sensor { return none }
  if frame.confirms and message.first_answered is some(first) and frame.counter > first {
    return message.outcome(number, :confirmed)
  }

  is_over = message.times_sent == 3 or (message.times_sent > 0 and message.deadline <= now)
  if is_over and not is_overtaken { message.outcome(number, :unconfirmed) } else { none }
}

// Whether it's `before` at `now`, with just the change that this new report calls for.
pub spec fn Outbox.has_judged(
  self,
  before: Outbox,
  frame: Frame,
  is_overtaken: Bool,
  now: Moment,
) -> Bool {
  (every number: Int {
    @messages.get(number)
      == if before.verdict(number, frame, is_overtaken, now) is none {
        before.unfinished(number, now)
      } else {
        none
      }
  })
    and every outcome: Outcome {
      @outcomes.has(outcome)
        == (before.has_ended(outcome, now)
          or before.verdict(outcome.number, frame, is_overtaken, now) == outcome)
    }
}

// The message, with none of its sendings left to confirm if it's this sensor's.
pub spec fn Outbox.after_restart(self, number: MessageNumber, sensor: u32) -> Message? {
  message = try @messages.get(number)
  if message.sensor == sensor { Message { ..message, first_answered: none } } else { message }
}

// Whether it's `before` with some of this sensor's messages cancelled.
pub spec fn Outbox.has_cancelled_only(self, before: Outbox, sensor: u32) -> Bool {
  @last_number == before.last_number
    and @owes_as_much_as(before)
    and (every number: Int {
      @messages.get(number) == before.messages.get(number)
        or (not @messages.has(number) and before.messages.get(number)?.sensor == sensor)
    })
    and every outcome: Outcome {
      @outcomes.has(outcome)
        == (before.outcomes.has(outcome)
          or (before.messages.get(outcome.number) is some(message)
            and not @messages.has(outcome.number)
            and outcome == message.outcome(outcome.number, :cancelled)))
    }
}

// This is written out apart from `ends_at`, so that a slip there is noticed.
pub spec fn Message.has_run_out(self, now: Moment) -> Bool {
  now >= @deadline + if @times_sent == 0 { 0h } else { 24h }
}

pub spec fn Message.outcome(self, number: MessageNumber, ending: Ending) -> Outcome {
  Outcome { number, sensor: @sensor, times_sent: @times_sent, ending }
}

// Whether it's `before` with one more sending, in reply to this counter.
pub spec fn Message.is_sent_again(self, before: Message, counter: u32) -> Bool {
  (@sensor, @deadline) == (before.sensor, before.deadline)
    and @bytes == before.bytes
    and @times_sent == before.times_sent + 1
    and @first_answered == (before.first_answered else counter)
}
