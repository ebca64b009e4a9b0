// Keeps each queued message until it ends, and its outcome until that's collected.

import sorted { SortedMap }
import ./inbox { Frame }
import ./radio { long_ago }

// Messages are numbered from 1, in the order that they were queued.
pub type MessageNumber = Int

pub type Sendings = Int where 0 <= it <= max_sendings

const max_sendings = 3
const max_unfinished = 8

// What fits in a frame at the fastest rates.
const max_size = 222

// How long after its deadline a message that was sent can still be confirmed.
const grace = 24h

// How a queued message ended.
pub type Ending =
  | confirmed    // A later report said that it had arrived.
  | expired      // Its deadline came, and it was never sent.
  | unconfirmed  // It was sent, and may have arrived, but the sensor didn't say so in time.
  | cancelled    // The application cancelled it, or removed its sensor.

pub data Outcome { number: MessageNumber, sensor: u32, times_sent: Sendings, ending: Ending }

// Why a message can't be queued.
pub table QueueRefusal | explanation: Str {
  unknown_sensor       | "the sensor hasn't been added"
  wrong_size           | "a message has to have from 1 to 222 bytes"
  past_deadline        | "the deadline has already come"
  queue_full           | "the sensor already has eight unfinished messages"
}

pub QueueRefusal is Shown {
  fn text(self) -> Text { @explanation }
}

pub data Message {
  sensor: u32,
  bytes: List<u8>,
  deadline: Moment,
  times_sent: Sendings = 0,

  // The counter that it was first sent in reply to, since its sensor last restarted.
  first_answered: u32? = none,
}

// Whether it won't be sent again. Only one that has been sent can still be unfinished then.
fn Message.is_spent(self, now: Moment) -> Bool { @times_sent == max_sendings or now >= @deadline }

// When it ends, unless something ends it sooner.
fn Message.ends_at(self) -> Moment {
  if @times_sent == 0 { @deadline } else { @deadline + grace }
}

pub type Outbox {
  // The unfinished messages, and two indexes of them. A sensor with none has no queue.
  pub readonly messages: Map<MessageNumber, Message> = Map(),
  queues: Map<u32, List<MessageNumber>> = Map(),
  timers: SortedMap<(Moment, MessageNumber), ()> = SortedMap.new(),

  last_number: Size = 0,
  outcomes: List<Outcome> = [],

  // When `outcomes` fell due. It's never after the time that was last given.
  due_since: Moment = long_ago,
}

pub fn Outbox.new() -> Outbox { Outbox {} }

// Ends the messages whose time is up. Call it before anything else that happens at `now`, so that
// how a message ends doesn't depend on when the application collects.
pub fn Outbox.advance(edit self, now: Moment) {
  @due_since = min(@due_at() else now, now)
  while @timers.first()?.key is some((ends_at, number)) and ends_at <= now {
    decreases @messages.size

    @finish(number, if @messages[number].times_sent == 0 { :expired } else { :unconfirmed })
  }
}

pub fn Outbox.add(
  edit self,
  sensor: u32,
  bytes: [u8],
  deadline: Moment,
  now: Moment,
) -> MessageNumber fails QueueRefusal {
  if not 1 <= bytes.size <= max_size { fail :wrong_size }
  if deadline <= now { fail :past_deadline }
  if @queues.get(sensor) is some(queue) and queue.size >= max_unfinished { fail :queue_full }

  number = Size.of(@last_number + 1) else panic("there are fewer than 2^56 messages")
  message = Message { sensor, bytes: copy bytes, deadline }
  @last_number = number
  @queues.get_or_insert(sensor, []).push(number)
  _ = @timers.put((message.ends_at(), number), ())
  @messages[number] = message
  number
}

// The message that may go in a reply to this sensor now, if there is one.
//
// A first sending can't answer a repeat. An earlier message may have answered the same report, and
// the flag in the next one wouldn't say which of the two had arrived.
pub fn Outbox.next_to_send(self, sensor: u32, is_new_report: Bool, now: Moment) -> MessageNumber? {
  number = try @oldest(sensor)
  message = @messages[number]
  if message.is_spent(now) or (message.times_sent == 0 and not is_new_report) { return none }
  number
}

pub fn Outbox.note_sending(edit self, number: MessageNumber, counter: u32) {
  require @messages.get(number) is some(message) and message.times_sent < max_sendings

  edit message = @messages[number]
  _ = @timers.remove((message.ends_at(), number))
  message.times_sent += 1
  if message.first_answered is none { message.first_answered = counter }
  _ = @timers.put((message.ends_at(), number), ())
}

// A new report can confirm its sensor's oldest message, or show that its last sending was in vain.
pub fn Outbox.note_report(edit self, frame: Frame, is_overtaken: Bool, now: Moment) {
  number = @oldest(frame.sensor) else return
  message = @messages[number]
  if frame.confirms and message.first_answered is some(first) and first < frame.counter {
    @finish(number, :confirmed)
  } else if not is_overtaken and message.times_sent > 0 and message.is_spent(now) {
    @finish(number, :unconfirmed)
  }
}

// The sensor's counter has started again, so it no longer says whether a report came after a
// sending.
pub fn Outbox.note_restart(edit self, sensor: u32) {
  number = @oldest(sensor) else return
  @messages[number].first_answered = none
}

// Returns false if there's no such unfinished message.
pub fn Outbox.cancel(edit self, number: MessageNumber) -> Bool {
  if not @messages.has(number) { return false }
  @finish(number, :cancelled)
  true
}

pub fn Outbox.cancel_all(edit self, sensor: u32) {
  while @oldest(sensor) is some(number) {
    decreases @messages.size

    @finish(number, :cancelled)
  }
}

pub fn Outbox.take_outcomes(edit self) -> List<Outcome> { replace(edit @outcomes, []) }

// When there will next be an outcome to take, if nothing else happens.
pub fn Outbox.due_at(self) -> Moment? {
  if @outcomes.is_empty() { @timers.first()?.key.0 } else { @due_since }
}

fn Outbox.oldest(self, sensor: u32) -> MessageNumber? { (try @queues.get(sensor)).first() }

// This is the only way that a message leaves, and the only way that an outcome is made.
fn Outbox.finish(edit self, number: MessageNumber, ending: Ending) {
  require @messages.has(number)

  Message { sensor, times_sent, .. } = @messages[number]
  _ = @timers.remove((@messages[number].ends_at(), number))
  @messages.swap_remove(number)
  @queues[sensor].retain(other => other != number)
  if @queues[sensor].is_empty() { @queues.swap_remove(sensor) }
  @outcomes.push(Outcome { number, sensor, times_sent, ending })
}
