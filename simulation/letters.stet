// The rules for queued messages, worked out the slow and plain way. It keeps every message in one
// list and calls none of the package's code. Keep it apart, so that one slip can't change both.

import coordinator { Ending, Frame, Outcome, QueueRefusal, Uplink }

pub data Letter {
  number: Int,
  sensor: u32,
  bytes: List<u8>,
  deadline: Moment,
  times_sent: Int = 0,

  // The counters that it was sent in reply to, since its sensor last restarted.
  answered: List<u32> = [],

  ending: Ending? = none,
  is_collected: Bool = false,
}

pub type Letters { all: List<Letter> = [] }

pub fn Letters.new() -> Letters { Letters {} }

fn Letters.pass_time(edit self, now: Moment) {
  for edit letter in @all {
    if letter.ending is not none { continue }
    if letter.times_sent == 0 and now >= letter.deadline { letter.ending = :expired }
    if letter.times_sent > 0 and now - letter.deadline >= 24h { letter.ending = :unconfirmed }
  }
}

fn Letters.oldest(self, sensor: u32) -> edit Letter? {
  @all.first_where(letter => letter.sensor == sensor and letter.ending is none)
}

// Why a message for a known sensor has to be refused, if it does.
pub fn Letters.refusal(
  edit self,
  sensor: u32,
  size: Int,
  deadline: Moment,
  now: Moment,
) -> QueueRefusal? {
  @pass_time(now)
  if size == 0 or size > 222 { return :wrong_size }
  if now >= deadline { return :past_deadline }
  if @all.count(letter => letter.sensor == sensor and letter.ending is none) == 8 {
    return :queue_full
  }

  none
}

// Returns false if its number has been used before.
pub fn Letters.add(edit self, take letter: Letter) -> Bool {
  if @all.any(other => other.number == letter.number) { return false }
  @all.push(letter)
  true
}

pub fn Letters.cancel(edit self, number: Int, now: Moment) -> Bool {
  @pass_time(now)
  edit letter =
    @all.first_where(letter => letter.number == number and letter.ending is none) else return false
  letter.ending = :cancelled
  true
}

pub fn Letters.note_removal(edit self, sensor: u32) {
  for edit letter in @all {
    if letter.sensor == sensor and letter.ending is none { letter.ending = :cancelled }
  }
}

pub fn Letters.note_restart(edit self, sensor: u32) {
  for edit letter in @all {
    if letter.sensor == sensor { letter.answered.clear() }
  }
}

pub fn Letters.note_new_report(edit self, frame: Frame, is_overtaken: Bool, now: Moment) {
  @pass_time(now)
  edit letter = @oldest(frame.sensor) else return
  if frame.confirms and letter.answered.any(counter => counter < frame.counter) {
    letter.ending = :confirmed
  } else if letter.times_sent == 3 or (letter.times_sent > 0 and now >= letter.deadline) {
    if not is_overtaken { letter.ending = :unconfirmed }
  }
}

// The message that's owed in a reply, if none is passed directly and there's room.
pub fn Letters.owed(edit self, uplink: Uplink, now: Moment) -> Letter? {
  @pass_time(now)
  letter = try @oldest(uplink.sensor)
  is_allowed = if uplink.report is none {
    letter.times_sent is 1 | 2
  } else {
    letter.times_sent < 3
  }

  if is_allowed and now < letter.deadline { letter } else { none }
}

pub fn Letters.note_sending(edit self, number: Int, counter: u32) {
  edit letter = @all.first_where(letter => letter.number == number) else panic("it was owed")
  letter.times_sent += 1
  letter.answered.push(counter)
}

// The outcomes that haven't been collected, in the order queued.
pub fn Letters.collect(edit self, now: Moment) -> List<Outcome> {
  @pass_time(now)
  var outcomes = List<Outcome>()
  for edit letter in @all {
    if letter.ending is some(ending) and not letter.is_collected {
      letter.is_collected = true
      outcomes.push(Outcome {
        number: letter.number,
        sensor: letter.sensor,
        times_sent: letter.times_sent,
        ending,
      })
    }
  }

  outcomes
}

// When the next message will run out of time.
pub fn Letters.next_due(self) -> Moment? {
  @all
    .filter(letter => letter.ending is none)
    .map(letter => letter.deadline + if letter.times_sent > 0 { 24h } else { 0s })
    .min()
}
