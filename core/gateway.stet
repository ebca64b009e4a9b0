// One gateway's timetable. It has a single radio, so it sends one frame at a time.

import ./ledger { Allowance, Ledger, Span }
import ./radio { long_ago }

// `upcoming` holds the few transmissions that haven't ended, so a search needn't read the ledger.
pub type Gateway { pub readonly ledger: Ledger, upcoming: List<Span> }
  claim every span in @ledger.history() { span.end <= @ledger.now or @upcoming.has(span) }
  claim every span in @upcoming { @ledger.history().has(span) }

  // No two of its transmissions ever overlap.
  claim every later in 0..@ledger.history().size {
    every earlier in 0..later {
      are_apart(@ledger.history()[earlier], @ledger.history()[later])
    }
  }

// The time in which a transmission may begin, from `opens` up to `closes` but not including it.
pub data Opening { opens: Moment, closes: Moment }

pub fn Gateway.new(allowance: Allowance) -> Gateway {
  claim result.ledger.allowance == allowance and result.ledger.history().size == 0

  Gateway { ledger: Ledger(allowance, long_ago), upcoming: [] }
}

// Forgets what's over, and gets back the airtime that's due.
pub fn Gateway.advance(edit self, now: Moment) {
  claim @ledger.now == max(old @ledger.now, now) and @ledger.allowance == old @ledger.allowance
  claim @ledger.history() == (old @ledger).history()

  @ledger.advance(now)
  @upcoming.retain(span => span.end > now)
}

// Books a transmission at the first free moment of the opening, and returns its time. Returns none
// if there's no such moment, or if less than `reserve` of the allowance would be left.
pub fn Gateway.book(edit self, opening: Opening, airtime: Duration, reserve: Duration) -> Span? {
  require airtime > 0s and reserve >= 0s
  claim @ledger.allowance == old @ledger.allowance and @ledger.now == old @ledger.now
  claim if result is some(span) {
    opening.opens <= span.start < opening.closes
      and span.end == span.start + airtime
      and @ledger.history() == (old @ledger).history() + [span]
      and @ledger.left >= reserve
  } else {
    identical(self, old self)
  }

  // It takes the first moment that will do, and only refuses if there's none.
  claim every span: Span {
    if opening.opens <= span.start < opening.closes
        and span.end - span.start == airtime
        and (old self).has_room(span, reserve.micros()) {
      result is some(booked) and booked.start <= span.start
    }
  }

  // An idle gateway that can afford it doesn't refuse.
  claim if (old @upcoming).is_empty()
      and old @ledger.left - reserve >= airtime
      and max(opening.opens, old @ledger.now) < opening.closes {
    result is not none
  }

  if @ledger.left - reserve < airtime { return none }
  span = try @first_gap(opening, airtime)
  @ledger.charge(span)
  @upcoming.push(span)
  span
}

fn Gateway.first_gap(self, opening: Opening, airtime: Duration) -> Span? {
  require airtime > 0s
  claim every span: Span {
    if max(opening.opens, @ledger.now) <= span.start < opening.closes
        and span.end - span.start == airtime
        and @is_free(span) {
      result is some(found) and found.start <= span.start
    }
  }

  var start = max(opening.opens, @ledger.now)
  while start < opening.closes {
    decreases opening.closes.micros() - start.micros()
    invariant every free: Span {
      if max(opening.opens, @ledger.now) <= free.start
          and free.end - free.start == airtime
          and @is_free(free) {
        start <= free.start
      }
    }

    span = Span { start, end: start + airtime }
    obstacle = @upcoming.first_where(other => overlap(other, span)) else return span
    start = obstacle.end
  }

  none
}

fn overlap(a: Span, b: Span) -> Bool { a.start < b.end and b.start < a.end }

// Whether it could still send this, and have `reserve` microseconds of its allowance left.
pub spec fn Gateway.has_room(self, span: Span, reserve: Int) -> Bool {
  span.start >= @ledger.now
    and @is_free(span)
    and @ledger.left.micros() - (span.end - span.start).micros() >= reserve
}

spec fn Gateway.is_free(self, span: Span) -> Bool {
  every other in @ledger.history() { are_apart(other, span) }
}

spec fn are_apart(a: Span, b: Span) -> Bool { a.end <= b.start or b.end <= a.start }
