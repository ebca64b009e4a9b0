// Keeps a gateway within its airtime allowance.
//
// A transmission is charged when it's booked, and refunded a whole period after it ends. Unlike a
// token bucket or a count for each hour, that holds for every stretch of time, wherever it starts.
// Refunds come in the order of booking, so one can be a few seconds late, but never early.

pub type Period = Duration where it > 0s
pub type Airtime = Duration where it >= 0s

// At most `airtime` of transmitting in any `period`. The default is the band's usual 1%.
pub data Allowance { airtime: Airtime = 36s, period: Period = 1h }

// The time from `start` up to `end`, but not including it.
pub data Span { start: Moment, end: Moment } where start <= end

pub type Ledger {
  pub readonly allowance: Allowance,
  pub readonly now: Moment,
  pub readonly left: Duration,
  charged: Deque<Span>,
  refunded: ProofOnly<List<Span>>,
}
  claim 0s <= @left <= @allowance.airtime
  claim @left.micros() == @allowance.airtime.micros() - @charged.items().sum(span => length(span))
  claim every span in @refunded {
    span.end.micros() + @allowance.period.micros() <= @now.micros()
  }

  // The next refund is never overdue.
  claim if @charged.first() is some(span) {
    @now.micros() < span.end.micros() + @allowance.period.micros()
  }

  // No stretch of time as long as the period holds more than the allowance.
  claim every from: Int {
    airtime_within(@history(), from, from + @allowance.period.micros())
      <= @allowance.airtime.micros()
  }

pub fn Ledger.new(allowance: Allowance, now: Moment) -> Ledger {
  claim result.allowance == allowance and result.now == now and result.history().size == 0

  Ledger { allowance, now, left: allowance.airtime, charged: Deque(), refunded: proof_only([]) }
}

// Refunds what's due. The ledger's time never goes back, or that airtime could be spent twice.
pub fn Ledger.advance(edit self, now: Moment) {
  claim @now == max(old @now, now) and @allowance == old @allowance
  claim @history() == (old self).history()

  @now = max(@now, now)
  while @charged.first() is some(span) and @now - span.end >= @allowance.period {
    decreases @charged.size
    invariant @left.micros()
      == @allowance.airtime.micros() - @charged.items().sum(item => length(item))

    @left += span.end - span.start
    @refunded = proof_only(@refunded + [span])
    @charged.pop_front()
  }
}

// What it would be after `advance`.
pub fn Ledger.as_of(take self, now: Moment) -> Ledger {
  claim result.now == max(old @now, now) and result.allowance == old @allowance
  claim result.history() == (old self).history()

  @advance(now)
  self
}

pub fn Ledger.charge(edit self, span: Span) {
  require span.start >= @now and span.end - span.start <= @left
  claim @now == old @now and @allowance == old @allowance
  claim @history() == (old self).history() + [span]

  @left -= span.end - span.start
  @charged.push_back(span)
}

// Every transmission that was ever charged.
pub spec fn Ledger.history(self) -> [Span] { @refunded + @charged.items() }

// The microseconds of these transmissions that fall between two times.
pub spec fn airtime_within(spans: [Span], from: Int, to: Int) -> Int {
  spans.sum(span => max(0, min(span.end.micros(), to) - max(span.start.micros(), from)))
}

spec fn length(span: Span) -> Int { span.end.micros() - span.start.micros() }
