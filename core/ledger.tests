fn at(seconds: Int) -> Moment { Moment.from_seconds(seconds) }

fn spent_ledger() -> Ledger {
  var ledger = Ledger(Allowance { airtime: 3s, period: 100s }, at(0))
  ledger.charge(Span { start: at(1), end: at(2) })
  ledger.charge(Span { start: at(10), end: at(12) })
  ledger
}

test "airtime comes back exactly a period after its transmission ended" {
  var ledger = spent_ledger()
  ledger.advance(at(102) - 1us)
  expect ledger.left == 0s
  ledger.advance(at(102))
  expect ledger.left == 1s
  ledger.advance(at(112))
  expect ledger.left == 3s and ledger.charged.is_empty()
}

test "a long silence saves nothing up" {
  var ledger = spent_ledger()
  ledger.advance(at(1_000_000_000))
  expect ledger.left == 3s
}

test "a clock that's set back doesn't take the ledger with it" {
  var ledger = spent_ledger()
  ledger.advance(at(200))
  ledger.advance(at(5))
  expect ledger.now == at(200)
}

test "a refund waits for those that were booked before it" {
  var ledger = Ledger(Allowance { airtime: 2s, period: 100s }, at(0))
  ledger.charge(Span { start: at(2), end: at(3) })
  ledger.charge(Span { start: at(1), end: at(2) })
  ledger.advance(at(102))
  expect ledger.left == 0s
  ledger.advance(at(103))
  expect ledger.left == 2s
}
