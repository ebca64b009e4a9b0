fn at(ms: Int) -> Moment { Moment.from_ms(ms) }
fn between(opens: Int, closes: Int) -> Opening { Opening { opens: at(opens), closes: at(closes) } }

test "a transmission waits for the one before it, but only while the opening lasts" {
  var gateway = Gateway(Allowance {})
  expect gateway.book(between(100, 120), 50ms, 0s)?.start == at(100)
  expect gateway.book(between(130, 150), 50ms, 0s) is none
  expect gateway.book(between(131, 151), 50ms, 0s)?.start == at(150)
}

test "a transmission can go ahead of one that was booked first, if it ends in time" {
  var gateway = Gateway(Allowance {})
  expect gateway.book(between(2000, 2020), 1s, 0s)?.start == at(2000)
  expect gateway.book(between(1951, 1971), 50ms, 0s) is none
  expect gateway.book(between(1950, 1970), 50ms, 0s)?.start == at(1950)
}

test "a gateway takes no booking before the latest time that it was given" {
  var gateway = Gateway(Allowance {})
  gateway.advance(at(110))
  gateway.advance(at(0))
  expect gateway.book(between(90, 110), 50ms, 0s) is none
  expect gateway.book(between(100, 120), 50ms, 0s)?.start == at(110)
}

test "the allowance can be spent to the last microsecond, apart from the reserve" {
  var gateway = Gateway(Allowance { airtime: 100ms })
  expect gateway.book(between(0, 20), 75ms + 1us, 25ms) is none
  expect gateway.book(between(0, 20), 75ms, 25ms) is not none
  expect gateway.book(between(500, 520), 25ms + 1us, 0s) is none
  expect gateway.book(between(500, 520), 25ms, 0s) is not none
}

type Small = Int where 0 <= it <= 30
data Request { wait: Small, lead: Small, width: Small, airtime: Small }

test "it books the moment that a search of every millisecond finds" (requests: List<Request>) {
  var gateway = Gateway(Allowance { airtime: 60ms, period: 100ms })
  var booked = List<(Int, Int)>(), now = 0
  for request in requests {
    now += request.wait
    opens = now + request.lead
    airtime = request.airtime + 1
    refunded = booked.find_where(((_, to)) => to + 100 > now) else booked.size
    used = booked[refunded..].sum(((from, to)) => to - from)
    free = List
      .filled_by(request.width, i => opens + i)
      .filter(start => booked.all(((from, to)) => to <= start or start + airtime <= from))

    gateway.advance(at(now))
    span = gateway.book(between(opens, opens + request.width), airtime * 1ms, 0s)
    expect span?.start.ms() == if used + airtime <= 60 { free.first() } else { none }
    if span is some(found) { booked.push((found.start.ms(), found.end.ms())) }
  }
}
