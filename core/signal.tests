import ./radio { Softness }

fn steady(snr: Snr, count: Int = history_size, tuning: Tuning = Tuning {}) -> History {
  var history = History()
  for _ in 0..count { history.add(snr, tuning) }
  history
}

fn advice(snr: Snr, rate: Rate, softness: Softness) -> (Rate, Int) {
  current = Tuning { rate, softness }
  advised = steady(snr, tuning: current).advise(current, 5.0)
  (advised.rate, advised.softness)
}

test advice {
  -12.6, :sf12, 0 => (:sf12, 0)
  -12.5, :sf12, 0 => (:sf11, 0)
  -2.6, :sf12, 0  => (:sf8, 0)
  -2.5, :sf12, 0  => (:sf7, 0)
  -0.5, :sf12, 0  => (:sf7, 1)
  32.0, :sf12, 0  => (:sf7, 7)
  32.0, :sf7, 7   => (:sf7, 7)
  -26.6, :sf12, 7 => (:sf12, 1)
  -26.5, :sf12, 7 => (:sf11, 0)
  -12.5, :sf12, 1 => (:sf11, 0)
  -12.5, :sf11, 1 => (:sf11, 1)
  -5.0, :sf7, 3   => (:sf7, 3)
  -5.1, :sf7, 3   => (:sf7, 1)
  -7.5, :sf7, 1   => (:sf9, 0)
  -32.0, :sf7, 7  => (:sf12, 0)
}

test "a short history never speeds a sensor up, but one reading can slow it down" {
  expect steady(30.0, each(0..history_size)).advise(Tuning {}, 5.0) == Tuning {}
  expect steady(-7.0, 1).advise(Tuning { rate: :sf7 }, 5.0) == Tuning { rate: :sf9 }
}

test "one weak transmission holds a sensor back until it has left the history" {
  var history = steady(-15.0, 1)
  for _ in 1..history_size { history.add(-2.5, Tuning {}) }
  expect history.advise(Tuning {}, 5.0).rate == :sf12
  history.add(-2.5, Tuning {})
  expect history.advise(Tuning {}, 5.0).rate == :sf7
}

test "the best gateway's measure of a transmission is the one that counts" {
  var history = steady(-2.5)
  history.add(-15.0, Tuning {})
  history.improve(-5.0, Tuning {})
  history.improve(-19.0, Tuning {})
  expect history.advise(Tuning {}, 5.0).rate == :sf8
}

test "a sensor that takes the advice gets no more" (history: History, now: Tuning, margin: Margin) {
  advised = history.advise(now, margin)
  expect history.advise(advised, margin) == advised
}
