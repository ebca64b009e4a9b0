test "a new sensor may start at any counter" {
  expect Counters().status(each(0, 1, u32.max_value())) == :unseen
}

test "a counter is remembered until 64 later ones have passed" {
  var counters = Counters()
  counters.mark(0)
  counters.mark(63)
  expect counters.status(0) == :seen and counters.status(1) == :unseen
  counters.mark(64)
  expect counters.status(0) == :forgotten and counters.status(1) == :unseen
}

test "the last counter that there is can be marked" {
  var counters = Counters(u32.max_value() - 1)
  counters.mark(u32.max_value())
  expect counters.status(u32.max_value()) == :seen and counters.status(0) == :forgotten
}

test "it agrees with a set of all the counters so far" (marks: List<u8>) {
  var counters = Counters(), seen = Set<Int>(), newest = 0
  for counter in marks {
    if counter <= newest - 64 {
      expect counters.status(counter) == :forgotten
      continue
    }

    expect counters.status(counter) == if seen.has(counter) { :seen } else { :unseen }
    counters.mark(counter)
    seen.add(counter)
    newest = max(newest, counter)
    lowest = seen.keys().filter(other => other > newest - 64).min()
    expect marks.all(other => counters.is_lowest(other) == (lowest == Int(other)))
  }
}
