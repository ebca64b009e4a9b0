import bytes

// The sensor's reports 98 and 100 have come in, and the second ended at 10 s.
fn arrival(counter: u32, ended_ms: Int) -> Arrival {
  ended_at = Moment.from_seconds(10)
  var sensor = Sensor(none, long_ago)
  for heard in [98, 100] {
    sensor.note_transmission(u32(heard), "wet", ended_at, 0.0, Tuning {}, 24h, ended_at)
  }

  sensor.classify(counter, Moment.from_ms(ended_ms))
}

test arrival {
  101, 20_000 => :newest_report
  101, 0      => :newest_report
  99, 5_000   => :overtaken_report
  99, 10_999  => :overtaken_report
  99, 11_000  => :counter_went_back
  37, 5_000   => :overtaken_report
  100, 11_000 => :repeat
  100, 10_999 => :newest_again
  100, 9_001  => :newest_again
  100, 9_000  => :newest_again
  98, 5_000   => :earlier_again
  98, 10_000  => :earlier_again
  36, 5_000   => :too_old
  98, 20_000  => :counter_went_back
  0, 20_000   => :counter_went_back
}

// This only compiles for a type that owns no memory, and so can't grow.
fn has_fixed_size<T: Plain>(_value: T) -> Bool { true }

expect has_fixed_size(Sensor(none, long_ago))

// `memory_size` adds a header and rounds up, so this compares it with that of as many plain bytes.
test "a sensor's record fits in 64 bytes" {
  limit = bytes.memory_size([u8(0); 9 * 64]) else panic("bytes can be measured")
  expect bytes.memory_size([Sensor(none, long_ago); 9]) is some(size) and size <= limit
  expect bytes.memory_size([u8(0); 9 * 72]) is some(larger) and larger > limit
}
