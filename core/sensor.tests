import bytes

fn Sensor.note(edit self, counter: u32, ended_ms: Int) {
  ended_at = Moment.from_ms(ended_ms)
  @note_transmission(counter, "wet", ended_at, 0.0, Tuning {}, 24h, ended_at)
}

// The sensor's reports 98 and 100 have come in, and the second ended at 10 s.
fn arrival(counter: u32, ended_ms: Int, payload: [u8] = "wet") -> Arrival {
  var sensor = Sensor(none, long_ago)
  sensor.note(98, 5_000)
  sensor.note(100, 10_000)
  sensor.classify(counter, payload, Moment.from_ms(ended_ms))
}

test arrival {
  101, 20_000 => :newest_report
  101, 0      => :newest_report
  99, 5_000   => :overtaken_report
  99, 10_999  => :overtaken_report
  99, 11_000  => :counter_went_back
  37, 5_000   => :overtaken_report
  100, 11_000 => :repeat
  100, 10_999 => :newest_again
  100, 9_001  => :newest_again
  100, 9_000  => :newest_again
  98, 5_000   => :earlier_again
  98, 10_000  => :earlier_again
  36, 5_000   => :too_old
  98, 20_000  => :counter_went_back
  0, 20_000   => :counter_went_back
}

expect arrival(100, 11_000, "dry") == :counter_went_back

// The sensor was restarted for a report 0 that ended at 10 s.
fn arrival_after_restart(is_first_taken: Bool, counter: u32, ended_ms: Int) -> Arrival {
  var sensor = Sensor(none, long_ago)
  sensor.note(100, 0)
  expect sensor.restart(Moment.from_seconds(10))
  if is_first_taken { sensor.note(0, 10_000) }
  sensor.classify(counter, "wet", Moment.from_ms(ended_ms))
}

test arrival_after_restart {
  false, 0, 8_999 => :too_old
  false, 0, 9_000 => :newest_report
  false, 1, 9_000 => :newest_report
  true, 0, 8_999  => :too_old
  true, 0, 9_000  => :newest_again
  true, 1, 9_000  => :too_old
  true, 1, 10_999 => :too_old
  true, 1, 11_000 => :newest_report
}

// This only compiles for a type that owns no memory, and so can't grow.
fn has_fixed_size<T: Plain>(_value: T) -> Bool { true }

expect has_fixed_size(Sensor(none, long_ago))

// `memory_size` adds a header and rounds up, so this compares it with that of as many plain bytes.
test "a sensor's record fits in 64 bytes" {
  limit = bytes.memory_size([u8(0); 9 * 64]) else panic("bytes can be measured")
  expect bytes.memory_size([Sensor(none, long_ago); 9]) is some(size) and size <= limit
  expect bytes.memory_size([u8(0); 9 * 72]) is some(larger) and larger > limit
}
