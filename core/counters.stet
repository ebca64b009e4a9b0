// Remembers which of a sensor's reports have come in. A sensor numbers its reports with a counter
// that only rises, but a slow gateway can deliver one after those that followed it.

import crc

pub const remembered = 64

pub type Counters {
  pub readonly newest: u32,

  // Stands for the payload of the newest report.
  pub readonly checksum: u32 = 0,

  // Bit n stands for the counter `newest - n`.
  seen: u64,
}
  claim if @seen == 0 { @newest == 0 }

pub type Status = unseen | seen | forgotten

// `last` and all the counters before it count as seen.
pub fn Counters.new(last: u32? = none) -> Counters {
  claim every counter: u32 {
    (result.status(counter) == :unseen) == (if last is some(used) { counter > used } else { true })
  }

  newest = last else return Counters { newest: 0, seen: 0 }
  Counters { newest, seen: u64.max_value() }
}

pub fn Counters.is_empty(self) -> Bool { @seen == 0 }

pub fn Counters.status(self, counter: u32) -> Status {
  if counter > @newest { return :unseen }
  age = @newest - counter
  if age >= remembered { :forgotten } else if (@seen >> age) & 1 == 1 { :seen } else { :unseen }
}

pub fn Counters.note_payload(edit self, payload: [u8]) { @checksum = crc.crc32(0, payload) }

pub fn Counters.matches_payload(self, payload: [u8]) -> Bool { @checksum == crc.crc32(0, payload) }

// Whether this is the lowest of the counters that are remembered as seen.
pub fn Counters.is_lowest(self, counter: u32) -> Bool {
  @status(counter) == :seen and @seen >> (@newest - counter) == 1
}

pub fn Counters.mark(edit self, counter: u32) {
  require @status(counter) != :forgotten
  claim @newest == max(old @newest, counter)
  claim @status(counter) == :seen and not @is_empty()

  // Every other counter stays as it was, until it's too far behind to remember.
  claim every other: u32 {
    if other + remembered <= @newest {
      @status(other) == :forgotten
    } else {
      other == counter or @status(other) == (old self).status(other)
    }
  }

  if counter > @newest {
    gap = counter - @newest
    @seen = if gap < remembered { @seen <<% gap } else { 0 }
    @newest = counter
  }

  @seen |= u64(1) << (@newest - counter)
}
