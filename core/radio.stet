// The facts of LoRa on a 125 kHz channel, as LoRaWAN uses it in the 868 MHz band.

pub type Decibels = Decimal(1)

// A signal-to-noise ratio. The range is what a LoRa receiver can report.
pub type Snr = Decibels where -32.0 <= it <= 32.0

// The data rates, from slowest to fastest. Each takes about half the airtime of the one before it,
// and needs a stronger signal. `max_body` is the room for a message and a tuning command together.
pub table Rate | spreading: Int | min_snr: Decibels | max_body: Int {
  sf12         | 12             | -20.0             | 51
  sf11         | 11             | -17.5             | 51
  sf10         | 10             | -15.0             | 51
  sf9          | 9              | -12.5             | 115
  sf8          | 8              | -10.0             | 222
  sf7          | 7              | -7.5              | 222
}

// How many steps of 2 dB a sensor speaks below its full power.
pub type Softness = u8 where it <= max_softness

pub const max_softness = 7

// How a sensor speaks. The default carries the farthest.
pub data Tuning { rate: Rate = :sf12, softness: Softness = 0 }

// The signal that's given up by speaking this softly.
pub fn Tuning.power_cut(self) -> Decibels { Decibels.units(20 * Int(@softness)) }

// Earlier than any transmission.
pub const long_ago = Moment.from_seconds(-500_000_000_000)

// The bytes in a whole frame.
pub type FrameSize = Int where 0 <= it <= 255

// How long a sensor's frame is on the air.
pub fn uplink_airtime(rate: Rate, size: FrameSize) -> Duration { airtime(rate, 8 * size + 16) }

// How long a gateway's frame is on the air. It has no 16-bit checksum, as an uplink does.
pub fn downlink_airtime(rate: Rate, size: FrameSize) -> Duration { airtime(rate, 8 * size) }

// Semtech's formula, for a preamble of 8 symbols, an explicit header and a coding rate of 4/5.
fn airtime(rate: Rate, bits: Int) -> Duration {
  require 0 <= bits <= 8 * 255 + 16
  claim 0s < result < 10s

  // The two slowest rates give up two bits of each symbol, to tolerate a drifting clock.
  symbol_bits = if rate.spreading >= 11 { rate.spreading - 2 } else { rate.spreading }
  blocks = max(bits + 28 - 4 * rate.spreading, 0).ceil_div(4 * symbol_bits)

  // The preamble takes 12.25 symbols, so this counts in quarters.
  quarter_symbols = 49 + 4 * (8 + 5 * blocks)
  quarter_symbols * (2 << rate.spreading) * 1us
}
