// These are the widely published times for an empty LoRaWAN frame, and for the longest ones.
test uplink_airtime {
  :sf7, 13  => 46_336us
  :sf8, 13  => 82_432us
  :sf9, 13  => 164_864us
  :sf10, 13 => 288_768us
  :sf11, 13 => 577_536us
  :sf12, 13 => 1_155_072us
  :sf7, 235 => 368_896us
  :sf12, 64 => 2_793_472us
}

// A bare acknowledgment.
test downlink_airtime {
  :sf7, 12  => 41_216us
  :sf9, 12  => 144_384us
  :sf12, 12 => 991_232us
}

test "a faster rate never takes longer, and a longer frame never takes less" {
  for size in 1..=255 {
    for index, rate in Rate.all {
      time = downlink_airtime(rate, size)
      expect downlink_airtime(rate, size - 1) <= time
      expect index == 0 or time < downlink_airtime(Rate.all[index - 1], size)
    }
  }
}

// The data sheet's formula as it's printed, in floating point.
fn data_sheet(rate: Rate, size: Int, checksum_bits: F64) -> F64 {
  spreading = F64(12 - Int(rate))
  slow = if spreading >= 11.0 { 1.0 } else { 0.0 }
  bits = 8.0 * F64(size) - 4.0 * spreading + 28.0 + checksum_bits
  symbols = 8.0 + 4.25 + 8.0 + max((bits / (4.0 * (spreading - 2.0 * slow))).ceil() * 5.0, 0.0)
  symbols * 2.0.powi(12 - Int(rate)) * 8.0
}

test "every frame at every rate takes the microseconds that the data sheet gives" {
  for size in 0..=255 {
    for rate in Rate.all {
      expect F64(uplink_airtime(rate, size).micros()) == data_sheet(rate, size, 16.0)
      expect F64(downlink_airtime(rate, size).micros()) == data_sheet(rate, size, 0.0)
    }
  }
}
