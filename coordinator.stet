// A network server for long-range sensors. It merges the copies of a report that several gateways
// heard, fits replies into the sensor's listening windows, and tunes each sensor's rate and power.

pub module

import ./core/radio

pub type Decibels = radio.Decibels
pub type Snr = radio.Snr
pub type Rate = radio.Rate
pub type Softness = radio.Softness
pub type Tuning = radio.Tuning
