// What the workroom charges for its time.

import ./rules
import ./sizes { Millimeters }

pub type Minutes = u16

// A price for an hour of work, in cents or any other currency's smallest unit.
pub type HourlyRate = u32

pub data Workroom {
  sewing_rate: HourlyRate,
  lace_rate: HourlyRate,
  fitting_rate: HourlyRate,
  // How long each fitting takes.
  fitting_minutes: Minutes,
  // If the bust, waist or hip changes by more than this, the bride also tries the gown on while its
  // seams are only basted.
  baste_over_mm: Millimeters,
  // A cut that's this close to the bride's length, or closer, isn't lengthened or shortened.
  length_leeway_mm: Millimeters,
}

// Returns the price of some work, to the nearest cent. Half a cent rounds up.
pub fn price(minutes: Minutes, rate: HourlyRate) -> Size {
  claim result == rules.cents_for(minutes, rate)

  (Int(minutes) * rate + 30) / 60
}
