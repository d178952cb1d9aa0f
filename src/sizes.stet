// A bride's measurements, and the sizes and cuts that they're compared with.

// Where both the bride and the gown are measured: around the body at one of three heights, or along
// it.
pub type Level = bust | waist | hip | length

pub type Millimeters = u16

// A measurement around the body. A zero is rejected, since it means that nobody took it.
pub type Girth = Millimeters where it > 0

// A measurement from the throat to the floor, in the bride's shoes. A zero is rejected here too.
pub type Length = Millimeters where it > 0

pub data Measurements { bust: Girth, waist: Girth, hip: Girth }

// What the maker adds to the gown's price.
pub type Surcharge = u32

// One row of a maker's chart.
pub data ChartSize {
  name: Text,
  // The body that this size fits with no alterations. These aren't the garment's own measurements.
  fits: Measurements,
  surcharge_cents: Surcharge = 0,
}

// A length that the maker offers in every size, such as Petite or Tall.
pub data Cut {
  name: Text,
  // The bride's length that this cut fits with no alterations.
  fits_mm: Length,
  surcharge_cents: Surcharge = 0,
}

// How much a size has to grow at one level. It's negative if the size has to shrink.
pub type Difference = Int where -65_535 <= it <= 65_535

// All that the alterations have to make up.
pub data Differences { bust: Difference, waist: Difference, hip: Difference, length: Difference }

pub fn Differences.at(self, level: Level) -> Difference {
  match level {
    :bust => @bust
    :waist => @waist
    :hip => @hip
    :length => @length
  }
}

// What the finished gown has to fit.
pub data Goal { girths: Measurements, length: Length?, leeway_mm: Millimeters }

pub fn Goal.differences(self, size: ChartSize, cut: Cut?) -> Differences {
  Differences {
    bust: Int(@girths.bust) - size.fits.bust,
    waist: Int(@girths.waist) - size.fits.waist,
    hip: Int(@girths.hip) - size.fits.hip,
    length: @length_difference_with_leeway(cut),
  }
}

// Returns what the length seams have to make up. That's nothing if the cut is within the leeway,
// and otherwise the whole difference.
pub fn Goal.length_difference_with_leeway(self, cut: Cut?) -> Difference {
  difference = @length_difference_ignoring_leeway(cut)
  if difference.abs() <= @leeway_mm { 0 } else { difference }
}

// Returns how much longer the bride is than a cut, or 0 if she didn't give her length.
pub fn Goal.length_difference_ignoring_leeway(self, cut: Cut?) -> Difference {
  length = @length else return 0
  fits_mm = cut?.fits_mm else return 0
  Int(length) - fits_mm
}
