// A bride's measurements, and the sizes that they're compared with.

// A height at which both the bride and the gown are measured.
pub type Level = bust | waist | hip

pub type Millimeters = u16

// A measurement around the body. A zero is rejected, since it means that nobody took it.
pub type Girth = Millimeters where it > 0

pub data Measurements { bust: Girth, waist: Girth, hip: Girth }

// What the maker adds to the gown's price.
pub type Surcharge = u32

// One row of a maker's chart.
pub data ChartSize {
  name: Text,
  // The body that this size fits with no alterations. These aren't the garment's own measurements.
  fits: Measurements,
  surcharge_cents: Surcharge = 0,
}

// How much a size has to grow at one level. It's negative if the size has to shrink.
pub type Difference = Int where -65_535 <= it <= 65_535

// All that the alterations have to make up.
pub data Differences { bust: Difference, waist: Difference, hip: Difference }

pub fn Differences.at(self, level: Level) -> Difference {
  match level {
    :bust => @bust
    :waist => @waist
    :hip => @hip
  }
}

pub fn ChartSize.differences(self, bride: Measurements) -> Differences {
  Differences {
    bust: Int(bride.bust) - @fits.bust,
    waist: Int(bride.waist) - @fits.waist,
    hip: Int(bride.hip) - @fits.hip,
  }
}
