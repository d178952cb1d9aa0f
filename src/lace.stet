// Lace that's sewn over seams, and has to come off before they can be altered.

import ./labor { Minutes }
import ./seams { Seam }
import ./sizes { Level }

// A section of a seam. A place on a pair stands for both sides, since they're altered together.
pub data Place {
  // The seam's name.
  seam: Text,
  // A length seam has only one section, so lace that names it covers it whatever this says. Any
  // other seam can't be named at the length. To cover all of one, list its bust, waist and hip.
  level: Level,
}

// One piece of lace, which comes off and goes back as a whole.
pub data Lace {
  name: Text,
  // Each place that can't be altered while this piece is on. That includes all of the places of any
  // piece that it lies on top of.
  covers: List<Place>,
  lift_minutes: Minutes,
  replace_minutes: Minutes,
}

// Returns whether this piece has to come off before a seam is altered at `level`. Only a length
// seam is altered at the length, and it's all one section, so any place that names it covers it.
pub fn Lace.lies_over(self, seam: Seam, level: Level) -> Bool {
  @covers.any(place => (place.level == level or level == :length) and place.seam == seam.name)
}
