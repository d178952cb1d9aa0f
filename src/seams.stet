// A gown's seams, and how far they can be changed.

import ./labor { Minutes }
import ./rules
import ./sizes { Difference, Level, Millimeters }

// The part of a seam that crosses the bust, the waist or the hip. Its amounts are changes to the
// gown's girth, so 10 mm to spare on both sides of the stitching is a `spare_mm` of 20. A length
// seam is all one section, whose amounts are changes to the gown's length.
pub data Section {
  // The most that this section can be let out or lengthened.
  spare_mm: Millimeters,
  // The most that it can be taken in or shortened without spoiling the gown, if there's a limit.
  take_in_limit_mm: Millimeters?,
  // How long it takes to move the stitching here by any amount, once the seam is open.
  alter_minutes: Minutes,
}

// A seam, or a pair of them. It has a section at each level where it can be altered. A length seam,
// such as a hem, has only `length`.
pub data Seam {
  name: Text,
  // Whether this stands for a left and a right seam, which are always altered together. A section's
  // millimeters are then for each of the two, and all minutes are for both together.
  is_pair: Bool,
  // How long it takes to get at the seam, past any lining, boning or zipper.
  open_minutes: Minutes,
  // How long it takes to sew it for good, and put all of that back.
  close_minutes: Minutes,
  bust: Section?,
  waist: Section?,
  hip: Section?,
  length: Section? = none,
}
  where length is none or not is_pair and bust is none and waist is none and hip is none,
    "a length seam can't be a pair, or change a girth"

pub fn Seam.at(self, level: Level) -> Section? {
  match level {
    :bust => @bust
    :waist => @waist
    :hip => @hip
    :length => @length
  }
}

pub fn Seam.label(self) -> Text { "the {@name} {if @is_pair { "seams" } else { "seam" }}" }

// An amount that a seam or a pair can move, whichever the direction.
pub type Room = Int where 0 <= it <= 2 * 65_535

// Returns how far this seam or pair can move in the direction of `difference`.
pub fn Seam.room(self, level: Level, difference: Difference) -> Room {
  section = @at(level) else return 0
  one_seam = if difference > 0 {
    Int(section.spare_mm)
  } else if section.take_in_limit_mm is some(limit) {
    Int(limit)
  } else {
    -difference
  }

  if @is_pair { 2 * one_seam } else { one_seam }
}

// Returns how far all of the seams together can move in the direction of `difference`.
pub fn total_room(seams: [Seam], level: Level, difference: Difference) -> Int {
  claim result == seams.sum(seam => rules.reach_mm(seam, level, difference))

  seams.sum(seam => seam.room(level, difference))
}
