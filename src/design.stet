// All that the workroom knows about a gown.

import ./lace { Lace, Place }
import ./rules
import ./seams { Seam }
import ./sizes { ChartSize, Cut }

// One style of gown, from one maker. Its seams are the same in every size and cut.
pub data Gown {
  chart: List<ChartSize>,
  // A gown without cuts can only be quoted for a bride who doesn't give her length.
  cuts: List<Cut> = [],
  seams: List<Seam>,
  // Pieces that come off together are lifted in this order, and those that go back together are
  // replaced in reverse. So a piece that lies on top of another has to come first, and its `covers`
  // has to list all of the lower one's places too. Otherwise it may be left on while the lower one
  // is lifted, or go back before it.
  lace: List<Lace>,
}

// A mistake in a gown's description, which would otherwise lead to a wrong answer. A name is
// repeated even if it differs from an earlier one in the capitals A to Z, or spaces at either end.
pub type BadGown =
  // With no sizes, it would look as if none of them fit.
  | empty_chart
  | repeated_size(name: Text)
  // The seam's spare fabric would be counted twice.
  | repeated_seam(name: Text)
  // The piece would be charged twice.
  | repeated_lace(name: Text)
  // The piece wouldn't be charged for the seam that was meant.
  | unknown_seam(lace: Text, seam: Text)
  // A quote wouldn't say which one to order.
  | repeated_cut(name: Text)
  // The bride gave her length, and there's nothing to compare it with.
  | no_cuts
  // The piece would cover nothing there, and be left on while the seam was altered.
  | no_length_section(lace: Text, seam: Text)

BadGown is Shown {
  fn text(self) -> Text {
    match self {
      :empty_chart => "the chart has no sizes"
      :repeated_size(name) => "two sizes are named '{name}'"
      :repeated_seam(name) => "two seams are named '{name}'"
      :repeated_lace(name) => "two pieces of lace are named '{name}'"
      :unknown_seam(piece, seam) => "the lace '{piece}' covers '{seam}', but no seam has that name"
      :repeated_cut(name) => "two cuts are named '{name}'"
      :no_cuts => "the bride's length is given, but the gown has no cuts"
      :no_length_section(piece, seam) =>
        "the lace '{piece}' covers '{seam}' at the length, but that seam has no length section"
    }
  }
}

// Returns one of the gown's mistakes. If it has several kinds, the first kind that's checked wins.
pub fn Gown.find_mistake(self) -> BadGown? {
  claim (result is none) == rules.is_well_described(self)

  if @chart.is_empty() { return :empty_chart }

  seam_names = @seams.map(seam => seam.name)
  if first_repeat(@chart.map(size => size.name)) is some(name) { return :repeated_size(name) }
  if first_repeat(@cuts.map(cut => cut.name)) is some(name) { return :repeated_cut(name) }
  if first_repeat(seam_names) is some(name) { return :repeated_seam(name) }
  if first_repeat(@lace.map(piece => piece.name)) is some(name) { return :repeated_lace(name) }

  for piece in @lace {
    if piece.covers.first_where(place => not seam_names.has(place.seam)) is some(place) {
      return :unknown_seam(lace: piece.name, seam: place.seam)
    }
  }

  // This is a second walk so that an unknown seam in any piece is reported first. In one walk, an
  // earlier piece's missing length section would be reported in its place.
  for piece in @lace {
    if piece.covers.first_where(place => @lacks_length_for(place)) is some(place) {
      return :no_length_section(lace: piece.name, seam: place.seam)
    }
  }

  none
}

fn Gown.lacks_length_for(self, place: Place) -> Bool {
  place.level == :length
    and not @seams.any(seam => seam.name == place.seam and seam.length is not none)
}

// Returns the first name that repeats an earlier one, as it's written. The capitals A to Z and any
// spaces at either end make no difference.
fn first_repeat(names: [Text]) -> Text? {
  claim (result is none) == every j in 0..names.size {
    every i in 0..j { not rules.is_same_name(names[i], names[j]) }
  }

  keys = names.map(name => name.trim_chars(" ").lower_ascii())
  for at, key in keys {
    if keys[..at].has(key) { return names[at] }
  }

  none
}
