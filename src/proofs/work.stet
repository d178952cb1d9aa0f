// The terms and lemmas that listing the work needs for its proofs. It's put together in parts,
// three at a time.

part of rules

pub spec fn is_rising(positions: [Size]) -> Bool {
  every j in 0..positions.size {
    every i in 0..j { positions[i] < positions[j] }
  }
}

pub spec fn has_no_lace(work: [Work]) -> Bool {
  every at: Int { lifts(work, at) == 0 and replacements(work, at) == 0 }
}

// The work is in order, and none of it is before the stage `first` or after the stage `last`.
pub spec fn fills_stages(
  gown: Gown,
  all: [Alteration],
  work: [Work],
  first: Stage,
  last: Stage,
) -> Bool {
  is_in_order(gown, all, work)
    and every each in work { Int(first) <= Int(stage(gown, all, each)) <= Int(last) }
}

pub spec fn lifting(pieces: [Size]) -> [Work] { pieces.map(at => Work.lift_lace(at)) }

pub spec fn replacing(pieces: [Size]) -> [Work] {
  pieces.reversed().map(at => Work.replace_lace(at))
}

pub spec fn are_on_girth(seams: [Seam], alterations: [Alteration]) -> Bool {
  every each in alterations {
    each.level != :length and not is_length_seam(seams, each.seam)
  }
}

pub spec fn are_on_length(seams: [Seam], alterations: [Alteration]) -> Bool {
  every each in alterations { each.level == :length and is_length_seam(seams, each.seam) }
}

// No seam changes both a girth and the length, so none is opened for both parts.
pub proof fn parts_share_no_seam(seams: [Seam], girth: [Alteration], length: [Alteration]) {
  require are_on_girth(seams, girth), are_on_length(seams, length)
  claim needs_marking(girth + length) == (girth.size > 0 and length.size > 0)
  claim every at in 0..seams.size {
    openings_needed(girth + length, at) == openings_needed(girth, at) + openings_needed(length, at)
  }
}

// The pieces that are found for each part are those that lie over its kind of alteration.
pub proof fn lace_by_part(gown: Gown, girth: [Alteration], length: [Alteration]) {
  require are_on_girth(gown.seams, girth), are_on_length(gown.seams, length)
  claim every at, piece in gown.lace {
    is_over_girth(gown, girth + length, at) == (lifts_needed(gown.seams, girth, piece) == 1)
  }

  claim every at, piece in gown.lace {
    is_over_length(gown, girth + length, at) == (lifts_needed(gown.seams, length, piece) == 1)
  }

  claim every piece in gown.lace {
    lifts_needed(gown.seams, girth + length, piece)
      == max(lifts_needed(gown.seams, girth, piece), lifts_needed(gown.seams, length, piece))
  }
}

pub proof fn counts_add_up(a: [Work], b: [Work], c: [Work]) {
  spec all = a + b + c
  claim alterations_of(all) == alterations_of(a) + alterations_of(b) + alterations_of(c)
  claim every kind: Fitting {
    fittings(all, kind) == fittings(a, kind) + fittings(b, kind) + fittings(c, kind)
  }

  claim every at: Int { lifts(all, at) == lifts(a, at) + lifts(b, at) + lifts(c, at) }
  claim every at: Int {
    replacements(all, at) == replacements(a, at) + replacements(b, at) + replacements(c, at)
  }

  claim every at: Int {
    openings(all, at) == openings(a, at) + openings(b, at) + openings(c, at)
  }

  claim every at: Int {
    closings(all, at) == closings(a, at) + closings(b, at) + closings(c, at)
  }
}

// Three parts that are each in order stay so when they're joined, if their stages don't overlap.
pub proof fn stages_join(gown: Gown, all: [Alteration], a: [Work], b: [Work], c: [Work]) {
  require is_in_order(gown, all, a), is_in_order(gown, all, b), is_in_order(gown, all, c)
  require ends_before(gown, all, a, b), ends_before(gown, all, b, c), ends_before(gown, all, a, c)
  claim is_in_order(gown, all, a + b + c)
}

pub spec fn ends_before(gown: Gown, all: [Alteration], earlier: [Work], later: [Work]) -> Bool {
  every first in earlier {
    every second in later { stage(gown, all, first).is_before(stage(gown, all, second)) }
  }
}

// Lace takes the stages on either side of the work on its seams.
pub proof fn lace_goes_around(
  gown: Gown,
  all: [Alteration],
  to_lift: [Size],
  on_seams: [Work],
  to_replace: [Size],
  first: Stage,
  last: Stage,
) {
  require first.is_before(last), is_in_order(gown, all, on_seams)
  require every each in on_seams { Int(first) < Int(stage(gown, all, each)) < Int(last) }
  require is_rising(to_lift), is_rising(to_replace)
  require every at in to_lift { stage(gown, all, :lift_lace(at)) == first }
  require every at in to_replace { stage(gown, all, :replace_lace(at)) == last }

  spec work = lifting(to_lift) + on_seams + replacing(to_replace)
  claim fills_stages(gown, all, work, first, last)
}

// Whether a piece is off during a fitting or the work on a seam follows from their stages.
proof fn off_between_stages(gown: Gown, all: [Alteration], work: [Work], j: Int, at: Int) {
  require is_in_order(gown, all, work), lifts_lace_once(gown, all, work)
  require 0 <= at < gown.lace.size, 0 <= j < work.size
  require not (work[j] is :lift_lace(_) | :replace_lace(_))

  spec now = stage(gown, all, work[j])
  spec is_lifted = stage(gown, all, :lift_lace(at)).is_before(now)
  spec is_replaced = stage(gown, all, :replace_lace(at)).is_before(now)
  claim is_off(work[..j], at)
    == (lifts_needed(gown.seams, all, gown.lace[at]) == 1 and is_lifted and not is_replaced)

  // The work is in order, so the lifting is all on one side of this task.
  prove if is_lifted { lifts(work[j..], at) == 0 } else { lifts(work[..j], at) == 0 }
}

// Work that's in order has each piece off for the alterations beneath it, and back for the
// fittings.
pub proof fn order_clears_the_lace(gown: Gown, all: [Alteration], work: [Work]) {
  require all == alterations_of(work), is_in_order(gown, all, work)
  require lifts_lace_once(gown, all, work)
  claim alters_nothing_under_lace(gown, work)
  claim is_fitted_with_lace_on(gown, all, work)

  prove every j in 0..work.size {
    every at in 0..gown.lace.size {
      if work[j] is :alter(alteration) and lies_beneath(gown.seams, alteration, gown.lace[at]) {
        is_off(work[..j], at)
      }
    }
  } by {
    off_between_stages(gown, all, work, j, at)
  }

  prove every j in 0..work.size {
    every at in 0..gown.lace.size {
      if work[j] is :fitting(:marking) | :fitting(:final) {
        is_off(work[..j], at)
          == (work[j] is :fitting(:marking)
            and is_over_girth(gown, all, at)
            and is_over_length(gown, all, at))
      }
    }
  } by {
    off_between_stages(gown, all, work, j, at)
  }
}
