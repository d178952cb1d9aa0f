// The order of the tasks, and which lace is off for each.

part of rules

// The first term is the rule itself, and goes by `Stage`. The other four don't mention a stage.
// Each rules out one harm that a slip in the stages would allow, if the code made the same slip.
spec fn is_ordered_right(gown: Gown, alterations: [Alteration], work: [Work]) -> Bool {
  is_in_order(gown, alterations, work)
    // The hem isn't marked or sewn while the girths can still move it.
    and closes_girths_first(gown.seams, work)
    // Nobody sews through lace.
    and alters_nothing_under_lace(gown, work)
    // The bride isn't marked or sent home with lace off that could have been on.
    and is_fitted_with_lace_on(gown, alterations, work)
    // With no marking to wait for, the work on lace isn't split up by other work.
    and does_lace_together_unless_marked(work)
}

// The stages of the work, from first to last. A quote skips those that it has no work in.
pub spec type Stage =
  | pinning
  | girth_lifting
  | girth_opening
  | girth_altering
  | basted_fitting
  | girth_closing
  | girth_replacing
  | marking
  | length_lifting
  | length_opening
  | length_altering
  | length_closing
  | length_replacing
  | final_fitting

pub spec fn Stage.is_before(self, other: Stage) -> Bool { Int(self) < Int(other) }

// A piece that lies over both a girth and the length comes off with the girths' lace, and goes back
// with the length's.
pub spec fn stage(gown: Gown, alterations: [Alteration], work: Work) -> Stage {
  match work {
    :fitting(:pinning) => :pinning
    :lift_lace(at) if is_over_girth(gown, alterations, at) => :girth_lifting
    :lift_lace(_) => :length_lifting
    :open_seam(at) => if is_length_seam(gown.seams, at) { :length_opening } else { :girth_opening }
    :alter(each) => if each.level == :length { :length_altering } else { :girth_altering }
    :fitting(:basted) => :basted_fitting
    :close_seam(at) => if is_length_seam(gown.seams, at) { :length_closing } else { :girth_closing }
    :replace_lace(at) if is_over_length(gown, alterations, at) => :length_replacing
    :replace_lace(_) => :girth_replacing
    :fitting(:marking) => :marking
    :fitting(:final) => :final_fitting
  }
}

pub spec fn is_length_seam(seams: [Seam], at: Int) -> Bool { seams.get(at)?.length is not none }

pub spec fn is_over_girth(gown: Gown, alterations: [Alteration], at: Int) -> Bool {
  piece = gown.lace.get(at) else return false
  any each in alterations {
    each.level != :length and lies_beneath(gown.seams, each, piece)
  }
}

pub spec fn is_over_length(gown: Gown, alterations: [Alteration], at: Int) -> Bool {
  piece = gown.lace.get(at) else return false
  any each in alterations {
    each.level == :length and lies_beneath(gown.seams, each, piece)
  }
}

// The work goes stage by stage, and lace keeps its layers within a stage.
pub spec fn is_in_order(gown: Gown, alterations: [Alteration], work: [Work]) -> Bool {
  every j in 0..work.size {
    every i in 0..j { may_precede(gown, alterations, work[i], work[j]) }
  }
}

pub spec fn may_precede(gown: Gown, alterations: [Alteration], first: Work, second: Work) -> Bool {
  (earlier, later) = (stage(gown, alterations, first), stage(gown, alterations, second))
  earlier.is_before(later) or earlier == later and keeps_layers(first, second)
}

// Lace that's listed first lies on top, so it comes off first and goes back last.
pub spec fn keeps_layers(first: Work, second: Work) -> Bool {
  if first is :lift_lace(upper) and second is :lift_lace(lower) { return upper < lower }
  if first is :replace_lace(lower) and second is :replace_lace(upper) { return upper < lower }
  true
}

// Once the length is marked or a length seam is opened, no work on a girth seam is left.
pub spec fn closes_girths_first(seams: [Seam], work: [Work]) -> Bool {
  every j in 0..work.size {
    every i in 0..j {
      not (starts_on_length(seams, work[i]) and is_on_girth(seams, work[j]))
    }
  }
}

spec fn starts_on_length(seams: [Seam], work: Work) -> Bool {
  work is :fitting(:marking) or work is :open_seam(at) and is_length_seam(seams, at)
}

spec fn is_on_girth(seams: [Seam], work: Work) -> Bool {
  match work {
    :open_seam(at) | :close_seam(at) => not is_length_seam(seams, at)
    :alter(alteration) => alteration.level != :length
    else => false
  }
}

// No seam is altered at a place while its lace is on.
pub spec fn alters_nothing_under_lace(gown: Gown, work: [Work]) -> Bool {
  every j, each in work {
    every at, piece in gown.lace {
      if each is :alter(alteration) and lies_beneath(gown.seams, alteration, piece) {
        is_off(work[..j], at)
      }
    }
  }
}

// Whether a piece of lace is off the gown, once some of the work is done.
pub spec fn is_off(done: [Work], at: Int) -> Bool { lifts(done, at) > replacements(done, at) }

// All of the lace is on for the final fitting. It's on for the marking too, except for a piece
// that would have to come off a second time.
pub spec fn is_fitted_with_lace_on(gown: Gown, alterations: [Alteration], work: [Work]) -> Bool {
  every j, each in work {
    every at in 0..gown.lace.size {
      is_over_both = is_over_girth(gown, alterations, at) and is_over_length(gown, alterations, at)
      match each {
        :fitting(:marking) => is_off(work[..j], at) == is_over_both
        :fitting(:final) => not is_off(work[..j], at)
        else => true
      }
    }
  }
}

// With no length to mark, only the pinning comes before the lace is lifted, and only the final
// fitting comes after it's replaced.
pub spec fn does_lace_together_unless_marked(work: [Work]) -> Bool {
  fittings(work, :marking) > 0 or every j in 0..work.size {
    every i in 0..j {
      keeps_layers(work[i], work[j])
        and (if work[j] is :lift_lace(_) { work[i] is :lift_lace(_) | :fitting(:pinning) })
        and (if work[i] is :replace_lace(_) { work[j] is :replace_lace(_) | :fitting(:final) })
    }
  }
}

// The fitting to mark the length names just the pieces that the tasks before it have left off.
pub spec fn tells_what_is_off(gown: Gown, tasks: [Task]) -> Bool {
  every j, task in tasks {
    if task.work is :fitting(:marking) {
      task.description.bytes == marking_words(names_off(gown.lace, work_of(tasks)[..j]))
    }
  }
}

// The names of the pieces that are off once some of the work is done, in the gown's order.
pub spec fn names_off(pieces: [Lace], done: [Work]) -> [Text] {
  range_list(0, pieces.size).filter(at => is_off(done, at)).map(at => pieces[at].name)
}

pub spec fn marking_words(names: [Text]) -> [u8] {
  if names.is_empty() { return "Fitting: mark the length" }
  "Fitting: mark the length (lace still off: {names.join(", ")})"
}
