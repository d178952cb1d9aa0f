// Lists the work that some alterations cause, in the order that it's done.

import ./alterations { Alteration }
import ./design { Gown }
import ./rules

// The bride comes in to have the changes pinned, to try them while they're only basted, to have the
// length marked once the girths are done, and to try the finished gown.
pub type Fitting = pinning | basted | marking | final

// What a task does. A `seam` is a position in the gown's `seams`, and a `piece` in its `lace`.
pub type Work =
  | fitting(Fitting)
  | lift_lace(piece: Size)
  | open_seam(seam: Size)
  | alter(Alteration)
  | close_seam(seam: Size)
  | replace_lace(piece: Size)

// Returns the alterations with all the work that they cause, in the order of `rules.Stage`.
pub fn list_work(gown: Gown, alterations: [Alteration], is_basted: Bool) -> List<Work> {
  proved require rules.stays_within_fabric(gown.seams, alterations)
  proved require rules.has_length_last(alterations)
  proved require not is_basted or any each in alterations { each.level != :length }
  claim rules.alterations_of(result) == alterations
  claim rules.lifts_lace_once(gown, alterations, result)
  claim rules.opens_seams_once(gown, alterations, result)
  claim rules.has_its_fittings(alterations, is_basted, result)
  claim rules.is_in_order(gown, alterations, result)
  claim rules.alters_nothing_under_lace(gown, result)
  claim rules.is_fitted_with_lace_on(gown, alterations, result)
  claim rules.does_lace_together_unless_marked(result)

  pinning = fitting_if(not alterations.is_empty(), :pinning)
  middle = girths_then_length(gown, alterations, is_basted)
  final: List<Work> = [:fitting(:final)]

  proof rules.counts_add_up(pinning, middle, final)
  proof rules.stages_join(gown, alterations, pinning, middle, final)
  proof rules.order_clears_the_lace(gown, alterations, pinning + middle + final)
  pinning + middle + final
}

fn fitting_if(is_needed: Bool, kind: Fitting) -> List<Work> {
  if is_needed { [:fitting(kind)] } else { [] }
}

// Returns all that comes between the pinning and the final fitting: the girths with their lace, the
// marking, and then the length with its lace.
//
// The girths are finished first, since a hem can only be marked once the bodice sits right and the
// lace is on. With no girth to alter, the pinning is enough.
fn girths_then_length(gown: Gown, alterations: [Alteration], is_basted: Bool) -> List<Work> {
  proved require rules.stays_within_fabric(gown.seams, alterations)
  proved require rules.has_length_last(alterations)
  proved require not is_basted or any each in alterations { each.level != :length }
  claim rules.alterations_of(result) == alterations
  claim rules.lifts_lace_once(gown, alterations, result)
  claim rules.opens_seams_once(gown, alterations, result)
  claim rules.fills_stages(gown, alterations, result, :girth_lifting, :length_replacing)
  claim rules.needs_marking(alterations)
    or rules.fills_stages(gown, alterations, result, :girth_lifting, :girth_replacing)
    or rules.fills_stages(gown, alterations, result, :length_lifting, :length_replacing)
  claim rules.fittings(result, :pinning) == 0 and rules.fittings(result, :final) == 0
  claim rules.fittings(result, :basted) == if is_basted { 1 } else { 0 }
  claim rules.fittings(result, :marking) == if rules.needs_marking(alterations) { 1 } else { 0 }

  girth_count = alterations.find_where(each => each.level == :length) else alterations.size
  (girth, length) = (alterations[..girth_count], alterations[girth_count..])
  prove alterations == girth + length
  proof rules.parts_share_no_seam(gown.seams, girth, length)
  proof rules.lace_by_part(gown, girth, length)

  // A piece is only lifted and replaced once, so one that lies over both stays off in between.
  (over_girth, over_length) = (lace_to_lift(gown, girth), lace_to_lift(gown, length))
  (girth_only, length_only) = (without(over_girth, over_length), without(over_length, over_girth))

  girth_seams = sewing(gown, girth, is_basted)
  length_seams = sewing(gown, length, is_basted: false)
  on_girth = with_lace(over_girth, girth_seams, girth_only)
  marking = fitting_if(not girth.is_empty() and not length.is_empty(), :marking)
  on_length = with_lace(length_only, length_seams, over_length)

  proof rules.lace_goes_around(
    gown, alterations, over_girth, girth_seams, girth_only, :girth_lifting, :girth_replacing,
  )
  proof rules.lace_goes_around(
    gown, alterations, length_only, length_seams, over_length, :length_lifting, :length_replacing,
  )
  proof rules.counts_add_up(on_girth, marking, on_length)
  proof rules.stages_join(gown, alterations, on_girth, marking, on_length)

  // With no marking, one of the two parts has no work at all.
  prove if girth.is_empty() { over_girth.is_empty() }
  prove if girth.is_empty() { on_girth.is_empty() }
  prove if length.is_empty() { over_length.is_empty() }
  prove if length.is_empty() { on_length.is_empty() }
  on_girth + marking + on_length
}

// Lifts some pieces of lace before the work on the seams, and replaces some after it.
fn with_lace(to_lift: [Size], on_seams: List<Work>, to_replace: [Size]) -> List<Work> {
  claim result == rules.lifting(to_lift) + on_seams + rules.replacing(to_replace)
  claim rules.alterations_of(result) == rules.alterations_of(on_seams)
  claim every kind: Fitting {
    rules.fittings(result, kind) == rules.fittings(on_seams, kind)
  }

  claim every at: Int { rules.openings(result, at) == rules.openings(on_seams, at) }
  claim every at: Int { rules.closings(result, at) == rules.closings(on_seams, at) }
  claim every at: Int {
    rules.lifts(result, at) == rules.lifts(on_seams, at) + to_lift.count(each => each == at)
  }

  claim every at: Int {
    rules.replacements(result, at)
      == rules.replacements(on_seams, at) + to_replace.count(each => each == at)
  }

  lifting = to_lift.map(at => Work.lift_lace(at))
  replacing = to_replace.reversed().map(at => Work.replace_lace(at))
  proof rules.counts_add_up(lifting, on_seams, replacing)
  lifting + on_seams + replacing
}

// Opens the seams that some alterations need, makes those, and closes the seams again. If they're
// basted, the bride tries them on before they're closed.
fn sewing(gown: Gown, alterations: [Alteration], is_basted: Bool) -> List<Work> {
  claim rules.alterations_of(result) == alterations
  claim rules.opens_seams_once(gown, alterations, result)
  claim rules.has_no_lace(result)
  claim if alterations.is_empty() and not is_basted { result.is_empty() }
  claim every kind: Fitting {
    rules.fittings(result, kind) == if kind == :basted and is_basted { 1 } else { 0 }
  }

  claim if rules.are_on_girth(gown.seams, alterations) {
    every all: [Alteration] {
      rules.fills_stages(gown, all, result, :girth_opening, :girth_closing)
    }
  }

  claim if rules.are_on_length(gown.seams, alterations) and not is_basted {
    every all: [Alteration] {
      rules.fills_stages(gown, all, result, :length_opening, :length_closing)
    }
  }

  seams = seams_to_open(gown, alterations)
  opening = seams.map(at => Work.open_seam(at))
  altering = alterations.map(alteration => Work.alter(alteration))
  basted_fitting = fitting_if(is_basted, :basted)
  closing = seams.map(at => Work.close_seam(at))

  proof rules.counts_add_up(opening, altering, basted_fitting)
  proof rules.counts_add_up(opening + altering, basted_fitting, closing)
  prove rules.alterations_of(altering) == alterations
  prove every at: Int {
    rules.openings(opening, at) == seams.count(each => each == at)
      and rules.closings(opening, at) == 0
  }

  prove every at: Int {
    rules.openings(altering, at) == 0 and rules.closings(altering, at) == 0
  }

  prove every at: Int {
    rules.closings(closing, at) == seams.count(each => each == at)
      and rules.openings(closing, at) == 0
  }

  opening + altering + basted_fitting + closing
}

// Returns the positions of the pieces that lie over any of the alterations, in the gown's order.
fn lace_to_lift(gown: Gown, alterations: [Alteration]) -> List<Size> {
  proved require rules.stays_within_fabric(gown.seams, alterations)
  claim rules.is_rising(result)
  claim every at in result { at < gown.lace.size }
  claim if alterations.is_empty() { result.is_empty() }
  claim every at in 0..gown.lace.size {
    result.count(piece => piece == at) == rules.lifts_needed(gown.seams, alterations, gown.lace[at])
  }

  var pieces = List<Size>()
  for at, piece in gown.lace {
    if alterations.any(each => piece.lies_over(gown.seams[each.seam], each.level)) {
      pieces.push(at)
    }
  }

  pieces
}

fn without(pieces: [Size], others: [Size]) -> List<Size> {
  proved require rules.is_rising(pieces)
  claim rules.is_rising(result)
  claim every at in result { pieces.has(at) and not others.has(at) }
  claim every at: Int {
    result.count(each => each == at)
      == if others.count(each => each == at) > 0 { 0 } else { pieces.count(each => each == at) }
  }

  left_out = Set.of(others)
  pieces.filter(at => not left_out.has(at))
}

fn seams_to_open(gown: Gown, alterations: [Alteration]) -> List<Size> {
  claim every at in result {
    any each in alterations { each.seam == at }
  }

  claim every at in 0..gown.seams.size {
    result.count(seam => seam == at) == rules.openings_needed(alterations, at)
  }

  var seams = List<Size>()
  for at in 0..gown.seams.size {
    invariant every each in seams { each < at }

    if alterations.any(alteration => alteration.seam == at) { seams.push(at) }
  }

  seams
}
