// The terms in which the claims state NOTES.md's rules. They're only for proofs, and they call none
// of the code that they judge. `beats_other_cuts` judges the choice among `make_quote`'s quotes, so
// it calls that to get them.

part proofs/alterations, proofs/work, proofs/quotes

import ./alterations { Alteration, Change }
import ./design { Gown }
import ./labor { Minutes, Workroom }
import ./lace { Lace, Place }
import ./quote { Quote, make_quote }
import ./refusal { Shortfall }
import ./seams { Seam, Section }
import ./sizes { ChartSize, Cut, Differences, Goal, Level }
import ./tasks { Task }
import ./work { Fitting, Work }

pub spec fn needs_of(goal: Goal, size: ChartSize, cut: Cut?) -> Differences {
  Differences {
    bust: Int(goal.girths.bust) - size.fits.bust,
    waist: Int(goal.girths.waist) - size.fits.waist,
    hip: Int(goal.girths.hip) - size.fits.hip,
    length: needed_length_mm(goal, cut),
  }
}

pub spec fn needed_length_mm(goal: Goal, cut: Cut?) -> Int {
  if goal.length is some(length) and cut is some(chosen) {
    is_near = Int(length) - goal.leeway_mm <= chosen.fits_mm <= Int(length) + goal.leeway_mm
    if not is_near { return Int(length) - chosen.fits_mm }
  }

  0
}

// How far a cut is from the bride's length as it comes, even if that's within the leeway.
pub spec fn mm_from_her_length(goal: Goal, cut: Cut?) -> Int {
  if goal.length is some(length) and cut is some(chosen) {
    return max(Int(length) - chosen.fits_mm, Int(chosen.fits_mm) - length)
  }

  0
}

// The choices of cut. If the bride gives no length, the only one is to have none.
pub spec fn cuts_for(goal: Goal, gown: Gown) -> [Cut?] {
  if goal.length is none { [none] } else { gown.cuts.map(cut => some(cut)) }
}

pub spec fn needed_mm(needs: Differences, level: Level) -> Int {
  match level {
    :bust => needs.bust
    :waist => needs.waist
    :hip => needs.hip
    :length => needs.length
  }
}

// How many millimeters a size has to change in all, whichever the direction.
pub spec fn mm_to_change(needs: Differences) -> Int {
  Level.all.sum(level => max(needed_mm(needs, level), -needed_mm(needs, level)))
}

pub spec fn mm_to_let_out(needs: Differences) -> Int {
  Level.all.sum(level => max(needed_mm(needs, level), 0))
}

pub spec fn section_at(seam: Seam, level: Level) -> Section? {
  match level {
    :bust => seam.bust
    :waist => seam.waist
    :hip => seam.hip
    :length => seam.length
  }
}

pub spec fn can_move(section: Section, mm: Int) -> Bool {
  mm <= section.spare_mm and if section.take_in_limit_mm is some(limit) { -mm <= limit }
}

// The alteration is to a section that exists, stays within its fabric, and keeps a pair even.
pub spec fn is_allowed(seams: [Seam], alteration: Alteration) -> Bool {
  seam = seams.get(alteration.seam) else return false
  section = section_at(seam, alteration.level) else return false
  match alteration.change {
    :single(mm) => not seam.is_pair and can_move(section, mm)
    :pair(left, right) => seam.is_pair
      and can_move(section, left)
      and can_move(section, right)
      and -1 <= left - right <= 1
  }
}

// Each alteration is allowed, and no section's fabric is used twice.
pub spec fn stays_within_fabric(seams: [Seam], alterations: [Alteration]) -> Bool {
  (every alteration in alterations { is_allowed(seams, alteration) })
    and every j in 0..alterations.size {
      every i in 0..j {
        alterations[i].seam != alterations[j].seam or alterations[i].level != alterations[j].level
      }
    }
}

pub spec fn added_mm(alterations: [Alteration], level: Level) -> Int {
  alterations.sum(alteration => match alteration.change {
    _ if alteration.level != level => 0
    :single(mm) => mm
    :pair(left, right) => left + right
  })
}

pub spec fn makes_it_fit(needs: Differences, alterations: [Alteration]) -> Bool {
  every level: Level { added_mm(alterations, level) == needed_mm(needs, level) }
}

// The finished gown is exactly the bride's length, or its cut is within the leeway and left alone.
pub spec fn ends_at_her_length(goal: Goal, cut: Cut?, alterations: [Alteration]) -> Bool {
  is_left_alone = every each in alterations { each.level != :length }
  length = goal.length else return is_left_alone
  fits_mm = cut?.fits_mm else return false
  if max(Int(length) - fits_mm, Int(fits_mm) - length) <= goal.leeway_mm { return is_left_alone }
  fits_mm + added_mm(alterations, :length) == length
}

// The change moves at least a millimeter, and nothing moves away from what's needed. The left seam
// of a pair has any odd millimeter, so it's only the right one that may stay as it is.
pub spec fn is_toward(change: Change, needed: Int) -> Bool {
  match change {
    :single(mm) => needed > 0 and mm > 0 or needed < 0 and mm < 0
    :pair(left, right) => needed > 0 and left > 0 and left >= right >= 0
      or needed < 0 and left < 0 and left <= right <= 0
  }
}

// No alteration is for nothing, and none undoes another.
pub spec fn wastes_no_work(needs: Differences, alterations: [Alteration]) -> Bool {
  every each in alterations { is_toward(each.change, needed_mm(needs, each.level)) }
}

// Returns how much of `needed` a seam or a pair could make up, in its direction.
pub spec fn reach_mm(seam: Seam, level: Level, needed: Int) -> Int {
  section = section_at(seam, level) else return 0
  sides = if seam.is_pair { 2 } else { 1 }
  if needed > 0 { return sides * section.spare_mm }
  if section.take_in_limit_mm is some(limit) { sides * limit } else { sides * -needed }
}

pub spec fn reach_at(seams: [Seam], at: Int, level: Level, needed: Int) -> Int {
  seam = seams.get(at) else return 0
  reach_mm(seam, level, needed)
}

// How far a seam or a pair moves, whichever the direction.
pub spec fn moved_mm(change: Change) -> Int {
  match change {
    :single(mm) => max(mm, -mm)
    :pair(left, right) => max(left + right, -left - right)
  }
}

// How much of `needed` the seams that are altered at a level could make up between them.
pub spec fn altered_reach(
  seams: [Seam],
  alterations: [Alteration],
  level: Level,
  needed: Int,
) -> Int {
  alterations.sum(each => {
    if each.level == level { reach_at(seams, each.seam, level, needed) } else { 0 }
  })
}

// The other seams that are altered at its level couldn't make up the difference without this one.
pub spec fn is_needed(
  seams: [Seam],
  alterations: [Alteration],
  one: Alteration,
  needed: Int,
) -> Bool {
  altered_reach(seams, alterations, one.level, needed)
      - reach_at(seams, one.seam, one.level, needed)
    < max(needed, -needed)
}

pub spec fn needs_every_alteration(
  needs: Differences,
  seams: [Seam],
  alterations: [Alteration],
) -> Bool {
  every each in alterations {
    is_needed(seams, alterations, each, needed_mm(needs, each.level))
  }
}

// The seam's part of the difference is its part of the altered seams' reach, rounded up or down.
pub spec fn is_in_proportion(
  seams: [Seam],
  alterations: [Alteration],
  one: Alteration,
  needed: Int,
) -> Bool {
  is_rounded_from(
    moved_mm(one.change),
    max(needed, -needed) * reach_at(seams, one.seam, one.level, needed),
    altered_reach(seams, alterations, one.level, needed),
  )
}

pub spec fn shares_in_proportion(
  needs: Differences,
  seams: [Seam],
  alterations: [Alteration],
) -> Bool {
  every each in alterations {
    is_in_proportion(seams, alterations, each, needed_mm(needs, each.level))
  }
}

// `share` is less than 1 away from `dividend / divisor`.
pub spec fn is_rounded_from(share: Int, dividend: Int, divisor: Int) -> Bool {
  (share - 1) * divisor < dividend < (share + 1) * divisor
}

pub spec fn can_reach(seams: [Seam], level: Level, needed: Int) -> Bool {
  max(needed, -needed) <= seams.sum(seam => reach_mm(seam, level, needed))
}

pub spec fn can_fit(needs: Differences, seams: [Seam]) -> Bool {
  can_reach(seams, :bust, needed_mm(needs, :bust))
    and can_reach(seams, :waist, needed_mm(needs, :waist))
    and can_reach(seams, :hip, needed_mm(needs, :hip))
    and can_reach(seams, :length, needed_mm(needs, :length))
}

pub spec fn can_fit_in_some_cut(goal: Goal, size: ChartSize, cuts: [Cut?], seams: [Seam]) -> Bool {
  any cut in cuts { can_fit(needs_of(goal, size, cut), seams) }
}

// How far the seams fall short of bringing a cut to the bride's length. It's 0 or less if they
// don't.
pub spec fn missed_mm(goal: Goal, cut: Cut?, seams: [Seam]) -> Int {
  needed = needed_length_mm(goal, cut)
  max(needed, -needed) - seams.sum(seam => reach_mm(seam, :length, needed))
}

// No cut misses by less than the one at `at`, and each earlier one misses by more.
pub spec fn misses_by_least(goal: Goal, cuts: [Cut?], seams: [Seam], at: Int) -> Bool {
  0 <= at < cuts.size and every i, cut in cuts {
    more = missed_mm(goal, cut, seams) - missed_mm(goal, cuts[at], seams)
    more > 0 or more == 0 and i >= at
  }
}

pub spec fn is_true_shortfall(seams: [Seam], needed: Int, cut: Cut?, shortfall: Shortfall) -> Bool {
  shortfall.needed_mm == needed
    and shortfall.cut == (if shortfall.level == :length { cut?.name } else { none })
    and shortfall.available_mm == seams.sum(seam => reach_mm(seam, shortfall.level, needed))
}

// There's one shortfall, with the right figures, for each level that the seams can't reach.
pub spec fn explains_refusal(
  needs: Differences,
  cut: Cut?,
  seams: [Seam],
  shortfalls: [Shortfall],
) -> Bool {
  shortfalls.map(each => each.level)
      == Level.all.filter(level => not can_reach(seams, level, needed_mm(needs, level)))
    and every each in shortfalls {
      is_true_shortfall(seams, needed_mm(needs, each.level), cut, each)
    }
}

// The names differ at most in the capitals A to Z, and in spaces at either end.
pub spec fn is_same_name(a: Str, b: Str) -> Bool {
  a.trim_chars(" ").bytes.equals_no_case_ascii(b.trim_chars(" "))
}

pub spec fn is_well_described(gown: Gown) -> Bool {
  gown.chart.size > 0
    and (every j in 0..gown.chart.size {
      every i in 0..j { not is_same_name(gown.chart[i].name, gown.chart[j].name) }
    })
    and (every j in 0..gown.cuts.size {
      every i in 0..j { not is_same_name(gown.cuts[i].name, gown.cuts[j].name) }
    })
    and (every j in 0..gown.seams.size {
      every i in 0..j { not is_same_name(gown.seams[i].name, gown.seams[j].name) }
    })
    and (every j in 0..gown.lace.size {
      every i in 0..j { not is_same_name(gown.lace[i].name, gown.lace[j].name) }
    })
    and every piece in gown.lace {
      every place in piece.covers { is_on_gown(gown.seams, place) }
    }
}

// Lace may name the bust, waist or hip on any seam, but the length only on one that has it.
spec fn is_on_gown(seams: [Seam], place: Place) -> Bool {
  any seam in seams {
    seam.name == place.seam and (place.level != :length or seam.length is not none)
  }
}

// Lace that names a seam at the length lies over any alteration to that seam.
pub spec fn loses_no_lace(gown: Gown) -> Bool {
  every piece in gown.lace {
    every place in piece.covers {
      every alteration: Alteration {
        if place.level == :length and gown.seams.get(alteration.seam)?.name == place.seam {
          lies_beneath(gown.seams, alteration, piece)
        }
      }
    }
  }
}

pub spec fn work_of(tasks: [Task]) -> [Work] { tasks.map(task => task.work) }

pub spec fn alterations_of(work: [Work]) -> [Alteration] {
  work.filter_map(each => if each is :alter(alteration) { some(alteration) } else { none })
}

pub spec fn lifts(work: [Work], at: Int) -> Int {
  work.count(each => each is :lift_lace(piece) and piece == at)
}

pub spec fn replacements(work: [Work], at: Int) -> Int {
  work.count(each => each is :replace_lace(piece) and piece == at)
}

pub spec fn openings(work: [Work], at: Int) -> Int {
  work.count(each => each is :open_seam(seam) and seam == at)
}

pub spec fn closings(work: [Work], at: Int) -> Int {
  work.count(each => each is :close_seam(seam) and seam == at)
}

pub spec fn lies_beneath(seams: [Seam], alteration: Alteration, piece: Lace) -> Bool {
  seam = seams.get(alteration.seam) else return false
  any place in piece.covers {
    place.seam == seam.name and (seam.length is not none or place.level == alteration.level)
  }
}

pub spec fn lifts_needed(seams: [Seam], alterations: [Alteration], piece: Lace) -> Int {
  if any alteration in alterations { lies_beneath(seams, alteration, piece) } { 1 } else { 0 }
}

pub spec fn openings_needed(alterations: [Alteration], seam: Int) -> Int {
  if any alteration in alterations { alteration.seam == seam } { 1 } else { 0 }
}

// A piece is lifted and replaced once if any alteration lies beneath it, and otherwise never.
pub spec fn charges_lace_once(gown: Gown, alterations: [Alteration], work: [Work]) -> Bool {
  every at in 0..gown.lace.size {
    times = lifts_needed(gown.seams, alterations, gown.lace[at])
    lifts(work, at) == times and replacements(work, at) == times
  }
}

// A seam is opened and closed once if it's altered, and otherwise never.
pub spec fn opens_seams_once(gown: Gown, alterations: [Alteration], work: [Work]) -> Bool {
  every at in 0..gown.seams.size {
    times = openings_needed(alterations, at)
    openings(work, at) == times and closings(work, at) == times
  }
}

pub spec fn fittings(work: [Work], kind: Fitting) -> Int {
  work.count(each => each is :fitting(fitting) and fitting == kind)
}

pub spec fn needs_basting(needs: Differences, workroom: Workroom) -> Bool {
  max(needs.bust, max(needs.waist, needs.hip)) > workroom.baste_over_mm
    or -min(needs.bust, min(needs.waist, needs.hip)) > workroom.baste_over_mm
}

pub spec fn needs_marking(alterations: [Alteration]) -> Bool {
  (any each in alterations { each.level != :length })
    and any each in alterations { each.level == :length }
}

// There's one final fitting, one to pin any alterations, one more if they're basted, and one to
// mark the length if both it and a girth are altered.
pub spec fn has_its_fittings(alterations: [Alteration], is_basted: Bool, work: [Work]) -> Bool {
  fittings(work, :pinning) == (if alterations.size > 0 { 1 } else { 0 })
    and fittings(work, :basted) == (if is_basted { 1 } else { 0 })
    and fittings(work, :marking) == (if needs_marking(alterations) { 1 } else { 0 })
    and fittings(work, :final) == 1
}

// Returns none for work on a piece, a seam or a section that the gown doesn't have.
pub spec fn minutes_needed(gown: Gown, workroom: Workroom, work: Work) -> Minutes? {
  match work {
    :fitting(_) => workroom.fitting_minutes
    :lift_lace(at) => gown.lace.get(at)?.lift_minutes
    :replace_lace(at) => gown.lace.get(at)?.replace_minutes
    :open_seam(at) => gown.seams.get(at)?.open_minutes
    :close_seam(at) => gown.seams.get(at)?.close_minutes
    :alter(alteration) => {
      seam = try gown.seams.get(alteration.seam)
      section_at(seam, alteration.level)?.alter_minutes
    }
  }
}

pub spec fn hourly_rate(workroom: Workroom, work: Work) -> Int {
  match work {
    :fitting(_) => workroom.fitting_rate
    :lift_lace(_) | :replace_lace(_) => workroom.lace_rate
    :open_seam(_) | :alter(_) | :close_seam(_) => workroom.sewing_rate
  }
}

// The price of some work to the nearest cent, with half a cent going up.
pub spec fn cents_for(minutes: Int, rate: Int) -> Int {
  minutes * rate / 60 + if minutes * rate % 60 >= 30 { 1 } else { 0 }
}

// The task takes as long as the gown or the workroom says, and is charged at the rate for its kind.
pub spec fn is_priced_right(gown: Gown, workroom: Workroom, task: Task) -> Bool {
  minutes_needed(gown, workroom, task.work) == task.minutes
    and task.price_cents == cents_for(task.minutes, hourly_rate(workroom, task.work))
}

// All that the bride pays for work on one piece of lace.
pub spec fn paid_for_lace(tasks: [Task], at: Int) -> Int {
  tasks.sum(task => match task.work {
    :lift_lace(piece) | :replace_lace(piece) if piece == at => task.price_cents
    else => 0
  })
}

pub spec fn lace_cents(piece: Lace, workroom: Workroom) -> Int {
  cents_for(piece.lift_minutes, workroom.lace_rate)
    + cents_for(piece.replace_minutes, workroom.lace_rate)
}

// The bride pays for one lifting and one replacing of a piece that lies over any alteration, and
// nothing for the other pieces.
pub spec fn pays_for_lace_once(gown: Gown, workroom: Workroom, tasks: [Task]) -> Bool {
  alterations = alterations_of(work_of(tasks))
  every at, piece in gown.lace {
    paid_for_lace(tasks, at)
      == lifts_needed(gown.seams, alterations, piece) * lace_cents(piece, workroom)
  }
}

pub spec fn is_length_seam(seams: [Seam], at: Int) -> Bool { seams.get(at)?.length is not none }

pub spec fn is_over_girth(gown: Gown, alterations: [Alteration], at: Int) -> Bool {
  piece = gown.lace.get(at) else return false
  any each in alterations {
    each.level != :length and lies_beneath(gown.seams, each, piece)
  }
}

pub spec fn is_over_length(gown: Gown, alterations: [Alteration], at: Int) -> Bool {
  piece = gown.lace.get(at) else return false
  any each in alterations {
    each.level == :length and lies_beneath(gown.seams, each, piece)
  }
}

// The stages of the work, from first to last. A quote skips those that it has no work in.
pub spec type Stage =
  | pinning
  | girth_lifting
  | girth_opening
  | girth_altering
  | basted_fitting
  | girth_closing
  | girth_replacing
  | marking
  | length_lifting
  | length_opening
  | length_altering
  | length_closing
  | length_replacing
  | final_fitting

pub spec fn Stage.is_before(self, other: Stage) -> Bool { Int(self) < Int(other) }

// A piece that lies over both a girth and the length comes off with the girths' lace, and goes back
// with the length's.
pub spec fn stage(gown: Gown, alterations: [Alteration], work: Work) -> Stage {
  match work {
    :fitting(:pinning) => :pinning
    :lift_lace(at) if is_over_girth(gown, alterations, at) => :girth_lifting
    :lift_lace(_) => :length_lifting
    :open_seam(at) => if is_length_seam(gown.seams, at) { :length_opening } else { :girth_opening }
    :alter(each) => if each.level == :length { :length_altering } else { :girth_altering }
    :fitting(:basted) => :basted_fitting
    :close_seam(at) => if is_length_seam(gown.seams, at) { :length_closing } else { :girth_closing }
    :replace_lace(at) if is_over_length(gown, alterations, at) => :length_replacing
    :replace_lace(_) => :girth_replacing
    :fitting(:marking) => :marking
    :fitting(:final) => :final_fitting
  }
}

// Lace that's listed first lies on top, so it comes off first and goes back last.
pub spec fn keeps_layers(first: Work, second: Work) -> Bool {
  if first is :lift_lace(upper) and second is :lift_lace(lower) { return upper < lower }
  if first is :replace_lace(lower) and second is :replace_lace(upper) { return upper < lower }
  true
}

pub spec fn may_precede(gown: Gown, alterations: [Alteration], first: Work, second: Work) -> Bool {
  (earlier, later) = (stage(gown, alterations, first), stage(gown, alterations, second))
  earlier.is_before(later) or earlier == later and keeps_layers(first, second)
}

pub spec fn is_in_order(gown: Gown, alterations: [Alteration], work: [Work]) -> Bool {
  every j in 0..work.size {
    every i in 0..j { may_precede(gown, alterations, work[i], work[j]) }
  }
}

// Once the length is marked or a length seam is opened, no work on a girth seam is left.
pub spec fn closes_girths_first(seams: [Seam], work: [Work]) -> Bool {
  every j in 0..work.size {
    every i in 0..j {
      not (starts_on_length(seams, work[i]) and is_on_girth(seams, work[j]))
    }
  }
}

spec fn starts_on_length(seams: [Seam], work: Work) -> Bool {
  work is :fitting(:marking) or work is :open_seam(at) and is_length_seam(seams, at)
}

spec fn is_on_girth(seams: [Seam], work: Work) -> Bool {
  match work {
    :open_seam(at) | :close_seam(at) => not is_length_seam(seams, at)
    :alter(alteration) => alteration.level != :length
    else => false
  }
}

// Whether a piece of lace is off the gown, once some of the work is done.
pub spec fn is_off(done: [Work], at: Int) -> Bool { lifts(done, at) > replacements(done, at) }

// No seam is altered at a place while its lace is on.
pub spec fn alters_nothing_under_lace(gown: Gown, work: [Work]) -> Bool {
  every j, each in work {
    every at, piece in gown.lace {
      if each is :alter(alteration) and lies_beneath(gown.seams, alteration, piece) {
        is_off(work[..j], at)
      }
    }
  }
}

// All of the lace is on for the final fitting. It's on for the marking too, except for a piece
// that would have to come off a second time.
pub spec fn is_fitted_with_lace_on(gown: Gown, alterations: [Alteration], work: [Work]) -> Bool {
  every j, each in work {
    every at in 0..gown.lace.size {
      is_over_both = is_over_girth(gown, alterations, at) and is_over_length(gown, alterations, at)
      match each {
        :fitting(:marking) => is_off(work[..j], at) == is_over_both
        :fitting(:final) => not is_off(work[..j], at)
        else => true
      }
    }
  }
}

// The names of the pieces that are off once some of the work is done, in the gown's order.
pub spec fn names_off(pieces: [Lace], done: [Work]) -> [Text] {
  range_list(0, pieces.size).filter(at => is_off(done, at)).map(at => pieces[at].name)
}

pub spec fn marking_words(names: [Text]) -> [u8] {
  if names.is_empty() { return "Fitting: mark the length" }
  "Fitting: mark the length (lace still off: {names.join(", ")})"
}

// The fitting to mark the length names just the pieces that the tasks before it have left off.
pub spec fn tells_what_is_off(gown: Gown, tasks: [Task]) -> Bool {
  every j, task in tasks {
    if task.work is :fitting(:marking) {
      task.description.bytes == marking_words(names_off(gown.lace, work_of(tasks)[..j]))
    }
  }
}

// With no length to mark, only the pinning comes before the lace is lifted, and only the final
// fitting comes after it's replaced.
pub spec fn does_lace_together_unless_marked(work: [Work]) -> Bool {
  fittings(work, :marking) > 0 or every j in 0..work.size {
    every i in 0..j {
      keeps_layers(work[i], work[j])
        and (if work[j] is :lift_lace(_) { work[i] is :lift_lace(_) | :fitting(:pinning) })
        and (if work[i] is :replace_lace(_) { work[j] is :replace_lace(_) | :fitting(:final) })
    }
  }
}

// All that has to be true of a quote.
pub spec fn is_sound(goal: Goal, gown: Gown, workroom: Workroom, quote: Quote) -> Bool {
  opaque
  needs = needs_of(goal, quote.size, quote.cut)
  work = work_of(quote.tasks)
  alterations = alterations_of(work)
  stays_within_fabric(gown.seams, alterations)
    and makes_it_fit(needs, alterations)
    and ends_at_her_length(goal, quote.cut, alterations)
    and wastes_no_work(needs, alterations)
    and needs_every_alteration(needs, gown.seams, alterations)
    and shares_in_proportion(needs, gown.seams, alterations)
    and charges_lace_once(gown, alterations, work)
    and opens_seams_once(gown, alterations, work)
    and has_its_fittings(alterations, needs_basting(needs, workroom), work)
    and is_in_order(gown, alterations, work)
    and closes_girths_first(gown.seams, work)
    and alters_nothing_under_lace(gown, work)
    and is_fitted_with_lace_on(gown, alterations, work)
    and tells_what_is_off(gown, quote.tasks)
    and does_lace_together_unless_marked(work)
    and (every task in quote.tasks { is_priced_right(gown, workroom, task) })
    and pays_for_lace_once(gown, workroom, quote.tasks)
    and quote.price_cents == quote.tasks.sum(task => task.price_cents)
    and quote.size_surcharge_cents == quote.size.surcharge_cents
    and quote.cut_surcharge_cents == (quote.cut?.surcharge_cents else 0)
    and quote.total_cents
      == quote.price_cents + quote.size_surcharge_cents + quote.cut_surcharge_cents
}

// This is above 0 if `a` is the better quote, and 0 if they tie. The lower total wins. Then it's
// the fewer millimeters to change, and the fewer to let out or lengthen.
spec fn lead_over(goal: Goal, a: Quote, b: Quote) -> Int {
  if a.total_cents != b.total_cents { return b.total_cents - a.total_cents }

  (first, second) = (needs_of(goal, a.size, a.cut), needs_of(goal, b.size, b.cut))
  more_change = mm_to_change(second) - mm_to_change(first)
  if more_change != 0 { return more_change }

  mm_to_let_out(second) - mm_to_let_out(first)
}

// The same for two cuts of one size, where a tie goes to the one that's nearer her length.
spec fn lead_over_cut(goal: Goal, a: Quote, b: Quote) -> Int {
  lead = lead_over(goal, a, b)
  if lead != 0 { return lead }

  mm_from_her_length(goal, b.cut) - mm_from_her_length(goal, a.cut)
}

// A tie between sizes goes to the earlier place in the chart.
pub spec fn ranks_ahead(goal: Goal, chart: [ChartSize], a: Quote, b: Quote) -> Bool {
  lead_over(goal, a, b) > 0 or lead_over(goal, a, b) == 0 and appears_before(chart, a.size, b.size)
}

// No cut that can be made to fit gets a better quote, and a tie goes to the nearer cut and then
// the earlier. The quote is only called cheapest if the search finished in every one of them.
pub spec fn beats_other_cuts(
  goal: Goal,
  cuts: [Cut?],
  gown: Gown,
  workroom: Workroom,
  search_steps: Size,
  quote: Quote,
) -> Bool {
  opaque
  every cut in cuts {
    if (cut is none) == (goal.length is none)
        and can_fit(needs_of(goal, quote.size, cut), gown.seams)
        and make_quote(goal, quote.size, cut, gown, workroom, search_steps) returns other {
      lead = lead_over_cut(goal, quote, other)
      (lead > 0 or lead == 0 and (cut == quote.cut or appears_before(cuts, quote.cut, cut)))
        and (other.is_cheapest or not quote.is_cheapest)
    }
  }
}
