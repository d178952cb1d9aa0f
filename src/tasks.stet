// Turns alterations into the workroom's tasks, in order and with their prices.

import ./alterations { Alteration }
import ./design { Gown }
import ./labor { HourlyRate, Minutes, Workroom, price }
import ./rules

// The bride comes in to have the changes pinned, to try them while they're only basted, and to try
// the finished gown.
pub type Fitting = pinning | basted | final

// What a task does. A `seam` is a position in the gown's `seams`, and a `piece` in its `lace`.
pub type Work =
  | fitting(Fitting)
  | lift_lace(piece: Size)
  | open_seam(seam: Size)
  | alter(Alteration)
  | close_seam(seam: Size)
  | replace_lace(piece: Size)

pub data Task {
  work: Work,
  // The work in English, for a ticket.
  description: Text,
  minutes: Minutes,
  price_cents: Size,
}

// Returns the alterations with all the work that they cause, in the order that it's done.
pub fn list_work(gown: Gown, alterations: [Alteration], is_basted: Bool) -> List<Work> {
  claim rules.alterations_of(result) == alterations
  claim rules.charges_lace_once(gown, alterations, result)
  claim rules.opens_seams_once(gown, alterations, result)
  claim rules.has_its_fittings(alterations, is_basted, result)
  claim rules.is_in_order(result)

  pieces = lace_to_lift(gown, alterations)
  seams = seams_to_open(gown, alterations)

  before = preparation(pieces, seams, is_pinned: not alterations.is_empty())
  after = finishing(pieces, seams, is_basted)
  altering = alterations.map(alteration => Work.alter(alteration))

  spec work = before + altering + after
  proof rules.alterations_of_middle(before, alterations, after)
  proof rules.fittings_of_middle(before, alterations, after)
  prove every at: Int {
    rules.lifts(work, at) == rules.lifts(before, at)
      and rules.openings(work, at) == rules.openings(before, at)
      and rules.closings(work, at) == rules.closings(after, at)
      and rules.replacements(work, at) == rules.replacements(after, at)
  } by {
    rules.counts_of_middle(before, alterations, after, at)
  }

  before + altering + after
}

fn preparation(pieces: [Size], seams: [Size], is_pinned: Bool) -> List<Work> {
  proved require rules.is_rising(pieces)
  claim rules.is_in_order(result) and every each in result { rules.stage(each) < 4 }
  claim rules.fittings(result, :pinning) == if is_pinned { 1 } else { 0 }
  claim every at: Int { rules.lifts(result, at) == pieces.count(each => each == at) }
  claim every at: Int {
    rules.openings(result, at) == seams.count(each => each == at)
  }

  var work = List<Work>()
  if is_pinned { work.push(:fitting(:pinning)) }
  work += pieces.map(at => Work.lift_lace(at))
  work += seams.map(at => Work.open_seam(at))
  work
}

fn finishing(pieces: [Size], seams: [Size], is_basted: Bool) -> List<Work> {
  proved require rules.is_rising(pieces)
  claim rules.is_in_order(result) and every each in result { rules.stage(each) > 4 }
  claim rules.fittings(result, :basted) == if is_basted { 1 } else { 0 }
  claim rules.fittings(result, :final) == 1
  claim every at: Int {
    rules.closings(result, at) == seams.count(each => each == at)
  }

  claim every at: Int {
    rules.replacements(result, at) == pieces.count(each => each == at)
  }

  var work = List<Work>()
  if is_basted { work.push(:fitting(:basted)) }
  work += seams.map(at => Work.close_seam(at))
  work += pieces.reversed().map(at => Work.replace_lace(at))
  work.push(:fitting(:final))
  work
}

fn lace_to_lift(gown: Gown, alterations: [Alteration]) -> List<Size> {
  claim rules.is_rising(result)
  claim every at in 0..gown.lace.size {
    result.count(piece => piece == at) == rules.lifts_needed(gown.seams, alterations, gown.lace[at])
  }

  var pieces = List<Size>()
  for at, piece in gown.lace {
    if alterations.any(each => piece.lies_over(gown.seams[each.seam], each.level)) {
      pieces.push(at)
    }
  }

  pieces
}

fn seams_to_open(gown: Gown, alterations: [Alteration]) -> List<Size> {
  claim every at in 0..gown.seams.size {
    result.count(seam => seam == at) == rules.openings_needed(alterations, at)
  }

  var seams = List<Size>()
  for at in 0..gown.seams.size {
    invariant every each in seams { each < at }

    if alterations.any(alteration => alteration.seam == at) { seams.push(at) }
  }

  seams
}

pub fn to_task(work: Work, gown: Gown, workroom: Workroom) -> Task {
  claim result.work == work and rules.is_priced_right(gown, workroom, result)

  minutes = minutes_for(work, gown, workroom)
  price_cents = price(minutes, rate_for(work, workroom))
  Task { work, description: describe(work, gown), minutes, price_cents }
}

fn minutes_for(work: Work, gown: Gown, workroom: Workroom) -> Minutes {
  match work {
    :fitting(_) => workroom.fitting_minutes
    :lift_lace(at) => gown.lace[at].lift_minutes
    :replace_lace(at) => gown.lace[at].replace_minutes
    :open_seam(at) => gown.seams[at].open_minutes
    :close_seam(at) => gown.seams[at].close_minutes
    :alter(alteration) => {
      section = gown.seams[alteration.seam].at(alteration.level)
        else panic("only a section that exists is altered")
      section.alter_minutes
    }
  }
}

fn rate_for(work: Work, workroom: Workroom) -> HourlyRate {
  match work {
    :fitting(_) => workroom.fitting_rate
    :lift_lace(_) | :replace_lace(_) => workroom.lace_rate
    :open_seam(_) | :alter(_) | :close_seam(_) => workroom.sewing_rate
  }
}

fn describe(work: Work, gown: Gown) -> Text {
  match work {
    :fitting(:pinning) => "Fitting: pin the changes"
    :fitting(:basted) => "Fitting: try the basted seams"
    :fitting(:final) => "Fitting: try the finished gown"
    :lift_lace(at) => "Lift the {gown.lace[at].name} lace"
    :replace_lace(at) => "Replace the {gown.lace[at].name} lace"
    :open_seam(at) => "Open {gown.seams[at].label()}"
    :close_seam(at) => "Close {gown.seams[at].label()}"
    :alter(Alteration { seam, level, change }) => {
      verb = if change.total_mm() > 0 { "Let out" } else { "Take in" }
      amount = match change {
        :single(mm) => "{mm.abs()} mm"
        :pair(left_mm, right_mm) => "{left_mm.abs()} mm left, {right_mm.abs()} mm right"
      }

      "{verb} {gown.seams[seam].label()} at the {level.name}: {amount}"
    }
  }
}
