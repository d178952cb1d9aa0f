// Turns alterations into the workroom's tasks, in order and with their prices.

import ./alterations { Alteration }
import ./design { Gown }
import ./labor { HourlyRate, Minutes, Workroom, price }
import ./rules

// The bride comes in to have the changes pinned, to try them while they're only basted, and to try
// the finished gown.
pub type Fitting = pinning | basted | final

// What a task does. A `seam` is a position in the gown's `seams`, and a `piece` in its `lace`.
pub type Work =
  | fitting(Fitting)
  | lift_lace(piece: Size)
  | open_seam(seam: Size)
  | alter(Alteration)
  | close_seam(seam: Size)
  | replace_lace(piece: Size)

pub data Task {
  work: Work,
  // The work in English, for a ticket.
  description: Text,
  minutes: Minutes,
  price_cents: Size,
}

// Returns the alterations with all the work that they cause, in the order that it's done.
pub fn list_work(gown: Gown, alterations: [Alteration], is_basted: Bool) -> List<Work> {
  claim rules.alterations_of(result) == alterations

  pieces = lace_to_lift(gown, alterations)
  seams = seams_to_open(gown, alterations)

  var before = List<Work>()
  if not alterations.is_empty() { before.push(:fitting(:pinning)) }
  before += pieces.map(at => Work.lift_lace(at))
  before += seams.map(at => Work.open_seam(at))

  var after = List<Work>()
  if is_basted { after.push(:fitting(:basted)) }
  after += seams.map(at => Work.close_seam(at))
  after += pieces.reversed().map(at => Work.replace_lace(at))
  after.push(:fitting(:final))

  proof rules.alterations_of_middle(before, alterations, after)
  before + alterations.map(alteration => Work.alter(alteration)) + after
}

fn lace_to_lift(gown: Gown, alterations: [Alteration]) -> List<Size> {
  var pieces = List<Size>()
  for at, piece in gown.lace {
    if alterations.any(each => piece.lies_over(gown.seams[each.seam], each.level)) {
      pieces.push(at)
    }
  }

  pieces
}

fn seams_to_open(gown: Gown, alterations: [Alteration]) -> List<Size> {
  var seams = List<Size>()
  for at in 0..gown.seams.size {
    if alterations.any(alteration => alteration.seam == at) { seams.push(at) }
  }

  seams
}

pub fn to_task(work: Work, gown: Gown, workroom: Workroom) -> Task {
  claim result.work == work

  minutes = minutes_for(work, gown, workroom)
  price_cents = price(minutes, rate_for(work, workroom))
  Task { work, description: describe(work, gown), minutes, price_cents }
}

fn minutes_for(work: Work, gown: Gown, workroom: Workroom) -> Minutes {
  match work {
    :fitting(_) => workroom.fitting_minutes
    :lift_lace(at) => gown.lace[at].lift_minutes
    :replace_lace(at) => gown.lace[at].replace_minutes
    :open_seam(at) => gown.seams[at].open_minutes
    :close_seam(at) => gown.seams[at].close_minutes
    :alter(alteration) => {
      section = gown.seams[alteration.seam].at(alteration.level)
        else panic("only a section that exists is altered")
      section.alter_minutes
    }
  }
}

fn rate_for(work: Work, workroom: Workroom) -> HourlyRate {
  match work {
    :fitting(_) => workroom.fitting_rate
    :lift_lace(_) | :replace_lace(_) => workroom.lace_rate
    :open_seam(_) | :alter(_) | :close_seam(_) => workroom.sewing_rate
  }
}

fn describe(work: Work, gown: Gown) -> Text {
  match work {
    :fitting(:pinning) => "Fitting: pin the changes"
    :fitting(:basted) => "Fitting: try the basted seams"
    :fitting(:final) => "Fitting: try the finished gown"
    :lift_lace(at) => "Lift the {gown.lace[at].name} lace"
    :replace_lace(at) => "Replace the {gown.lace[at].name} lace"
    :open_seam(at) => "Open {gown.seams[at].label()}"
    :close_seam(at) => "Close {gown.seams[at].label()}"
    :alter(Alteration { seam, level, change }) => {
      verb = if change.total_mm() > 0 { "Let out" } else { "Take in" }
      amount = match change {
        :single(mm) => "{mm.abs()} mm"
        :pair(left_mm, right_mm) => "{left_mm.abs()} mm left, {right_mm.abs()} mm right"
      }

      "{verb} {gown.seams[seam].label()} at the {level.name}: {amount}"
    }
  }
}
