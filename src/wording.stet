// Puts each piece of work into words, for the workroom's ticket.

import ./alterations { Alteration }
import ./design { Gown }
import ./lace { Lace }
import ./rules
import ./work { Work }

// `done` is the work that comes before this.
pub fn describe(work: Work, done: [Work], gown: Gown) -> Text {
  match work {
    :fitting(:pinning) => "Fitting: pin the changes"
    :fitting(:basted) => "Fitting: try the basted seams"
    :fitting(:marking) => {
      off = names_off(gown.lace, done)
      if off.is_empty() { return "Fitting: mark the length" }
      "Fitting: mark the length (lace still off: {off.join(", ")})"
    }
    :fitting(:final) => "Fitting: try the finished gown"
    :lift_lace(at) => "Lift the {gown.lace[at].name} lace"
    :replace_lace(at) => "Replace the {gown.lace[at].name} lace"
    :open_seam(at) => "Open {gown.seams[at].label()}"
    :close_seam(at) => "Close {gown.seams[at].label()}"
    :alter(Alteration { seam, level: :length, change }) => {
      verb = if change.total_mm() > 0 { "Lengthen" } else { "Shorten" }
      "{verb} the gown at {gown.seams[seam].label()}: {change.total_mm().abs()} mm"
    }
    :alter(Alteration { seam, level, change }) => {
      verb = if change.total_mm() > 0 { "Let out" } else { "Take in" }
      amount = match change {
        :single(mm) => "{mm.abs()} mm"
        :pair(left_mm, right_mm) => "{left_mm.abs()} mm left, {right_mm.abs()} mm right"
      }

      "{verb} {gown.seams[seam].label()} at the {level.name}: {amount}"
    }
  }
}

// Returns the names of the pieces that have been lifted and not yet replaced, in the gown's order.
fn names_off(pieces: [Lace], done: [Work]) -> List<Text> {
  claim result == rules.names_off(pieces, done)

  var times_off = List.filled(pieces.size, 0)
  for count, work in done {
    invariant times_off.size == pieces.size and every at, times in times_off {
      times == rules.lifts(done[..count], at) - rules.replacements(done[..count], at)
    }

    if work is :lift_lace(at) { times_off[at] += 1 }
    if work is :replace_lace(at) { times_off[at] -= 1 }
  }

  var names = List<Text>()
  for at, piece in pieces {
    invariant names == rules.names_off(pieces[..at], done)

    if times_off[at] > 0 { names.push(piece.name) }
  }

  names
}
