// Shares the differences between a bride and a size among the seams.

import ./rules
import ./seams { Room, Seam }
import ./sizes { Difference, Differences, Level }

// What an alteration adds to the gown's girth or length. A seam that's let out or lengthened has a
// positive amount, and one that's taken in or shortened has a negative amount.
pub type Change = single(mm: Int) | pair(left_mm: Int, right_mm: Int)

// A change to one section of a seam.
pub data Alteration {
  // A position in the gown's `seams`.
  seam: Size,
  level: Level,
  change: Change,
}

pub fn Change.total_mm(self) -> Int {
  match self {
    :single(mm) => mm
    :pair(left_mm, right_mm) => left_mm + right_mm
  }
}

// Returns the alterations that make up `needs`, from the top down and then the length.
pub fn fit(needs: Differences, seams: [Seam], chosen: [(Size, Level)]) -> List<Alteration> {
  proved require rules.has_enough_room(needs, seams, chosen)
  proved require rules.needs_every_section(needs, seams, chosen)
  claim rules.stays_within_fabric(seams, result)
  claim rules.makes_it_fit(needs, result)
  claim rules.wastes_no_work(needs, result)
  claim rules.needs_every_alteration(needs, seams, result)
  claim rules.shares_in_proportion(needs, seams, result)
  claim rules.has_length_last(result)

  bust = share_out(seams, chosen, :bust, needs.at(:bust))
  waist = share_out(seams, chosen, :waist, needs.at(:waist))
  hip = share_out(seams, chosen, :hip, needs.at(:hip))
  length = share_out(seams, chosen, :length, needs.at(:length))

  proof rules.levels_share_apart(needs, seams, bust, waist, :waist)
  proof rules.levels_share_apart(needs, seams, bust + waist, hip, :hip)
  proof rules.levels_share_apart(needs, seams, bust + waist + hip, length, :length)
  bust + waist + hip + length
}

// Makes up the difference at one level.
fn share_out(
  seams: [Seam],
  chosen: [(Size, Level)],
  level: Level,
  difference: Difference,
) -> List<Alteration> {
  proved require chosen.all_distinct(each => each)
  proved require difference.abs() <= rules.chosen_reach(seams, chosen, level, difference)
  proved require every each in chosen {
    each.1 != level
      or rules.chosen_reach(seams, chosen, level, difference)
          - rules.reach_at(seams, each.0, level, difference)
        < difference.abs()
  }

  claim rules.stays_within_fabric(seams, result)
  claim every alteration in result { alteration.level == level }
  claim every alteration in result { rules.is_toward(alteration.change, difference) }
  claim every each in result { rules.is_needed(seams, result, each, difference) }
  claim every each in result { rules.is_in_proportion(seams, result, each, difference) }
  claim every other: Level {
    rules.added_mm(result, other) == if other == level { difference } else { 0 }
  }

  rooms: List<Room> = List.filled_by(seams.size, at => {
    if chosen.has((at, level)) { seams[at].room(level, difference) } else { 0 }
  })

  proof rules.reach_by_seam(seams, chosen, level, difference)
  prove rooms.sum() == rules.chosen_reach(seams, chosen, level, difference)

  shares = in_proportion(difference.abs(), rooms)

  // Every chosen seam is needed, so each one moves, and the altered seams are the chosen ones.
  prove every room in rooms { room == 0 or rooms.sum() - room < difference.abs() }
  prove every at, room in rooms { room == 0 or shares[at] > 0 } by {
    if room > 0 {
      rules.needed_room_gets_a_share(shares[at], room, difference.abs(), rooms.sum())
    }
  }

  var alterations = List<Alteration>()
  for at, share in shares {
    invariant every alteration in alterations { alteration.level == level and alteration.seam < at }
    invariant rules.added_mm(alterations, level) == difference.sign() * shares[..at].sum()
    invariant rules.altered_reach(seams, alterations, level, difference) == rooms[..at].sum()
    invariant every each in alterations { rules.moved_mm(each.change) == shares[each.seam] }
    invariant every each in alterations {
      rules.reach_at(seams, each.seam, level, difference) == rooms[each.seam] > 0
    }

    if share == 0 { continue }
    change = divide(seams[at], if difference > 0 { share } else { -share })
    alterations.push(Alteration { seam: at, level, change })
  }

  alterations
}

// Splits `total` into whole shares that use about the same fraction of each room, so that no seam
// is worked to its limit while another has plenty left.
fn in_proportion(total: Room, rooms: [Room]) -> List<Room> {
  proved require total <= rooms.sum()
  claim result.size == rooms.size and result.sum() == total
  claim every at in 0..rooms.size { result[at] <= rooms[at] }
  claim every at in 0..rooms.size {
    total == 0 or rules.is_rounded_from(result[at], total * rooms[at], rooms.sum())
  }

  if total == 0 { return List.filled(rooms.size, 0) }

  // What one share loses by rounding down is carried to the next, so it never builds up.
  all_rooms = rooms.sum(room => Int(room))
  var shares = List<Room>(), carry = 0
  for at, room in rooms {
    invariant shares.size == at and 0 <= carry < all_rooms
    invariant shares.sum() * all_rooms + carry == total * rooms[..at].sum()
    invariant every done in 0..at {
      shares[done] <= rooms[done]
        and rules.is_rounded_from(shares[done], total * rooms[done], all_rooms)
    }

    due = total * room + carry
    shares.push(due / all_rooms)
    carry = due % all_rooms
  }

  shares
}

// The two seams of a pair take half each, and the left one takes an odd millimeter.
fn divide(seam: Seam, mm: Int) -> Change {
  if seam.is_pair { :pair(left_mm: mm - mm / 2, right_mm: mm / 2) } else { :single(mm) }
}
