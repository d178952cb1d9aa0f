// Shares the difference at one level among seams.

import ./seams { Room, Seam }
import ./sizes { Difference, Level }

// What an alteration adds to the gown's girth. A seam that's let out has a positive amount, and one
// that's taken in has a negative amount.
pub type Change = single(mm: Int) | pair(left_mm: Int, right_mm: Int)

// A change to one section of a seam.
pub data Alteration {
  // A position in the gown's `seams`.
  seam: Size,
  level: Level,
  change: Change,
}

pub fn Change.total_mm(self) -> Int {
  match self {
    :single(mm) => mm
    :pair(left_mm, right_mm) => left_mm + right_mm
  }
}

// Makes up `difference` with the chosen seams, which must have enough room between them.
pub fn share_out(
  seams: [Seam],
  is_chosen: [Bool],
  level: Level,
  difference: Difference,
) -> List<Alteration> {
  require is_chosen.size == seams.size

  rooms: List<Room> = List.filled_by(seams.size, at => {
    if is_chosen[at] { seams[at].room(level, difference) } else { 0 }
  })

  shares = in_proportion(difference.abs(), rooms)
  var alterations = List<Alteration>()
  for at, share in shares {
    if share == 0 { continue }
    change = divide(seams[at], if difference > 0 { share } else { -share })
    alterations.push(Alteration { seam: at, level, change })
  }

  alterations
}

// Splits `total` into whole shares that use about the same fraction of each room, so that no seam
// is worked to its limit while another has plenty left.
fn in_proportion(total: Room, rooms: [Room]) -> List<Room> {
  require total <= rooms.sum(room => Int(room)), "the chosen seams have too little room"

  var shares = List<Room>(), unshared = Int(total), room_left = rooms.sum(room => Int(room))
  for room in rooms {
    // Rounding down leaves a little more for the rooms that follow, and the last takes the rest.
    share = if room == 0 { 0 } else { unshared * room / room_left }
    shares.push(share)
    unshared -= share
    room_left -= room
  }

  shares
}

// The two seams of a pair take half each, and the left one takes an odd millimeter.
fn divide(seam: Seam, mm: Int) -> Change {
  if seam.is_pair { :pair(left_mm: mm - mm / 2, right_mm: mm / 2) } else { :single(mm) }
}
