// Which tasks a quote has, and how many of each.

part of rules

pub spec fn work_of(tasks: [Task]) -> [Work] { tasks.map(task => task.work) }

pub spec fn alterations_of(work: [Work]) -> [Alteration] {
  work.filter_map(each => if each is :alter(alteration) { some(alteration) } else { none })
}

// A piece is lifted and replaced once if any alteration lies beneath it, and otherwise never. This
// counts the tasks, and `pays_for_lace_once` adds up what they cost.
pub spec fn lifts_lace_once(gown: Gown, alterations: [Alteration], work: [Work]) -> Bool {
  every at in 0..gown.lace.size {
    times = lifts_needed(gown.seams, alterations, gown.lace[at])
    lifts(work, at) == times and replacements(work, at) == times
  }
}

pub spec fn lifts_needed(seams: [Seam], alterations: [Alteration], piece: Lace) -> Int {
  if any alteration in alterations { lies_beneath(seams, alteration, piece) } { 1 } else { 0 }
}

pub spec fn lies_beneath(seams: [Seam], alteration: Alteration, piece: Lace) -> Bool {
  seam = seams.get(alteration.seam) else return false
  any place in piece.covers {
    place.seam == seam.name and (seam.length is not none or place.level == alteration.level)
  }
}

pub spec fn lifts(work: [Work], at: Int) -> Int {
  work.count(each => each is :lift_lace(piece) and piece == at)
}

pub spec fn replacements(work: [Work], at: Int) -> Int {
  work.count(each => each is :replace_lace(piece) and piece == at)
}

// A seam is opened and closed once if it's altered, and otherwise never.
pub spec fn opens_seams_once(gown: Gown, alterations: [Alteration], work: [Work]) -> Bool {
  every at in 0..gown.seams.size {
    times = openings_needed(alterations, at)
    openings(work, at) == times and closings(work, at) == times
  }
}

pub spec fn openings_needed(alterations: [Alteration], seam: Int) -> Int {
  if any alteration in alterations { alteration.seam == seam } { 1 } else { 0 }
}

pub spec fn openings(work: [Work], at: Int) -> Int {
  work.count(each => each is :open_seam(seam) and seam == at)
}

pub spec fn closings(work: [Work], at: Int) -> Int {
  work.count(each => each is :close_seam(seam) and seam == at)
}

// There's one final fitting, one to pin any alterations, one more if they're basted, and one to
// mark the length if both it and a girth are altered.
pub spec fn has_its_fittings(alterations: [Alteration], is_basted: Bool, work: [Work]) -> Bool {
  fittings(work, :pinning) == (if alterations.size > 0 { 1 } else { 0 })
    and fittings(work, :basted) == (if is_basted { 1 } else { 0 })
    and fittings(work, :marking) == (if needs_marking(alterations) { 1 } else { 0 })
    and fittings(work, :final) == 1
}

pub spec fn needs_basting(needs: Differences, workroom: Workroom) -> Bool {
  max(needs.bust, max(needs.waist, needs.hip)) > workroom.baste_over_mm
    or -min(needs.bust, min(needs.waist, needs.hip)) > workroom.baste_over_mm
}

pub spec fn needs_marking(alterations: [Alteration]) -> Bool {
  (any each in alterations { each.level != :length })
    and any each in alterations { each.level == :length }
}

pub spec fn fittings(work: [Work], kind: Fitting) -> Int {
  work.count(each => each is :fitting(fitting) and fitting == kind)
}
