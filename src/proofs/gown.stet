// Lemmas about the terms in gown.stet.

part of gown

proof fn flag_keeps_it_sound(
  goal: Goal,
  gown: Gown,
  workroom: Workroom,
  before: Quote,
  after: Quote,
) {
  require is_sound(goal, gown, workroom, before),
    after == Quote { ..before, is_cheapest: after.is_cheapest }
  claim is_sound(goal, gown, workroom, after)
}
