part of cases

proof fn stored_distance_is_true(case: Case) {
  claim case.midpoint() > 0 and case.gap() >= 0 and (case.distance is none) == (case.gap() == 0)
  claim if case.distance is some(near) { near.is_ratio(case.gap(), case.midpoint()) }

  below = midpoints.float_below(case.format, case.number, case.bits)
  midpoints.midpoint_is_positive(case.format, case.number, below)
}

proof fn stored_distances_decide(a: Case, b: Case) {
  claim a.is_closer(b) == match (a.distance, b.distance) {
    (some(own), some(theirs)) => own.is_less(theirs)
    (none, some(_)) => true
    (_, none) => false
  }

  stored_distance_is_true(a)
  stored_distance_is_true(b)
  if a.distance is some(own) and b.distance is some(theirs) {
    distances.ratios_give_order(own, a.gap(), a.midpoint(), theirs, b.gap(), b.midpoint())
  }
}

// The ranking is an order that a sort can rely on.
pub proof fn ranks_are_ordered(a: Case, b: Case, c: Case) {
  claim not (a.outranks(b) and b.outranks(a))
  claim if a.outranks(c) { a.outranks(b) or b.outranks(c) }

  decimals.spelling_gives_order(a.number, b.number)
  decimals.spelling_gives_order(b.number, a.number)
  decimals.spelling_gives_order(b.number, c.number)
  decimals.spelling_gives_order(a.number, c.number)
  closeness_is_ordered(a, b, c)
  closeness_is_ordered(b, c, a)
  closeness_is_ordered(c, a, b)
  closeness_is_ordered(a, c, b)
  closeness_is_ordered(b, a, c)
}

proof fn closeness_is_ordered(a: Case, b: Case, c: Case) {
  claim if a.is_closer(c) { a.is_closer(b) or b.is_closer(c) }

  stored_distance_is_true(a)
  stored_distance_is_true(b)
  stored_distance_is_true(c)
  if a.is_closer(c) and not b.is_closer(c) {
    ratios.ordered_through(a.gap(), a.midpoint(), c.gap(), c.midpoint(), b.gap(), b.midpoint())
  }
}
