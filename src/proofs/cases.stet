part of cases

proof fn stored_distance_is_true(case: Case) {
  claim case.midpoint() > 0 and case.gap() >= 0 and (case.distance is none) == (case.gap() == 0)
  claim if case.distance is some(near) { near.is_ratio(case.gap(), case.midpoint()) }

  below = midpoints.float_below(case.format, case.number, case.bits)
  midpoints.midpoint_is_positive(case.format, case.number, below)
}

proof fn stored_distances_decide(a: Case, b: Case) {
  claim a.is_closer(b) == match (a.distance, b.distance) {
    (some(own), some(theirs)) => own.is_less(theirs)
    (none, some(_)) => true
    (_, none) => false
  }

  stored_distance_is_true(a)
  stored_distance_is_true(b)
  if a.distance is some(own) and b.distance is some(theirs) {
    distances.ratios_give_order(own, a.gap(), a.midpoint(), theirs, b.gap(), b.midpoint())
  }
}
