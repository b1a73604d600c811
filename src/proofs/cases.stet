part of cases

proof fn stored_distance_is_true(case: Case) {
  claim case.midpoint() > 0
    and case.margin() >= 0
    and (case.distance is none) == (case.margin() == 0)
  claim if case.distance is some(near) { near.is_ratio(case.margin(), case.midpoint()) }
}

proof fn stored_distances_decide(a: Case, b: Case) {
  claim a.is_closer(b) == match (a.distance, b.distance) {
    (some(own), some(theirs)) => own.is_less(theirs)
    (none, some(_)) => true
    (_, none) => false
  }

  stored_distance_is_true(a)
  stored_distance_is_true(b)
}

// The ranking is an order that a sort can rely on.
pub proof fn ranks_are_ordered(a: Case, b: Case, c: Case) {
  claim not (a.outranks(b) and b.outranks(a))
  claim if a.outranks(c) { a.outranks(b) or b.outranks(c) }

  decimals.spelling_gives_order(a.number, b.number)
  decimals.spelling_gives_order(b.number, c.number)
  decimals.spelling_gives_order(a.number, c.number)
  closeness_is_ordered(b, c, a)
}

proof fn closeness_is_ordered(a: Case, b: Case, c: Case) {
  claim if a.is_closer(c) { a.is_closer(b) or b.is_closer(c) }

  // The midpoints are positive, so the distances are ordered as any fractions are.
  stored_distance_is_true(a)
}
