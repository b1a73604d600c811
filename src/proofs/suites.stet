part of suites

proof fn positions_can_be_sorted(found: [Case], positions: [Int]) {
  require every at in positions { 0 <= at < found.size }
  claim if can_compare(found) {
    is_strict_weak_order(positions, (a, b) => found[a].ranks_before(found[b]))
  }

  if can_compare(found) {
    prove every a in found {
      every b in found {
        every c in found { not a.outranks(c) or a.outranks(b) or b.outranks(c) }
      }
    } by {
      cases.ranks_are_ordered(a, b, c)
    }

    prove every a in found {
      every b in found { not (a.outranks(b) and b.outranks(a)) }
    } by {
      cases.ranks_are_ordered(a, b, b)
    }

    comparisons_are_true(found)
  }
}

proof fn comparisons_are_true(found: [Case]) {
  claim if can_compare(found) {
    every a in 0..found.size {
      every b in 0..found.size {
        found[a].ranks_before(found[b]) == found[a].outranks(found[b])
      }
    }
  }
}
