// Ranks the cases that either command found, and spells them as tab-separated lines.
import parallel
import ./cases { Case }

part proofs/suites

pub const header = "# decimal\tbits\tkind\thardness\n"

// The ranking lists the cases' positions. Sorting the cases themselves would take `sort_owned`,
// whose order isn't proved, or a slower sort on one core.
pub type Suite { pub readonly cases: List<Case>, pub readonly ranking: List<Int> }
  // Each case is ranked once, and none comes after one that it outranks.
  claim is_permutation(@ranking, range_list(0, @cases.size))
  claim every at in @ranking { 0 <= at < @cases.size }
  claim if can_compare(@cases) {
    every later in 0..@ranking.size {
      every earlier in 0..later {
        not @cases[@ranking[later]].outranks(@cases[@ranking[earlier]])
      }
    }
  }

// The sort's claim needs every comparison to return, and a long product could run out of memory.
pub spec fn can_compare(found: [Case]) -> Bool {
  every a in found {
    every b in found { a.ranks_before(b) returns _ }
  }
}

pub fn rank_together(take groups: List<List<Case>>) -> Suite {
  claim identical(result.cases, groups.flat_map(group => group))

  var found = List<Case>()
  for group in take groups { found.append(group) }
  rank(found)
}

fn rank(take found: List<Case>) -> Suite {
  claim identical(result.cases, found)

  var ranking = List.filled_by(found.size, at => at)
  prove ranking == range_list(0, found.size)
  proof positions_can_be_sorted(found, ranking)
  parallel.sort_with(edit ranking, (a, b) => found[a].ranks_before(found[b]))
  proof comparisons_are_true(found)
  Suite { cases: found, ranking }
}

pub fn line(case: Case) -> Text {
  "{case.number}\t{case.format.hex(u64(case.bits))}\t{case.kind.label}\t{case.hardness_text()}\n"
}
