// Builds a ranked suite of cases, and writes it as tab-separated lines.
import parallel
import ./cases { Case }
import ./search { Target }

pub const header = "# decimal\tbits\tkind\thardness\n"

// The cases of all the targets in one ranking, so any first part of it has the hardest.
pub fn suite(targets: [Target], near_count: Size, tie_count: Size) -> List<Case> {
  groups = parallel.map(targets, target => {
    search.ties(target, tie_count) + search.near_misses(target, near_count)
  })

  var ranked = List<Case>()
  for group in take groups { ranked.append(group) }
  parallel.sort_owned(edit ranked, (a, b) => a.ranks_before(b))
  ranked
}

pub fn line(case: Case) -> Text {
  "{case.number}\t{case.format.hex(u64(case.bits))}\t{case.kind.label}\t{case.hardness_text()}\n"
}
