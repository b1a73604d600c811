// Builds a ranked suite of the hardest decimals at some exponents and digit counts.
import parallel
import ./cases { Case }
import ./search { Target }
import ./suites { Suite }

// The cases of all the targets in one ranking, so any first part of it has the hardest.
pub fn suite(targets: [Target], near_count: Size, tie_count: Size) -> Suite {
  // Every case is one that was asked for, and none that the search found is dropped.
  claim every case in result.cases {
    any target in targets { target.matches(case) }
  }

  claim identical(
    result.cases,
    targets.flat_map(target => cases_for(target, near_count, tie_count)),
  )

  suites.rank_together(parallel.map(targets, target => cases_for(target, near_count, tie_count)))
}

fn cases_for(target: Target, near_count: Size, tie_count: Size) -> List<Case> {
  claim every case in result { target.matches(case) }

  search.ties(target, tie_count) + search.near_misses(target, near_count)
}
