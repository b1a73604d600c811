// Builds a ranked suite of the hardest decimals beside some floats.
import parallel
import ./cases { Case }
import ./decimals { DigitCount }
import ./floats { Format }
import ./gaps { Gap }
import ./generate { Suite }

// `full` is the digit count of each midpoint, when it's written exactly. No count is repeated.
pub data Lengths { counts: List<DigitCount>, has_full: Bool }

// The floats are given by their bits.
pub fn suite(format: Format, named: [Int], lengths: Lengths) -> Suite {
  groups = parallel.map(gaps_beside(format, named), below => cases_in(Gap(format, below), lengths))

  var found = List<Case>()
  for group in take groups { found.append(group) }
  generate.rank(found)
}

// The lower float of each gap, once. Gaps don't overlap, so no decimal is found twice.
fn gaps_beside(format: Format, named: [Int]) -> List<Int> {
  var lower_floats = Set<Int>()
  for bits in named {
    if bits > 0 { lower_floats.add(bits - 1) }
    if bits < format.infinity() { lower_floats.add(bits) }
  }

  lower_floats.keys()
}

fn cases_in(gap: Gap, lengths: Lengths) -> List<Case> {
  var found = List<Case>()
  for digit_count in lengths.counts { found.append(gap.cases(digit_count)) }

  full = i32(gap.midpoint.digits.size)
  if lengths.has_full and not lengths.counts.has(full) { found.append(gap.cases(full)) }
  found
}
