// Builds a ranked suite of the hardest decimals beside some floats.
import parallel
import ./cases { Case }
import ./decimals { DigitCount }
import ./floats { Format }
import ./gaps { Gap }
import ./generate { Suite }

pub data Request {
  format: Format,
  floats: List<Int>,               // by their bits
  digit_counts: List<DigitCount>,  // each once
  has_full: Bool,                  // Each midpoint's own digit count is wanted too.
}

pub fn suite(request: Request) -> Suite {
  groups = parallel.map(request.gaps(), below => request.cases_in(below))

  var found = List<Case>()
  for group in take groups { found.append(group) }
  generate.rank(found)
}

// The lower float of each gap, once. Gaps don't overlap, so no decimal is found twice.
fn Request.gaps(self) -> List<Int> {
  var lower_floats = Set<Int>()
  for bits in @floats {
    if bits > 0 { lower_floats.add(bits - 1) }
    if bits < @format.infinity() { lower_floats.add(bits) }
  }

  lower_floats.keys()
}

fn Request.cases_in(self, below: Int) -> List<Case> {
  gap = Gap(@format, below)
  var digit_counts = copy @digit_counts
  if @has_full { digit_counts.push_unique(i32(gap.midpoint.digits.size)) }
  digit_counts.flat_map(digit_count => gap.cases(digit_count))
}
