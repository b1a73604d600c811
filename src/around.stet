// Builds a ranked suite of the hardest decimals beside some floats.
import parallel
import ./cases { Case }
import ./confirm { is_inside_gap }
import ./decimals { DigitCount, Scientific }
import ./floats { Format }
import ./gaps { Gap, are_rivals, is_closest, is_full }
import ./suites { Suite }

part proofs/around

pub data Request {
  format: Format,
  floats: List<Int>,               // by their bits
  digit_counts: List<DigitCount>,  // each once
  has_full: Bool,                  // Each midpoint's own digit count is wanted too.
} where every bits in floats { 0 <= bits <= format.infinity() }

// There's a gap above this float, and one of its ends is named.
spec fn is_beside(format: Format, named: [Int], below: Int) -> Bool {
  0 <= below < format.infinity() and any bits in named { bits == below or bits == below + 1 }
}

spec fn Request.has_gap(self, below: Int) -> Bool { is_beside(@format, @floats, below) }

// The decimal is in this gap, and has a digit count that was asked for.
spec fn Request.admits(self, below: Int, number: Scientific) -> Bool {
  size = number.digits.size
  is_inside_gap(@format, number, below)
    and ((any count in @digit_counts { count == size })
      or (@has_full and is_full(@format, below, size)))
}

spec fn Request.wants(self, below: Int, case: Case) -> Bool {
  case.format == @format and @admits(below, case.number) and is_closest(@format, below, case.number)
}

// Each decimal that the gap admits has the closest of its rivals among the cases.
spec fn Request.is_covered(self, below: Int, found: [Case]) -> Bool {
  every number: Scientific {
    if @admits(below, number) {
      any case in found {
        are_rivals(@format, below, case.number, number) and @wants(below, case)
      }
    }
  }
}

pub fn suite(request: Request) -> Suite {
  // Each case is the closest on its side of a named float's midpoint, at a named digit count.
  claim every case in result.cases {
    any below: Int { request.has_gap(below) and request.wants(below, case) }
  }

  // A side or a tie is left out only if there's no such decimal.
  claim every below: Int {
    if request.has_gap(below) { request.is_covered(below, result.cases) }
  }

  lower_floats = request.gaps()
  groups = parallel.map(lower_floats, below => request.cases_in(below))
  prove every at, below in lower_floats {
    request.is_covered(below, groups.flat_map(group => group))
  } by {
    joining_keeps_cover(request, below, groups, at)
  }

  suites.rank_together(groups)
}

// The lower float of each gap, once. Gaps don't overlap, so no decimal is found twice.
fn Request.gaps(self) -> List<Int> {
  claim every below: Int { result.has(below) == @has_gap(below) }

  var lower_floats = Set<Int>()
  for at, bits in @floats {
    invariant every below: Int {
      lower_floats.has(below) == is_beside(@format, @floats[..at], below)
    }

    if bits > 0 { lower_floats.add(bits - 1) }
    if bits < @format.infinity() { lower_floats.add(bits) }
  }

  lower_floats.keys()
}

fn Request.cases_in(self, below: Int) -> List<Case> {
  claim every case in result { @wants(below, case) }
  claim @is_covered(below, result)

  gap = Gap(@format, below)
  proof gaps.midpoint_gives_full(gap)
  var digit_counts = copy @digit_counts
  if @has_full { digit_counts.push_unique(i32(gap.midpoint.digits.size)) }
  digit_counts.flat_map(digit_count => gap.cases(digit_count))
}
