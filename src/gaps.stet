// The gap between two neighboring floats, and the decimals in it that are closest to its midpoint.
import big { Nat, power }
import ./cases { Case }
import ./confirm { denominator_of, float_units, is_inside_gap, numerator_of }
import ./decimals { DigitCount, Digits, Scientific }
import ./floats { Format }
import ./midpoints { offset }
import ./nats { ends_in_zero, quotient }
import ./neighbors
import ./proofs/ratios
import ./scales

part proofs/gaps

// From the float whose bits are `below` to the next, without either of them.
pub type Gap {
  pub readonly format: Format,
  pub readonly below: Int,
  pub readonly midpoint: Scientific,
} where 0 <= below < format.infinity()
  claim offset(@format, @midpoint, @below) == 0

// Both decimals are in the gap above this float, on the same side of its midpoint or both on it,
// and have the same length.
pub spec fn are_rivals(format: Format, below: Int, a: Scientific, b: Scientific) -> Bool {
  is_inside_gap(format, a, below)
    and is_inside_gap(format, b, below)
    and offset(format, a, below).sign() == offset(format, b, below).sign()
    and a.digits.size == b.digits.size
}

// The decimal is in the gap, and no rival is closer to the midpoint.
pub spec fn is_closest(format: Format, below: Int, number: Scientific) -> Bool {
  is_inside_gap(format, number, below) and every other: Scientific {
    if are_rivals(format, below, number, other) { is_as_close(format, below, number, other) }
  }
}

// An offset is scaled by its own decimal's denominator, so these are multiplied across.
spec fn is_as_close(format: Format, below: Int, a: Scientific, b: Scientific) -> Bool {
  offset(format, a, below).abs() * denominator_of(b)
    <= offset(format, b, below).abs() * denominator_of(a)
}

// It takes this many digits to write the gap's midpoint exactly.
pub spec fn is_full(format: Format, below: Int, digit_count: Int) -> Bool {
  any exact: Scientific {
    offset(format, exact, below) == 0 and exact.digits.size == digit_count
  }
}

pub fn Gap.new(format: Format, below: Int) -> Gap {
  require 0 <= below < format.infinity()
  claim result.format == format and result.below == below

  // The midpoint is `odd * 2^twos`, and each half is five tenths.
  float = format.decode(below)
  odd = Nat.from_u64(2 * float.significand + 1)
  twos = float.shift - 1 - format.unit_bits
  significand = odd.shl(max(twos, 0)).mul(Nat.from_u64(5).pow(max(-twos, 0)))
  midpoint = to_scientific(significand, min(twos, 0))
  proof halves_give_midpoint(format, below, float.significand, float.shift, midpoint)
  Gap { format, below, midpoint }
}

// The positive number `significand * 10^scale`.
fn to_scientific(take significand: Nat, scale: Int) -> Scientific {
  claim has_value(result, (old significand).value(), scale)

  var zeros = 0
  while ends_in_zero(significand) {
    significand = quotient(significand, Nat.from_u64(10))
    zeros += 1
  }

  digits = Digits.of(significand.decimal()) else panic("the zeros are gone")
  exponent = i32(scale + zeros + digits.size - 1)
  Scientific { digits, exponent }
}

// The closest decimal of this length on each side of the midpoint, and the midpoint itself if it
// has this length. Any of them may be missing.
pub fn Gap.cases(self, digit_count: DigitCount) -> List<Case> {
  claim every case in result {
    case.format == @format
      and case.number.digits.size == digit_count
      and is_closest(@format, @below, case.number)
  }

  // A side or the tie is left out only if there's no such decimal.
  claim every other: Scientific {
    if other.digits.size == digit_count and is_inside_gap(@format, other, @below) {
      any case in result { are_rivals(@format, @below, case.number, other) }
    }
  }

  lower = neighbors.before(@midpoint, digit_count)
  upper = neighbors.after(@midpoint, digit_count)
  proof lower_is_closest(self, lower)
  proof upper_is_closest(self, upper)
  proof midpoint_is_closest(self)

  var found = List<Case>()
  if @case(lower) is some(case) { found.push(case) }
  if @midpoint.digits.size == digit_count and @case(@midpoint) is some(case) { found.push(case) }
  if @case(upper) is some(case) { found.push(case) }
  found
}

// Returns none if the decimal isn't in the gap.
fn Gap.case(self, take number: Scientific) -> Case? {
  claim (result is not none) == is_inside_gap(@format, number, @below)
  claim if result is some(case) { case.format == @format and case.number == number }

  if not confirm.compute_is_inside_gap(@format, number, @below) { return none }
  case = Case.of(@format, number) else panic("a midpoint's neighbor is within the format's range")
  case
}
