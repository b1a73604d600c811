// The gap between two neighboring floats, and the decimals in it that are closest to its midpoint.
import big { Nat }
import ./cases { Case }
import ./confirm
import ./decimals { DigitCount, Digits, Scientific }
import ./floats { Format }
import ./nats { ends_in_zero, quotient }
import ./neighbors

// From the float whose bits are `below` to the next, without either of them.
pub type Gap {
  pub readonly format: Format,
  pub readonly below: Int,
  pub readonly midpoint: Scientific,
} where 0 <= below < format.infinity()

pub fn Gap.new(format: Format, below: Int) -> Gap {
  require 0 <= below < format.infinity()

  // The midpoint is `odd * 2^twos`, and each half is five tenths.
  float = format.decode(below)
  odd = Nat.from_u64(2 * float.significand + 1)
  twos = float.shift - 1 - format.unit_bits
  significand = odd.shl(max(twos, 0)).mul(Nat.from_u64(5).pow(max(-twos, 0)))
  Gap { format, below, midpoint: to_scientific(significand, min(twos, 0)) }
}

// The positive number `significand * 10^scale`.
fn to_scientific(take significand: Nat, scale: Int) -> Scientific {
  var zeros = 0
  while ends_in_zero(significand) {
    significand = quotient(significand, Nat.from_u64(10))
    zeros += 1
  }

  digits = Digits.of(significand.decimal()) else panic("the zeros are gone")
  exponent = i32(scale + zeros + digits.size - 1)
  Scientific { digits, exponent }
}

// The closest decimal of this length on each side of the midpoint, and the midpoint itself if it
// has this length. Any of them may be missing.
pub fn Gap.cases(self, digit_count: DigitCount) -> List<Case> {
  var found = List<Case>()
  if @case(neighbors.before(@midpoint, digit_count)) is some(case) { found.push(case) }
  if @midpoint.digits.size == digit_count and @case(@midpoint) is some(case) { found.push(case) }
  if @case(neighbors.after(@midpoint, digit_count)) is some(case) { found.push(case) }
  found
}

// Returns none if the decimal isn't in the gap.
fn Gap.case(self, take number: Scientific) -> Case? {
  if not confirm.is_between(@format, number, @below) { return none }
  case = Case.of(@format, number) else panic("a midpoint's neighbor is within the format's range")
  case
}
