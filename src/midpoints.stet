// What the claims mean by a decimal's midpoint. It's defined from the floats' values alone, and
// none of it runs.
import big { power }
import ./confirm { denominator_of, float_units, numerator_of }
import ./decimals { Scientific }
import ./floats { Format }
import ./proofs/ratios

part proofs/midpoints

// The decimal is less than the float with these bits.
pub spec fn is_under(format: Format, number: Scientific, bits: Int) -> Bool {
  numerator_of(format, number) < denominator_of(number) * float_units(format, bits)
}

// The decimal is at or above this float, and under the next.
pub spec fn is_lower_float_or_inside_gap(format: Format, number: Scientific, below: Int) -> Bool {
  below >= 0 and not is_under(format, number, below) and is_under(format, number, below + 1)
}

// The lower of the two floats around a decimal, given either of them.
pub spec fn float_below(format: Format, number: Scientific, bits: Int) -> Int {
  if is_under(format, number, bits) { bits - 1 } else { bits }
}

// Halfway from this float to the next, times twice the decimal's denominator.
pub spec fn midpoint(format: Format, number: Scientific, below: Int) -> Int {
  denominator_of(number) * (float_units(format, below) + float_units(format, below + 1))
}

// The decimal minus that midpoint, times the same factor.
pub spec fn offset(format: Format, number: Scientific, below: Int) -> Int {
  2 * numerator_of(format, number) - midpoint(format, number, below)
}
