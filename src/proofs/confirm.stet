part of confirm

// A later bit pattern is a larger float, even where the exponent changes.
pub proof fn floats_ascend(format: Format, low: Int, high: Int) {
  require 0 <= low < high
  claim float_units(format, low) < float_units(format, high)
  decreases high - low

  if low < high - 1 { floats_ascend(format, low, high - 1) }
}

// Of three floats in order, the middle one can't be the farthest from a number.
proof fn middle_is_nearer(format: Format, number: Scientific, low: Int, middle: Int, high: Int) {
  require 0 <= low < middle < high
  claim miss(format, number, middle) < max(miss(format, number, low), miss(format, number, high))

  floats_ascend(format, low, middle)
  floats_ascend(format, middle, high)
}

// If a neighbor is no nearer, then every float beyond it is farther.
proof fn neighbors_decide(format: Format, number: Scientific, bits: Int) {
  require 0 <= bits <= format.infinity()
  claim if bits > 0 and miss(format, number, bits) <= miss(format, number, bits - 1) {
    every other in 0..bits - 1 { miss(format, number, bits) < miss(format, number, other) }
  } by {
    prove every other in 0..bits - 1 {
      miss(format, number, bits) < miss(format, number, other)
    } by {
      middle_is_nearer(format, number, other, bits - 1, bits)
    }
  }

  claim if miss(format, number, bits) <= miss(format, number, bits + 1) {
    every other in bits + 2..=format.infinity() {
      miss(format, number, bits) < miss(format, number, other)
    }
  } by {
    prove every other in bits + 2..=format.infinity() {
      miss(format, number, bits) < miss(format, number, other)
    } by {
      middle_is_nearer(format, number, bits, bits + 1, other)
    }
  }
}

// A decimal has only one correct rounding, since a nearer float lies between any two even ones.
pub proof fn rounding_is_unique(format: Format, number: Scientific, a: Int, b: Int) {
  claim if is_rounding(format, number, a) and is_rounding(format, number, b) { a == b }

  (low, high) = (min(a, b), max(a, b))
  if 0 <= low < high - 1 { middle_is_nearer(format, number, low, low + 1, high) }
}
