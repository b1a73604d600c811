// Decides whether a bit pattern is a decimal's correct rounding, by exact integer comparison with
// both neighboring floats. It never divides, and shares no arithmetic with the code that proposes
// the bits.
must only panic explicitly

import big { Integer, power }
import ./decimals { Scientific }
import ./floats { Format }

part proofs/confirm

pub type Verdict =
  | nearest  // Every other float is farther away.
  | tie      // A neighbor is just as near, and these bits are the even ones.
  | wrong

// The value of a bit pattern in units of the smallest float, as IEEE 754 defines it.
pub spec fn float_units(format: Format, bits: Int) -> Int {
  size = format.binade_size()
  if bits < size { bits } else { (size + bits % size) * power(2, bits / size - 1) }
}

// In those units, a decimal is `numerator_of / denominator_of`.
pub spec fn numerator_of(format: Format, number: Scientific) -> Int {
  scale = number.exponent - (number.digits.size - 1)
  value_of_digits(number.digits, 10) * power(10, scale) * power(2, format.unit_bits)
}

pub spec fn denominator_of(number: Scientific) -> Int {
  power(10, number.digits.size - 1 - number.exponent)
}

// The decimal is above this float and under the next, so it's neither of them.
pub spec fn is_inside_gap(format: Format, number: Scientific, below: Int) -> Bool {
  denominator_of(number) * float_units(format, below) < numerator_of(format, number)
    and numerator_of(format, number) < denominator_of(number) * float_units(format, below + 1)
}

// How far a float is from the number `numerator / denominator`, times that denominator.
spec fn miss_of(format: Format, numerator: Int, denominator: Int, bits: Int) -> Int {
  (numerator - denominator * float_units(format, bits)).abs()
}

// How far a float is from a decimal, times a factor that's the same for every float.
pub spec fn miss(format: Format, number: Scientific, bits: Int) -> Int {
  miss_of(format, numerator_of(format, number), denominator_of(number), bits)
}

pub spec fn is_nearest(format: Format, number: Scientific, bits: Int) -> Bool {
  every other in 0..=format.infinity() { miss(format, number, bits) <= miss(format, number, other) }
}

pub spec fn has_rival(format: Format, number: Scientific, bits: Int) -> Bool {
  any other in 0..=format.infinity() {
    other != bits and miss(format, number, other) == miss(format, number, bits)
  }
}

// What IEEE 754 asks of a parser: the nearest float, and of two that are as near, the even one.
pub spec fn is_rounding(format: Format, number: Scientific, bits: Int) -> Bool {
  0 <= bits <= format.infinity()
    and is_nearest(format, number, bits)
    and (bits % 2 == 0 or not has_rival(format, number, bits))
}

pub fn judge(format: Format, number: Scientific, bits: Int) -> Verdict {
  require 0 <= bits <= format.infinity()
  claim (result == :nearest)
    == (is_nearest(format, number, bits) and not has_rival(format, number, bits))
  claim (result == :tie)
    == (is_nearest(format, number, bits) and has_rival(format, number, bits) and bits % 2 == 0)

  (numerator, denominator) = in_units(format, number)

  // Each is -1, 0 or 1 as these bits are nearer than that neighbor, as near or farther.
  own = measure_miss(format, numerator, denominator, bits)
  versus_below = if bits == 0 {
    -1
  } else {
    own.compare(measure_miss(format, numerator, denominator, bits - 1))
  }

  versus_above = if bits == format.infinity() {
    -1
  } else {
    own.compare(measure_miss(format, numerator, denominator, bits + 1))
  }

  proof neighbors_decide(format, number, bits)
  match max(versus_below, versus_above) {
    -1 => :nearest
    0 if bits % 2 == 0 => :tie
    else => :wrong
  }
}

pub fn compute_is_inside_gap(format: Format, number: Scientific, below: Int) -> Bool {
  require 0 <= below < format.infinity()
  claim result == is_inside_gap(format, number, below)

  (numerator, denominator) = in_units(format, number)
  times_float(format, denominator, below).compare(numerator) < 0
    and numerator.compare(times_float(format, denominator, below + 1)) < 0
}

fn in_units(format: Format, number: Scientific) -> (Integer, Integer) {
  claim result.0.value() == numerator_of(format, number)
  claim result.1.value() == denominator_of(number)

  scale = number.scale()
  ten = Integer.from_int(10)
  numerator = number.significand().to_integer().mul(ten.pow(max(scale, 0))).shl(format.unit_bits)
  (numerator, ten.pow(max(-scale, 0)))
}

fn measure_miss(format: Format, numerator: Integer, denominator: Integer, bits: Int) -> Integer {
  require 0 <= bits <= format.infinity()
  claim result.value() == miss_of(format, numerator.value(), denominator.value(), bits)

  numerator.sub(times_float(format, denominator, bits)).abs()
}

fn times_float(format: Format, factor: Integer, bits: Int) -> Integer {
  require 0 <= bits <= format.infinity()
  claim result.value() == factor.value() * float_units(format, bits)

  float = format.decode(bits)
  factor.mul_int(Int(float.significand)).shl(float.shift)
}
