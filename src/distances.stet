// The relative distance of a near miss from its midpoint, kept as an exact fraction. A decimal's
// *margin* is how far it is from that midpoint, on either side.
must only panic explicitly

import big { Nat, power }
import ./proofs/ratios

part proofs/distances

const leading_bits = 52

// The fraction `margin / midpoint`. Its inverse is `leading * 2^(precision - 1 - leading_bits)`,
// rounded down, and those two words settle most comparisons without a long multiplication.
pub type Distance {
  margin: Nat,
  midpoint: Nat,
  // The fewest bits p for which an error of `midpoint / 2^p` is less than the margin.
  pub readonly precision: Int,
  leading: u64,
}
  claim 0 < @margin.value() <= @midpoint.value()
  claim is_precision(@precision, @margin.value(), @midpoint.value())
  claim @leading == leading_of(@precision, @margin.value(), @midpoint.value())

// The distance is the fraction `margin / midpoint`, though maybe in other terms.
pub spec fn Distance.is_ratio(self, margin: Int, midpoint: Int) -> Bool {
  midpoint > 0 and @margin.value() * midpoint == margin * @midpoint.value()
}

pub spec fn Distance.is_less(self, other: Distance) -> Bool {
  @margin.value() * other.midpoint.value() < other.margin.value() * @midpoint.value()
}

// An error of `midpoint / 2^bits` is less than the margin, and with one bit fewer it isn't.
pub spec fn is_precision(bits: Int, margin: Int, midpoint: Int) -> Bool {
  bits >= 1 and margin * power(2, bits - 1) <= midpoint < margin * power(2, bits)
}

spec fn leading_of(precision: Int, margin: Int, midpoint: Int) -> Int {
  if margin <= 0 { return 0 }
  midpoint * power(2, leading_bits) / power(2, precision - 1) / margin
}

// `2^n <= top / bottom`, for n of either sign. A power is 1 unless its exponent is positive.
pub spec fn reaches_power(top: Int, bottom: Int, n: Int) -> Bool {
  bottom * power(2, n) <= top * power(2, -n)
}

// The largest n for which `2^n <= top / bottom`.
pub fn floor_log2(top: Nat, bottom: Nat) -> Int {
  require not top.is_zero(), not bottom.is_zero()
  claim reaches_power(top.value(), bottom.value(), result)
  claim not reaches_power(top.value(), bottom.value(), result + 1)

  proof bit_sizes_bound_log(top.value(), bottom.value())
  guess = top.bit_length() - bottom.bit_length()
  order = if guess < 0 { top.shl(-guess).compare(bottom) } else { top.shr(guess).compare(bottom) }
  proof big.at_most_quotient(bottom.value(), top.value(), power(2, guess))
  if order < 0 { guess - 1 } else { guess }
}

pub fn Distance.new(take margin: Nat, take midpoint: Nat) -> Distance {
  proved require not margin.is_zero(), margin.compare(midpoint) <= 0
  claim result.margin.value() == margin.value() and result.midpoint.value() == midpoint.value()

  whole_bits = floor_log2(midpoint, margin)
  extra = leading_bits - whole_bits
  scaled = if extra < 0 { midpoint.shr(-extra) } else { midpoint.shl(extra) }
  leading = scaled.div_rem(margin)?.quotient.to_u64() else panic("the quotient has 53 bits")
  proof shifts_combine(midpoint.value(), leading_bits, whole_bits)
  Distance { margin, midpoint, precision: whole_bits + 1, leading }
}

// Returns -1, 0 or 1 as this distance is less than, equal to or greater than the other.
pub fn Distance.compare(self, other: Distance) -> Int {
  // The shortcut never disagrees with the exact fractions.
  claim result == if @is_less(other) { -1 } else if other.is_less(self) { 1 } else { 0 }

  own_key = (@precision, @leading)
  other_key = (other.precision, other.leading)
  if own_key != other_key {
    proof larger_key_is_closer(self, other)
    proof larger_key_is_closer(other, self)
    return if own_key > other_key { -1 } else { 1 }
  }

  @margin.mul(other.midpoint).compare(other.margin.mul(@midpoint))
}

// Minus the distance's base-2 logarithm. It's for people to read, and too coarse to rank by.
pub fn Distance.hardness(self) -> F64 {
  F64(@precision - 1) + (F64(@leading) / F64(1 << leading_bits)).log2()
}
