// The relative distance of a near miss from its midpoint, kept as an exact fraction.
import big { Nat }

const leading_bits = 52

// The fraction `gap / midpoint`. Its inverse is `leading * 2^(precision - 1 - leading_bits)`,
// rounded down, and those two words settle most comparisons without a long multiplication.
pub type Distance {
  gap: Nat,
  midpoint: Nat,
  // The fewest bits p for which an error of `midpoint / 2^p` is less than the gap.
  pub readonly precision: Int,
  leading: u64,
}

// The largest n for which `2^n <= top / bottom`.
pub fn floor_log2(top: Nat, bottom: Nat) -> Int {
  require not top.is_zero(), not bottom.is_zero()

  guess = top.bit_length() - bottom.bit_length()
  order = if guess < 0 { top.shl(-guess).compare(bottom) } else { top.shr(guess).compare(bottom) }
  if order < 0 { guess - 1 } else { guess }
}

pub fn Distance.new(take gap: Nat, take midpoint: Nat) -> Distance {
  require not gap.is_zero(), gap.compare(midpoint) <= 0

  whole_bits = floor_log2(midpoint, gap)
  extra = leading_bits - whole_bits
  scaled = if extra < 0 { midpoint.shr(-extra) } else { midpoint.shl(extra) }
  leading = scaled.div_rem(gap)?.quotient.to_u64() else panic("the quotient has 53 bits")
  Distance { gap, midpoint, precision: whole_bits + 1, leading }
}

// Returns -1, 0 or 1 as this distance is less than, equal to or greater than the other.
pub fn Distance.compare(self, other: Distance) -> Int {
  own_key = (@precision, @leading)
  other_key = (other.precision, other.leading)
  if own_key != other_key {
    return if own_key > other_key { -1 } else { 1 }
  }

  @gap.mul(other.midpoint).compare(other.gap.mul(@midpoint))
}

// Minus the distance's base-2 logarithm. It's for people to read, and too coarse to rank by.
pub fn Distance.hardness(self) -> F64 {
  F64(@precision - 1) + (F64(@leading) / F64(1 << leading_bits)).log2()
}
