// Lines up the multiples of a power of ten with the floats around them, in whole numbers.
import big { Nat }
import ./distances { floor_log2 }
import ./floats { Format }

// The number 10^power, which is `2^power * fives_above / fives_below`.
pub type Scale { power: Int, fives_above: Nat, fives_below: Nat }

// The size of one decimal step and of half the gap between two floats, in the largest unit that
// makes both whole, so they have no common factor. The decimal with significand d is `d * step`.
// Floats are the even multiples of `half_gap`, and midpoints are the odd ones.
pub data Grid { step: Nat, half_gap: Nat }

pub fn Scale.new(power: Int) -> Scale {
  five = Nat.from_u64(5)
  Scale { power, fives_above: five.pow(max(power, 0)), fives_below: five.pow(max(-power, 0)) }
}

// The `Float.shift` of the float at or below `significand * 10^power`.
pub fn Scale.float_shift(self, format: Format, significand: Nat) -> Size {
  log = floor_log2(significand.mul(@fives_above), @fives_below) + @power
  max(log + format.unit_bits - format.fraction_bits, 0)
}

// The grid among the floats that have this `Float.shift`.
pub fn Scale.grid(self, format: Format, shift: Size) -> Grid {
  twos = @power + format.unit_bits + 1 - shift
  Grid { step: @fives_above.shl(max(twos, 0)), half_gap: @fives_below.shl(max(-twos, 0)) }
}
