// Lines up the multiples of a power of ten with the floats around them, in whole numbers.
import big { Nat }
import ./distances { floor_log2, reaches_power }
import ./floats { Format }
import ./proofs/ratios

part proofs/scales

// The number 10^power, which is `2^power * fives_above / fives_below`.
pub type Scale { pub readonly power: Int, fives_above: Nat, fives_below: Nat }
  claim @fives_above.value() == big.power(5, @power)
  claim @fives_below.value() == big.power(5, -@power)

// In units of the smallest float, 10^power is `numerator / denominator`.
pub spec fn Scale.numerator(self, format: Format) -> Int {
  big.power(10, @power) * big.power(2, format.unit_bits)
}

pub spec fn Scale.denominator(self) -> Int { big.power(10, -@power) }

// The size of one decimal step and of half the gap between two floats, in the largest unit that
// makes both whole, so they have no common factor. The decimal with significand d is `d * step`.
// Floats are the even multiples of `half_gap`, and midpoints are the odd ones.
pub data Grid { step: Nat, half_gap: Nat }

pub fn Scale.new(power: Int) -> Scale {
  five = Nat.from_u64(5)
  Scale { power, fives_above: five.pow(max(power, 0)), fives_below: five.pow(max(-power, 0)) }
}

// The `Float.shift` of the float at or below `significand * 10^power`.
pub fn Scale.float_shift(self, format: Format, significand: Nat) -> Size {
  // At this shift the number's significand fits in the format, and fills it unless it's subnormal.
  spec number = significand.value() * @numerator(format)
  claim number < 2 * format.binade_size() * @denominator() * big.power(2, result)
  claim result == 0 or format.binade_size() * @denominator() * big.power(2, result) <= number

  log = floor_log2(significand.mul(@fives_above), @fives_below) + @power
  shift = max(log + format.unit_bits - format.fraction_bits, 0)
  proof log_gives_shift(self, format, significand.value(), log, shift)
  shift
}

// The grid among the floats that have this `Float.shift`.
pub fn Scale.grid(self, format: Format, shift: Size) -> Grid {
  // A step is to half a gap as 10^power is to half of 2^shift units.
  claim result.step.value() > 0 and result.half_gap.value() > 0
  claim result.step.value() * @denominator() * big.power(2, shift)
    == result.half_gap.value() * 2 * @numerator(format)

  proof twos_and_fives(@power, format.unit_bits + 1, shift)
  twos = @power + format.unit_bits + 1 - shift
  Grid { step: @fives_above.shl(max(twos, 0)), half_gap: @fives_below.shl(max(-twos, 0)) }
}
