// Decimals as people write them, such as `01.50E+23`, and the floats that they round to.
import big { power }
import decimal
import ./cases { Case }
import ./confirm { denominator_of, float_units, is_rounding, miss, numerator_of }
import ./decimals { Digits, Scientific }
import ./floats { Format }
import ./midpoints { is_under }

part proofs/values

// The exponent is that of the first digit, as in a Scientific, but may be far larger.
pub type Value = zero | positive(digits: Digits, exponent: Int)

pub Value is Shown, FromText {
  fn text(self) -> Text {
    match self {
      :zero => "0"
      :positive(digits, exponent) => "{digits[..1]}.{digits[1..]}e{exponent}"
    }
  }

  fn read(text: Str) -> Value? {
    if text.starts_with("+") or text.starts_with("-") { return none }

    // This caps an exponent at 2^56, from where no text has enough digits to get back into range.
    (significant, scale) = (try decimal.split(text)).significant()
    if significant.is_empty() { return :zero }

    exponent = scale + significant.size - 1
    digits = Digits.of(significant) else panic("significant digits have no zero at either end")
    :positive(digits, exponent)
  }
}

// The bits of the nearest float, which may be zero or infinity.
pub fn Value.round(self, format: Format) -> Int {
  claim if self == :zero { result == 0 }
  claim every number: Scientific {
    if self is :positive(text, place) and number.digits == text and number.exponent == place {
      is_rounding(format, number, result)
    }
  } by {
    tiny_rounds_to_zero(format, number)
    huge_is_past_last_gap(format, number)
    past_last_gap_overflows(format, number)
  }

  :positive(digits, exponent) = self else return 0

  // These are under the lowest midpoint, or over the highest.
  if exponent < format.min_exponent { return 0 }
  if exponent > format.max_exponent { return format.infinity() }

  // There's no case for a decimal that's past the last gap.
  Case.of(format, Scientific { digits, exponent: i32(exponent) })?.bits else format.infinity()
}
