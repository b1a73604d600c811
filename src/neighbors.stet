// The decimals of a given length that come just before and just after another, of any length.
import big { Nat }
import ./decimals { DigitCount, Digits, Scientific }
import ./nats { ends_in_zero, minus_one, one, quotient, ten_to }

// The largest decimal of this many digits that's less than the number.
pub fn before(number: Scientific, digit_count: DigitCount) -> Scientific {
  (top, bottom) = rescale(number, digit_count)
  var significand = quotient(minus_one(top), bottom)
  if ends_in_zero(significand) and not significand.is_zero() {
    significand = minus_one(significand)
  }

  if significand.compare(ten_to(digit_count - 1)) >= 0 {
    return spell(significand, number.exponent)
  }

  spell(minus_one(ten_to(digit_count)), number.exponent - 1)
}

// The smallest decimal of this many digits that's greater than the number.
pub fn after(number: Scientific, digit_count: DigitCount) -> Scientific {
  (top, bottom) = rescale(number, digit_count)
  significand = first_from(quotient(top, bottom).add(one()))
  if significand.compare(ten_to(digit_count)) < 0 { return spell(significand, number.exponent) }
  spell(first_from(ten_to(digit_count - 1)), number.exponent + 1)
}

// The number's digits as a fraction, with this many of them before the point.
fn rescale(number: Scientific, digit_count: DigitCount) -> (Nat, Nat) {
  extra = digit_count - number.digits.size
  (number.significand().mul(ten_to(max(extra, 0))), ten_to(max(-extra, 0)))
}

// Passes over a significand that ends in 0, which is really a shorter one.
fn first_from(take significand: Nat) -> Nat {
  if ends_in_zero(significand) { significand.add(one()) } else { significand }
}

fn spell(significand: Nat, exponent: i32) -> Scientific {
  digits = Digits.of(significand.decimal()) else panic("the significand doesn't end in 0")
  Scientific { digits, exponent }
}
