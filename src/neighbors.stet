// The decimals of a given length that come just before and just after another, of any length.
import big { Nat, power }
import ./decimals { DigitCount, Digits, Scientific }
import ./nats { ends_in_zero, minus_one, one, quotient, ten_to }

part proofs/neighbors

// The largest decimal of this many digits that's less than the number.
pub fn before(number: Scientific, digit_count: DigitCount) -> Scientific {
  claim result.digits.size == digit_count by {
    decimals.value_gives_size(result.digits, digit_count)
  }

  claim result.is_less(number)
  claim every other: Scientific {
    if other.digits.size == digit_count and other.is_less(number) { not result.is_less(other) }
  } by {
    quotients_give_order(number, other)
    significands_give_order(result, other)
    decimals.size_gives_value(other.digits)
  }

  proof rescaled_fills_width(number, digit_count)
  (top, bottom) = rescale(number, digit_count)
  var significand = quotient(minus_one(top), bottom)
  if ends_in_zero(significand) and not significand.is_zero() {
    significand = minus_one(significand)
  }

  if significand.compare(ten_to(digit_count - 1)) >= 0 {
    return spell(significand, number.exponent)
  }

  spell(minus_one(ten_to(digit_count)), number.exponent - 1)
}

// The smallest decimal of this many digits that's greater than the number.
pub fn after(number: Scientific, digit_count: DigitCount) -> Scientific {
  claim result.digits.size == digit_count by {
    decimals.value_gives_size(result.digits, digit_count)
  }

  claim number.is_less(result)
  claim every other: Scientific {
    if other.digits.size == digit_count and number.is_less(other) { not other.is_less(result) }
  } by {
    quotients_give_order(number, other)
    significands_give_order(result, other)
    decimals.size_gives_value(other.digits)
  }

  proof rescaled_fills_width(number, digit_count)
  (top, bottom) = rescale(number, digit_count)
  significand = first_from(quotient(top, bottom).add(one()))
  if significand.compare(ten_to(digit_count)) < 0 { return spell(significand, number.exponent) }
  spell(first_from(ten_to(digit_count - 1)), number.exponent + 1)
}

// The number's digits as a fraction, with this many of them before the point.
fn rescale(number: Scientific, digit_count: DigitCount) -> (Nat, Nat) {
  claim result.0.value() == top_of(number, digit_count)
  claim result.1.value() == bottom_of(number, digit_count)

  extra = digit_count - number.digits.size
  (number.significand().mul(ten_to(max(extra, 0))), ten_to(max(-extra, 0)))
}

// Passes over a significand that ends in 0, which is really a shorter one.
fn first_from(take significand: Nat) -> Nat {
  if ends_in_zero(significand) { significand.add(one()) } else { significand }
}

fn spell(significand: Nat, exponent: i32) -> Scientific {
  claim value_of_digits(result.digits, 10) == significand.value() and result.exponent == exponent

  digits = Digits.of(significand.decimal()) else panic("the significand doesn't end in 0")
  Scientific { digits, exponent }
}
