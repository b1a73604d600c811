// Positive decimal numbers in scientific notation.
must only panic explicitly

import big { Nat, power }

part proofs/decimals

pub type Digits = Text where is_significand(it)
pub type DigitCount = i32 where it >= 1

// The number whose first digit is worth 10^exponent, so "125" with the exponent 2 is 1.25e2.
pub data Scientific { digits: Digits, exponent: i32 }

// A zero at either end would make a shorter number look longer.
pub fn is_significand(text: Str) -> Bool {
  not text.is_empty()
    and text.bytes.all(byte => '0' <= byte <= '9')
    and text[0] != '0'
    and text[text.size - 1] != '0'
}

// The digits, read as a whole number.
pub fn Scientific.significand(self) -> Nat {
  Nat.parse_decimal(@digits, @digits.size) else panic("a significand has only digits")
}

// The number is `significand * 10^scale`.
pub fn Scientific.scale(self) -> Int { Int(@exponent) - (@digits.size - 1) }

// Compares the two values. A power is 1 unless its exponent is positive.
pub spec fn Scientific.is_less(self, other: Scientific) -> Bool {
  places = (@exponent - @digits.size) - (other.exponent - other.digits.size)
  value_of_digits(@digits, 10) * power(10, places)
    < value_of_digits(other.digits, 10) * power(10, -places)
}

pub Scientific is Shown {
  fn text(self) -> Text {
    point = if @digits.size > 1 { "." } else { "" }
    "{@digits[..1]}{point}{@digits[1..]}e{@exponent}"
  }
}

// Reads a number only if it's spelled as `text` would write it.
pub fn parse(text: Str) -> Scientific? {
  (mantissa, exponent) = text.cut('e')
  digits = try Digits.of(mantissa.replace(".", ""))
  number = Scientific { digits, exponent: try i32.of(try (try exponent).to_int()) }
  if number.text() == text { number } else { none }
}
