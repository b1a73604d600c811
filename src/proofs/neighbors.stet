part of neighbors

spec fn top_of(number: Scientific, digit_count: Int) -> Int {
  value_of_digits(number.digits, 10) * power(10, digit_count - number.digits.size)
}

spec fn bottom_of(number: Scientific, digit_count: Int) -> Int {
  power(10, number.digits.size - digit_count)
}

proof fn rescaled_fills_width(number: Scientific, digit_count: Int) {
  require digit_count >= 1

  spec top = top_of(number, digit_count)
  spec bottom = bottom_of(number, digit_count)
  claim top > 0 and power(10, digit_count - 1) <= top / bottom
  claim (top - 1) / bottom < power(10, digit_count)

  size = number.digits.size
  decimals.size_gives_value(number.digits)
  big.exponents_add(10, min(size, digit_count), (size - digit_count).abs())
}

// At the same exponent, a significand is placed by the quotients of the rescaled number.
proof fn quotients_give_order(number: Scientific, other: Scientific) {
  spec top = top_of(number, other.digits.size)
  spec bottom = bottom_of(number, other.digits.size)
  spec significand = value_of_digits(other.digits, 10)
  claim other.is_less(number)
    == (other.exponent < number.exponent
      or (other.exponent == number.exponent and significand <= (top - 1) / bottom))
  claim number.is_less(other)
    == (other.exponent > number.exponent
      or (other.exponent == number.exponent and significand > top / bottom))

  if other.exponent != number.exponent { decimals.spelling_gives_order(number, other) }
}

proof fn significands_give_order(a: Scientific, b: Scientific) {
  require a.digits.size == b.digits.size

  spec x = value_of_digits(a.digits, 10)
  spec y = value_of_digits(b.digits, 10)
  claim a.is_less(b) == (a.exponent < b.exponent or (a.exponent == b.exponent and x < y))
  claim b.is_less(a) == (b.exponent < a.exponent or (a.exponent == b.exponent and y < x))

  quotients_give_order(a, b)
}
