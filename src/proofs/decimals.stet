part of decimals

spec fn are_digits(text: [u8]) -> Bool {
  every byte in text { '0' <= byte <= '9' }
}

// The value of the digits, with zeros after them to fill this many places.
spec fn padded(digits: [u8], width: Int) -> Int {
  value_of_digits(digits, 10) * power(10, width - digits.size)
}

proof fn first_digit_splits(digits: [u8]) {
  require are_digits(digits), digits.size > 0
  claim value_of_digits(digits, 10)
    == (digits[0] - '0') * power(10, digits.size - 1) + value_of_digits(digits[1..], 10)
  claim value_of_digits(digits[1..], 10) < power(10, digits.size - 1)
  decreases digits.size

  if digits.size > 1 { first_digit_splits(digits[..digits.size - 1]) }
}

proof fn first_place_splits(digits: [u8], width: Int) {
  require are_digits(digits), 0 < digits.size <= width
  claim padded(digits, width)
    == (digits[0] - '0') * power(10, width - 1) + padded(digits[1..], width - 1)
  claim 0 <= padded(digits[1..], width - 1) < power(10, width - 1)

  first_digit_splits(digits)
  big.exponents_add(10, digits.size - 1, width - digits.size)
}

// Without zeros at their ends, digits that start in the same place sort as their values do.
proof fn text_gives_order(a: [u8], b: [u8], width: Int) {
  require are_digits(a), a.size <= width, a.size == 0 or a[a.size - 1] != '0'
  require are_digits(b), b.size <= width, b.size == 0 or b[b.size - 1] != '0'
  claim a.less(b) == (padded(a, width) < padded(b, width))
  decreases a.size

  if a.size > 0 and b.size > 0 {
    first_place_splits(a, width)
    first_place_splits(b, width)
    if a[0] == b[0] { text_gives_order(a[1..], b[1..], width - 1) }
  }
}

proof fn fills_width(digits: [u8], width: Int) {
  require are_digits(digits), 0 < digits.size <= width, digits[0] != '0'
  claim power(10, width - 1) <= padded(digits, width) < power(10, width)
}

// Decimals sort by their exponents, and then by their digits as text.
pub proof fn spelling_gives_order(a: Scientific, b: Scientific) {
  claim a.is_less(b)
    == (a.exponent < b.exponent
      or (a.exponent == b.exponent and a.digits.bytes.less(b.digits.bytes)))

  places = (a.exponent - a.digits.size) - (b.exponent - b.digits.size)
  (a_width, b_width) = (a.digits.size + max(places, 0), b.digits.size + max(-places, 0))
  fills_width(a.digits, a_width)
  fills_width(b.digits, b_width)
  if a_width == b_width {
    text_gives_order(a.digits, b.digits, a_width)
  } else {
    tens_ascend(min(a_width, b_width), max(a_width, b_width) - 1)
  }
}

pub proof fn tens_ascend(low: Int, high: Int) {
  require low <= high
  claim power(10, low) <= power(10, high)
  decreases high - low

  if low < high { tens_ascend(low, high - 1) }
}

pub proof fn value_gives_size(digits: Digits, size: Int) {
  require size >= 1, power(10, size - 1) <= value_of_digits(digits, 10) < power(10, size)
  claim digits.size == size

  fills_width(digits, digits.size)
  if digits.size != size {
    tens_ascend(min(size, digits.size), max(size, digits.size) - 1)
  }
}

pub proof fn size_gives_value(digits: Digits) {
  claim power(10, digits.size - 1) <= value_of_digits(digits, 10) < power(10, digits.size)
  claim value_of_digits(digits, 10) % 10 != 0

  fills_width(digits, digits.size)
}
