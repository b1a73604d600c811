part of gaps

// The number is `whole * 10^scale`, and has no digit further to the right.
spec fn has_value(number: Scientific, whole: Int, scale: Int) -> Bool {
  zeros = number.exponent - (number.digits.size - 1) - scale
  zeros >= 0 and value_of_digits(number.digits, 10) * power(10, zeros) == whole
}

// A decimal's value doesn't depend on the scale that it's written at.
proof fn scale_is_ignored(format: Format, number: Scientific, whole: Int, scale: Int) {
  require has_value(number, whole, scale), scale <= 0
  claim numerator_of(format, number) * power(10, -scale)
    == whole * power(2, format.unit_bits) * denominator_of(number)

  own = number.exponent - (number.digits.size - 1)
  if own >= 0 {
    big.exponents_add(10, own, -scale)
  } else {
    big.exponents_add(10, own - scale, -own)
  }
}

proof fn halves_give_midpoint(
  format: Format,
  below: Int,
  significand: Int,
  shift: Int,
  number: Scientific,
) {
  spec twos = shift - 1 - format.unit_bits
  spec odd = 2 * significand + 1
  spec whole = odd * power(2, twos) * power(5, -twos)

  require shift >= 0, float_units(format, below) == significand * power(2, shift)
  require float_units(format, below + 1) == (significand + 1) * power(2, shift)
  require has_value(number, whole, min(twos, 0))

  claim offset(format, number, below) == 0

  scale_is_ignored(format, number, whole, min(twos, 0))
  scales.tens_split(-twos)
  ratios.twos_cancel(shift, format.unit_bits + 1)
  prove 2 * numerator_of(format, number) * power(10, -twos)
    == odd * power(2, shift) * denominator_of(number) * power(10, -twos)
}

// Decimals compare in units of the smallest float as they do by their digits.
proof fn units_give_order(format: Format, a: Scientific, b: Scientific) {
  claim a.is_less(b)
    == (numerator_of(format, a) * denominator_of(b) < numerator_of(format, b) * denominator_of(a))

  (a_scale, b_scale) = (a.exponent - (a.digits.size - 1), b.exponent - (b.digits.size - 1))
  common = min(a_scale, b_scale)
  scale = min(common, 0)
  a_whole = value_of_digits(a.digits, 10) * power(10, a_scale - scale)
  b_whole = value_of_digits(b.digits, 10) * power(10, b_scale - scale)
  big.exponents_add(10, max(a_scale, b_scale) - common, common - scale)
  prove a.is_less(b) == (a_whole < b_whole)

  (unit, tens) = (power(2, format.unit_bits), power(10, -scale))
  scale_is_ignored(format, a, a_whole, scale)
  scale_is_ignored(format, b, b_whole, scale)
  ratios.compare_alike(
    numerator_of(format, a),
    denominator_of(a),
    a_whole * unit,
    tens,
    numerator_of(format, b),
    denominator_of(b),
  )
}

// -1, 0 or 1 as the decimal is under, on or over the midpoint.
spec fn Gap.side(self, number: Scientific) -> Int { offset(@format, number, @below).sign() }

// The first decimal is as close as the second, and is in the gap if that one is.
spec fn Gap.beats(self, a: Scientific, b: Scientific) -> Bool {
  is_as_close(@format, @below, a, b)
    and (is_inside_gap(@format, a, @below) or not is_inside_gap(@format, b, @below))
}

// The decimal is on this side, and beats every other there that has its length.
spec fn Gap.is_best(self, number: Scientific, side: Int) -> Bool {
  @side(number) == side and every other: Scientific {
    if other.digits.size == number.digits.size and @side(other) == side { @beats(number, other) }
  }
}

proof fn offsets_give_order(gap: Gap, a: Scientific, b: Scientific) {
  spec a_offset = offset(gap.format, a, gap.below) * denominator_of(b)
  spec b_offset = offset(gap.format, b, gap.below) * denominator_of(a)
  claim a.is_less(b) == (a_offset < b_offset) and b.is_less(a) == (b_offset < a_offset)

  units_give_order(gap.format, a, b)
  units_give_order(gap.format, b, a)
}

// A decimal is in the gap just if it's less than half the gap's width from the midpoint.
proof fn closer_is_inside(gap: Gap, a: Scientific, b: Scientific) {
  require is_as_close(gap.format, gap.below, a, b)
  claim gap.beats(a, b)

  width = float_units(gap.format, gap.below + 1) - float_units(gap.format, gap.below)
  (a_miss, b_miss) =
    (offset(gap.format, a, gap.below).abs(), offset(gap.format, b, gap.below).abs())
  if is_inside_gap(gap.format, b, gap.below) {
    ratios.ordered_through(-width, 1, -b_miss, denominator_of(b), -a_miss, denominator_of(a))
  }
}

proof fn lower_is_closest(gap: Gap, lower: Scientific) {
  require lower.is_less(gap.midpoint)
  require every other: Scientific {
    if other.digits.size == lower.digits.size and other.is_less(gap.midpoint) {
      not lower.is_less(other)
    }
  }

  claim gap.is_best(lower, -1)

  offsets_give_order(gap, lower, gap.midpoint)
  prove every other: Scientific {
    if other.digits.size == lower.digits.size and gap.side(other) == -1 { gap.beats(lower, other) }
  } by {
    offsets_give_order(gap, other, gap.midpoint)
    offsets_give_order(gap, lower, other)
    closer_is_inside(gap, lower, other)
  }
}

proof fn upper_is_closest(gap: Gap, upper: Scientific) {
  require gap.midpoint.is_less(upper)
  require every other: Scientific {
    if other.digits.size == upper.digits.size and gap.midpoint.is_less(other) {
      not other.is_less(upper)
    }
  }

  claim gap.is_best(upper, 1)

  offsets_give_order(gap, upper, gap.midpoint)
  prove every other: Scientific {
    if other.digits.size == upper.digits.size and gap.side(other) == 1 { gap.beats(upper, other) }
  } by {
    offsets_give_order(gap, other, gap.midpoint)
    offsets_give_order(gap, upper, other)
    closer_is_inside(gap, upper, other)
  }
}

proof fn midpoint_is_closest(gap: Gap) {
  claim is_closest(gap.format, gap.below, gap.midpoint)
  claim every other: Scientific {
    if gap.side(other) == 0 { other.digits.size == gap.midpoint.digits.size }
  } by {
    offsets_give_order(gap, other, gap.midpoint)
    decimals.spelling_gives_order(other, gap.midpoint)
    decimals.spelling_gives_order(gap.midpoint, other)
  }

  confirm.floats_ascend(gap.format, gap.below, gap.below + 1)
}

pub proof fn midpoint_gives_full(gap: Gap) {
  claim every size: Int {
    is_full(gap.format, gap.below, size) == (size == gap.midpoint.digits.size)
  }

  midpoint_is_closest(gap)
}
