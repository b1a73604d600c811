part of values

// The formats' exponents reach past their lowest and highest midpoints.
proof fn exponents_span_midpoints(format: Format) {
  claim 2 * power(2, format.unit_bits) <= power(10, -format.min_exponent)
  claim float_units(format, format.infinity())
    <= power(10, format.max_exponent + 1) * power(2, format.unit_bits)
}

proof fn tiny_rounds_to_zero(format: Format, number: Scientific) {
  claim if number.exponent < format.min_exponent { is_rounding(format, number, 0) }

  if number.exponent < format.min_exponent {
    size = number.digits.size
    exponents_span_midpoints(format)
    decimals.size_gives_value(number.digits)
    decimals.tens_ascend(size - format.min_exponent, size - 1 - number.exponent)
    big.exponents_add(10, size, -format.min_exponent)
    prove 2 * numerator_of(format, number) < denominator_of(number)
    midpoints.side_gives_nearest(format, number, 0)
  }
}

proof fn huge_is_past_last_gap(format: Format, number: Scientific) {
  claim if number.exponent > format.max_exponent { not is_under(format, number, format.infinity()) }

  if number.exponent > format.max_exponent {
    places = number.digits.size - 1
    exponents_span_midpoints(format)
    decimals.size_gives_value(number.digits)
    decimals.tens_ascend(format.max_exponent + 1, number.exponent)
    big.exponents_add(10, min(places, number.exponent), (number.exponent - places).abs())
    prove power(10, number.exponent) * denominator_of(number)
      <= value_of_digits(number.digits, 10) * power(10, number.exponent - places)
    prove float_units(format, format.infinity())
      <= power(10, number.exponent) * power(2, format.unit_bits)
  }
}

proof fn past_last_gap_overflows(format: Format, number: Scientific) {
  spec top = format.infinity()
  claim is_under(format, number, top) or is_rounding(format, number, top)

  if not is_under(format, number, top) {
    prove every other in 0..top { miss(format, number, top) < miss(format, number, other) } by {
      confirm.floats_ascend(format, other, top)
    }
  }
}
