part of midpoints

// A decimal is under just the floats that come after its gap. So it's in only one gap.
pub proof fn gap_splits_floats(format: Format, number: Scientific, below: Int, bits: Int) {
  require is_lower_float_or_inside_gap(format, number, below), bits >= 0
  claim is_under(format, number, bits) == (bits > below)

  if bits < below {
    confirm.floats_ascend(format, bits, below)
  } else if bits > below + 1 {
    confirm.floats_ascend(format, below + 1, bits)
  }
}

// The floats of one shift are evenly spaced, up to and including the next power of two.
proof fn evenly_spaced(format: Format, shift: Int, significand: Int) {
  spec size = format.binade_size()

  require shift >= 0, 0 <= significand <= 2 * size, shift == 0 or significand >= size

  claim float_units(format, shift * size + significand) == significand * power(2, shift)
}

// If a decimal is `position / half_gap` half gaps, the quotient tells its gap and its midpoint.
pub proof fn division_finds_gap(
  format: Format,
  number: Scientific,
  shift: Int,
  position: Int,
  half_gap: Int,
) {
  spec value = numerator_of(format, number)
  spec width = denominator_of(number) * power(2, shift)

  require shift >= 0, position >= 0, half_gap > 0, position * width == 2 * value * half_gap
  require value < 2 * format.binade_size() * width
  require shift == 0 or format.binade_size() * width <= value

  spec gaps = position / half_gap / 2
  spec below = shift * format.binade_size() + gaps
  spec middle = half_gap * (2 * gaps + 1)
  claim is_lower_float_or_inside_gap(format, number, below) and midpoint(format, number, below) > 0
  claim (position - middle).sign() == offset(format, number, below).sign()
  claim (position - middle).abs() * midpoint(format, number, below)
    == offset(format, number, below).abs() * middle

  ratios.compare_alike(position, half_gap, 2 * value, width, 2 * gaps, 1)
  ratios.compare_alike(position, half_gap, 2 * value, width, 2 * gaps + 1, 1)
  ratios.compare_alike(position, half_gap, 2 * value, width, 2 * gaps + 2, 1)

  // The decimal lies between two multiples of the gap's width, and those are neighboring floats.
  prove gaps * width <= value < (gaps + 1) * width
  scaling_keeps_order(gaps + 1, format.binade_size(), width)
  evenly_spaced(format, shift, gaps + 1)
  prove midpoint(format, number, below) == (2 * gaps + 1) * width
}

// The nearest float is the one on the decimal's own side of its midpoint.
pub proof fn side_gives_nearest(format: Format, number: Scientific, below: Int) {
  require is_lower_float_or_inside_gap(format, number, below), below < format.infinity()

  spec side = offset(format, number, below)
  claim if side <= 0 {
    confirm.is_nearest(format, number, below)
      and confirm.has_rival(format, number, below) == (side == 0)
  }

  claim if side >= 0 {
    confirm.is_nearest(format, number, below + 1)
      and confirm.has_rival(format, number, below + 1) == (side == 0)
  }

  (down, up) = (confirm.miss(format, number, below), confirm.miss(format, number, below + 1))
  prove every other in 0..=format.infinity() {
    other == below or other == below + 1 or confirm.miss(format, number, other) > min(down, up)
  } by {
    others_are_farther(format, number, below, other)
  }
}

proof fn others_are_farther(format: Format, number: Scientific, below: Int, other: Int) {
  require is_lower_float_or_inside_gap(format, number, below), other >= 0

  spec edge = if other <= below { below } else { below + 1 }
  claim other == edge or confirm.miss(format, number, other) > confirm.miss(format, number, edge)

  if other != edge {
    confirm.floats_ascend(format, min(other, edge), max(other, edge))
  }
}
