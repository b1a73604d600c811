part of distances

// The difference of the bit lengths is the logarithm, or one more.
proof fn bit_sizes_bound_log(top: Int, bottom: Int) {
  require top > 0, bottom > 0
  claim reaches_power(top, bottom, big.bit_size(top) - big.bit_size(bottom) - 1)
  claim not reaches_power(top, bottom, big.bit_size(top) - big.bit_size(bottom) + 1)

  (m, n) = (big.bit_size(top), big.bit_size(bottom))
  big.bit_size_lower_bound(top)
  big.bit_size_upper_bound(top)

  reaches_difference(top, bottom, m - 1, n)
  reaches_difference(top, bottom, m, n - 1)
}

// An exponent of either sign can be written as any difference.
pub proof fn reaches_difference(top: Int, bottom: Int, m: Int, n: Int) {
  require m >= 0, n >= 0
  claim reaches_power(top, bottom, m - n) == (bottom * power(2, m) <= top * power(2, n))
}

pub proof fn reaches_lower_powers(top: Int, bottom: Int, low: Int, high: Int) {
  require top >= 0, bottom >= 0, low <= high
  claim if reaches_power(top, bottom, high) { reaches_power(top, bottom, low) }

  big.power_of_two_is_monotonic(-high, -low)
}

// A shift up and then down is one shift, by the difference.
proof fn shifts_combine(n: Int, up: Int, down: Int) {
  require n >= 0, up >= 0, down >= 0
  claim n * power(2, up) / power(2, down) == n * power(2, up - down) / power(2, down - up)

  ratios.twos_cancel(up, down)
  if up < down {
    big.division_by_product(n * power(2, up), power(2, up), power(2, down - up))
  }
}

// The shortcut in `compare`. The larger key stands for a number that lies between the two inverses.
proof fn larger_key_is_closer(near: Distance, far: Distance) {
  claim if (near.precision, near.leading) > (far.precision, far.leading) {
    near.margin.value() * far.midpoint.value() < far.margin.value() * near.midpoint.value()
  }

  (a, b, c, d) =
    (far.midpoint.value(), far.margin.value(), near.midpoint.value(), near.margin.value())
  whole = power(2, near.precision - 1)
  if near.precision > far.precision {
    big.power_of_two_is_monotonic(far.precision, near.precision - 1)
    ratios.ordered_through(a, b, whole, 1, c, d)
  } else if near.precision == far.precision and near.leading > far.leading {
    one = power(2, leading_bits)
    big.at_most_quotient(near.leading, a * one / whole, b)
    big.at_most_quotient(near.leading, c * one / whole, d)
    ratios.ordered_through(a, b, near.leading * whole, one, c, d)
  }
}

// The precision doesn't depend on the terms that the fraction is in.
pub proof fn ratio_gives_precision(distance: Distance, margin: Int, midpoint: Int) {
  require distance.is_ratio(margin, midpoint)
  claim is_precision(distance.precision, margin, midpoint)

  (a, b) = (distance.margin.value(), distance.midpoint.value())
  ratios.compare_alike(a, b, margin, midpoint, 1, power(2, distance.precision - 1))
  ratios.compare_alike(a, b, margin, midpoint, 1, power(2, distance.precision))
}
