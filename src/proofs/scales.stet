part of scales

pub proof fn tens_split(n: Int) {
  claim big.power(10, n) == big.power(5, n) * big.power(2, n)
  decreases max(n, 0)

  if n > 0 { tens_split(n - 1) }
}

// 10^tens * 2^up / 2^down is 5^tens * 2^twos, with each negative power moved across.
proof fn twos_and_fives(tens: Int, up: Int, down: Int) {
  require up >= 0, down >= 0

  spec twos = tens + up - down
  claim big.power(10, tens) * big.power(2, up) * (big.power(5, -tens) * big.power(2, -twos))
    == big.power(5, tens) * big.power(2, twos) * (big.power(10, -tens) * big.power(2, down))

  tens_split(tens)
  tens_split(-tens)
  (m, n) = (max(tens, 0) + up, max(-tens, 0) + down)
  big.exponents_add(2, max(tens, 0), up)
  big.exponents_add(2, max(-tens, 0), down)
  ratios.twos_cancel(m, n)
}

// A decimal reaches 2^n units just when its fives reach what's left of that after its twos.
proof fn fives_decide(scale: Scale, format: Format, significand: Int, n: Int) {
  require n >= 0

  spec rest = n - scale.power - format.unit_bits
  claim (scale.denominator() * big.power(2, n) <= significand * scale.numerator(format))
    == reaches_power(significand * scale.fives_above.value(), scale.fives_below.value(), rest)

  twos_and_fives(scale.power, format.unit_bits, n)
  ratios.compare_alike(
    scale.numerator(format),
    scale.denominator() * big.power(2, n),
    scale.fives_above.value() * big.power(2, -rest),
    scale.fives_below.value() * big.power(2, rest),
    1,
    significand,
  )
}

proof fn log_gives_shift(scale: Scale, format: Format, significand: Int, log: Int, shift: Int) {
  spec fives = significand * scale.fives_above.value()
  spec number = significand * scale.numerator(format)

  require reaches_power(fives, scale.fives_below.value(), log - scale.power)
  require not reaches_power(fives, scale.fives_below.value(), log - scale.power + 1)
  require shift == max(log + format.unit_bits - format.fraction_bits, 0), significand >= 0

  claim number < 2 * format.binade_size() * scale.denominator() * big.power(2, shift)
  claim shift == 0 or format.binade_size() * scale.denominator() * big.power(2, shift) <= number

  low = format.fraction_bits + shift
  big.power_of_two_is_shift(format.fraction_bits)
  big.exponents_add(2, format.fraction_bits, shift)
  fives_decide(scale, format, significand, low)
  fives_decide(scale, format, significand, low + 1)
  distances.reaches_lower_powers(
    fives,
    scale.fives_below.value(),
    log - scale.power + 1,
    low + 1 - scale.power - format.unit_bits,
  )
}

// A decimal is under the power of two that ends its own binade, and any later one.
pub proof fn under_later_binades(
  scale: Scale,
  format: Format,
  significand: Int,
  own: Int,
  shift: Int,
  grid: Grid,
) {
  spec width = scale.denominator() * big.power(2, shift)

  require 0 <= own <= shift, grid.half_gap.value() > 0
  require significand * scale.numerator(format)
    < 2 * format.binade_size() * scale.denominator() * big.power(2, own)
  require grid.step.value() * width == grid.half_gap.value() * 2 * scale.numerator(format)

  claim significand * grid.step.value()
    < grid.half_gap.value() * big.power(2, format.fraction_bits + 2)

  size = format.binade_size()
  mul_monotonic(big.power(2, own), big.power(2, shift), 2 * size * scale.denominator())
}
