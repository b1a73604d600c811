// Lemmas about fractions, which claims compare by multiplying across.
import big { power }

// Two spellings of a fraction, a / b and c / d, compare alike with any other, x / y.
pub proof fn compare_alike(a: Int, b: Int, c: Int, d: Int, x: Int, y: Int) {
  require b > 0, d > 0, a * d == c * b
  claim (a * y < x * b) == (c * y < x * d)
  claim (a * y > x * b) == (c * y > x * d)
}

// If a / b < x / y <= c / d, then a / b < c / d.
pub proof fn ordered_through(a: Int, b: Int, x: Int, y: Int, c: Int, d: Int) {
  require b > 0, d > 0, y > 0, a * y < x * b, x * d <= c * y
  claim a * d < c * b
}

// 2^m / 2^n is 2^(m - n), whichever is larger.
pub proof fn twos_cancel(m: Int, n: Int) {
  require m >= 0, n >= 0
  claim power(2, m) * power(2, n - m) == power(2, m - n) * power(2, n)
}
