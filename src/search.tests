// The model tries every significand, and places it among the floats by bisection. It calls none of
// the program's arithmetic.
import big { Integer }
import ./decimals

data Row { significand: Int, bits: Int, margin: Integer, midpoint: Integer }
data Layout { fraction_bits: Int, bias: Int }

table layout_of(format: Format) -> Layout {
  :f64 => Layout { fraction_bits: 52, bias: 1023 }
  :f32 => Layout { fraction_bits: 23, bias: 127 }
  :f16 => Layout { fraction_bits: 10, bias: 15 }
}

// The float's value, times `2^(bias + fraction_bits) * factor`.
fn model_value(layout: Layout, bits: Int, factor: Integer) -> Integer {
  field = bits >> layout.fraction_bits
  fraction = bits % (1 << layout.fraction_bits)
  hidden = if field == 0 { 0 } else { 1 << layout.fraction_bits }
  factor.mul_int(hidden + fraction).shl(max(field, 1))
}

// Returns none for a decimal that's a float, or that has no float above it.
fn model_row(layout: Layout, significand: Int, above: Integer, factor: Integer) -> Row? {
  value = above.mul_int(significand).shl(layout.bias + layout.fraction_bits)
  var low = 0, high = (2 * layout.bias + 1) << layout.fraction_bits
  if model_value(layout, high, factor).compare(value) <= 0 { return none }
  while high - low > 1 {
    middle = low + (high - low) / 2
    if model_value(layout, middle, factor).compare(value) <= 0 {
      low = middle
    } else {
      high = middle
    }
  }

  if model_value(layout, low, factor) == value { return none }
  midpoint = model_value(layout, low, factor).add(model_value(layout, high, factor))
  offset = value.shl(1).sub(midpoint)
  bits = if offset.sign() < 0 or (offset.is_zero() and low % 2 == 0) { low } else { high }
  Row { significand, bits, margin: offset.abs(), midpoint }
}

fn model(target: Target) -> List<Row> {
  power = Int(target.exponent) - target.digit_count + 1
  above = Integer.from_int(10).pow(max(power, 0))
  factor = Integer.from_int(10).pow(max(-power, 0))
  var rows = List<Row>()
  for significand in Int(10).pow(target.digit_count - 1)..Int(10).pow(target.digit_count) {
    if significand % 10 == 0 { continue }
    if model_row(layout_of(target.format), significand, above, factor) is some(row) {
      rows.push(row)
    }
  }

  rows.sort_with((a, b) => a.margin.mul(b.midpoint).compare(b.margin.mul(a.midpoint)) < 0)
  rows
}

fn expect_model(target: Target) {
  found = ties(target, 100_000) + near_misses(target, 100_000)
  expect found.map(case => "{case.number.digits} {case.bits} {case.kind == :tie}")
    == model(target).map(row => "{row.significand} {row.bits} {row.margin.is_zero()}")
  expect found.all(case => case.number.exponent == target.exponent)
}

test "lists every half in the model's order" {
  expect_model(Target { format: :f16, exponent: i32(each(-8..=4)), digit_count: each(1, 2, 3) })
}

test "lists halves in the model's order where several decimals share a midpoint" {
  set_time_limit(120s)
  expect_model(Target { format: :f16, exponent: each(-8, -5, 3, 4), digit_count: 4 })
}

test "lists every single in the model's order" {
  expect_model(Target { format: :f32, exponent: i32(each(-46..=38)), digit_count: each(1, 2) })
}

test "lists every double in the model's order" {
  exponent: i32 = each(-324, -323, -309, -308, -307, -146, -1, 0, 21, 22, 23, 145, 146, 307, 308)
  expect_model(Target { format: :f64, exponent, digit_count: each(1, 2) })
}

fn texts(found: [Case]) -> List<Text> { found.map(case => case.number.text()) }

test "asking for fewer gives the start of the same list" {
  target = Target { format: :f64, exponent: 23, digit_count: 20 }
  count = each(0, 1, 7)
  expect texts(near_misses(target, count)) == texts(near_misses(target, 20)[..count])
  expect texts(ties(target, count)) == texts(ties(target, 20)[..count])
}

// From Paxson and Kahan's "A Program for Testing IEEE Decimal-Binary Conversion".
test "finds the published hard cases" {
  text = each(
    "5e125",
    "6.9e268",
    "9.99e-24",
    "7.5569e-250",
    "6.53777767e281",
    "3.142213164987e-282",
    "7.8459735791271921e65",
    "6.802601037806061975e216",
    "4.891559871276714924261e243",
  )
  number = decimals.well_formed(text)
  target = Target { format: :f64, exponent: number.exponent, digit_count: i32(number.digits.size) }
  expect texts(near_misses(target, 3)).has(text)
}

test "whole numbers that a double holds exactly aren't cases" {
  target = Target { format: :f64, exponent: 14, digit_count: 15 }
  expect near_misses(target, 5).is_empty() and ties(target, 5).is_empty()
}

test "finds the first ties above 2^53" {
  expect texts(ties(Target { format: :f64, exponent: 15, digit_count: 16 }, 2))
    == ["9.007199254740993e15", "9.007199254740995e15"]
}

test "finds the tie between zero and the smallest double, and no longer one" {
  expect ties(Target { format: :f64, exponent: -324, digit_count: 752 }, 5).map(case => case.bits)
    == [0, 2]
  expect ties(Target { format: :f64, exponent: -324, digit_count: 753 }, 5).is_empty()
}
