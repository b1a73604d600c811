fn midpoint_text(format: Format, below: Int) -> Text { Gap(format, below).midpoint.text() }

test midpoint_text {
  :f16, 0                     => "2.98023223876953125e-8"
  :f16, 0x7bff                => "6.552e4"
  :f32, 0x3f7f_ffff           => "9.999999701976776123046875e-1"
  :f32, 0x3f80_0000           => "1.000000059604644775390625e0"
  :f64, 0x4340_0000_0000_0000 => "9.007199254740993e15"
  :f64, 0x44b5_2d02_c7e1_4af6 => "1e23"
}

fn texts(gap: Gap, digit_count: DigitCount) -> Text {
  gap.cases(digit_count).map(case => case.number.text()).join(" ")
}

test "a decimal that's one of the gap's floats is left out" {
  // The halves from 2048 to 2050, and from 1024 to 1025.
  expect texts(Gap(:f16, 0x6800), 4) == "2.049e3"
  expect texts(Gap(:f16, 0x6400), 4) == ""
}

test "the last gap ends at the power of two after the largest float" {
  expect texts(Gap(:f16, 0x7bff), 3) == ""
  expect texts(Gap(:f16, 0x7bff), 4) == "6.551e4 6.552e4 6.553e4"
}

// The model tries every decimal of the length, from the smallest. Its numbers are all multiplied by
// 2^25 * 10^12, which makes them whole.
fn model(below: Int, digit_count: Int) -> List<Text> {
  (low, high) = (model_half(below), model_half(below + 1))
  var closest = Map<Text, Text>()
  for exponent in -9..=5 {
    step = i128(Int(10).pow(exponent - digit_count + 13)) * (1 << 25)
    for significand in Int(10).pow(digit_count - 1)..Int(10).pow(digit_count) {
      value = step * significand
      if significand % 10 == 0 or value <= low or value >= high { continue }
      offset = 2 * value - (low + high)
      kind = if offset < 0 { "near-below" } else if offset == 0 { "tie" } else { "near-above" }
      if offset < 0 or not closest.has(kind) { closest[kind] = "{significand} {exponent} {kind}" }
    }
  }

  closest.values()
}

fn model_half(bits: Int) -> i128 {
  significand = if bits < 1024 { bits } else { 1024 + bits % 1024 }
  i128(significand << max(bits / 1024, 1)) * Int(10).pow(12)
}

type FiniteHalf = Int where 0 <= it < 0x7c00

fn expect_model(below: FiniteHalf, digit_count: DigitCount) {
  found = Gap(:f16, below).cases(digit_count)
  expect found.map(case => "{case.number.digits} {case.number.exponent} {case.kind.label}")
    == model(below, digit_count)
}

test "lists what the model does in any gap between halves" (below: FiniteHalf) {
  for digit_count in 1..=4 { expect_model(below, i32(digit_count)) }
}

test "lists what the model does in the widest gaps, and beside powers of ten" {
  below = each(0, 1, 2, 0x10, 0xa7, 0x68d, 0x1418, 0x211e, 0x2e66, 0x3bff, 0x3c00, 0x70e1, 0x70e2)
  expect_model(below, each(1, 2, 3, 4))
}
