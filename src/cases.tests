import ./decimals

fn case_of(format: Format, text: Str) -> Case? { Case.of(format, decimals.well_formed(text)) }

fn describe(format: Format, text: Str) -> Text {
  case = case_of(format, text) else return "out of range"
  "{format.hex(u64(case.bits))} {case.kind.label} {case.hardness_text()}"
}

// The answers are from Python's fractions.
test describe {
  :f64, "1e-1"                    => "3fb999999999999a near-above 56.00"
  :f64, "1e0"                     => "3ff0000000000000 near-below 53.00"
  :f64, "1e23"                    => "44b52d02c7e14af6 tie inf"
  :f64, "9.007199254740995e15"    => "4340000000000002 tie inf"
  :f64, "5e125"                   => "5a07a2ecc414a03f near-below 65.36"
  :f64, "7.8459735791271921e65"   => "4d9dcd0089c1314e near-below 118.08"
  :f64, "2.2250738585072011e-308" => "000fffffffffffff near-below 55.78"
  :f64, "1e-324"                  => "0000000000000000 near-below 0.75"
  :f64, "2.4703282292062327e-324" => "0000000000000000 near-below 56.72"
  :f64, "2.4703282292062328e-324" => "0000000000000001 near-above 54.79"
  :f64, "1.7976931348623158e308"  => "7fefffffffffffff near-below 57.65"
  :f64, "1.7976931348623159e308"  => "7ff0000000000000 near-above 54.12"
  :f32, "7.038531e-26"            => "15ae43fd near-below 54.81"
  :f16, "2.0475e3"                => "6800 tie inf"
  :f16, "6.552e4"                 => "7c00 tie inf"
  :f16, "6.5535e4"                => "7c00 near-above 12.09"
  :f16, "6.5536e4"                => "out of range"
  :f64, "1.8e308"                 => "out of range"
  :f64, "9e-325"                  => "out of range"
  :f64, "1e2000000000"            => "out of range"
}

type Exponent = i32 where -324 <= it <= 307

test "agrees with the library's parser" (middle: u64, exponent: Exponent) {
  text = "3.{middle}7e{exponent}"
  expect case_of(:f64, text)?.bits == text.to_float().map(float => Int(float.bits()))
}

type LeadingDigit = Int where 1 <= it <= 9

// The power of two after the largest float.
table ceiling_of(format: Format) -> F64 {
  :f64 => F64.infinity()
  :f32 => F64(2).powi(128)
  :f16 => 65536.0
}

test "a decimal of any size is either a case or out of range" (first: LeadingDigit, middle: u32) {
  format = each(Format.all)
  (low, high) = (format.min_exponent, format.max_exponent)
  exponent = each(-(1 << 31), low - 1, low, 0, high - 1, high, high + 1, (1 << 31) - 1)
  text = "{first}.{middle}7e{exponent}"
  is_under_ceiling = (text.to_float() else F64.infinity()) < ceiling_of(format)
  expect (case_of(format, text) is not none) == (exponent >= low and is_under_ceiling)
}

test "ties rank first, then the closer, then the smaller" {
  ranked = ["9.007199254740993e15", "1e23", "5e125", "1e126", "1e-1", "1e0", "2e0"].filter_map(
    text => case_of(:f64, text)
  )
  expect ranked.size == 7
  i = each(0..7)
  j = each(0..7)
  expect ranked[i].ranks_before(ranked[j]) == (i < j)
}
