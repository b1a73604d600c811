import ./decimals

// The verdicts on these bits, between those on their two neighbors.
fn verdicts(format: Format, text: Str, bits: Int) -> List<Verdict> {
  number = decimals.well_formed(text)
  [bits - 1, bits, bits + 1]
    .filter(other => 0 <= other <= format.infinity())
    .map(other => judge(format, number, other))
}

test "accepts only the nearest float" {
  expect verdicts(:f64, "1e-1", 0x3fb9_9999_9999_999a) == [:wrong, :nearest, :wrong]
  expect verdicts(:f64, "1e0", 0x3ff0_0000_0000_0000) == [:wrong, :nearest, :wrong]
  expect verdicts(:f64, "2.2250738585072011e-308", 0x000f_ffff_ffff_ffff)
    == [:wrong, :nearest, :wrong]
  expect verdicts(:f32, "7.038531e-26", 0x15ae_43fd) == [:wrong, :nearest, :wrong]
}

test "a tie goes to the even float, whether that's below or above" {
  expect verdicts(:f64, "9.007199254740993e15", 0x4340_0000_0000_0000) == [:wrong, :tie, :wrong]
  expect verdicts(:f64, "9.007199254740995e15", 0x4340_0000_0000_0002) == [:wrong, :tie, :wrong]
  expect verdicts(:f64, "1e23", 0x44b5_2d02_c7e1_4af6) == [:wrong, :tie, :wrong]
}

test "the gap below a power of two is half as wide as the one above" {
  expect verdicts(:f16, "2.0475e3", 0x6800) == [:wrong, :tie, :wrong]
  expect verdicts(:f16, "2.0474e3", 0x67ff) == [:wrong, :nearest, :wrong]
  expect verdicts(:f16, "2.0489e3", 0x6800) == [:wrong, :nearest, :wrong]
}

test "rounds to zero and to infinity at the ends" {
  expect verdicts(:f64, "2.4703282292062327e-324", 0) == [:nearest, :wrong]
  expect verdicts(:f64, "2.4703282292062328e-324", 1) == [:wrong, :nearest, :wrong]
  expect verdicts(:f16, "6.5519e4", 0x7bff) == [:wrong, :nearest, :wrong]
  expect verdicts(:f16, "6.552e4", 0x7c00) == [:wrong, :tie]
}
