// For any test that writes a decimal as text.
pub fn well_formed(text: Str) -> Scientific {
  parse(text) else panic("the test's decimal is well formed")
}

test "reads the digits and the exponent" {
  number = parse("1.25e-7") else panic("it's well formed")
  expect number == Scientific { digits: "125", exponent: -7 }
  expect number.significand() == Nat.from_u64(125) and number.scale() == -9
  expect parse("5e0") == Scientific { digits: "5", exponent: 0 }
}

test "refuses every other spelling" {
  text = each(
    "",
    "e",
    "1.5",
    "15e0",
    "1.50e0",
    "0.5e0",
    "1.e0",
    "1.5e+1",
    "-1e0",
    "1.2.3e0",
    "1e9999999999",
  )
  expect parse(text) is none
}

test "reads back what it writes" (middle: u64, exponent: i32) {
  number = Scientific { digits: "1{middle}9", exponent }
  expect parse(number.text()) == number
}
