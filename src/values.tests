import ./gaps { Gap }

fn rounded(format: Format, text: Str) -> Text {
  value = Value.read(text) else return "refused"
  format.hex(u64(value.round(format)))
}

test rounded {
  :f16, "0"                                   => "0000"
  :f16, "00.00e99999999999999999999"          => "0000"
  :f16, ".5"                                  => "3800"
  :f16, "5."                                  => "4500"
  :f16, "5.E-1"                               => "3800"
  :f16, "1e+00000000000000000000000000000001" => "4900"
  :f16, "65504"                               => "7bff"
  :f16, "65519.999"                           => "7bff"
  :f16, "65520"                               => "7c00"
  :f16, "65536"                               => "7c00"
  :f16, "100000"                              => "7c00"
  :f16, "9.9e-9"                              => "0000"
  :f16, "2.98023223876953125e-8"              => "0000"
  :f16, "2.98023223876953126e-8"              => "0001"
  :f32, "7.038531e-26"                        => "15ae43fd"
  :f64, "01.50E+23"                           => "44bfc3842bd1f072"
  :f64, "9.9e308"                             => "7ff0000000000000"
  :f64, "1e4294967296"                        => "7ff0000000000000"
  :f64, "10e9223372036854775807"              => "7ff0000000000000"
  :f64, ".01e-9223372036854775808"            => "0000000000000000"
  :f64, "1e-99999999999999999999"             => "0000000000000000"
}

test "refuses anything else" {
  text = each(
    "",
    ".",
    "e5",
    ".e5",
    "1e",
    "1e+",
    "1e+-1",
    "1e1.0",
    "1e1e1",
    "1.2.3",
    "1..2",
    "+1",
    "-0",
    "inf",
    "nan",
    "0x10",
    "1_0",
    " 1",
    "1 ",
    "1e 1",
    "1e99999999999999999999x",
    "١",
  )
  expect Value.read(text) is none
}

test "a long value's zeros can make up for its exponent" {
  zeros = "0".repeat(10_000)
  expect rounded(:f16, each("1{zeros}e-10000", "{zeros}.{zeros}1e10001")) == "3c00"
}

test "a digit far past a midpoint decides the rounding" {
  tie = Gap(:f64, 0).midpoint
  expect rounded(:f64, tie.text()) == "0000000000000000"
  expect rounded(:f64, ".{tie.digits}{"0".repeat(6000)}1e-323") == "0000000000000001"
}

type Exponent = Int where -350 <= it <= 320

test "agrees with the library's parser" (whole: u64, fraction: u64, exponent: Exponent) {
  text = "{whole}.{fraction}e{exponent}"
  value = Value.read(text) else panic("it's well formed")
  expect value.round(:f64) == (text.to_float() else F64.infinity()).bits()
  expect value.round(:f32) == (text.to_f32() else F32.infinity()).bits()
  expect Value.read(value.text()) == value
}
