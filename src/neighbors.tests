import ./decimals

fn both(text: Str, digit_count: DigitCount) -> Text {
  number = decimals.well_formed(text)
  "{before(number, digit_count)} {after(number, digit_count)}"
}

test both {
  "1.2345e0", 3 => "1.23e0 1.24e0"
  "1.2345e0", 5 => "1.2344e0 1.2346e0"
  "1.2345e0", 7 => "1.234499e0 1.234501e0"
  "1.205e-7", 3 => "1.19e-7 1.21e-7"
  "1.295e-7", 3 => "1.29e-7 1.31e-7"
  "1e23", 1     => "9e22 2e23"
  "1e23", 17    => "9.9999999999999999e22 1.0000000000000001e23"
  "1.001e0", 1  => "1e0 2e0"
  "1.001e0", 3  => "9.99e-1 1.01e0"
  "1.001e0", 4  => "9.999e-1 1.002e0"
  "9.99e-1", 1  => "9e-1 1e0"
  "9.99e-1", 2  => "9.9e-1 1.1e0"
  "9.99e-1", 3  => "9.98e-1 1.01e0"
}
