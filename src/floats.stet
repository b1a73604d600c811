// The IEEE 754 binary formats. Only floats that aren't negative matter here, and their bit patterns
// count up in the order of their values, so the neighbors of `bits` are `bits - 1` and `bits + 1`.
//
// Values are measured in *units* of the format's smallest float, which makes each a whole number.
must only panic explicitly

// The smallest float is 2^-unit_bits. The last two columns are the decimal exponents of the lowest
// and highest midpoints, which lie next to zero and next to infinity.
pub table Format | fraction_bits: Size | exponent_bits: Size | unit_bits: Size | min_exponent: Int
    | max_exponent: Int {
  f64 | 52 | 11 | 1074 | -324 | 308
  f32 | 23 | 8  | 149  | -46  | 38
  f16 | 10 | 5  | 24   | -8   | 4
}

// The number `significand * 2^shift`, in units.
pub data Float { significand: u64, shift: Size }

// How many floats there are from one power of two to the next.
pub fn Format.binade_size(self) -> Int { 1 << @fraction_bits }

// The bit pattern of infinity, which comes right after that of the largest float.
pub fn Format.infinity(self) -> Int { ((1 << @exponent_bits) - 1) * @binade_size() }

// Infinity decodes as the next power of two after the largest float, which is how IEEE 754 decides
// whether a number overflows.
pub fn Format.decode(self, bits: Int) -> Float {
  require 0 <= bits <= @infinity()

  field = bits / @binade_size()
  fraction = bits % @binade_size()
  if field == 0 { return Float { significand: u64(fraction), shift: 0 } }
  Float { significand: u64(@binade_size() + fraction), shift: field - 1 }
}

// The bits of zero, of every power of two, and of infinity.
pub fn Format.edges(self) -> List<Int> {
  subnormal = List.filled_by(@fraction_bits, place => 1 << place)
  subnormal + List.filled_by(1 << @exponent_bits, field => field * @binade_size())
}

pub fn Format.hex_digits(self) -> Int { (1 + @exponent_bits + @fraction_bits) / 4 }

// The largest bit pattern that fits, in which even the sign is set.
pub fn Format.max_bits(self) -> u64 { u64.max_value() >> (64 - 4 * @hex_digits()) }

pub fn Format.hex(self, bits: u64) -> Text { bits.hex(@hex_digits()) }

// There may be any number of zeros at the start. JavaScript's `toString(16)` leaves them all out,
// and C's `%016llx` pads a single to the width of a double.
pub fn parse_hex(text: Str) -> u64? {
  digits = text.strip_prefix("0x") else text.trim_prefix("0X")
  digits.parse_digits_u64(16)
}

test "infinity has its standard bit pattern" {
  expect Format.all.map(format => format.hex(u64(format.infinity())))
    == ["7ff0000000000000", "7f800000", "7c00"]
}

test "decodes zero, the smallest float, one and infinity" {
  expect Format.f64.decode(0) == Float { significand: 0, shift: 0 }
  expect Format.f64.decode(1) == Float { significand: 1, shift: 0 }
  expect Format.f64.decode(0x3ff0_0000_0000_0000)
    == Float { significand: 1 << 52, shift: 1074 - 52 }
  expect Format.f32.decode(0x3f80_0000) == Float { significand: 1 << 23, shift: 149 - 23 }
  expect Format.f16.decode(0x7c00) == Float { significand: 1 << 10, shift: 24 + 16 - 10 }
}

test "the edges are zero, infinity and every power of two" {
  var expected: List<F64> = [0.0, F64.from_bits(1)]
  while expected.last() is some(last) and last < F64.infinity() { expected.push(2.0 * last) }
  expect Format.f64.edges().sorted() == expected.map(float => Int(float.bits()))
}
