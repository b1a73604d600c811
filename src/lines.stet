// The lines of `check`'s two files: how they begin and end, which are ignored, and what they say.
must only panic explicitly

import io
import ./answers { Answer }
import ./cases { Case }
import ./decimals
import ./floats { Format }

// What's wrong with a line of the cases or the answers.
pub table Problem | message: Str {
  text_after_cr   | "text follows a carriage return (CR); end each line with LF or CR LF"
  no_lf           | "it doesn't end in a newline (LF); add one, unless the file was cut short"
  not_a_case      | "expected a decimal such as 1.25e3, and then its bits as 4, 8 or 16 hex digits"
  out_of_range    | "the decimal is outside the format's range"
  wrong_bits      | "the bits aren't the decimal's correct rounding"
  two_formats     | "the decimal is listed twice, in different formats"
  unknown_case    | "the decimal isn't one of the cases"
}

const byte_order_mark = "\u{feff}"

// std's `read_line` and `each_line` don't say whether the last line had an ending.
pub fn read_with_ending(edit input: io.Reader) -> Text? {
  start = input.position()
  var bytes = try input.read_until('\n')
  if input.position() > start + bytes.size { bytes.push('\n') }
  line = if start == 0 { bytes.strip_prefix(byte_order_mark) else bytes } else { bytes }
  if line.is_empty() { none } else { line.utf8_lossy() }
}

// A line of the cases that ends as it should. The answers have no such rules.
pub type WholeLine { pub readonly text: Str }
  // No part of a line is taken for the whole. Bits that are cut short can be another format's.
  claim @text.ends_with("\n")
  // No case can hide behind a CR, as extra columns or in a comment.
  claim every later in 0..@text.size {
    if @text.bytes[..later].has('\r') { @text[later].is_space() }
  }

pub fn WholeLine.new(text: Str) -> WholeLine {
  claim if succeeds { result.text == text }

  // A file whose lines end in CR alone has both problems, and adding an LF wouldn't mend it.
  if not text[text.find_or_end('\r')..].trim().is_empty() { fail Problem.text_after_cr }
  if not text.ends_with("\n") { fail Problem.no_lf }
  WholeLine { text }
}

pub fn is_ignored(line: Str) -> Bool { line.trim().is_empty() or line.starts_with("#") }

// The case is worked out again from its decimal, so a damaged file can't blame a correct parser.
pub fn parse_case(text: Str, hex: Str) -> Case {
  number = decimals.parse(text) else fail Problem.not_a_case
  format =
    Format.all.first_where(format => format.hex_digits() == hex.size) else fail Problem.not_a_case
  listed = hex.parse_digits(16) else fail Problem.not_a_case

  case = Case.of(format, number) else fail Problem.out_of_range
  if listed != case.bits { fail Problem.wrong_bits }
  case
}

// The first word is the decimal.
pub fn parse_answer(format: Format, words: [Str]) -> Answer {
  if words is [_, hex] and parse_bits(format, hex) is some(bits) {
    :bits(bits)
  } else {
    :unreadable
  }
}

fn parse_bits(format: Format, text: Str) -> u64? {
  bits = try floats.parse_hex(text)
  if bits <= format.max_bits() { bits } else { none }
}

// Only the value counts, and not how many digits it has.
pub spec fn spelled_answer(format: Format, words: [List<u8>]) -> Answer {
  width = 1 + format.exponent_bits + format.fraction_bits
  if words is [_, hex] and hex_value(hex) is some(value) and 0 <= value < 1 << width {
    :bits(u64(value))
  } else {
    :unreadable
  }
}

// The number that a word spells in hex, with or without a prefix.
spec fn hex_value(word: [u8]) -> Int? {
  digits = if word is ['0', 'x' | 'X', ..] { word[2..] } else { word }
  if digits.size > 0 and (every digit in digits { digit_of(digit) < 16 }) {
    value_of_digits(digits, 16)
  } else {
    none
  }
}
