// Marks a parser's answers to a file of cases.
must only panic explicitly

import ./answers { Answer }
import ./cases { Case }
import ./confirm
import ./decimals
import ./floats { Format }

part report

// What's wrong with a line of the cases or the answers.
pub table Problem | message: Str {
  text_after_cr   | "text follows a carriage return (CR); end each line with LF or CR LF"
  no_lf           | "it doesn't end in a newline (LF); add one, unless the file was cut short"
  not_a_case      | "expected a decimal such as 1.25e3, and then its bits as 4, 8 or 16 hex digits"
  out_of_range    | "the decimal is outside the format's range"
  wrong_bits      | "the bits aren't the decimal's correct rounding"
  two_formats     | "the decimal is listed twice, in different formats"
  unknown_case    | "the decimal isn't one of the cases"
}

// The answer is the worst that the case has been given.
data Question { case: Case, answer: Answer }

// The questions are found by their decimals' text, and stay in the order of their first lines.
pub type Exam { questions: Map<Text, Question> = Map() }
  claim every text, question in @questions { decimals.parse(text) == question.case.number }

pub fn Exam.new() -> Exam { Exam {} }

// The case is worked out again from its decimal, so a damaged file can't blame a correct parser.
// The line comes with its ending.
pub fn Exam.read_case(edit self, line: Str) {
  // No part of a line is taken for the whole. Bits that are cut short can be another format's.
  claim if succeeds { line.ends_with("\n") }

  // No case can hide behind a CR, as extra columns or in a comment.
  claim if succeeds {
    every later in 0..line.size {
      if line.bytes[..later].has('\r') { line[later].is_space() }
    }
  }

  // No case is skipped or replaced, and none starts out with an answer.
  spec spelled = line.word_list()
  claim if succeeds and not is_ignored(line) {
    spelled is [text, hex, ..]
      and @questions.get(text) is some(question)
      and question.case.format.hex_digits() == hex.size
      and hex.parse_digits(16) == question.case.bits
      and @questions.size == old @questions.size + if (old @questions).has(text) { 0 } else { 1 }
  }

  claim every text, question in old @questions { @questions.get(text) == question }
  claim every text, question in @questions {
    (old @questions).has(text) or question.answer == :missing
  }

  // A case that's listed again changes nothing, not even the order.
  claim if spelled.first() is some(text) and (old @questions).has(text) {
    identical(self, old self)
  }

  // A file whose lines end in CR alone has both problems, and adding an LF wouldn't mend it.
  if not line[line.find_or_end('\r')..].trim().is_empty() { fail Problem.text_after_cr }
  if not line.ends_with("\n") { fail Problem.no_lf }
  if is_ignored(line) { return }
  [text, hex, ..] = line.words().list() else fail Problem.not_a_case
  number = decimals.parse(text) else fail Problem.not_a_case
  format =
    Format.all.first_where(format => format.hex_digits() == hex.size) else fail Problem.not_a_case
  listed = hex.parse_digits(16) else fail Problem.not_a_case

  case = Case.of(format, number) else fail Problem.out_of_range
  if listed != case.bits { fail Problem.wrong_bits }
  first = @questions.get_or_insert(text, Question { case, answer: :missing })

  // In another format it's another case, and an answer doesn't say which of the two it's for.
  if first.case.format != format { fail Problem.two_formats }
  proof confirm.rounding_is_unique(format, first.case.number, listed, first.case.bits)
}

pub fn Exam.read_answer(edit self, line: Str) {
  // A line can only change the answer of the decimal that it names.
  spec spelled = line.word_list()
  claim @questions.size == old @questions.size
  claim every text, earlier in old @questions {
    @questions.get(text) is some(now)
      and now.case == earlier.case
      and (now.answer == earlier.answer or (spelled.first() is some(word) and word == text))
  }

  // An answer for a case is never refused. It's the value of the bits on the line, and the case
  // keeps the worse of it and the one that it had.
  claim if not is_ignored(line)
      and spelled.first() is some(text)
      and (old @questions).get(text) is some(earlier) {
    succeeds
      and @questions.get(text) is some(now)
      and now.answer
        == earlier.answer.worse(spelled_answer(earlier.case.format, spelled), earlier.case)
  }

  if is_ignored(line) { return }
  words = line.words().list()
  edit question = @questions.get(words[0]) else fail Problem.unknown_case
  answer: Answer = if words is [_, hex] and parse_bits(question.case.format, hex) is some(bits) {
    :bits(bits)
  } else {
    :unreadable
  }

  question.answer = question.answer.worse(answer, question.case)
}

// Only the value counts, and not how many digits it has.
spec fn spelled_answer(format: Format, words: [List<u8>]) -> Answer {
  width = 1 + format.exponent_bits + format.fraction_bits
  if words is [_, hex] and hex_value(hex) is some(value) and 0 <= value < 1 << width {
    :bits(u64(value))
  } else {
    :unreadable
  }
}

// The number that a word spells in hex, with or without a prefix.
spec fn hex_value(word: [u8]) -> Int? {
  digits = if word is ['0', 'x' | 'X', ..] { word[2..] } else { word }
  if digits.size > 0 and (every digit in digits { digit_of(digit) < 16 }) {
    value_of_digits(digits, 16)
  } else {
    none
  }
}

fn is_ignored(line: Str) -> Bool { line.trim().is_empty() or line.starts_with("#") }

fn parse_bits(format: Format, text: Str) -> u64? {
  bits = try floats.parse_hex(text)
  if bits <= format.max_bits() { bits } else { none }
}

spec fn Question.is_right(self) -> Bool { @answer.is_right(@case) }

fn Question.is_passed(self) -> Bool {
  claim result == @is_right()

  :bits(bits) = @answer else return false
  proof confirm.rounding_is_unique(@case.format, @case.number, bits, @case.bits)
  bits == @case.bits
}

pub fn Exam.is_empty(self) -> Bool { @questions.is_empty() }

pub fn Exam.is_passed(self) -> Bool {
  // A parser passes if it rounded every case correctly, and never otherwise.
  claim result == every _, question in @questions { question.is_right() }

  @questions.all((_, question) => question.is_passed())
}
