// Marks a parser's answers to a file of cases.
import big { Nat }
import ./cases { Case }
import ./confirm
import ./decimals
import ./floats { Format }

// What's wrong with a line of the cases or the answers.
pub table Problem | message: Str {
  not_a_case      | "expected a decimal such as 1.25e3, and then its bits as 4, 8 or 16 hex digits"
  out_of_range    | "the decimal is outside the format's range"
  wrong_bits      | "the bits aren't the decimal's correct rounding"
  repeated_case   | "the decimal is listed twice"
  unknown_case    | "the decimal isn't one of the cases"
  repeated_answer | "the decimal is answered twice"
}

// An answer is unreadable if it isn't a bit pattern, as when the parser rejected the decimal.
type Answer = missing | unreadable | bits(u64)

data Question { case: Case, answer: Answer }

// The questions are found by their decimals' text, and stay in the order of the file.
pub type Exam { questions: Map<Text, Question> = Map() }

pub fn Exam.new() -> Exam { Exam {} }

// The case is worked out again from its decimal, so a damaged file can't blame a correct parser.
pub fn Exam.read_case(edit self, line: Str) {
  if is_ignored(line) { return }
  [text, hex, ..] = line.words().list() else fail Problem.not_a_case
  number = decimals.parse(text) else fail Problem.not_a_case
  format =
    Format.all.first_where(format => format.hex_digits() == hex.size) else fail Problem.not_a_case
  listed = hex.parse_digits(16) else fail Problem.not_a_case

  case = Case.of(format, number) else fail Problem.out_of_range
  if listed != case.bits { fail Problem.wrong_bits }
  if @questions.has(text) { fail Problem.repeated_case }
  @questions[text] = Question { case, answer: :missing }
}

pub fn Exam.read_answer(edit self, line: Str) {
  if is_ignored(line) { return }
  words = line.words().list()
  edit question = @questions.get(words[0]) else fail Problem.unknown_case
  if question.answer != :missing { fail Problem.repeated_answer }
  question.answer = if words is [_, hex] and parse_bits(question.case.format, hex) is some(bits) {
    :bits(bits)
  } else {
    :unreadable
  }
}

fn is_ignored(line: Str) -> Bool { line.trim().is_empty() or line.starts_with("#") }

// Zeros at the start may be left out, as JavaScript's `toString(16)` leaves them.
fn parse_bits(format: Format, text: Str) -> u64? {
  Nat.parse_radix(text.trim_prefix("0x"), 16, format.hex_digits())?.to_u64()
}

// This goes by the decimal alone, and not by the bits that the case expects.
spec fn Question.is_right(self) -> Bool {
  @answer is :bits(bits) and confirm.is_rounding(@case.format, @case.number, bits)
}

fn Question.is_passed(self) -> Bool {
  claim result == @is_right()

  :bits(bits) = @answer else return false
  proof confirm.rounding_is_unique(@case.format, @case.number, bits, @case.bits)
  bits == @case.bits
}

pub fn Exam.is_empty(self) -> Bool { @questions.is_empty() }

pub fn Exam.is_passed(self) -> Bool {
  // A parser passes if it rounded every case correctly, and never otherwise.
  claim result == every _, question in @questions { question.is_right() }

  @questions.all((_, question) => question.is_passed())
}

// A line for each failure, and then a summary.
pub fn Exam.report(self) -> Text {
  var rows = "", failed = 0, precisions = List<Int>()
  for _, question in @questions {
    if question.is_passed() { continue }
    failed += 1
    rows.add(question.row())

    // An answer that's missing or unreadable says nothing about the parser's precision.
    if question.answer is :bits(_) and question.case.distance is some(distance) {
      precisions.push(distance.precision)
    }
  }

  noun = if @questions.size == 1 { "case" } else { "cases" }
  summary = "# {failed} of {@questions.size} {noun} failed\n"
  if failed == 0 { return summary }

  var report = "# decimal\texpected\tanswer\tkind\tprecision\n{rows}{summary}"
  if precisions.min() is some(least) {
    report.add("# the easiest near miss that was rounded wrongly demanded {least} bits\n")
  }

  report
}

fn Question.row(self) -> Text {
  format = @case.format
  answer: Text = match @answer {
    :missing => "missing"
    :unreadable => "unreadable"
    :bits(bits) => format.hex(bits)
  }

  precision: Text = if @case.distance is some(distance) { "{distance.precision}" } else { "exact" }
  "{@case.number}\t{format.hex(u64(@case.bits))}\t{answer}\t{@case.kind.label}\t{precision}\n"
}
