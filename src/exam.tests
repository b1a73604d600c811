import ./floats { Format }

const case_lines = """
  # decimal bits kind hardness
  1e23 44b52d02c7e14af6 tie inf
  4.2043939226778087e-300 01c68674e88d802b near-below 110.65
  3e-300 01c01297d23ab683 near-above 54.88
  7.038531e-26 15ae43fd
  """

fn marked(case_text: Str, answer_text: Str) -> Exam {
  var exam = Exam()
  for line in case_text.lines() { exam.read_case(WholeLine("{line}\n")) }
  for line in answer_text.lines() { exam.read_answer(line) }
  exam
}

test "passes right answers in any order and spelling" {
  answers = "7.038531e-26 15AE43FD\n\n3e-300\t1c01297d23ab683\n# a note\n"
    + " 1e23 0x44b52d02c7e14af6 \n4.2043939226778087e-300 01c68674e88d802b"
  exam = marked(case_lines, answers)
  expect exam.is_passed() and exam.report() == "# 0 of 4 cases failed\n"
}

test "passes a right answer in capitals, as C's %#X prints it" {
  exam = marked("1e23 44b52d02c7e14af6", "1e23 0X44B52D02C7E14AF6")
  expect exam.report() == "# 0 of 1 case failed\n"
}

// A way to print bits. Each bit of `capitals` puts one character in upper case.
data Spelling { has_prefix: Bool, zeros: u8, capitals: u32 }

fn Spelling.spell(self, digits: Str) -> Text {
  prefix = if @has_prefix { "0x" } else { "" }
  plain = "{prefix}{"0".repeat(@zeros)}{digits}"
  var text = ""
  for at, byte in plain.bytes {
    text.push(if (@capitals >> (at % 32)) % 2 == 1 { byte.upper_ascii() } else { byte })
  }

  text
}

fn drawn_case(format: Format, middle: u32, steps: u16) -> Case {
  exponent = format.min_exponent + Int(steps) % (format.max_exponent - format.min_exponent)
  number = decimals.Scientific { digits: "3{middle}7", exponent: i32(exponent) }
  Case.of(format, number) else panic("it's under the format's last exponent")
}

test "an answer is marked by its bits, however they're spelled" (
  format: Format,
  middle: u32,
  steps: u16,
  other_bits: u64,
  spelling: Spelling,
) {
  case = drawn_case(format, middle, steps)
  (number, right) = (case.number, u64(case.bits))
  answer = each(right, other_bits >> (64 - 4 * format.hex_digits()))

  exam = marked("{number} {format.hex(right)}", "{number} {spelling.spell(answer.hex(1))}")
  expect exam.is_passed() == (answer == right)
  expect answer == right or exam.report().contains("\t{format.hex(right)}\t{format.hex(answer)}\t")
}

test "a value that's too large is unreadable, even if its low digits are right" (
  format: Format,
  middle: u32,
  steps: u16,
  excess: u32,
  spelling: Spelling,
) {
  case = drawn_case(format, middle, steps)
  right = format.hex(u64(case.bits))
  answer = spelling.spell("{(Int(excess) + 1).hex(1)}{right}")

  exam = marked("{case.number} {right}", "{case.number} {answer}")
  expect not exam.is_passed() and exam.report().contains("\t{right}\tunreadable\t")
}

test "an answer that isn't a bit pattern fails" {
  answer = each("", "NaN", "0x", "-15ae43fd", "115ae43fd", "15ae43fd or so", "00x15ae43fd", "0x0X0")
  exam = marked("7.038531e-26 15ae43fd", "7.038531e-26 {answer}")
  expect not exam.is_passed() and exam.report().contains("\tunreadable\t")
}

test "the largest value that fits is wrong, and the next is unreadable" {
  (case, ones, zeros) = each(
    ("1e0 3c00", "ffff", "0000"),
    ("1e0 3f800000", "ffffffff", "00000000"),
    ("1e0 3ff0000000000000", "ffffffffffffffff", "0000000000000000"),
  )
  expect marked(case, "1e0 0{ones}").report().contains("\t{ones}\t")
  expect marked(case, "1e0 01{zeros}").report().contains("\tunreadable\t")
}

test "any one wrong bit fails" {
  answer = u64(0x44b5_2d02_c7e1_4af6) ^ (u64(1) << each(0..64))
  exam = marked("1e23 44b52d02c7e14af6", "1e23 {answer.hex(16)}")
  expect not exam.is_passed() and exam.report().contains("\t{answer.hex(16)}\ttie")
}

test "refuses damaged cases" {
  expect marked(
    each("1e23", "1e23 44b52", "10e22 44b52d02c7e14af6", "1e0 3c0g", "1e0 0x3c"),
    "",
  ) fails :not_a_case
  expect marked("1e400 7ff0000000000000", "") fails :out_of_range
  expect marked("1e23 44b52d02c7e14af7", "") fails :wrong_bits
}

test "a case that's listed again is still worked out" {
  expect marked("1e0 3c00\n1e0", "") fails :not_a_case
  expect marked("1e0 3c00\n1e0 3c01", "") fails :wrong_bits
  expect marked("1e5 47c35000\n1e5 7c00", "") fails :out_of_range
}

test "a case may be listed again with its bits in capitals" {
  expect marked("1e0 3c00\n1e0 3C00", "1e0 3c00").report() == "# 0 of 1 case failed\n"
}

test "refuses a decimal in two formats" {
  expect marked("1e0 3c00\n1e0 3f800000", "") fails :two_formats
  expect marked("1e0 3ff0000000000000\n2e0 4000\n1e0 3c00", "") fails :two_formats
}

test "refuses answers that don't match the cases" {
  expect marked(case_lines, "1e24 0") fails :unknown_case
}

test "a right answer doesn't make up for one that fails, before it or after" {
  (answer, shown) = each(("3c01", "3c01"), ("0", "0000"), ("NaN", "unreadable"), ("", "unreadable"))
  answers = each("1e0 {answer}\n1e0 3c00", "1e0 3c00\n1e0 {answer}")
  exam = marked(each("1e0 3c00", "1e0 3c00\n1e0 3c00"), answers)
  expect not exam.is_passed() and exam.report().contains("\n1e0\t3c00\t{shown}\t")
  expect exam.report() == marked("1e0 3c00", "1e0 {answer}").report()
}

test "of several answers that fail, the highest wrong bits are shown" {
  (other, shown) = each(("NaN", "0000"), ("10000", "0000"), ("3bff", "3bff"), ("ffff", "ffff"))
  answers = each("1e0 0\n1e0 {other}", "1e0 {other}\n1e0 0")
  expect marked("1e0 3c00", answers).report().lines()[1..] == [
    "1e0\t3c00\t{shown}\tnear-below\t12",
    "# 1 of 1 case failed",
    "# the easiest near miss that was rounded wrongly demanded 12 bits",
  ]
}

// There are few cases and few answers, so that drawn lines often repeat and disagree.
table Sample | decimal: Str   | bits: Str {
  half       | "6.5519e4"     | "7bff"
  single     | "2.04799823e3" | "44fffff2"
  double     | "1e23"         | "44b52d02c7e14af6"
}

type Reply = right | padded | zero | one | garbled

data Answered { sample: Sample, reply: Reply }

fn Answered.line(self) -> Text {
  bits: Text = match @reply {
    :right => @sample.bits
    :padded => "0x00{@sample.bits}"
    :zero => "0"
    :one => "1"
    :garbled => "NaN"
  }

  "{@sample.decimal} {bits}"
}

fn marked_samples(listed: [Sample], answers: [Answered]) -> Exam {
  marked(
    listed.map(sample => "{sample.decimal} {sample.bits}").join("\n"),
    answers.map(answer => answer.line()).join("\n"),
  )
}

test "a case fails once if it has no answer, or any that isn't right" (
  more: List<Sample>,
  answers: List<Answered>,
) {
  listed = more + Sample.all
  failed = Set.of(listed).keys().filter(sample => {
    own = answers.filter(answer => answer.sample == sample)
    own.is_empty() or own.any(answer => answer.reply is :zero | :one | :garbled)
  })

  exam = marked_samples(listed, answers)
  rows = exam.report().lines().filter(line => not line.starts_with("#"))
  expect rows.map(row => row.cut('\t').0) == failed.map(sample => sample.decimal)
  expect exam.report().contains("# {failed.size} of 3 cases failed\n")
  expect exam.is_passed() == failed.is_empty()
}

test "a later listing, or an answer that's repeated anywhere, leaves the report alone" (
  more: List<Sample>,
  answers: List<Answered>,
  from: Size,
  to: Size,
) {
  listed = more + Sample.all
  report = marked_samples(listed, answers).report()

  var relisted = copy listed
  first = from % listed.size
  relisted.insert(first + 1 + to % (listed.size - first), listed[first])
  expect marked_samples(relisted, answers).report() == report

  if not answers.is_empty() {
    var repeated = copy answers
    repeated.insert(to % (answers.size + 1), answers[from % answers.size])
    expect marked_samples(listed, repeated).report() == report
  }
}

test "a line of one character is skipped or refused" {
  character = Char(u8(each(0..128)))
  var exam = marked(case_lines, "")
  if character is ' ' | '\t' | '\n' | '\r' | '\u{c}' | '#' {
    exam.read_case(WholeLine("{character}\n"))
    exam.read_answer("{character}")
  } else {
    expect exam.read_case(WholeLine("{character}\n")) fails :not_a_case
    expect exam.read_answer("{character}") fails :unknown_case
  }

  expect exam.report().ends_with("# 4 of 4 cases failed\n")
}
