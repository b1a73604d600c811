// The command line, files and exit codes.
import cli
import io
import system
import ./around { Request }
import ./choices { Choice, DigitChoice, Span }
import ./decimals { DigitCount }
import ./exam { Exam, Problem }
import ./floats { Format }
import ./generate
import ./names { BitList, ValueList }
import ./search { Target }
import ./suites { Suite }

part commands/generate, commands/around

// Finds the decimals that are hardest to round to a float.
type Command =
  | generate(Generate)  // write cases, ranked from the hardest
  | around(Around)      // write the hardest cases beside some floats (default: the format's edges)
  // report a parser's failures, given lines of DECIMAL HEX-BITS
  | check(cases: cli.File, answers: cli.FileOrDash?)

Command is cli.Cli

// The command couldn't be carried out, for a reason that the user can mend.
type Refusal { message: Text }

fn chosen_digit_counts(lists: [Choice]) -> List<DigitCount> {
  digits = choices.join(lists) else Choice.between(15, 20)
  if not digits.is_within(1, Int.max_value()) {
    fail Refusal { message: "--digits has to be at least 1" }
  }

  digits.numbers().map(number => DigitCount(number))
}

fn print_suite(suite: Suite) {
  // The cases are printed in the order of their ranking, and nothing else follows the header.
  claim if succeeds {
    io.printed()
      == suites.header.bytes + suite.ranking.flat_map(at => suites.line(suite.cases[at]).bytes)
  }

  io.with_stdout(add => {
    add(suites.header)
    for at in suite.ranking { add(suites.line(suite.cases[at])) }
  })
}

// Passes each line to `handle` with its ending, and names the line in any problem that's found.
// Standard input is read if there's no path.
fn read_lines(path: Path?, name: Str, handle: fn(Str) fails Problem) {
  var input = io.reader_or_stdin(path), line_number = 0
  while read_line_with_ending(edit input) is some(line) {
    line_number += 1
    handle(line) catch problem {
      fail Refusal { message: "line {line_number} of the {name}: {problem.message}" }
    }
  }
}

const byte_order_mark = "\u{feff}"

// std's `read_line` and `each_line` don't say whether the last line had an ending.
fn read_line_with_ending(edit input: io.Reader) -> Text? {
  start = input.position()
  var bytes = try input.read_until('\n')
  if input.position() > start + bytes.size { bytes.push('\n') }
  line = if start == 0 { bytes.strip_prefix(byte_order_mark) else bytes } else { bytes }
  if line.is_empty() { none } else { line.utf8_lossy() }
}

fn run_check(cases: Path, answers: Path?) -> u8 {
  var exam = Exam()
  read_lines(cases, "cases", line => exam.read_case(line))

  // A run of generate that failed may leave an empty file, which any parser would pass.
  if exam.is_empty() { fail Refusal { message: "there are no cases to check" } }

  read_lines(answers, "answers", line => exam.read_answer(line))
  io.with_stdout(add => add(exam.report()))
  if exam.is_passed() { 0 } else { 1 }
}

fn main() -> u8 {
  command = cli.read<Command>("halfway") catch e { return cli.report(e) }
  match command {
    :generate(options) => run_generate(options)
    :around(options) => run_around(options)
    :check(cases, answers) => run_check(cases.path(), answers?.path())
  } catch failure {
    match failure {
      Refusal(refusal) => io.report(2, "halfway: {system.unquoted_line(refusal.message)}")
      io.Error(reason) => io.report(2, "halfway: {reason}")
    }
  }
}
