// The `check` command: it reads both files, prints the report and chooses the exit code.
part of main

fn run_check(cases: Path, answers: Path?) -> u8 {
  var exam = Exam()
  read_lines(cases, "cases", line => exam.read_case(WholeLine(line)))

  // A run of generate that failed may leave an empty file, which any parser would pass.
  if exam.is_empty() { fail Refusal { message: "there are no cases to check" } }

  read_lines(answers, "answers", line => exam.read_answer(line))
  io.with_stdout(add => add(exam.report()))
  if exam.is_passed() { 0 } else { 1 }
}

// Passes each line to `handle` with its ending, and names the line in any problem that's found.
// Standard input is read if there's no path.
fn read_lines(path: Path?, name: Str, handle: fn(Str) fails Problem) {
  var input = io.reader_or_stdin(path), line_number = 0
  while lines.read_with_ending(edit input) is some(line) {
    line_number += 1
    handle(line) catch problem {
      fail Refusal { message: "line {line_number} of the {name}: {problem.message}" }
    }
  }
}
