// What the tests in commands/ share. They run the real main on a simulated machine.
import server/scenarios { CommandResult, run_command, write_file }

type Length = Int where 1 <= it <= 40  // in significant digits

fn with_tool(scene: fn()) { scenarios.run(main, autostart: false, scene) }

// Runs `check` on a file of these cases, with the answers on standard input.
fn check(cases: Str, answers: Str = "") -> CommandResult {
  write_file("cases", cases)
  run_command("check cases", input: answers)
}

fn refusal(message: Str) -> CommandResult {
  CommandResult { exit_code: 2, stderr: "halfway: {message}\n" }
}

// The answers of std's parser for doubles or singles, if it's given only so many digits of each
// case.
fn answers_to(cases: Str, format: Format, kept_digits: Size = Size.largest()) -> Text {
  var answers = ""
  for line in cases.lines().filter(line => not line.starts_with("#")) {
    text = line.cut('\t').0
    end = text.find_or_end('e')
    kept = text[..end].first_bytes(kept_digits + ".".size) + text[end..]
    answer: u64 = if format == :f64 {
      (kept.to_float() else F64.infinity()).bits()
    } else {
      (kept.to_f32() else F32.infinity()).bits()
    }

    answers.add("{text} {answer.hex(16)}\n")
  }

  answers
}
