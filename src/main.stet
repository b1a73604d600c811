// The command line, and what its commands share. Each has a file in commands/.
import cli
import io
import system
import ./around { Request }
import ./decimals { DigitCount }
import ./exam { Exam }
import ./floats { Format }
import ./generate
import ./lines { Problem, WholeLine }
import ./option_lists { BitList, DigitList, NumberList, ValueList, any_has }
import ./ranges { Range }
import ./search { Target }
import ./suites { Suite }

part commands/generate, commands/around, commands/check

// Finds the decimals that are hardest to round to a float.
type Command =
  | generate(Generate)  // write cases, ranked from the hardest
  | around(Around)      // write the hardest cases beside some floats (default: the format's edges)
  // report a parser's failures, given lines of DECIMAL HEX-BITS
  | check(cases: cli.File, answers: cli.FileOrDash?)

Command is cli.Cli

// The command couldn't be carried out, for a reason that the user can mend.
type Refusal { message: Text }

fn digit_counts_in(list: NumberList) -> List<DigitCount> {
  if not ranges.are_within(list.ranges, 1, Int.max_value()) {
    fail Refusal { message: "--digits has to be at least 1" }
  }

  list.numbers().map(number => DigitCount(number))
}

fn print_suite(suite: Suite) {
  // The cases are printed in the order of their ranking, and nothing else follows the header.
  claim if succeeds {
    io.printed()
      == suites.header.bytes + suite.ranking.flat_map(at => suites.line(suite.cases[at]).bytes)
  }

  io.with_stdout(add => {
    add(suites.header)
    for at in suite.ranking { add(suites.line(suite.cases[at])) }
  })
}

fn main() -> u8 {
  command = cli.read<Command>("halfway") catch e { return cli.report(e) }
  match command {
    :generate(options) => run_generate(options)
    :around(options) => run_around(options)
    :check(cases, answers) => run_check(cases.path(), answers?.path())
  } catch failure {
    match failure {
      Refusal(refusal) => io.report(2, "halfway: {system.unquoted_line(refusal.message)}")
      io.Error(reason) => io.report(2, "halfway: {reason}")
    }
  }
}
