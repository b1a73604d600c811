import server/scenarios { CommandResult, run_command, write_file }

const mixed_cases = """
  2.04799823e3\t44fffff2
  4.09599646e3\t457ffff2
  1.0001e0\t3c00
  1e-8\t0000
  1e23\t44b52d02c7e14af6
  """

const three_cases = "9.9999999999999983e22\t44b52d02c7e14af5\tnear-below\t58.64\n"
  + "9.9999999999999984e22\t44b52d02c7e14af6\tnear-above\t56.84\n"
  + "9.9999999999999999e22\t44b52d02c7e14af6\tnear-below\t56.47\n"

// A command that writes a few cases, or sometimes none.
data SmallSuite { is_around: Bool, format: Format, exponent: CommonExponent, length: Length }
type CommonExponent = Int where 0 <= it <= 4  // Every format has these.

fn SmallSuite.output(self) -> Text {
  command = if @is_around { "around -v 2e{@exponent}" } else { "generate -n 2 -e {@exponent}" }
  run_command("{command} -f {@format.name} -d {@length}").stdout
}

// The first two columns of the cases are a correct parser's answers.
fn right_answers(cases: Str) -> Text {
  cases.lines().map(line => line.split('\t').list()[..2].join(" ")).join("\n")
}

fn refusal_for_no_lf(line_number: Int) -> CommandResult {
  refusal(
    "line {line_number} of the cases: it doesn't end in a newline (LF);"
      + " add one, unless the file was cut short"
  )
}

fn refusal_for_text_after_cr(line_number: Int) -> CommandResult {
  refusal(
    "line {line_number} of the cases: text follows a carriage return (CR);"
      + " end each line with LF or CR LF"
  )
}

// Marking answers.

test "check passes a correct parser on what generate wrote" with scenarios {
  with_tool(() => {
    cases = run_command("generate -e -324,-308,23,308 -d 2,19 -n 2 -t 1").stdout
    answers = answers_to(cases, :f64)
    write_file("cases", cases)
    write_file("answers", answers)
    passed = CommandResult { stdout: "# 0 of 18 cases failed\n" }
    expect run_command("check cases answers") == passed
    expect run_command("check cases", input: answers) == passed
    expect run_command("check cases -", input: answers) == passed
  })
}

test "check passes a correct parser on what around wrote" (drawn: u64, length: Length)
    with scenarios {
  format: Format = each(:f64, :f32)
  infinity = u64(format.infinity())
  bits = "0,{format.hex(drawn % infinity)},{format.hex(infinity)}"
  with_tool(() => {
    cases = run_command("around -f {format.name} -b {bits} -d {length}").stdout
    expect check(cases, answers_to(cases, format))
      == CommandResult { stdout: "# 0 of {cases.lines().size - 1} cases failed\n" }
  })
}

test "check exits with 1 if an answer is wrong or missing" with scenarios {
  with_tool(() => {
    cases = "1e23\t44b52d02c7e14af6\ttie\tinf\r\n"
    expect check(cases, "1e23 44b52d02c7e14af7\r\n") == CommandResult {
      exit_code: 1,
      stdout: "# decimal\texpected\tanswer\tkind\tprecision\n"
        + "1e23\t44b52d02c7e14af6\t44b52d02c7e14af7\ttie\texact\n# 1 of 1 case failed\n",
    }

    expect check(cases).exit_code == 1
  })
}

test "check passes right answers that are padded with zeros" with scenarios {
  answers = """
    2.04799823e3 0000000044fffff2
    4.09599646e3 0X00000000457FFFF2
    1.0001e0 00003c00
    1e-8 0000000000000000
    1e23 000000000000000044b52d02c7e14af6
    """
  with_tool(() => {
    expect check("{mixed_cases}\n", "{answers}\n")
      == CommandResult { stdout: "# 0 of 5 cases failed\n" }
  })
}

test "check tells a wrong padded answer from one that's too large" with scenarios {
  answers = """
    2.04799823e3 0000000044fffff1
    4.09599646e3 00000001457ffff2
    1.0001e0 3c000
    1e-8 0x
    1e23 144b52d02c7e14af6
    1e-1 03dcccccd
    """
  report = """
    # decimal\texpected\tanswer\tkind\tprecision
    2.04799823e3\t44fffff2\t44fffff1\tnear-above\t37
    4.09599646e3\t457ffff2\tunreadable\tnear-above\t37
    1.0001e0\t3c00\tunreadable\tnear-below\t12
    1e-8\t0000\tunreadable\tnear-below\t1
    1e23\t44b52d02c7e14af6\tunreadable\ttie\texact
    # 5 of 6 cases failed
    # the easiest near miss that was rounded wrongly demanded 37 bits
    """
  with_tool(() => {
    expect check("{mixed_cases}\n1e-1\t3dcccccd\n", "{answers}\n")
      == CommandResult { exit_code: 1, stdout: "{report}\n" }
  })
}

// Repeated cases and answers.

test "check counts a repeated case once, at the place of its first line" with scenarios {
  cases = """
    4.09599646e3\t457ffff2\tnear-above\tfrom a bug report
    2.04799823e3\t44fffff2
    1e-1\t3dcccccd
    2.04799823e3\t44fffff2
    4.09599646e3\t457ffff2
    4.09599646e3\t457ffff2
    """
  report = """
    # decimal\texpected\tanswer\tkind\tprecision
    4.09599646e3\t457ffff2\tmissing\tnear-above\t37
    2.04799823e3\t44fffff2\t44fffff1\tnear-above\t37
    # 2 of 3 cases failed
    # the easiest near miss that was rounded wrongly demanded 37 bits
    """
  with_tool(() => {
    expect check("{cases}\n", "1e-1 3dcccccd\n2.04799823e3 44fffff1\n")
      == CommandResult { exit_code: 1, stdout: "{report}\n" }
  })
}

test "check refuses a repeated decimal with wrong bits, or in another format" with scenarios {
  twice = "1e23\t44b52d02c7e14af6\n".repeat(2)
  with_tool(() => {
    expect check("{twice}1e23\t44b52d02c7e14af7\n", "1e23 44b52d02c7e14af6\n")
      == refusal("line 3 of the cases: the bits aren't the decimal's correct rounding")
    expect check("{twice}1e23\t65a96816\n", "1e23 44b52d02c7e14af6\n")
      == refusal("line 3 of the cases: the decimal is listed twice, in different formats")
    expect check("1e23\t44b52d02c7e14af6\n1e23\t65a96816\n", "1e23 44b52d02c7e14af6\n")
      == refusal("line 2 of the cases: the decimal is listed twice, in different formats")
  })
}

test "check takes joined suites, with an answer for every line" with scenarios {
  cases = """
    # decimal\tbits\tkind\thardness
    1e23\t44b52d02c7e14af6\ttie\tinf
    9e23\t44e7d2a320dd7455\tnear-below\t54.99
    # decimal\tbits\tkind\thardness
    1e23\t44b52d02c7e14af6\ttie\tinf
    9.9999999999999983e22\t44b52d02c7e14af5\tnear-below\t58.64
    9.9999999999999984e22\t44b52d02c7e14af6\tnear-above\t56.84
    9.9999999999999999e22\t44b52d02c7e14af6\tnear-below\t56.47
    """
  right = """
    1e23 44b52d02c7e14af6
    9e23 44e7d2a320dd7455
    1e23 44b52d02c7e14af6
    9.9999999999999983e22 44b52d02c7e14af5
    9.9999999999999984e22 44b52d02c7e14af6
    9.9999999999999999e22 44b52d02c7e14af6
    """
  faulty = """
    1e23 44b52d02c7e14af7
    9e23 44e7d2a320dd7455
    1e23 44b52d02c7e14af7
    9.9999999999999983e22 44b52d02c7e14af5
    9.9999999999999984e22 44b52d02c7e14af5
    9.9999999999999999e22 44b52d02c7e14af6
    """
  report = """
    # decimal\texpected\tanswer\tkind\tprecision
    1e23\t44b52d02c7e14af6\t44b52d02c7e14af7\ttie\texact
    9.9999999999999984e22\t44b52d02c7e14af6\t44b52d02c7e14af5\tnear-above\t57
    # 2 of 5 cases failed
    # the easiest near miss that was rounded wrongly demanded 57 bits
    """
  with_tool(() => {
    expect check("{cases}\n", "{right}\n") == CommandResult { stdout: "# 0 of 5 cases failed\n" }
    expect check("{cases}\n", "{faulty}\n") == CommandResult { exit_code: 1, stdout: "{report}\n" }
  })
}

test "check takes more answers than a case has lines, however they're spelled" with scenarios {
  answers = "1.0001e0 3c00\n1e-8 0\n1.0001e0 0X00003C00\n1e-8 0000\n1.0001e0 3c00\n"
  with_tool(() => {
    expect check("1.0001e0\t3c00\n1e-8\t0000\n", answers)
      == CommandResult { stdout: "# 0 of 2 cases failed\n" }
  })
}

test "check reports a repeated unreadable answer once" with scenarios {
  with_tool(() => {
    cases = "6.552e4\t7c00\n6.5519e4\t7bff\n".repeat(2)
    expect check(cases, "6.552e4 error\n6.5519e4 7bff\n".repeat(2)) == CommandResult {
      exit_code: 1,
      stdout: "# decimal\texpected\tanswer\tkind\tprecision\n"
        + "6.552e4\t7c00\tunreadable\ttie\texact\n# 1 of 2 cases failed\n",
    }
  })
}

test "check reports the worst of the answers that disagree" with scenarios {
  cases = """
    1e-1\t3fb999999999999a
    1e23\t44b52d02c7e14af6
    3e-300\t01c01297d23ab683
    """
  answers = """
    1e-1 3fb9999999999999
    3e-300 error
    1e-1 7ff8000000000000
    1e23 44b52d02c7e14af6
    1e-1 error
    1e-1 3fb999999999999a
    3e-300 01c01297d23ab683
    """
  report = """
    # decimal\texpected\tanswer\tkind\tprecision
    1e-1\t3fb999999999999a\t7ff8000000000000\tnear-above\t56
    3e-300\t01c01297d23ab683\tunreadable\tnear-above\t55
    # 2 of 3 cases failed
    # the easiest near miss that was rounded wrongly demanded 56 bits
    """
  with_tool(() => {
    expect check("{cases}\n", "{answers}\n") == CommandResult { exit_code: 1, stdout: "{report}\n" }
  })
}

test "check refuses an unknown decimal that follows repeated answers" with scenarios {
  answers = "1e23 44b52d02c7e14af6\n".repeat(2) + "2e23 44c52d02c7e14af6\n"
  with_tool(() => {
    expect check("1e23\t44b52d02c7e14af6\n".repeat(2), answers)
      == refusal("line 3 of the answers: the decimal isn't one of the cases")
  })
}

// Files and cases that can't be used.

test "check refuses files that it can't use" with scenarios {
  with_tool(() => {
    expect run_command("check cases") == refusal("\"cases\": no such file or folder")
    expect check("# decimal\n") == refusal("there are no cases to check")
    expect check("# decimal\n1e0 3c01\n")
      == refusal("line 2 of the cases: the bits aren't the decimal's correct rounding")
    expect check("1e0 3c00\n", "2e0 4000")
      == refusal("line 1 of the answers: the decimal isn't one of the cases")
  })
}

test "check refuses a case that's far above the largest double" with scenarios {
  with_tool(() => {
    expect check("{each("3.6e308", "7e308", "9.9e308")} 7ff0000000000000\n")
      == refusal("line 1 of the cases: the decimal is outside the format's range")
  })
}

test "check refuses a case beyond the range, even if it's answered rightly" with scenarios {
  cases = "1e23\t44b52d02c7e14af6\n2e308\t7ff0000000000000\n"
  with_tool(() => {
    expect check(cases, "1e23 44b52d02c7e14af6\n2e308 7ff0000000000000\n")
      == refusal("line 2 of the cases: the decimal is outside the format's range")
  })
}

test "the cases stop at each format's lowest exponent, and at the power of two for infinity"
    with scenarios {
  (last, beyond, bits) = each(
    ("1e-324", "9.9e-325", "0000000000000000"),
    ("1e-324", "1e-325", "0000000000000000"),
    ("1.7976931348623159e308", "1.797693134862316e308", "7ff0000000000000"),
    ("1.7976931348623159e308", "2e308", "7ff0000000000000"),
    ("1e-46", "9.9e-47", "00000000"),
    ("3.4028236e38", "3.4028237e38", "7f800000"),
    ("1e-8", "9.9e-9", "0000"),
    ("6.55359e4", "6.5536e4", "7c00"),
  )
  with_tool(() => {
    expect check("{last} {bits}\n{beyond} {bits}\n")
      == refusal("line 2 of the cases: the decimal is outside the format's range")
  })
}

// Files that are cut short.

test "check refuses a double that's cut down to a true case for halves" with scenarios {
  cases = "{suites.header}1.9999999999999999e0\t4000"
  with_tool(() => {
    expect check(cases, "1.9999999999999999e0 4000000000000000\n") == refusal_for_no_lf(2)
  })
}

test "check refuses cases that are cut inside the last column" with scenarios {
  with_tool(() => {
    expect check(suites.header + three_cases.trim_suffix("47\n"), answers_to(three_cases, :f64))
      == refusal_for_no_lf(4)
  })
}

test "check refuses a last line of the cases with no LF, whatever it holds" with scenarios {
  last = each("1e0 3c00", "1e0 3c00\r", "1e0 3c0", three_cases.cut('\n').0, "# deci", " \t", "\r")
  with_tool(() => {
    expect check("{suites.header}{three_cases}{last}", answers_to(three_cases, :f64))
      == refusal_for_no_lf(5)
  })
}

fn expect_whole_lines_or_refusal(left: Str) {
  whole = left.split_inclusive('\n').filter(line => line.ends_with("\n"))
  run = check(left, right_answers(whole.join("")))
  if whole.join("") != left {
    expect run == refusal_for_no_lf(whole.size + 1)
  } else if whole.size <= 1 {
    expect run == refusal("there are no cases to check")
  } else {
    total = (whole.size - 1).with_noun("case", "cases")
    expect run == CommandResult { stdout: "# 0 of {total} failed\n" }
  }
}

test "a suite that's cut anywhere is refused, or its whole lines are marked" (
  suite: SmallSuite,
  cut: Size,
) with scenarios {
  with_tool(() => {
    cases = suite.output()
    expect_whole_lines_or_refusal(cases[..cut % (cases.size + 1)])
  })
}

// The bits of 2 begin with 4000 in every format, so here a cut can leave another format's case.
test "no cut of the cases around 2 blames a correct parser" with scenarios {
  with_tool(() => {
    cases = run_command("around -v 2 -d 17 -f {each(Format.all).name}").stdout
    for cut in 0..=cases.size { expect_whole_lines_or_refusal(cases[..cut]) }
  })
}

// Line ends and byte-order marks.

test "check refuses cases that are separated by CR alone" with scenarios {
  with_tool(() => {
    cases = three_cases.replace("\n", "\r") + each("\n", "")
    expect check(cases, "9.9999999999999983e22 44b52d02c7e14af5\n") == refusal_for_text_after_cr(1)
  })
}

test "check refuses cases that follow a CR in a comment" with scenarios {
  whole = "{suites.header}1e23\t44b52d02c7e14af6\ttie\tinf\n"
  hidden = "{suites.header}{three_cases}".replace("\n", "\r")
  with_tool(() => {
    expect check("{whole}{hidden}{whole}", "1e23 44b52d02c7e14af6\n")
      == refusal_for_text_after_cr(3)
  })
}

test "check takes CR LF, white space after a CR, and a last answer with no LF" with scenarios {
  cases = "{suites.header}{three_cases}1e23 44b52d02c7e14af6\r \n"
  answers = "{right_answers(three_cases)}\n1e23 44b52d02c7e14af6"
  with_tool(() => {
    expect check(cases.replace("\n", "\r\n"), answers.replace("\n", "\r\n"))
      == CommandResult { stdout: "# 0 of 4 cases failed\n" }
  })
}

test "a CR in the answers is only white space" with scenarios {
  with_tool(() => {
    expect check("1e0 3c00\n", "\r1e0\r3c00\r")
      == CommandResult { stdout: "# 0 of 1 case failed\n" }
  })
}

test "check names the first bad line of the cases, whatever is wrong after it" with scenarios {
  with_tool(() => {
    expect check("1e0 3c01\n\r1e0 3c00\n1e0")
      == refusal("line 1 of the cases: the bits aren't the decimal's correct rounding")
    expect check("\r\r\n\r1e0 3c00\n1e0 3c01\n1e0") == refusal_for_text_after_cr(2)
  })
}

table LineEnd | spelling: Str {
  lf          | "\n"
  cr_lf       | "\r\n"
  cr          | "\r"
}

type LineEnds = List<LineEnd> where it.size >= 1

// With no answers, the report has a row for each case that was marked.
test "however a suite's lines end, all of its cases are marked or it's refused" (
  suite: SmallSuite,
  has_header: Bool,
  drawn: LineEnds,
) with scenarios {
  with_tool(() => {
    output = suite.output()
    cases = if has_header { output[..] } else { output.trim_prefix(suites.header) }
    with_lf = check(cases)

    lines = cases.lines()
    ends = List.filled_by(lines.size, at => drawn[at % drawn.size])
    mixed = List.filled_by(lines.size, at => lines[at] + ends[at].spelling).join("")
    expect check(mixed) == match ends.find(:cr) {
      none => with_lf
      some(at) if at == lines.size - 1 => refusal_for_no_lf(at + 1)
      some(at) => refusal_for_text_after_cr(at + 1)
    }
  })
}

test "check skips a byte-order mark at the start of either file, and nowhere else" with scenarios {
  line = "\u{feff}1e0 3c00\n"
  with_tool(() => {
    expect check(line, line) == CommandResult { stdout: "# 0 of 1 case failed\n" }
    expect check(line, line.repeat(2))
      == refusal("line 2 of the answers: the decimal isn't one of the cases")
    expect check(line.trim_end()) == refusal_for_no_lf(1)
    expect check("\u{feff}") == refusal("there are no cases to check")
  })
}

test "check marks the outermost doubles after a byte-order mark" with scenarios {
  cases = "\u{feff}1e-324\t0000000000000000\n1.7976931348623159e308\t7ff0000000000000\n"
  answers = "\u{feff}1e-324 0\n1.7976931348623159e308 7ff0000000000000\n"
  with_tool(() => {
    expect check(cases, answers) == CommandResult { stdout: "# 0 of 2 cases failed\n" }
  })
}
