import server/scenarios { CommandResult, run_command, start_command }

test "generate ranks all the chosen exponents and digit counts together" with scenarios {
  with_tool(() => {
    expect run_command("generate -e 23,-300 -d 1,17 -n 1").stdout.lines() == [
      "# decimal\tbits\tkind\thardness",
      "1e23\t44b52d02c7e14af6\ttie\tinf",
      "1.0000000000131072e23\t44b52d02c7e27c24\ttie\tinf",
      "1.0000000000262144e23\t44b52d02c7e3ad50\ttie\tinf",
      "2e23\t44c52d02c7e14af6\ttie\tinf",
      "4.2043939226778087e-300\t01c68674e88d802b\tnear-below\t110.65",
      "9.9999999999690405e23\t44ea784379d9439a\tnear-above\t72.73",
      "9e23\t44e7d2a320dd7455\tnear-below\t54.99",
      "3e-300\t01c01297d23ab683\tnear-above\t54.88",
    ]
  })
}

test "generate covers every exponent of the format by default" with scenarios {
  with_tool(() => {
    expect run_command("generate -f f16 -d 6 -n 1 -t 0").stdout.lines().size == 1 + 13
  })
}

test "generate ranks the cases of its default exponents together" with scenarios {
  suite = """
    # decimal\tbits\tkind\thardness
    4.11e3\t6c04\ttie\tinf
    1.01e4\t70ee\ttie\tinf
    6.67e-3\t1ed5\tnear-above\t21.80
    5.88e-5\t03db\tnear-above\t21.65
    5.69e-2\t2b48\tnear-below\t21.15
    1.01e-4\t069e\tnear-below\t20.45
    7.54e-6\t007f\tnear-above\t19.21
    2.37e-1\t3396\tnear-above\t18.89
    1.98e0\t3fec\tnear-above\t16.63
    3.19e1\t4ffa\tnear-above\t14.32
    6.53e4\t7bf9\tnear-above\t13.99
    2.98e-8\t0000\tnear-below\t13.65
    1.49e-7\t0002\tnear-below\t13.65
    9.99e3\t70e1\tnear-above\t12.29
    """
  with_tool(() => {
    expect run_command("generate -f f16 -d 3 -n 1 -t 1") == CommandResult { stdout: "{suite}\n" }
  })
}

test "generate has the defaults that its help gives" with scenarios {
  with_tool(() => {
    expect run_command("generate -e 23")
      == run_command("generate -e 23 -d 15..20 -n 10 -t 2 -f f64")
  })
}

test "generate takes the last of an option that has one value" with scenarios {
  suite = """
    # decimal\tbits\tkind\thardness
    1.00000128e10\t50150306\ttie\tinf
    1.02e10\t5017fdea\ttie\tinf
    9.99999529e10\t51ba43b2\tnear-above\t34.54
    9.77e10\t51b5fafe\tnear-above\t28.51
    """
  with_tool(() => {
    expect run_command("generate -f f16 -e 10 -n 5 -t 0 -d 3 -d 9 -f f32 -n 1 -t 1")
      == CommandResult { stdout: "{suite}\n" }
  })
}

test "generate writes a case once, however often it's chosen" with scenarios {
  with_tool(() => {
    expect run_command("generate -e 5,4..5 -d 17,17") == run_command("generate -e 4..5 -d 17")
  })
}

test "generate searches every list of a repeated option" with scenarios {
  suite = """
    # decimal\tbits\tkind\thardness
    1.0000000000131072e23\t44b52d02c7e27c24\ttie\tinf
    7.8459735791271921e65\t4d9dcd0089c1314e\tnear-below\t118.08
    3.2036389554852395e65\t4d885617887e68e8\tnear-below\t108.14
    9.9999999999690405e23\t44ea784379d9439a\tnear-above\t72.73
    9.9999999998998875e23\t44ea784379d87a56\tnear-below\t72.73
    """
  with_tool(() => {
    expect run_command("generate -e 23 -e 65 -d 17 -n 2 -t 1")
      == CommandResult { stdout: "{suite}\n" }
  })
}

test "generate searches a number once, however many lists have it" with scenarios {
  suite = """
    # decimal\tbits\tkind\thardness
    1e23\t44b52d02c7e14af6\ttie\tinf
    1.08e23\t44b6deb1154f79ec\ttie\tinf
    1.4e23\t44bda56a4b0835c0\ttie\tinf
    1.86e-3\t3f5e7967caea747e\tnear-above\t62.37
    9.63e23\t44e97d8ab515ea8e\tnear-below\t58.67
    1.2e-3\t3f53a92a30553261\tnear-below\t58.34
    8.7e23\t44e707596c91ce52\tnear-below\t57.53
    9e-3\t3f826e978d4fdf3b\tnear-below\t55.42
    9e23\t44e7d2a320dd7455\tnear-below\t54.99
    """
  with_tool(() => {
    expect run_command("generate -e -3 --digits 1..2 --exponents 23 -d 2..3 -e -3 -n 1 -t 1")
      == CommandResult { stdout: "{suite}\n" }
  })
}

// One use of `-e` or `-d`. Its numbers are few, so that lists often overlap, and 0 isn't a digit
// count.
data ListOption { is_digits: Bool, is_long: Bool, ranges: ListedRanges }
type ListedRanges = List<(ListedNumber, ListedNumber)> where 1 <= it.size <= 2
type ListedNumber = Int where 0 <= it <= 4
type ListOptions = List<ListOption> where it.size <= 6

fn ListOption.text(self) -> Text {
  (short, long) = if @is_digits { ("-d", "--digits") } else { ("-e", "--exponents") }
  list = @ranges.map(((a, b)) => if a == b { "{a}" } else { "{min(a, b)}..{max(a, b)}" }).join(",")
  "{if @is_long { long } else { short }} {list}"
}

fn ListOption.names(self, number: Int) -> Bool {
  @ranges.any(((a, b)) => min(a, b) <= number <= max(a, b))
}

// The numbers that any of these options names, or the default ones if there are no options.
fn named(options: [ListOption], low: Int, high: Int) -> List<Int> {
  if options.is_empty() { return List.filled_by(high - low + 1, at => low + at) }
  [0, 1, 2, 3, 4].filter(number => options.any(option => option.names(number)))
}

test "every named exponent is searched once at every named digit count" (options: ListOptions)
    with scenarios {
  exponents = named(options.filter(option => not option.is_digits), -8, 4)
  digit_counts = named(options.filter(option => option.is_digits), 15, 20)
  with_tool(() => {
    run = run_command("generate -f f16 -n 1 -t 1 {options.map(option => option.text()).join(" ")}")
    if digit_counts.has(0) {
      expect run == refusal("--digits has to be at least 1")
      return
    }

    var expected: Text = suites.header
    for exponent in exponents {
      for digit_count in digit_counts {
        target = Target { format: :f16, exponent: i32(exponent), digit_count: i32(digit_count) }
        for case in generate.suite([target], 1, 1).cases { expected.add(suites.line(case)) }
      }
    }

    expect run.exit_code == 0 and run.stdout.lines().sorted() == expected.lines().sorted()
  })
}

test "generate refuses what it can't search" with scenarios {
  with_tool(() => {
    expect run_command("generate -e 309")
      == refusal("f64 has midpoints only at --exponents -324..308")
    expect run_command("generate -f f32 -e -47..0")
      == refusal("f32 has midpoints only at --exponents -46..38")
    expect run_command("generate -d 0..3") == refusal("--digits has to be at least 1")
    expect run_command("generate -d 9..3").exit_code == 2
    expect run_command("generate -n -1").exit_code == 2
  })
}

test "generate refuses a bad list that a good one follows" with scenarios {
  with_tool(() => {
    expect run_command("generate -e 400 -e 23 -d 1")
      == refusal("f64 has midpoints only at --exponents -324..308")
    expect run_command("generate -e 23 -d 0 -d 1") == refusal("--digits has to be at least 1")
    expect run_command("generate -e x -e 23 -d 1")
      == refusal("--exponents has to be numbers or rising ranges, such as 15..17,19 (see --help)")
  })
}

test "a reader that goes away ends the tool with 141" with scenarios {
  with_tool(() => {
    process = start_command("generate -e 0 -d 1")
    process.close_output()
    expect process.wait_for_exit(1m) == 141
  })
}
