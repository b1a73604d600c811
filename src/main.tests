// These tests run the real main on a simulated machine.
import server/scenarios { CommandResult, run_command, start_command, write_file }
import ./suites

fn with_tool(scene: fn()) { scenarios.run(main, autostart: false, scene) }

fn refusal(message: Str) -> CommandResult {
  CommandResult { exit_code: 2, stderr: "halfway: {message}\n" }
}

test "check passes a correct parser on what generate wrote" with scenarios {
  with_tool(() => {
    cases = run_command("generate -e -324,-308,23,308 -d 2,19 -n 2 -t 1").stdout
    var answers = ""
    for line in cases.lines()[1..] {
      text = line.cut('\t').0
      float = text.to_float() else F64.infinity()
      answers.add("{text} {float.bits().hex(16)}\n")
    }

    write_file("cases", cases)
    write_file("answers", answers)
    passed = CommandResult { stdout: "# 0 of 18 cases failed\n" }
    expect run_command("check cases answers") == passed
    expect run_command("check cases", input: answers) == passed
    expect run_command("check cases -", input: answers) == passed
  })
}

test "check exits with 1 if an answer is wrong or missing" with scenarios {
  with_tool(() => {
    write_file("cases", "1e23\t44b52d02c7e14af6\ttie\tinf\r\n")
    expect run_command("check cases", input: "1e23 44b52d02c7e14af7\r\n") == CommandResult {
      exit_code: 1,
      stdout: "# decimal\texpected\tanswer\tkind\tprecision\n"
        + "1e23\t44b52d02c7e14af6\t44b52d02c7e14af7\ttie\texact\n# 1 of 1 case failed\n",
    }

    expect run_command("check cases").exit_code == 1
  })
}

const mixed_cases = """
  2.04799823e3\t44fffff2
  4.09599646e3\t457ffff2
  1.0001e0\t3c00
  1e-8\t0000
  1e23\t44b52d02c7e14af6
  """

test "check passes right answers that are padded with zeros" with scenarios {
  answers = """
    2.04799823e3 0000000044fffff2
    4.09599646e3 0X00000000457FFFF2
    1.0001e0 00003c00
    1e-8 0000000000000000
    1e23 000000000000000044b52d02c7e14af6
    """
  with_tool(() => {
    write_file("cases", "{mixed_cases}\n")
    expect run_command("check cases", input: "{answers}\n")
      == CommandResult { stdout: "# 0 of 5 cases failed\n" }
  })
}

test "check tells a wrong padded answer from one that's too large" with scenarios {
  answers = """
    2.04799823e3 0000000044fffff1
    4.09599646e3 00000001457ffff2
    1.0001e0 3c000
    1e-8 0x
    1e23 144b52d02c7e14af6
    1e-1 03dcccccd
    """
  report = """
    # decimal\texpected\tanswer\tkind\tprecision
    2.04799823e3\t44fffff2\t44fffff1\tnear-above\t37
    4.09599646e3\t457ffff2\tunreadable\tnear-above\t37
    1.0001e0\t3c00\tunreadable\tnear-below\t12
    1e-8\t0000\tunreadable\tnear-below\t1
    1e23\t44b52d02c7e14af6\tunreadable\ttie\texact
    # 5 of 6 cases failed
    # the easiest near miss that was rounded wrongly demanded 37 bits
    """
  with_tool(() => {
    write_file("cases", "{mixed_cases}\n1e-1\t3dcccccd\n")
    expect run_command("check cases", input: "{answers}\n")
      == CommandResult { exit_code: 1, stdout: "{report}\n" }
  })
}

test "check counts a repeated case once, at the place of its first line" with scenarios {
  cases = """
    4.09599646e3\t457ffff2\tnear-above\tfrom a bug report
    2.04799823e3\t44fffff2
    1e-1\t3dcccccd
    2.04799823e3\t44fffff2
    4.09599646e3\t457ffff2
    4.09599646e3\t457ffff2
    """
  report = """
    # decimal\texpected\tanswer\tkind\tprecision
    4.09599646e3\t457ffff2\tmissing\tnear-above\t37
    2.04799823e3\t44fffff2\t44fffff1\tnear-above\t37
    # 2 of 3 cases failed
    # the easiest near miss that was rounded wrongly demanded 37 bits
    """
  with_tool(() => {
    write_file("cases", "{cases}\n")
    expect run_command("check cases", input: "1e-1 3dcccccd\n2.04799823e3 44fffff1\n")
      == CommandResult { exit_code: 1, stdout: "{report}\n" }
  })
}

test "check refuses a repeated decimal with wrong bits, or in another format" with scenarios {
  twice = "1e23\t44b52d02c7e14af6\n".repeat(2)
  with_tool(() => {
    write_file("cases", "{twice}1e23\t44b52d02c7e14af7\n")
    expect run_command("check cases", input: "1e23 44b52d02c7e14af6\n")
      == refusal("line 3 of the cases: the bits aren't the decimal's correct rounding")
    write_file("cases", "{twice}1e23\t65a96816\n")
    expect run_command("check cases", input: "1e23 44b52d02c7e14af6\n")
      == refusal("line 3 of the cases: the decimal is listed twice, in different formats")
  })
}

test "check takes joined suites, with an answer for every line" with scenarios {
  cases = """
    # decimal\tbits\tkind\thardness
    1e23\t44b52d02c7e14af6\ttie\tinf
    9e23\t44e7d2a320dd7455\tnear-below\t54.99
    # decimal\tbits\tkind\thardness
    1e23\t44b52d02c7e14af6\ttie\tinf
    9.9999999999999983e22\t44b52d02c7e14af5\tnear-below\t58.64
    9.9999999999999984e22\t44b52d02c7e14af6\tnear-above\t56.84
    9.9999999999999999e22\t44b52d02c7e14af6\tnear-below\t56.47
    """
  right = """
    1e23 44b52d02c7e14af6
    9e23 44e7d2a320dd7455
    1e23 44b52d02c7e14af6
    9.9999999999999983e22 44b52d02c7e14af5
    9.9999999999999984e22 44b52d02c7e14af6
    9.9999999999999999e22 44b52d02c7e14af6
    """
  faulty = """
    1e23 44b52d02c7e14af7
    9e23 44e7d2a320dd7455
    1e23 44b52d02c7e14af7
    9.9999999999999983e22 44b52d02c7e14af5
    9.9999999999999984e22 44b52d02c7e14af5
    9.9999999999999999e22 44b52d02c7e14af6
    """
  report = """
    # decimal\texpected\tanswer\tkind\tprecision
    1e23\t44b52d02c7e14af6\t44b52d02c7e14af7\ttie\texact
    9.9999999999999984e22\t44b52d02c7e14af6\t44b52d02c7e14af5\tnear-above\t57
    # 2 of 5 cases failed
    # the easiest near miss that was rounded wrongly demanded 57 bits
    """
  with_tool(() => {
    write_file("cases", "{cases}\n")
    expect run_command("check cases", input: "{right}\n")
      == CommandResult { stdout: "# 0 of 5 cases failed\n" }
    expect run_command("check cases", input: "{faulty}\n")
      == CommandResult { exit_code: 1, stdout: "{report}\n" }
  })
}

test "check takes more answers than a case has lines, however they're spelled" with scenarios {
  answers = "1.0001e0 3c00\n1e-8 0\n1.0001e0 0X00003C00\n1e-8 0000\n1.0001e0 3c00\n"
  with_tool(() => {
    write_file("cases", "1.0001e0\t3c00\n1e-8\t0000\n")
    expect run_command("check cases", input: answers)
      == CommandResult { stdout: "# 0 of 2 cases failed\n" }
  })
}

test "check reports a repeated unreadable answer once" with scenarios {
  with_tool(() => {
    write_file("cases", "6.552e4\t7c00\n6.5519e4\t7bff\n".repeat(2))
    expect run_command("check cases", input: "6.552e4 error\n6.5519e4 7bff\n".repeat(2))
      == CommandResult {
        exit_code: 1,
        stdout: "# decimal\texpected\tanswer\tkind\tprecision\n"
          + "6.552e4\t7c00\tunreadable\ttie\texact\n# 1 of 2 cases failed\n",
      }
  })
}

test "check refuses an unknown decimal that follows repeated answers" with scenarios {
  answers = "1e23 44b52d02c7e14af6\n".repeat(2) + "2e23 44c52d02c7e14af6\n"
  with_tool(() => {
    write_file("cases", "1e23\t44b52d02c7e14af6\n".repeat(2))
    expect run_command("check cases", input: answers)
      == refusal("line 3 of the answers: the decimal isn't one of the cases")
  })
}

test "check refuses files that it can't use" with scenarios {
  with_tool(() => {
    expect run_command("check cases") == refusal("\"cases\": no such file or folder")
    write_file("cases", "# decimal\n")
    expect run_command("check cases") == refusal("there are no cases to check")
    write_file("cases", "# decimal\n1e0 3c01\n")
    expect run_command("check cases")
      == refusal("line 2 of the cases: the bits aren't the decimal's correct rounding")
    write_file("cases", "1e0 3c00\n")
    expect run_command("check cases", input: "2e0 4000")
      == refusal("line 1 of the answers: the decimal isn't one of the cases")
  })
}

test "check refuses a case that's far above the largest double" with scenarios {
  with_tool(() => {
    write_file("cases", "{each("3.6e308", "7e308", "9.9e308")} 7ff0000000000000\n")
    expect run_command("check cases")
      == refusal("line 1 of the cases: the decimal is outside the format's range")
  })
}

test "around takes the format's edges if no float is named" with scenarios {
  suite = """
    # decimal\tbits\tkind\thardness
    3e-8\t0001\tnear-above\t7.24
    9e-8\t0002\tnear-above\t7.24
    5e-7\t0008\tnear-below\t6.25
    1e-6\t0011\tnear-above\t5.90
    9e-7\t000f\tnear-below\t5.27
    2e-7\t0003\tnear-below\t4.60
    8e-8\t0001\tnear-below\t3.25
    2e-8\t0000\tnear-below\t1.60
    """
  with_tool(() => {
    expect run_command("around -f f16 -d 1") == CommandResult { stdout: "{suite}\n" }
  })
}

test "around has the defaults that its help gives" with scenarios {
  with_tool(() => {
    expect run_command("around -f f16") == run_command("around -f f16 -d 15..20,full,2000")
  })
}

test "around lists a decimal once, however its digit count is named" with scenarios {
  with_tool(() => {
    // No midpoint between halves has more than 22 digits.
    expect run_command("around -f f16 -d full,1..9 -d 5..22,full")
      == run_command("around -f f16 -d 1..22")
  })
}

test "a bad list of digit counts is refused, and only around takes full" with scenarios {
  with_tool(() => {
    expect run_command("around -d 0,full -d 1") == refusal("--digits has to be at least 1")
    expect run_command("around -d 1..full -d 1") == refusal(
      "--digits has to be numbers, rising ranges or full, such as 15..17,19,full (see --help)"
    )
    expect run_command("generate -d full")
      == refusal("--digits has to be numbers or rising ranges, such as 15..17,19 (see --help)")
  })
}

test "around lists a midpoint's cases once, however many floats share it" with scenarios {
  with_tool(() => {
    expect run_command("around -f f16 -b 0..2,1 -b 2 -b 7bff..7c00")
      == run_command("around -f f16 -b 0,2,7bff")
  })
}

test "around prints just the header if there are no cases" with scenarios {
  with_tool(() => {
    expect run_command("around -f f16 -b 3c00 -d 1..3") == CommandResult { stdout: suites.header }
  })
}

test "around refuses bad bits that good ones follow" with scenarios {
  with_tool(() => {
    expect run_command("around -f f16 -b 7bff..7c01 -b 3c00")
      == refusal("--bits can't be above 7c00, which is f16's infinity")
    expect run_command("around -b 0..ffffffffffffffff -b 1")
      == refusal("--bits can't be above 7ff0000000000000, which is f64's infinity")
    expect run_command("around -b 2..1 -b 1") == refusal(
      "--bits has to be floats' bits in hex or rising ranges, such as 0,3c00..3c03 (see --help)"
    )
  })
}

test "around refuses a bad list at once, even beside a huge one" with scenarios {
  with_tool(() => {
    expect run_command("around -b 0..7ff0000000000000 -d 0")
      == refusal("--digits has to be at least 1")
    expect run_command("around -f f16 -b 7c01 -d 1..2000000000")
      == refusal("--bits can't be above 7c00, which is f16's infinity")
  })
}

test "around takes floats by value and by bits together" with scenarios {
  suite = """
    # decimal\tbits\tkind\thardness
    1.7976931348623158e308\t7fefffffffffffff\tnear-below\t57.65
    2.2250738585072016e-308\t0010000000000000\tnear-below\t56.04
    2.2250738585072011e-308\t000fffffffffffff\tnear-below\t55.78
    2.2250738585072012e-308\t0010000000000000\tnear-above\t54.95
    2.2250738585072017e-308\t0010000000000001\tnear-above\t54.82
    1.7976931348623159e308\t7ff0000000000000\tnear-above\t54.12
    """
  with_tool(() => {
    expect run_command("around -v 2.2250738585072012e-308 -b 7ff0000000000000 -d 17")
      == CommandResult { stdout: "{suite}\n" }
  })
}

test "around finds cases that don't have their midpoint's exponent" with scenarios {
  suite = """
    # decimal\tbits\tkind\thardness
    9.0071992547409915e15\t4340000000000000\ttie\tinf
    9.007199254740993e15\t4340000000000000\ttie\tinf
    9.9999999999999983222784e22\t44b52d02c7e14af6\ttie\tinf
    1e23\t44b52d02c7e14af6\ttie\tinf
    9.9999999999999983222783e22\t44b52d02c7e14af5\tnear-below\t76.40
    9.9999999999999983222785e22\t44b52d02c7e14af6\tnear-above\t76.40
    9.9999999999999983e22\t44b52d02c7e14af5\tnear-below\t58.64
    9.9999999999999984e22\t44b52d02c7e14af6\tnear-above\t56.84
    9.9999999999999999e22\t44b52d02c7e14af6\tnear-below\t56.47
    9.0071992547409929e15\t4340000000000000\tnear-below\t56.32
    9.0071992547409931e15\t4340000000000001\tnear-above\t56.32
    9.0071992547409914e15\t433fffffffffffff\tnear-below\t56.32
    9.0071992547409916e15\t4340000000000000\tnear-above\t56.32
    9.999999999999998e22\t44b52d02c7e14af5\tnear-below\t54.78
    9.999999999999999e22\t44b52d02c7e14af6\tnear-above\t53.71
    """
  with_tool(() => {
    expect run_command("around --values 01.00E+23,9007199254740993 -d 1,16..17 --digits full")
      == CommandResult { stdout: "{suite}\n" }
  })
}

test "around takes values that round to zero or infinity" with scenarios {
  suite = """
    # decimal\tbits\tkind\thardness
    2.98023223876953125e-8\t0000\ttie\tinf
    6.552e4\t7c00\ttie\tinf
    6.55199999999999999999999999999e4\t7bff\tnear-below\t99.05
    6.55200000000000000000000000001e4\t7c00\tnear-above\t99.05
    2.98023223876953124999999999999e-8\t0000\tnear-below\t97.91
    2.98023223876953125000000000001e-8\t0001\tnear-above\t97.91
    2.98023223876953124e-8\t0000\tnear-below\t58.05
    2.98023223876953126e-8\t0001\tnear-above\t58.05
    2.98e-8\t0000\tnear-below\t13.65
    6.551e4\t7bff\tnear-below\t12.68
    6.553e4\t7c00\tnear-above\t12.68
    2.99e-8\t0001\tnear-above\t8.25
    3e-8\t0001\tnear-above\t7.24
    2.9e-8\t0000\tnear-below\t5.22
    3.1e-8\t0001\tnear-above\t4.64
    2e-8\t0000\tnear-below\t1.60
    """
  with_tool(() => {
    expect run_command("around -f f16 -v 0,1e-999 -v 1e99999999999999999999 -d 1..3,full,30")
      == CommandResult { stdout: "{suite}\n" }
  })
}

test "around takes a range of bits, in a format that's named last" with scenarios {
  suite = """
    # decimal\tbits\tkind\thardness
    9.999999701976776123046875e-1\t3f800000\ttie\tinf
    1.000000059604644775390625e0\t3f800000\ttie\tinf
    1.000000178813934326171875e0\t3f800002\ttie\tinf
    9.999999701976776123046874e-1\t3f7fffff\tnear-below\t83.05
    9.999999701976776123046876e-1\t3f800000\tnear-above\t83.05
    1.000000178813934326171874e0\t3f800001\tnear-below\t79.73
    1.000000178813934326171876e0\t3f800002\tnear-above\t79.73
    1.000000059604644775390624e0\t3f800000\tnear-below\t79.73
    1.000000059604644775390626e0\t3f800001\tnear-above\t79.73
    1.00000006e0\t3f800001\tnear-above\t31.24
    9.99999971e-1\t3f800000\tnear-above\t30.22
    1.00000018e0\t3f800002\tnear-above\t29.65
    9.99999969e-1\t3f7fffff\tnear-below\t29.64
    1.00000017e0\t3f800001\tnear-below\t26.76
    1.00000005e0\t3f800000\tnear-below\t26.63
    """
  with_tool(() => {
    expect run_command("around --bits 3f800000..0X003F800001 -v 1. -d 9,full -f f32")
      == CommandResult { stdout: "{suite}\n" }
  })
}

test "around tries 15 to 20 digits, the full midpoint and 2,000 digits by default" with scenarios {
  suite = """
    # decimal\tbits\tkind\thardness
    9.9999999999999998612221219218554324470460414886474609375e-2\t3fb999999999999a\ttie\tinf
    1.00000000000000012490009027033011079765856266021728515625e-1\t3fb999999999999a\ttie\tinf
    9.9999999999999998612221219218554324470460414886474609374{"9".repeat(1944)}e-2\t3fb9999999999999\tnear-below\t6643.86
    9.9999999999999998612221219218554324470460414886474609375{"0".repeat(1943)}1e-2\t3fb999999999999a\tnear-above\t6643.86
    1.00000000000000012490009027033011079765856266021728515624{"9".repeat(1943)}e-1\t3fb999999999999a\tnear-below\t6640.53
    1.00000000000000012490009027033011079765856266021728515625{"0".repeat(1942)}1e-1\t3fb999999999999b\tnear-above\t6640.53
    1.00000000000000012490009027033011079765856266021728515624e-1\t3fb999999999999a\tnear-below\t186.03
    1.00000000000000012490009027033011079765856266021728515626e-1\t3fb999999999999b\tnear-above\t186.03
    9.9999999999999998612221219218554324470460414886474609374e-2\t3fb9999999999999\tnear-below\t186.03
    9.9999999999999998612221219218554324470460414886474609376e-2\t3fb999999999999a\tnear-above\t186.03
    1.0000000000000001249e-1\t3fb999999999999a\tnear-below\t73.23
    9.9999999999999998612e-2\t3fb9999999999999\tnear-below\t68.62
    9.9999999999999998613e-2\t3fb999999999999a\tnear-above\t66.80
    9.999999999999999861e-2\t3fb9999999999999\tnear-below\t65.29
    9.999999999999999862e-2\t3fb999999999999a\tnear-above\t63.48
    1.000000000000000125e-1\t3fb999999999999b\tnear-above\t63.12
    9.99999999999999986e-2\t3fb9999999999999\tnear-below\t62.83
    1.0000000000000001251e-1\t3fb999999999999b\tnear-above\t62.12
    9.99999999999999987e-2\t3fb999999999999a\tnear-above\t59.98
    1.000000000000000124e-1\t3fb999999999999a\tnear-below\t59.95
    9.9999999999999999e-2\t3fb999999999999a\tnear-above\t57.84
    1.00000000000000012e-1\t3fb999999999999a\tnear-below\t57.50
    1.00000000000000013e-1\t3fb999999999999b\tnear-above\t57.44
    9.9999999999999998e-2\t3fb9999999999999\tnear-below\t57.18
    1.0000000000000001e-1\t3fb999999999999a\tnear-below\t55.16
    """
  with_tool(() => {
    expect run_command("around -v .1") == CommandResult { stdout: "{suite}\n" }
  })
}

test "around's default cases may be on both sides of a power of ten" with scenarios {
  suite = """
    # decimal\tbits\tkind\thardness
    9.9999999999999983222784e22\t44b52d02c7e14af6\ttie\tinf
    1e23\t44b52d02c7e14af6\ttie\tinf
    9.{"9".repeat(1999)}e22\t44b52d02c7e14af6\tnear-below\t6643.86
    9.9999999999999983222783{"9".repeat(1977)}e22\t44b52d02c7e14af5\tnear-below\t6643.86
    9.9999999999999983222784{"0".repeat(1976)}1e22\t44b52d02c7e14af6\tnear-above\t6643.86
    1.{"0".repeat(1998)}1e23\t44b52d02c7e14af7\tnear-above\t6640.53
    9.9999999999999983222783e22\t44b52d02c7e14af5\tnear-below\t76.40
    9.9999999999999983222785e22\t44b52d02c7e14af6\tnear-above\t76.40
    9.9999999999999983223e22\t44b52d02c7e14af6\tnear-above\t68.65
    9.9999999999999983222e22\t44b52d02c7e14af5\tnear-below\t66.79
    9.9999999999999999999e22\t44b52d02c7e14af6\tnear-below\t66.44
    9.999999999999998322e22\t44b52d02c7e14af5\tnear-below\t64.96
    9.999999999999998323e22\t44b52d02c7e14af6\tnear-above\t63.59
    9.999999999999999999e22\t44b52d02c7e14af6\tnear-below\t63.12
    1.0000000000000000001e23\t44b52d02c7e14af7\tnear-above\t63.12
    9.99999999999999832e22\t44b52d02c7e14af5\tnear-below\t61.93
    9.99999999999999833e22\t44b52d02c7e14af6\tnear-above\t60.17
    9.99999999999999999e22\t44b52d02c7e14af6\tnear-below\t59.79
    1.000000000000000001e23\t44b52d02c7e14af7\tnear-above\t59.79
    9.9999999999999983e22\t44b52d02c7e14af5\tnear-below\t58.64
    9.9999999999999984e22\t44b52d02c7e14af6\tnear-above\t56.84
    9.9999999999999999e22\t44b52d02c7e14af6\tnear-below\t56.47
    1.00000000000000001e23\t44b52d02c7e14af7\tnear-above\t56.47
    9.999999999999998e22\t44b52d02c7e14af5\tnear-below\t54.78
    9.999999999999999e22\t44b52d02c7e14af6\tnear-above\t53.71
    """
  with_tool(() => {
    expect run_command("around -v 1e23") == CommandResult { stdout: "{suite}\n" }
  })
}

test "around has the same default digit counts for halves" with scenarios {
  suite = """
    # decimal\tbits\tkind\thardness
    2.98023223876953125e-8\t0000\ttie\tinf
    2.98023223876953124{"9".repeat(1982)}e-8\t0000\tnear-below\t6642.11
    2.98023223876953125{"0".repeat(1981)}1e-8\t0001\tnear-above\t6642.11
    2.9802322387695312499e-8\t0000\tnear-below\t64.69
    2.9802322387695312501e-8\t0001\tnear-above\t64.69
    2.980232238769531249e-8\t0000\tnear-below\t61.37
    2.980232238769531251e-8\t0001\tnear-above\t61.37
    2.98023223876953124e-8\t0000\tnear-below\t58.05
    2.98023223876953126e-8\t0001\tnear-above\t58.05
    2.9802322387695312e-8\t0000\tnear-below\t55.73
    2.9802322387695313e-8\t0001\tnear-above\t55.73
    2.980232238769531e-8\t0000\tnear-below\t53.40
    2.980232238769532e-8\t0001\tnear-above\t51.82
    2.98023223876953e-8\t0000\tnear-below\t51.08
    2.98023223876954e-8\t0001\tnear-above\t48.28
    """
  with_tool(() => {
    expect run_command("around -f f16 -b 0") == CommandResult { stdout: "{suite}\n" }
  })
}

test "around refuses a bad value that a good one follows" with scenarios {
  with_tool(() => {
    expect run_command("around -v {each("1..2", "-1", "+1", "inf")} -v 1") == refusal(
      "--values has to be decimals with no sign in front, such as .1,65504,1e-23 (see --help)"
    )
  })
}

// The answers of std's parser for doubles or singles, if it's given only so many digits of each
// case.
fn answers_to(cases: Str, format: Format, kept_digits: Size = Size.largest()) -> Text {
  var answers = ""
  for line in cases.lines().filter(line => not line.starts_with("#")) {
    text = line.cut('\t').0
    end = text.find_or_end('e')
    kept = text[..end].first_bytes(kept_digits + ".".size) + text[end..]
    answer: u64 = if format == :f64 {
      (kept.to_float() else F64.infinity()).bits()
    } else {
      (kept.to_f32() else F32.infinity()).bits()
    }

    answers.add("{text} {answer.hex(16)}\n")
  }

  answers
}

type Length = Int where 1 <= it <= 40

test "check passes a correct parser on what around wrote" (drawn: u64, length: Length)
    with scenarios {
  format: Format = each(:f64, :f32)
  infinity = u64(format.infinity())
  bits = "0,{format.hex(drawn % infinity)},{format.hex(infinity)}"
  with_tool(() => {
    cases = run_command("around -f {format.name} -b {bits} -d {length}").stdout
    write_file("cases", cases)
    expect run_command("check cases", input: answers_to(cases, format))
      == CommandResult { stdout: "# 0 of {cases.lines().size - 1} cases failed\n" }
  })
}

test "by default, around fails a parser that keeps only 800 digits" with scenarios {
  with_tool(() => {
    cases = run_command("around -v 1e23").stdout
    careless = answers_to(cases, :f64, kept_digits: 800)
    write_file("cases", cases)
    expect run_command("check cases", input: answers_to(cases, :f64)).exit_code == 0
    expect run_command("check cases", input: careless).exit_code == 1
  })
}

type KeptDigits = Int where 1 <= it < 2000

// Infinity is left out, since a tie beside it rounds up, as anything above that tie does.
test "by default, around fails a parser that drops late digits, at any finite float" (
  drawn: u64,
  kept_digits: KeptDigits,
) with scenarios {
  format: Format = each(:f64, :f32)
  bits = format.hex(drawn % u64(format.infinity()))
  with_tool(() => {
    cases = run_command("around -f {format.name} -b {bits}").stdout
    write_file("cases", cases)
    expect run_command("check cases", input: answers_to(cases, format)).exit_code == 0
    expect run_command("check cases", input: answers_to(cases, format, kept_digits)).exit_code == 1
  })
}

fn refusal_for_no_lf(line_number: Int) -> CommandResult {
  refusal(
    "line {line_number} of the cases: it doesn't end in a newline (LF);"
      + " add one, unless the file was cut short"
  )
}

test "check refuses a double that's cut down to a true case for halves" with scenarios {
  with_tool(() => {
    write_file("cases", "{suites.header}1.9999999999999999e0\t4000")
    expect run_command("check cases", input: "1.9999999999999999e0 4000000000000000\n")
      == refusal_for_no_lf(2)
  })
}

const three_cases = "9.9999999999999983e22\t44b52d02c7e14af5\tnear-below\t58.64\n"
  + "9.9999999999999984e22\t44b52d02c7e14af6\tnear-above\t56.84\n"
  + "9.9999999999999999e22\t44b52d02c7e14af6\tnear-below\t56.47\n"

test "check refuses cases that are cut inside the last column" with scenarios {
  with_tool(() => {
    write_file("cases", suites.header + three_cases.trim_suffix("47\n"))
    expect run_command("check cases", input: answers_to(three_cases, :f64)) == refusal_for_no_lf(4)
  })
}

test "check refuses a last line of the cases with no LF, whatever it holds" with scenarios {
  last = each("1e0 3c00", "1e0 3c00\r", "1e0 3c0", three_cases.cut('\n').0, "# deci", " \t", "\r")
  with_tool(() => {
    write_file("cases", "{suites.header}{three_cases}{last}")
    expect run_command("check cases", input: answers_to(three_cases, :f64)) == refusal_for_no_lf(5)
  })
}

// A command that writes a few cases, or sometimes none.
data SmallSuite { is_around: Bool, format: Format, exponent: CommonExponent, length: Length }
type CommonExponent = Int where 0 <= it <= 4  // Every format has these.

fn SmallSuite.output(self) -> Text {
  command = if @is_around { "around -v 2e{@exponent}" } else { "generate -n 2 -e {@exponent}" }
  run_command("{command} -f {@format.name} -d {@length}").stdout
}

// The first two columns of the cases are a correct parser's answers.
fn right_answers(cases: Str) -> Text {
  cases.lines().map(line => line.split('\t').list()[..2].join(" ")).join("\n")
}

fn expect_whole_lines_or_refusal(left: Str) {
  write_file("cases", left)
  whole = left.split_inclusive('\n').filter(line => line.ends_with("\n"))
  run = run_command("check cases", input: right_answers(whole.join("")))
  if whole.join("") != left {
    expect run == refusal_for_no_lf(whole.size + 1)
  } else if whole.size <= 1 {
    expect run == refusal("there are no cases to check")
  } else {
    total = (whole.size - 1).with_noun("case", "cases")
    expect run == CommandResult { stdout: "# 0 of {total} failed\n" }
  }
}

test "a suite that's cut anywhere is refused, or its whole lines are marked" (
  suite: SmallSuite,
  cut: Size,
) with scenarios {
  with_tool(() => {
    cases = suite.output()
    expect_whole_lines_or_refusal(cases[..cut % (cases.size + 1)])
  })
}

// The bits of 2 begin with 4000 in every format, so here a cut can leave another format's case.
test "no cut of the cases around 2 blames a correct parser" with scenarios {
  with_tool(() => {
    cases = run_command("around -v 2 -d 17 -f {each(Format.all).name}").stdout
    for cut in 0..=cases.size { expect_whole_lines_or_refusal(cases[..cut]) }
  })
}

test "check skips a byte-order mark at the start of either file, and nowhere else" with scenarios {
  line = "\u{feff}1e0 3c00\n"
  with_tool(() => {
    write_file("cases", line)
    expect run_command("check cases", input: line)
      == CommandResult { stdout: "# 0 of 1 case failed\n" }
    expect run_command("check cases", input: line.repeat(2))
      == refusal("line 2 of the answers: the decimal isn't one of the cases")
    write_file("cases", line.trim_end())
    expect run_command("check cases") == refusal_for_no_lf(1)
    write_file("cases", "\u{feff}")
    expect run_command("check cases") == refusal("there are no cases to check")
  })
}

fn refusal_for_text_after_cr(line_number: Int) -> CommandResult {
  refusal(
    "line {line_number} of the cases: text follows a carriage return (CR);"
      + " end each line with LF or CR LF"
  )
}

test "check refuses cases that are separated by CR alone" with scenarios {
  with_tool(() => {
    write_file("cases", three_cases.replace("\n", "\r") + each("\n", ""))
    expect run_command("check cases", input: "9.9999999999999983e22 44b52d02c7e14af5\n")
      == refusal_for_text_after_cr(1)
  })
}

test "check refuses cases that follow a CR in a comment" with scenarios {
  whole = "{suites.header}1e23\t44b52d02c7e14af6\ttie\tinf\n"
  hidden = "{suites.header}{three_cases}".replace("\n", "\r")
  with_tool(() => {
    write_file("cases", "{whole}{hidden}{whole}")
    expect run_command("check cases", input: "1e23 44b52d02c7e14af6\n")
      == refusal_for_text_after_cr(3)
  })
}

test "check takes CR LF, white space after a CR, and a last answer with no LF" with scenarios {
  cases = "{suites.header}{three_cases}1e23 44b52d02c7e14af6\r \n"
  answers = "{right_answers(three_cases)}\n1e23 44b52d02c7e14af6"
  with_tool(() => {
    write_file("cases", cases.replace("\n", "\r\n"))
    expect run_command("check cases", input: answers.replace("\n", "\r\n"))
      == CommandResult { stdout: "# 0 of 4 cases failed\n" }
  })
}

test "a CR in the answers is only white space" with scenarios {
  with_tool(() => {
    write_file("cases", "1e0 3c00\n")
    expect run_command("check cases", input: "\r1e0\r3c00\r")
      == CommandResult { stdout: "# 0 of 1 case failed\n" }
  })
}

test "check names the first bad line of the cases, whatever is wrong after it" with scenarios {
  with_tool(() => {
    write_file("cases", "1e0 3c01\n\r1e0 3c00\n1e0")
    expect run_command("check cases")
      == refusal("line 1 of the cases: the bits aren't the decimal's correct rounding")
    write_file("cases", "\r\r\n\r1e0 3c00\n1e0 3c01\n1e0")
    expect run_command("check cases") == refusal_for_text_after_cr(2)
  })
}

table LineEnd | spelling: Str {
  lf          | "\n"
  cr_lf       | "\r\n"
  cr          | "\r"
}

type LineEnds = List<LineEnd> where it.size >= 1

// With no answers, the report has a row for each case that was marked.
test "however a suite's lines end, all of its cases are marked or it's refused" (
  suite: SmallSuite,
  has_header: Bool,
  drawn: LineEnds,
) with scenarios {
  with_tool(() => {
    output = suite.output()
    cases = if has_header { output[..] } else { output.trim_prefix(suites.header) }
    write_file("cases", cases)
    with_lf = run_command("check cases")

    lines = cases.lines()
    ends = List.filled_by(lines.size, at => drawn[at % drawn.size])
    write_file("cases", List.filled_by(lines.size, at => lines[at] + ends[at].spelling).join(""))
    expect run_command("check cases") == match ends.find(:cr) {
      none => with_lf
      some(at) if at == lines.size - 1 => refusal_for_no_lf(at + 1)
      some(at) => refusal_for_text_after_cr(at + 1)
    }
  })
}

test "the cases stop at each format's lowest exponent, and at the power of two for infinity"
    with scenarios {
  (last, beyond, bits) = each(
    ("1e-324", "9.9e-325", "0000000000000000"),
    ("1e-324", "1e-325", "0000000000000000"),
    ("1.7976931348623159e308", "1.797693134862316e308", "7ff0000000000000"),
    ("1.7976931348623159e308", "2e308", "7ff0000000000000"),
    ("1e-46", "9.9e-47", "00000000"),
    ("3.4028236e38", "3.4028237e38", "7f800000"),
    ("1e-8", "9.9e-9", "0000"),
    ("6.55359e4", "6.5536e4", "7c00"),
  )
  with_tool(() => {
    write_file("cases", "{last} {bits}\n{beyond} {bits}\n")
    expect run_command("check cases")
      == refusal("line 2 of the cases: the decimal is outside the format's range")
  })
}
