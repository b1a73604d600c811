import server/scenarios { CommandResult, run_command }

// Naming floats and digit counts.

test "around takes floats by value and by bits together" with scenarios {
  suite = """
    # decimal\tbits\tkind\thardness
    1.7976931348623158e308\t7fefffffffffffff\tnear-below\t57.65
    2.2250738585072016e-308\t0010000000000000\tnear-below\t56.04
    2.2250738585072011e-308\t000fffffffffffff\tnear-below\t55.78
    2.2250738585072012e-308\t0010000000000000\tnear-above\t54.95
    2.2250738585072017e-308\t0010000000000001\tnear-above\t54.82
    1.7976931348623159e308\t7ff0000000000000\tnear-above\t54.12
    """
  with_tool(() => {
    expect run_command("around -v 2.2250738585072012e-308 -b 7ff0000000000000 -d 17")
      == CommandResult { stdout: "{suite}\n" }
  })
}

test "around takes values that round to zero or infinity" with scenarios {
  suite = """
    # decimal\tbits\tkind\thardness
    2.98023223876953125e-8\t0000\ttie\tinf
    6.552e4\t7c00\ttie\tinf
    6.55199999999999999999999999999e4\t7bff\tnear-below\t99.05
    6.55200000000000000000000000001e4\t7c00\tnear-above\t99.05
    2.98023223876953124999999999999e-8\t0000\tnear-below\t97.91
    2.98023223876953125000000000001e-8\t0001\tnear-above\t97.91
    2.98023223876953124e-8\t0000\tnear-below\t58.05
    2.98023223876953126e-8\t0001\tnear-above\t58.05
    2.98e-8\t0000\tnear-below\t13.65
    6.551e4\t7bff\tnear-below\t12.68
    6.553e4\t7c00\tnear-above\t12.68
    2.99e-8\t0001\tnear-above\t8.25
    3e-8\t0001\tnear-above\t7.24
    2.9e-8\t0000\tnear-below\t5.22
    3.1e-8\t0001\tnear-above\t4.64
    2e-8\t0000\tnear-below\t1.60
    """
  with_tool(() => {
    expect run_command("around -f f16 -v 0,1e-999 -v 1e99999999999999999999 -d 1..3,full,30")
      == CommandResult { stdout: "{suite}\n" }
  })
}

test "around takes a range of bits, in a format that's named last" with scenarios {
  suite = """
    # decimal\tbits\tkind\thardness
    9.999999701976776123046875e-1\t3f800000\ttie\tinf
    1.000000059604644775390625e0\t3f800000\ttie\tinf
    1.000000178813934326171875e0\t3f800002\ttie\tinf
    9.999999701976776123046874e-1\t3f7fffff\tnear-below\t83.05
    9.999999701976776123046876e-1\t3f800000\tnear-above\t83.05
    1.000000178813934326171874e0\t3f800001\tnear-below\t79.73
    1.000000178813934326171876e0\t3f800002\tnear-above\t79.73
    1.000000059604644775390624e0\t3f800000\tnear-below\t79.73
    1.000000059604644775390626e0\t3f800001\tnear-above\t79.73
    1.00000006e0\t3f800001\tnear-above\t31.24
    9.99999971e-1\t3f800000\tnear-above\t30.22
    1.00000018e0\t3f800002\tnear-above\t29.65
    9.99999969e-1\t3f7fffff\tnear-below\t29.64
    1.00000017e0\t3f800001\tnear-below\t26.76
    1.00000005e0\t3f800000\tnear-below\t26.63
    """
  with_tool(() => {
    expect run_command("around --bits 3f800000..0X003F800001 -v 1. -d 9,full -f f32")
      == CommandResult { stdout: "{suite}\n" }
  })
}

test "around finds cases that don't have their midpoint's exponent" with scenarios {
  suite = """
    # decimal\tbits\tkind\thardness
    9.0071992547409915e15\t4340000000000000\ttie\tinf
    9.007199254740993e15\t4340000000000000\ttie\tinf
    9.9999999999999983222784e22\t44b52d02c7e14af6\ttie\tinf
    1e23\t44b52d02c7e14af6\ttie\tinf
    9.9999999999999983222783e22\t44b52d02c7e14af5\tnear-below\t76.40
    9.9999999999999983222785e22\t44b52d02c7e14af6\tnear-above\t76.40
    9.9999999999999983e22\t44b52d02c7e14af5\tnear-below\t58.64
    9.9999999999999984e22\t44b52d02c7e14af6\tnear-above\t56.84
    9.9999999999999999e22\t44b52d02c7e14af6\tnear-below\t56.47
    9.0071992547409929e15\t4340000000000000\tnear-below\t56.32
    9.0071992547409931e15\t4340000000000001\tnear-above\t56.32
    9.0071992547409914e15\t433fffffffffffff\tnear-below\t56.32
    9.0071992547409916e15\t4340000000000000\tnear-above\t56.32
    9.999999999999998e22\t44b52d02c7e14af5\tnear-below\t54.78
    9.999999999999999e22\t44b52d02c7e14af6\tnear-above\t53.71
    """
  with_tool(() => {
    expect run_command("around --values 01.00E+23,9007199254740993 -d 1,16..17 --digits full")
      == CommandResult { stdout: "{suite}\n" }
  })
}

test "around lists a decimal once, however its digit count is named" with scenarios {
  with_tool(() => {
    // No midpoint between halves has more than 22 digits.
    expect run_command("around -f f16 -d full,1..9 -d 5..22,full")
      == run_command("around -f f16 -d 1..22")
  })
}

test "around lists a midpoint's cases once, however many floats share it" with scenarios {
  with_tool(() => {
    expect run_command("around -f f16 -b 0..2,1 -b 2 -b 7bff..7c00")
      == run_command("around -f f16 -b 0,2,7bff")
  })
}

test "around takes ranges of bits and of digit counts that overlap" with scenarios {
  suite = """
    # decimal\tbits\tkind\thardness
    8.9e-8\t0001\tnear-below\t7.78
    3e-8\t0001\tnear-above\t7.24
    9e-8\t0002\tnear-above\t7.24
    1.5e-7\t0003\tnear-above\t7.24
    9.1e-8\t0002\tnear-above\t5.81
    2.9e-8\t0000\tnear-below\t5.22
    3.1e-8\t0001\tnear-above\t4.64
    1.4e-7\t0002\tnear-below\t4.05
    8e-8\t0001\tnear-below\t3.25
    2e-8\t0000\tnear-below\t1.60
    """
  with_tool(() => {
    expect run_command("around -f f16 -b 0..2,1 -b 2 -d 2 -d 1..2")
      == CommandResult { stdout: "{suite}\n" }
  })
}

test "around prints just the header if there are no cases" with scenarios {
  with_tool(() => {
    expect run_command("around -f f16 -b 3c00 -d 1..3") == CommandResult { stdout: suites.header }
  })
}

// The defaults.

test "around takes the format's edges if no float is named" with scenarios {
  suite = """
    # decimal\tbits\tkind\thardness
    3e-8\t0001\tnear-above\t7.24
    9e-8\t0002\tnear-above\t7.24
    5e-7\t0008\tnear-below\t6.25
    1e-6\t0011\tnear-above\t5.90
    9e-7\t000f\tnear-below\t5.27
    2e-7\t0003\tnear-below\t4.60
    8e-8\t0001\tnear-below\t3.25
    2e-8\t0000\tnear-below\t1.60
    """
  with_tool(() => {
    expect run_command("around -f f16 -d 1") == CommandResult { stdout: "{suite}\n" }
  })
}

test "around has the defaults that its help gives" with scenarios {
  with_tool(() => {
    expect run_command("around -f f16") == run_command("around -f f16 -d 15..20,full,2000")
  })
}

test "around tries 15 to 20 digits, the full midpoint and 2,000 digits by default" with scenarios {
  suite = """
    # decimal\tbits\tkind\thardness
    9.9999999999999998612221219218554324470460414886474609375e-2\t3fb999999999999a\ttie\tinf
    1.00000000000000012490009027033011079765856266021728515625e-1\t3fb999999999999a\ttie\tinf
    9.9999999999999998612221219218554324470460414886474609374{"9".repeat(1944)}e-2\t3fb9999999999999\tnear-below\t6643.86
    9.9999999999999998612221219218554324470460414886474609375{"0".repeat(1943)}1e-2\t3fb999999999999a\tnear-above\t6643.86
    1.00000000000000012490009027033011079765856266021728515624{"9".repeat(1943)}e-1\t3fb999999999999a\tnear-below\t6640.53
    1.00000000000000012490009027033011079765856266021728515625{"0".repeat(1942)}1e-1\t3fb999999999999b\tnear-above\t6640.53
    1.00000000000000012490009027033011079765856266021728515624e-1\t3fb999999999999a\tnear-below\t186.03
    1.00000000000000012490009027033011079765856266021728515626e-1\t3fb999999999999b\tnear-above\t186.03
    9.9999999999999998612221219218554324470460414886474609374e-2\t3fb9999999999999\tnear-below\t186.03
    9.9999999999999998612221219218554324470460414886474609376e-2\t3fb999999999999a\tnear-above\t186.03
    1.0000000000000001249e-1\t3fb999999999999a\tnear-below\t73.23
    9.9999999999999998612e-2\t3fb9999999999999\tnear-below\t68.62
    9.9999999999999998613e-2\t3fb999999999999a\tnear-above\t66.80
    9.999999999999999861e-2\t3fb9999999999999\tnear-below\t65.29
    9.999999999999999862e-2\t3fb999999999999a\tnear-above\t63.48
    1.000000000000000125e-1\t3fb999999999999b\tnear-above\t63.12
    9.99999999999999986e-2\t3fb9999999999999\tnear-below\t62.83
    1.0000000000000001251e-1\t3fb999999999999b\tnear-above\t62.12
    9.99999999999999987e-2\t3fb999999999999a\tnear-above\t59.98
    1.000000000000000124e-1\t3fb999999999999a\tnear-below\t59.95
    9.9999999999999999e-2\t3fb999999999999a\tnear-above\t57.84
    1.00000000000000012e-1\t3fb999999999999a\tnear-below\t57.50
    1.00000000000000013e-1\t3fb999999999999b\tnear-above\t57.44
    9.9999999999999998e-2\t3fb9999999999999\tnear-below\t57.18
    1.0000000000000001e-1\t3fb999999999999a\tnear-below\t55.16
    """
  with_tool(() => {
    expect run_command("around -v .1") == CommandResult { stdout: "{suite}\n" }
  })
}

test "around's default cases may be on both sides of a power of ten" with scenarios {
  suite = """
    # decimal\tbits\tkind\thardness
    9.9999999999999983222784e22\t44b52d02c7e14af6\ttie\tinf
    1e23\t44b52d02c7e14af6\ttie\tinf
    9.{"9".repeat(1999)}e22\t44b52d02c7e14af6\tnear-below\t6643.86
    9.9999999999999983222783{"9".repeat(1977)}e22\t44b52d02c7e14af5\tnear-below\t6643.86
    9.9999999999999983222784{"0".repeat(1976)}1e22\t44b52d02c7e14af6\tnear-above\t6643.86
    1.{"0".repeat(1998)}1e23\t44b52d02c7e14af7\tnear-above\t6640.53
    9.9999999999999983222783e22\t44b52d02c7e14af5\tnear-below\t76.40
    9.9999999999999983222785e22\t44b52d02c7e14af6\tnear-above\t76.40
    9.9999999999999983223e22\t44b52d02c7e14af6\tnear-above\t68.65
    9.9999999999999983222e22\t44b52d02c7e14af5\tnear-below\t66.79
    9.9999999999999999999e22\t44b52d02c7e14af6\tnear-below\t66.44
    9.999999999999998322e22\t44b52d02c7e14af5\tnear-below\t64.96
    9.999999999999998323e22\t44b52d02c7e14af6\tnear-above\t63.59
    9.999999999999999999e22\t44b52d02c7e14af6\tnear-below\t63.12
    1.0000000000000000001e23\t44b52d02c7e14af7\tnear-above\t63.12
    9.99999999999999832e22\t44b52d02c7e14af5\tnear-below\t61.93
    9.99999999999999833e22\t44b52d02c7e14af6\tnear-above\t60.17
    9.99999999999999999e22\t44b52d02c7e14af6\tnear-below\t59.79
    1.000000000000000001e23\t44b52d02c7e14af7\tnear-above\t59.79
    9.9999999999999983e22\t44b52d02c7e14af5\tnear-below\t58.64
    9.9999999999999984e22\t44b52d02c7e14af6\tnear-above\t56.84
    9.9999999999999999e22\t44b52d02c7e14af6\tnear-below\t56.47
    1.00000000000000001e23\t44b52d02c7e14af7\tnear-above\t56.47
    9.999999999999998e22\t44b52d02c7e14af5\tnear-below\t54.78
    9.999999999999999e22\t44b52d02c7e14af6\tnear-above\t53.71
    """
  with_tool(() => {
    expect run_command("around -v 1e23") == CommandResult { stdout: "{suite}\n" }
  })
}

test "around has the same default digit counts for halves" with scenarios {
  suite = """
    # decimal\tbits\tkind\thardness
    2.98023223876953125e-8\t0000\ttie\tinf
    2.98023223876953124{"9".repeat(1982)}e-8\t0000\tnear-below\t6642.11
    2.98023223876953125{"0".repeat(1981)}1e-8\t0001\tnear-above\t6642.11
    2.9802322387695312499e-8\t0000\tnear-below\t64.69
    2.9802322387695312501e-8\t0001\tnear-above\t64.69
    2.980232238769531249e-8\t0000\tnear-below\t61.37
    2.980232238769531251e-8\t0001\tnear-above\t61.37
    2.98023223876953124e-8\t0000\tnear-below\t58.05
    2.98023223876953126e-8\t0001\tnear-above\t58.05
    2.9802322387695312e-8\t0000\tnear-below\t55.73
    2.9802322387695313e-8\t0001\tnear-above\t55.73
    2.980232238769531e-8\t0000\tnear-below\t53.40
    2.980232238769532e-8\t0001\tnear-above\t51.82
    2.98023223876953e-8\t0000\tnear-below\t51.08
    2.98023223876954e-8\t0001\tnear-above\t48.28
    """
  with_tool(() => {
    expect run_command("around -f f16 -b 0") == CommandResult { stdout: "{suite}\n" }
  })
}

test "by default, around fails a parser that keeps only 800 digits" with scenarios {
  with_tool(() => {
    cases = run_command("around -v 1e23").stdout
    careless = answers_to(cases, :f64, kept_digits: 800)
    expect check(cases, answers_to(cases, :f64)).exit_code == 0
    expect check(cases, careless).exit_code == 1
  })
}

type KeptDigits = Int where 1 <= it < 2000

// Infinity is left out, since a tie beside it rounds up, as anything above that tie does.
test "by default, around fails a parser that drops late digits, at any finite float" (
  drawn: u64,
  kept_digits: KeptDigits,
) with scenarios {
  format: Format = each(:f64, :f32)
  bits = format.hex(drawn % u64(format.infinity()))
  with_tool(() => {
    cases = run_command("around -f {format.name} -b {bits}").stdout
    expect check(cases, answers_to(cases, format)).exit_code == 0
    expect check(cases, answers_to(cases, format, kept_digits)).exit_code == 1
  })
}

// Refusals.

test "a bad list of digit counts is refused, and only around takes full" with scenarios {
  with_tool(() => {
    expect run_command("around -d 0,full -d 1") == refusal("--digits has to be at least 1")
    expect run_command("around -d 1..full -d 1") == refusal(
      "--digits has to be numbers, rising ranges or full, such as 15..17,19,full (see --help)"
    )
    expect run_command("generate -d full")
      == refusal("--digits has to be numbers or rising ranges, such as 15..17,19 (see --help)")
  })
}

test "around refuses bad bits that good ones follow" with scenarios {
  with_tool(() => {
    expect run_command("around -f f16 -b 7bff..7c01 -b 3c00")
      == refusal("--bits can't be above 7c00, which is f16's infinity")
    expect run_command("around -b 0..ffffffffffffffff -b 1")
      == refusal("--bits can't be above 7ff0000000000000, which is f64's infinity")
    expect run_command("around -b 2..1 -b 1") == refusal(
      "--bits has to be floats' bits in hex or rising ranges, such as 0,3c00..3c03 (see --help)"
    )
  })
}

test "around refuses a bad value that a good one follows" with scenarios {
  with_tool(() => {
    expect run_command("around -v {each("1..2", "-1", "+1", "inf")} -v 1") == refusal(
      "--values has to be decimals with no sign in front, such as .1,65504,1e-23 (see --help)"
    )
  })
}

test "around refuses a bad list at once, even beside a huge one" with scenarios {
  with_tool(() => {
    expect run_command("around -b 0..7ff0000000000000 -d 0")
      == refusal("--digits has to be at least 1")
    expect run_command("around -b 0..ffffffffffffffff -d 1")
      == refusal("--bits can't be above 7ff0000000000000, which is f64's infinity")
    expect run_command("around -f f16 -b 7c01 -d 1..2000000000")
      == refusal("--bits can't be above 7c00, which is f16's infinity")
  })
}
