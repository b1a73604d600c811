// These tests run the real main on a simulated machine.
import server/scenarios { CommandResult, run_command, start_command }

fn with_tool(scene: fn()) { scenarios.run(main, autostart: false, scene) }

fn refusal(message: Str) -> CommandResult {
  CommandResult { exit_code: 2, stderr: "halfway: {message}\n" }
}

test "generate ranks all the chosen exponents and digit counts together" with scenarios {
  with_tool(() => {
    expect run_command("generate -e 23,-300 -d 1,17 -n 1").stdout.lines() == [
      "# decimal\tbits\tkind\thardness",
      "1e23\t44b52d02c7e14af6\ttie\tinf",
      "1.0000000000131072e23\t44b52d02c7e27c24\ttie\tinf",
      "1.0000000000262144e23\t44b52d02c7e3ad50\ttie\tinf",
      "2e23\t44c52d02c7e14af6\ttie\tinf",
      "4.2043939226778087e-300\t01c68674e88d802b\tnear-below\t110.65",
      "9.9999999999690405e23\t44ea784379d9439a\tnear-above\t72.73",
      "9e23\t44e7d2a320dd7455\tnear-below\t54.99",
      "3e-300\t01c01297d23ab683\tnear-above\t54.88",
    ]
  })
}

test "generate writes a case once, however often it's chosen" with scenarios {
  with_tool(() => {
    expect run_command("generate -e 5,4..5 -d 17,17") == run_command("generate -e 4..5 -d 17")
  })
}

test "generate covers every exponent of the format by default" with scenarios {
  with_tool(() => {
    expect run_command("generate -f f16 -d 6 -n 1 -t 0").stdout.lines().size == 1 + 13
  })
}

test "generate refuses what it can't search" with scenarios {
  with_tool(() => {
    expect run_command("generate -e 309")
      == refusal("f64 has midpoints only at --exponents -324..308")
    expect run_command("generate -f f32 -e -47..0")
      == refusal("f32 has midpoints only at --exponents -46..38")
    expect run_command("generate -d 0..3") == refusal("--digits has to be at least 1")
    expect run_command("generate -d 9..3").exit_code == 2
    expect run_command("generate -n -1").exit_code == 2
  })
}

test "a reader that goes away ends the tool with 141" with scenarios {
  with_tool(() => {
    process = start_command("generate -e 0 -d 1")
    process.close_output()
    expect process.wait_for_exit(1m) == 141
  })
}
