test "reports each failure with the precision that it demanded" {
  answers = "1e23 44b52d02c7e14af7\n4.2043939226778087e-300 01c68674e88d802c\n7.038531e-26 15ae43fe"
  expect marked(case_lines, answers).report().lines() == [
    "# decimal\texpected\tanswer\tkind\tprecision",
    "1e23\t44b52d02c7e14af6\t44b52d02c7e14af7\ttie\texact",
    "4.2043939226778087e-300\t01c68674e88d802b\t01c68674e88d802c\tnear-below\t111",
    "3e-300\t01c01297d23ab683\tmissing\tnear-above\t55",
    "7.038531e-26\t15ae43fd\t15ae43fe\tnear-below\t55",
    "# 4 of 4 cases failed",
    "# the easiest near miss that was rounded wrongly demanded 55 bits",
  ]
}

test "a missing answer says nothing about precision" {
  report = marked(case_lines, "4.2043939226778087e-300 0").report()
  expect report.ends_with("demanded 111 bits\n")
  expect marked(case_lines, "").report().ends_with("# 4 of 4 cases failed\n")
}

test "the easiest miss is one that failed, and not an easier one that passed" {
  answers = "4.2043939226778087e-300 01c68674e88d802c\n3e-300 01c01297d23ab683\n7.038531e-26 NaN"
  expect marked(case_lines, answers)
    .report()
    .ends_with(
      "# 3 of 4 cases failed\n# the easiest near miss that was rounded wrongly demanded 111 bits\n"
    )
}

test "any wrong bits count as rounded wrongly, even a NaN's" {
  report = marked("3e-300 01c01297d23ab683", "3e-300 7ff8000000000000").report()
  expect report.ends_with("# the easiest near miss that was rounded wrongly demanded 55 bits\n")
}
