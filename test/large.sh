#!/bin/sh
# Runs large suites through both commands. A search that stalled on some exponent would hang here.
set -eu

# Checks a suite against its own bits, and then with the last answer missing.
round_trip() {
  "$PROGRAM" generate "$@" > cases
  total=$(grep -vc '^#' cases)
  cut -f 1,2 cases > answers
  [ "$("$PROGRAM" check cases answers)" = "# 0 of $total cases failed" ]

  code=0
  sed '$d' answers | "$PROGRAM" check cases > report || code=$?
  [ "$code" = 1 ]
  grep -qx "# 1 of $total cases failed" report
}

round_trip --digits 1..40
[ "$total" -gt 250000 ]

round_trip --exponents 0 --digits 17 --count 200000
[ "$total" = 200000 ]

round_trip --digits 768 --count 1 --ties 0
[ "$total" = 633 ]

round_trip --exponents -300 --digits 100000
[ "$total" = 10 ]
