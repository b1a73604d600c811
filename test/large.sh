#!/bin/sh
# Runs large suites through each command. A search that stalled on some exponent would hang here.
set -eu

# Checks a suite against its own bits, and then with the last answer missing.
round_trip() {
  "$PROGRAM" "$@" > cases
  total=$(grep -vc '^#' cases)
  cut -f 1,2 cases > answers
  [ "$("$PROGRAM" check cases answers)" = "# 0 of $total cases failed" ]

  code=0
  sed '$d' answers | "$PROGRAM" check cases > report || code=$?
  [ "$code" = 1 ]
  grep -qx "# 1 of $total cases failed" report
}

round_trip generate --digits 1..40
[ "$total" -gt 250000 ]

round_trip generate --exponents 0 --digits 17 --count 200000
[ "$total" = 200000 ]

round_trip generate --digits 768 --count 1 --ties 0
[ "$total" = 633 ]

round_trip generate --exponents -300 --digits 100000
[ "$total" = 10 ]

round_trip around
[ "$total" = 56953 ]

round_trip around --format f16 --bits 0..7c00 --digits 1..8,full
[ "$(grep -c tie cases)" = 31744 ]

round_trip around --bits 0,7ff0000000000000 --digits 100000
[ "$total" = 4 ]

# Only the last of its 120,000 digits lifts this value over the midpoint.
round_trip around --values "1.$(printf %0120000d 1)e23"
"$PROGRAM" around --bits 44b52d02c7e14af7 | cmp - cases

# The default suites share some decimals. Joined, they get the report that they'd get without the
# repeats, here for a parser whose bits never end in 0.
{ "$PROGRAM" generate; "$PROGRAM" around; } > joined
awk '!seen[$1]++' joined > distinct
total=$(grep -vc '^#' distinct)
[ "$total" = 95140 ]
[ "$(grep -vc '^#' joined)" = $((total + 59)) ]
[ "$(cut -f 1,2 joined | "$PROGRAM" check joined)" = "# 0 of $total cases failed" ]

for suite in joined distinct; do
  code=0
  cut -f 1,2 $suite | sed 's/0$/1/' | "$PROGRAM" check $suite > $suite.report || code=$?
  [ "$code" = 1 ]
done
cmp joined.report distinct.report
