# Notes

## Open questions about the spec
- **Which floats?** A browser's numbers are IEEE 754 doubles, so those are the default. Singles and
  halves are options. Rounding is to the nearest float, and a tie goes to the even one.
- **Which exponent?** It's taken to be the one that's written in `1.234e56`, so it means the same for
  every digit count.
- **Do zeros at the end count as digits?** It's taken that they don't. `1.20e5` is a two-digit
  number, so a case never begins or ends with 0.
- **Relative to what?** The distance is `|decimal - midpoint| / midpoint`.
- **What precision does a case demand?** The fewest bits `p` for which an error of `midpoint / 2^p`
  can't carry the decimal onto or over the midpoint. No number of bits is enough for a tie.

## Rules that must always hold
1. A correct parser is never blamed: a case's bits are those of the float nearest to its decimal,
   confirmed by exact integer comparison with both neighboring floats.
2. A case is labeled a tie if it's exactly halfway between two floats, and never otherwise.
3. Cases come in order of their true relative distance from the midpoint, the closest first.
4. Each case has the digit count and the exponent that I asked for.
5. No decimal that was left out is harder than a near miss that was listed for the same exponent and
   digit count.
6. A parser never passes with a wrong or missing answer, and each failure is reported with the
   precision that it demanded.
