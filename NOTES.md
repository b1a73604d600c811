# Notes

## Open questions about the spec
None.

## Rules that must always hold
Here and below, a rule about cases covers both `generate` and `around`, unless it names one.

1. A correct parser is never blamed: a case's bits are those of the float nearest to its decimal,
   confirmed by exact integer comparison with both neighboring floats.
2. A case is labeled a tie if it's exactly halfway between two floats, and never otherwise.
3. Cases come in order of their true relative distance from the midpoint, the closest first.
4. Each case has a digit count that I asked for. In `generate` alone, it also has an exponent that I
   asked for.
5. `generate` alone: no near miss that was left out is harder than one that was listed for the same
   exponent and digit count.
6. A parser never passes with a wrong or missing answer, and each failure is reported with the
   precision that it demanded.
7. Zeros at the start of an answer's bits never change how it's marked.
8. An answer whose value isn't the case's bits never passes.
9. `generate` alone: every exponent that I name is searched at every digit count that I name,
   however I spread them over the options.
10. `around` alone: for every midpoint of a float that I name, and every digit count that I name, no
    decimal of that length in its gap is closer than the one listed on its side. A side or a tie is
    left out only if there's no such decimal.
11. `check` accepts any output of `around` that has a case, and a correct parser passes it.
12. Listing a case again, on a whole line later in the file, never changes `check`'s report or exit
    code. Nor does repeating a line of the answers.
13. Files with no repeats get the same report and exit code as when `check` refused repeats, unless
    the cases are refused for their line ends.
14. The default `around` suite fails a parser that drops every digit after the Nth, for any N below
    2,000, in every format.
15. Wherever one output of `generate` or `around` is cut, `check` either refuses it or marks just
    the whole lines that are left. It never blames a correct parser.
16. Whether a suite's lines end in LF, CR LF, CR or a mix, `check` marks all of its cases or refuses
    the file.

## Other rules
- The floats are IEEE 754 doubles by default, as a browser's numbers are. Singles and halves are
  options. Rounding is to the nearest float, and a tie goes to the even one.
- A decimal's exponent is the one that's written in `1.234e56`, so it means the same for every digit
  count.
- Zeros at the end don't count as digits. `1.20e5` is a two-digit number, so a case never begins or
  ends with 0.
- The relative distance is `|decimal - midpoint| / midpoint`.
- The precision that a case demands is the fewest bits `p` for which an error of `midpoint / 2^p`
  can't carry the decimal onto or over the midpoint. No number of bits is enough for a tie.
- Only positive decimals are made, since rounding is the same on both sides of zero.
- A decimal's midpoint is that of the two floats on either side of it. Zero counts as a float, and
  so does infinity, as the next power of two after the largest float. Nothing beyond that is a case.
- A decimal is scored by the midpoint of its own gap, also just above a power of two, where the one
  below the power can be nearer. So the half `1.0001e0` scores 11.33 and not 11.50.
- A decimal that's exactly a float is never listed, and no output lists a decimal twice.
- Of cases at the same distance, the smaller decimal comes first.
- `generate` alone: the ties that are listed are the smallest ones.
- `generate` alone: an exponent and digit count may have fewer cases than were asked for, or none,
  as 15-digit whole numbers have. That isn't an error.
- `generate` alone: an exponent at which the format has no midpoint is refused, and so is `full` as
  a digit count.
- `around` alone: a case needn't have its midpoint's exponent. If there are no cases, just the
  header is printed, and that isn't an error.
- `around` alone: every list is checked before any float is searched. A refusal exits with 2, prints
  nothing on standard output, and names the option on standard error.
- `check` reads only the first two columns of the cases, and takes the format from the width of the
  bits. It works each line out again, even a repeated one, and refuses a file with wrong bits or no
  cases.
- Lines with the same decimal and format are one case. It counts once, needs one answer, and has at
  most one row in the report.
- An answer has to spell its decimal as the case does. One for an unknown decimal stops the check
  with exit code 2. A case may be answered any number of times, however often it was listed.
- An answer with anything after its bits is unreadable, and so is `0x` with no digits.
- Blank lines, and lines that begin with `#`, are ignored in both files, though in the cases their
  line ends are checked first. A byte-order mark at a file's start is ignored too, so a file that
  has nothing else is empty.
- White space is a space, a tab, a form feed, CR or LF.
- A line of the cases with several faults is refused for text after a CR first, and then for having
  no LF.
- Failures are listed in the order of the cases, each at the place of its first line.
