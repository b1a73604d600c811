# Notes

A rule about cases covers both `generate` and `around`, unless it names one. A *gap* is the space
between two neighboring floats.

## Rules that must always hold
1. A correct parser is never blamed. A case's bits are those of the float nearest to its decimal,
   confirmed by exact integer comparison with both neighboring floats. `check` accepts any output of
   `around` that has a case, and a correct parser passes it.
2. A case is labeled a tie if it's exactly halfway between two floats, and never otherwise.
3. Cases come in order of their true relative distance from the midpoint, the closest first.
4. Each case has a digit count that I asked for. `generate` searches every exponent that I name, and
   no other, at every digit count that I name, however I spread them over the options.
5. No near miss that `generate` left out is harder than one that it listed for the same exponent and
   digit count.
6. For every midpoint of a float that I name to `around`, and every digit count that I name, no
   decimal of that length in its gap is closer than the one listed on its side. A side or a tie is
   left out only if there's no such decimal.
7. The default `around` suite fails a parser that drops every digit after the Nth, for any N below
   2,000, in every format.
8. A parser never passes if an answer is missing, or its value isn't the case's bits. Zeros at the
   start of an answer's bits never change how it's marked. Each failure is reported with the
   precision that it demanded.
9. Listing a case again, on a whole line later in the file, never changes `check`'s report or exit
   code. Nor does repeating a line of the answers.
10. `check` never takes part of a line for the whole. Unless it refuses the file, it marks just the
    whole lines that are left of one output that's cut anywhere, without blaming a correct parser,
    and all the cases of a suite whose lines end in LF, CR LF, CR or a mix.

## Other rules
- Only positive decimals are made, since rounding is the same on both sides of zero.
- Zeros at the end don't count as digits. `1.20e5` is a two-digit number, so a case never begins or
  ends with 0.
- Zero counts as a float, and so does infinity, as the next power of two after the largest float.
- A decimal is scored by the midpoint of its own gap, also just above a power of two, where the one
  below the power can be nearer. So the half `1.0001e0` scores 11.33 and not 11.50.
- Finding fewer cases than were asked for, or none, isn't an error. For example, `generate` finds
  none among the 15-digit whole numbers.
- `generate` refuses an exponent at which the format has no midpoint, and `full` as a digit count.
- A case from `around` needn't have its midpoint's exponent.
- `around` checks every list before it searches any float. A refusal exits with 2, prints nothing on
  standard output, and names the option on standard error.
- `check` reads only the first two columns of the cases, and takes the format from the width of the
  bits.
- An answer has to spell its decimal as the case does. One for an unknown decimal stops the check
  with exit code 2.
- Blank lines, and lines that begin with `#`, are ignored in both files. So is a byte-order mark at
  a file's start, and a file that has nothing else is empty.
- White space is a space, a tab, a form feed, CR or LF.
- A line of the cases with several faults is refused for text after a CR first, and then for having
  no LF.
