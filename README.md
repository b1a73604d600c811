# halfway

`halfway` tests number parsers. It makes the decimal numbers that are hardest to round to a float,
and then marks your parser's answers to them.

A parser has to round each decimal to the nearest float. The point halfway between two neighboring
floats is their *midpoint*, so a decimal below it rounds down, and one above it rounds up. A decimal
that's exactly on a midpoint is a *tie*, and goes to the float whose last bit is 0, the even one. A
*near miss* lies just below or just above a midpoint. There, a tiny error in a parser's arithmetic
gives the wrong float, and random digits almost never come that close.

The floats are IEEE 754 doubles (`f64`), unless you ask for singles (`f32`) or halves (`f16`).

## Testing a parser

Build the program, and work in the folder that it's built in:

    $ stet build -o tmp/halfway
    $ cd tmp
    $ export PATH="$PWD:$PATH"

### 1. Make the cases

A *case* is a decimal with the bits of the float that it has to round to, and a file of cases is a
*suite*. This makes a small suite of 21-digit decimals:

    $ halfway generate --exponents 23,65 --digits 21 --count 2 --ties 1 > cases.tsv
    $ cat cases.tsv
    # decimal	bits	kind	hardness
    1.00000000000002097152e23	44b52d02c7e14b74	tie	inf
    5.09042861529488164137e65	4d9355a89a0c8730	near-below	120.95
    6.54483679109341925319e65	4d98dbd8c6101b87	near-below	120.95
    9.99999999999999379243e23	44ea784379d99daf	near-below	76.73
    9.99999999999996426453e23	44ea784379d99d9a	near-above	76.73

The columns are separated by tabs. The kind is `tie`, or says which side of the midpoint the decimal
is on. The hardness is `-log2(|decimal - midpoint| / midpoint)`, so it's higher for a closer one.
The whole file is ranked by that relative distance, exactly, so ties come first.

### 2. Run your parser on them

You need a *harness*, which is a small program that gives each decimal to your parser, and prints it
with the parser's bits in hex. This one tests Python's `float`. Save it as `harness`, and to test
another parser, replace the call of `float` or write the same loop in that parser's language.

    #!/usr/bin/env python3
    import struct
    import sys

    for line in sys.stdin:
        if line.strip() and not line.startswith("#"):
            decimal = line.split()[0]
            print(decimal, struct.pack(">d", float(decimal)).hex())

Then run it on the cases:

    $ chmod +x harness
    $ harness < cases.tsv > answers.txt

### 3. Read the report

`check` marks the answers, and Python's are all right:

    $ halfway check cases.tsv answers.txt
    # 0 of 5 cases failed

To see some failures, change two answers to those of a careless parser that keeps only 19 digits:

    $ sed 's/4b74$/4b73/; s/9d9a$/9d99/' answers.txt > careless.txt
    $ halfway check cases.tsv careless.txt
    # decimal	expected	answer	kind	precision
    1.00000000000002097152e23	44b52d02c7e14b74	44b52d02c7e14b73	tie	exact
    9.99999999999996426453e23	44ea784379d99d9a	44ea784379d99d99	near-above	77
    # 2 of 5 cases failed
    # the easiest near miss that was rounded wrongly demanded 77 bits

Each row is a case that failed, with the right bits and the parser's. The precision is the fewest
bits p for which an error of `midpoint / 2^p` leaves the decimal on its own side of the midpoint. A
tie has to be computed exactly. Any wrong bits count as "rounded wrongly", even a NaN's, so look at
a row's answer before you blame the parser's precision.

The exit code is 0 if every case passed, 1 if any failed, and 2 for a bad option or file.

## A nightly run

Two commands make cases. They catch different faults, so a nightly job should run both.
- Use `generate` to see whether a parser computes precisely enough. It searches whole exponents for
  the short decimals that come closest to any midpoint.
- Use `around` to aim at particular floats, such as one from a bug report, or the format's edges,
  where numbers begin to round to zero or infinity (though [not beyond](#where-the-cases-stop)). It
  also writes midpoints in full, and decimals of 2,000 digits beside them. So its default suite
  catches a parser that drops every digit after the Nth, for any N below 2,000.

This script joins their default suites as they are, with their headers, and uses the `harness` from
above. One of your own has to skip every header, and read lines of over 2,000 characters. For a
correct parser, the script prints `# 0 of 95140 cases failed`.

    #!/bin/sh
    set -e
    halfway generate > cases.tsv
    halfway around >> cases.tsv
    harness < cases.tsv > answers.txt
    halfway check cases.tsv answers.txt

Keep the `set -e`, which stops the script when a command fails, and don't join the steps by pipes,
which would hide a failure. `check` can't tell that whole lines are missing, or that a suite was cut
before another was joined to it, so a parser could pass on part of the cases.

## Searching exponents: `generate`

    $ halfway generate --exponents 23,65 --digits 17 --count 2 --ties 1
    # decimal	bits	kind	hardness
    1.0000000000131072e23	44b52d02c7e27c24	tie	inf
    7.8459735791271921e65	4d9dcd0089c1314e	near-below	118.08
    3.2036389554852395e65	4d885617887e68e8	near-below	108.14
    9.9999999999690405e23	44ea784379d9439a	near-above	72.73
    9.9999999998998875e23	44ea784379d87a56	near-below	72.73

| Option | Meaning | Default |
|-|-|-|
| `-e`, `--exponents` | The E of `1.23eE`, as in `-10..10,308` | all that the format has |
| `-d`, `--digits` | Significant digits, as in `17,19..21` | `15..20` |
| `-n`, `--count` | The hardest near misses to list for each exponent and digit count | 10 |
| `-t`, `--ties` | The smallest ties to list for each, where there are any | 2 |
| `-f`, `--format` | `f64`, `f32` or `f16` | `f64` |

Each `-e` adds to the exponents and each `-d` to the digit counts, so `-e 23 -e 65` is `-e 23,65`.
Every list is checked, a number that's named twice is searched once, and a default list applies only
if its option isn't given at all. For `-n`, `-t` and `-f`, which take one value, the last one wins.

The search is Euclid's algorithm on a power of ten and a power of two, followed by a walk that meets
the decimals from the hardest down (src/search.stet). On four cores, the default 38,000 cases take
0.1 s. A million take about 1.5 s and 330 MB, since they're ranked in memory. A huge request
isn't refused. Only time and memory limit it, so `-d 1..2000000000` runs until memory is used up.

## Aiming at floats: `around`

    $ halfway around --values 1e23 --bits 7ff0000000000000 --digits 1,17
    # decimal	bits	kind	hardness
    1e23	44b52d02c7e14af6	tie	inf
    9.9999999999999983e22	44b52d02c7e14af5	near-below	58.64
    1.7976931348623158e308	7fefffffffffffff	near-below	57.65
    9.9999999999999984e22	44b52d02c7e14af6	near-above	56.84
    9.9999999999999999e22	44b52d02c7e14af6	near-below	56.47
    1.7976931348623159e308	7ff0000000000000	near-above	54.12

| Option | Meaning | Default |
|-|-|-|
| `-b`, `--bits` | Floats by their bits, up to infinity's, as in `0,3c00..0x3C03` | see below |
| `-v`, `--values` | The floats that these decimals round to, as in `0,.5,01.50E+23` | see below |
| `-d`, `--digits` | Significant digits, where `full` is as many as the midpoint has | `15..20,full,2000` |
| `-f`, `--format` | `f64`, `f32` or `f16` | `f64` |

With neither `-b` nor `-v`, the floats are the format's edges: zero, infinity and every power of
two, subnormal ones too. The lists can be repeated and mixed, they add up, and each is checked. Bits
are spelled as an answer's may be (see below). A value may have any length and any exponent, and may
round to zero or infinity. It can't have a sign in front, or be `inf` or a range.

**Your harness has to read long lines.** By default some have over 2,000 characters, in every
format, whether or not you name floats. It has to pass each decimal to the parser whole, and print
it whole in its answer. Any `-d` replaces the whole default, so `-d 15..20` gives only short lines.

A float has a midpoint with each neighbor, so zero and infinity have one each. For each midpoint and
digit count, `around` lists the largest decimal below the midpoint, the smallest above it, and the
midpoint itself if it has that many digits. A case lies strictly between the midpoint's two floats
and doesn't end in 0, so any of the three may not exist. If none does, only the header is printed,
and `check` refuses such a file.

The columns and the ranking are those of `generate`, and no decimal is listed twice. The default
56,953 cases take 0.2 s and fill a file of 23 MB. A million short ones take about 2 s and 250 MB of
memory. Here too a huge request isn't refused, so `-b 0..7ff0000000000000` runs until memory is used
up.

## Where the cases stop

| Format | Cases start at | Lowest midpoint, about | Highest midpoint, about | Cases stop short of |
|-|-|-|-|-|
| `f64` | 1e-324 | 2.47e-324 | 1.7976931348623158e308 | 2^1024, about 1.7976931348623159e308 |
| `f32` | 1e-46 | 7.01e-46 | 3.4028236e38 | 2^128, about 3.4028237e38 |
| `f16` | 1e-8 | 2.98e-8 | 65520 | 2^16, or 65536 |

The default suites stop sooner, just past those two midpoints. Numbers beyond the limits, such as
the doubles `1e-325` and `2e308`, are near no midpoint. No suite has them, and `check` refuses them
if you add them by hand. So a parser that gets them wrong still passes, and they need other tests.

## Marking answers: `check`

`halfway check CASES [ANSWERS]` reads a line for each case, in any order, with the decimal and the
parser's bits in hex. With no ANSWERS it reads standard input.

An answer's bits are marked by their value. They may be in either case, with or without `0x` or
`0X`, and have any number of zeros at the start. A wrong answer is reported at the format's own
width. One that's `missing` is a failure too, and so is one that's `unreadable`, because it isn't
hex (as a bare `0x` isn't), has more text after it or is too large for the format.

The two default suites share 59 decimals. A case that's listed more than once counts once, and keeps
the place of its first line. The columns after the bits needn't match, but wrong bits are refused on
any line. So is a decimal that's listed in two formats, since an answer doesn't say which it's for.
Give each format a run of its own.

A case needs one answer, and may have any number. It passes only if all of them are right, and
otherwise has one row and counts as one failure. If they disagree, the row shows the highest wrong
bits, or `unreadable` if there are none, so the order of the answers never matters.

End every line of the cases with LF or CR LF. `check` refuses the file, exits with 2 and names the
first bad line, counting by LF, if:
- the last line doesn't end in LF, even if it's a comment or only white space, since the file may
  have been cut short
- anything but white space follows a CR in a line, even in a comment, since that may be more cases

Neither rule applies to the answers, so their last line needs no LF.

## Making a short suite

Any choice of a suite's whole lines is a smaller suite. But ties are ranked first, so `head` may
pick nothing else. The first 296 cases of `generate` are all ties, and a parser that rounds to 64
bits and then to a double passes them. This keeps the header, 100 ties, and the 100 hardest near
misses on each side of a midpoint, which do catch that parser:

    $ halfway generate > all.tsv
    $ awk -F '\t' '++seen[$3] <= 100' all.tsv > short.tsv

## How sure it is

The proofs are about runs that finish and aren't refused. That a command accepts good options and
files, finishes and doesn't crash is only tested. The proofs also trust Stet's big integers and its
sort.

**These rules are proved of every case,** in src/cases.stet. The midpoint is defined in
src/midpoints.stet.
- Its bits are those of the float nearest to its decimal, and on a tie, the even one. They're also
  compared with both neighboring floats at run time, in exact integers.
- It's a tie exactly when it's on its midpoint, which is that of the floats on either side of it.
  Otherwise its kind is the side that it's on.
- Its relative distance from that midpoint, and the precision that it demands, are exact.

**The ranking is proved** for both `generate` and `around`, in src/suites.stet and src/main.stet.
- Every case that's found is printed, with the closest to its midpoint first. At equal relative
  distances, the smaller decimal is first. This supposes that comparing two cases never crashes, as
  it would if memory ran out.

**These rules are proved of `generate`,** in src/commands/generate.stet, src/generate.stet and
src/search.stet.
- Each case has the format, one of the exponents and one of the digit counts that you named.
- Every exponent that you name is searched at every digit count that you name. That the search finds
  the hardest decimals there, or any at all, is only tested.

**These rules are proved of `around`,** in src/commands/around.stet, src/around.stet, src/gaps.stet
and src/values.stet.
- It uses all of the floats and digit counts that you name, `full` included, and no others.
- A `-v` value names the float that it correctly rounds to. For a value whose exponent doesn't fit
  in 32 bits, that's only tested.
- Each case has the format and a digit count that you named, and lies strictly between one of your
  floats and its neighbor. No decimal of that length between those two is closer to their midpoint
  on the same side.
- The case below, on or above a midpoint is left out only if there's no such decimal.

**These rules are proved of `check`,** in src/lines.stet, src/exam.stet, src/report.stet,
src/answers.stet and src/proofs/answers.stet.
- A line of the cases, even a comment or a blank one, is refused if it doesn't end in LF, or if
  anything but white space follows a CR. Splitting the file into lines is only tested.
- A line of the cases is refused if its bits are wrong. A new case starts with no answer, and no
  later line removes or replaces a case.
- Listing a decimal again changes nothing, and is refused if the format or the bits differ.
- An answer for a case is never refused, and counts for that case alone.
- An answer is the value of its hex, however many zeros that starts with. It's `unreadable` exactly
  when the rest of its line isn't one hex number that fits the format.
- A parser passes exactly when every case has an answer, and all of its answers are correctly
  rounded. Reordering or repeating a case's answers doesn't change how it's marked.
- The report has one row for each case that failed, and for no other. A row begins with its decimal
  and ends with its precision, and the counts of cases and failures are right.
- Reading, rounding and marking a case can't overflow or index out of range. One step is left out,
  and is only tested: scaling by powers of ten (src/scales.stet).

**The following rules are only tested.**
- `generate` leaves out no harder near miss and no smaller tie, and lists as many of each as were
  asked for. It lists no decimal twice, and none that's exactly a float. Short decimals are compared
  with a model that tries every one. For longer ones, test/generate_oracle.py searches by other
  methods, at samples of the exponents: for near misses at sampled lengths of up to 1,100 digits,
  and for ties at every length that has any.
- `around` lists no decimal twice, and `check` accepts its output. test/around_oracle.py compares
  whole outputs with Python's fractions, for every half, the doubles' edges and samples of the rest.
- The default `around` suite catches a parser that drops late digits. test/late_digits.py tries
  every cutoff below 2,000, in each format.
- `check` reads every line of both files, skips just the blank ones and the comments, reads each
  case's decimal correctly, and refuses an answer for an unknown decimal.
- A suite that's cut short is refused or has just its whole lines marked, and one with any mix of
  line ends is refused or has all of its cases marked.
- The report's rows are in the order of the cases file. Their middle columns are right, and so are
  the choice among several failing answers and the line about the easiest near miss.
- The options and their lists are read as this page says, and have the defaults that it gives, such
  as the format's edges.
- A case's hardness is right, and so is the way that the case is spelled on its line.
- The formats have the right widths and ranges, which the proofs share with the code. The bits are
  compared with Python's fractions and its parser.
- Each command joins these steps correctly, and chooses the right exit code.
