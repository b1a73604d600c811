# Reviews

## 2027-01-08, at 72e5c2b: no bug found

**What I tried,** on the built program. The models were written for this review, in exact fractions.
- `generate`: 3,194 whole outputs against trying every decimal, in all three formats. That covered
  every exponent at 1 and 2 digits, and some at up to 5, with small counts and with no limit.
- `around`: 2,000 whole outputs against a model, for oddly spelled values on and beside midpoints,
  at powers of two and ten, and at zero and infinity, with up to 800 digits.
- `check`: 2,000 whole reports against a model, with repeated cases, mixed formats, CR LF, and
  answers that were shuffled, repeated, padded, missing, too wide or in disagreement. C's `strtod`
  and `strtof` pass the joined default suites.
- Files: cut short, swapped, linked, emptied during a run, read from a slow pipe, with a byte-order
  mark, and piped from the program into itself. Also a full disk, and about 40 odd command lines.
- Size: every double's exponent at every length up to 800, 2.7 million cases in a run, and a million
  digits in a case. Nothing panicked, and the slowest took 9 s.

**For the owner to decide.** Each follows from a rule in README.md or NOTES.md, so I don't call it a
bug, but each could mislead a user.
1. A nightly job can pass on part of its suite. Follow README.md's steps for joining the suites, with
   a `generate` that fails, as `generate -e 400` does. Unless the script stops there, `check` prints
   `# 0 of 48561 cases failed` and exits with 0. It also passes if the first suite was cut short in a
   line's last column, and not just after a whole line. Should `check` be able to tell?
2. A cases file that's cut inside a case's bits can blame a correct parser, since the bits' width
   gives the format. `around -v 2 -d 17 | head -c 54` ends in `1.9999999999999999e0 4000`, which is a
   true case for halves. The right double, `4000000000000000`, is then `unreadable`, with a precision
   of 12 and exit code 1. At 58 bytes it's read as a single. This needs a float near 2, and a cut at
   just that place. Should a last line with no line end be refused?
3. Any wrong bits count as "rounded wrongly". For `generate -e 65 -d 17 -n 1`, answer with NaN's bits,
   `7ff8000000000000`, or with the right bits cut short, `4d9dcd0089c1`. The case rightly fails, but
   the report ends "the easiest near miss that was rounded wrongly demanded 119 bits", though more
   precision would mend neither. And if the case is also answered with the wrong neighbor, the row
   shows only NaN's bits, which are higher (NOTES.md, question 1).
4. The default `around` suites for doubles and singles can't be checked in one run. Joined, they're
   refused at line 54443 as "listed twice, in different formats" (NOTES.md, question 2). The two
   default `generate` suites share no decimal, so the same steps work for those.

## 2027-01-08, second review, at e656df5: no bug found

**What I tried,** on the built program, where the first review didn't look.
- `generate` at 6 to 800 digits: 6,133 runs with 827,000 cases, in all three formats, among them
  every exponent and digit count of the default suite. A new model counts by floor sums how many
  decimals lie within a distance of their midpoints. No harder near miss was left out, no list was
  short, and every column was right, to the hardness's last digit.
- Whether the joined default suites catch faulty parsers. They catch ties rounded away from zero,
  flushed subnormals, rounding first to 53, 64, 113 or 128 bits, and keeping only 17, 19, 40 or 767
  digits. Points 1 and 2 are what they miss. Rust's and JavaScript's parsers pass.
- The process: pipes and sockets that don't block, closed standard streams, a stop and a resume
  during output, signals that end it, and one to four cores. No output changed, and no broken run
  exited with 0.
- Input: folders and odd file names, UTF-16, odd white space, signed or doubly prefixed hex, and
  exponents at the ends of 32 and 64 bits.
- Size: a line of 100 MB, three million repeats of a case, and a million cases from the narrowest
  range between powers of two and ten, or from the subnormals. Each run took 2 s or less.

**For the owner to decide.** Each follows from a stated rule, or needs an unusual file, so I don't
call it a bug. But in each, a faulty parser can pass with exit code 0.
1. The default suites pass a parser that ignores every digit after the 768th, or the 800th, with
   `# 0 of 86748 cases failed`. README.md says that `around` "catches a parser that ignores late
   digits", but by default no case has more than 768. For `1.`, 799 zeros and `1e23`, such a parser
   gives `44b52d02c7e14af6`, and `44b52d02c7e14af7` is right. `around -d 2000` catches it, on 2,098
   cases. Should the defaults have such a length, or README.md suggest one?
2. No suite catches a parser that lets its exponent run past infinity's, since nothing from 2^1024
   up is a case (NOTES.md). One that gives the NaN `7ff1ccf385ebc8a0` for `2e308` passes all 86,748,
   though README.md offers `around` for "where parsers overflow". Nor can the case be added by hand:
   `check` refuses `1.8e308 7ff0000000000000` as outside the format's range, and also
   `1e-325 0000000000000000`. Should those be cases?
3. README.md says that `head` can pick the hardest cases, but ties come first, so a short head has
   no near miss. A parser that rounds to 64 bits and then to a double passes `generate | head -297`
   and `around | head -4197`, yet fails 18,103 of `generate`'s 38,246 cases. Should README.md
   suggest `-t 0` there?
4. If a cases file has no header and ends its lines with CR alone, only its first case is checked,
   as the rest count as extra columns. `around -v 1e23 -d 17 | tail -n +2 | tr '\n' '\r'` has three
   cases, but the one answer `9.9999999999999983e22 44b52d02c7e14af5` gets `# 0 of 1 case failed`.
   The program never writes such a file. Should `check` refuse it?
