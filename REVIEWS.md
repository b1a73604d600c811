# Reviews

## 2027-01-08, at 72e5c2b: no bug found

**What I tried,** on the built program. The models were written for this review, in exact fractions.
- `generate`: 3,194 whole outputs against trying every decimal, in all three formats. That covered
  every exponent at 1 and 2 digits, and some at up to 5, with small counts and with no limit.
- `around`: 2,000 whole outputs against a model, for oddly spelled values on and beside midpoints,
  at powers of two and ten, and at zero and infinity, with up to 800 digits.
- `check`: 2,000 whole reports against a model, with repeated cases, mixed formats, CR LF, and
  answers that were shuffled, repeated, padded, missing, too wide or in disagreement. C's `strtod`
  and `strtof` pass the joined default suites.
- Files: cut short, swapped, linked, emptied during a run, read from a slow pipe, with a byte-order
  mark, and piped from the program into itself. Also a full disk, and about 40 odd command lines.
- Size: every double's exponent at every length up to 800, 2.7 million cases in a run, and a million
  digits in a case. Nothing panicked, and the slowest took 9 s.

**For the owner to decide.** Each follows from a rule in README.md or NOTES.md, so I don't call it a
bug, but each could mislead a user.
1. A nightly job can pass on part of its suite. Follow README.md's steps for joining the suites, with
   a `generate` that fails, as `generate -e 400` does. Unless the script stops there, `check` prints
   `# 0 of 48561 cases failed` and exits with 0. It also passes if the first suite was cut short in a
   line's last column, and not just after a whole line. Should `check` be able to tell?
2. A cases file that's cut inside a case's bits can blame a correct parser, since the bits' width
   gives the format. `around -v 2 -d 17 | head -c 54` ends in `1.9999999999999999e0 4000`, which is a
   true case for halves. The right double, `4000000000000000`, is then `unreadable`, with a precision
   of 12 and exit code 1. At 58 bytes it's read as a single. This needs a float near 2, and a cut at
   just that place. Should a last line with no line end be refused?
3. Any wrong bits count as "rounded wrongly". For `generate -e 65 -d 17 -n 1`, answer with NaN's bits,
   `7ff8000000000000`, or with the right bits cut short, `4d9dcd0089c1`. The case rightly fails, but
   the report ends "the easiest near miss that was rounded wrongly demanded 119 bits", though more
   precision would mend neither. And if the case is also answered with the wrong neighbor, the row
   shows only NaN's bits, which are higher (NOTES.md, question 1).
4. The default `around` suites for doubles and singles can't be checked in one run. Joined, they're
   refused at line 54443 as "listed twice, in different formats" (NOTES.md, question 2). The two
   default `generate` suites share no decimal, so the same steps work for those.
