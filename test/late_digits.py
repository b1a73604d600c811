#!/usr/bin/env python3
"""Checks that around's default suites fail a parser that keeps any number of digits below 2,000."""
from fractions import Fraction

from exact import F16, F32, F64, bits_of, first_digits
from program import rows, run, run_check


def careless_bits(format, text, kept_digits):
    return bits_of(format, Fraction(first_digits(text, kept_digits)))


for format in (F64, F32, F16):
    suite = run("around", "-f", format.name).stdout

    # With the longest first, each search ends early.
    cases = sorted(rows(suite), key=lambda row: -len(row[0]))
    for kept_digits in range(1, 2000):
        misses = (careless_bits(format, text, kept_digits) != bits for text, bits, *_ in cases)
        assert any(misses), f"{format.name}'s suite passes a parser that keeps {kept_digits} digits"

    for kept_digits, exit_code in ((1999, 1), (2000, 0)):
        answers = ((text, careless_bits(format, text, kept_digits)) for text, *_ in cases)
        assert run_check(suite, answers).returncode == exit_code, format.name
