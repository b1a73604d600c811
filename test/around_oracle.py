#!/usr/bin/env python3
"""Checks around against Python's fractions and its float parser.

To find the closest decimals of a length, this tries those that are within a few steps of the
midpoint, and those at the near ends of the exponents on either side.
"""
import math
import random
import struct
import sys
from fractions import Fraction

from exact import F16, F32, F64, bits_of, checked_ranking, first_digits
from program import rows, run, run_check


def infinity_of(format):
    return (format.max_log - format.min_log + 2) << (format.precision - 1)


def value_of(format, bits):
    field, fraction = divmod(bits, 2 ** (format.precision - 1))
    significand = (field > 0) + Fraction(fraction, 2 ** (format.precision - 1))
    return significand * Fraction(2) ** (max(field, 1) - 1 + format.min_log)


def closest_between(low, high, digit_counts):
    """The decimals that around has to list between two neighboring floats."""
    midpoint = (low + high) / 2
    places = midpoint.denominator.bit_length()
    exact = str(midpoint * 10**places)
    own_exponent = len(exact) - 1 - places

    found = set()
    for digits in (len(exact.rstrip("0")) if item == "full" else item for item in digit_counts):
        first, end, tried = 10 ** (digits - 1), 10**digits, []
        for exponent in range(own_exponent - 1, own_exponent + 2):
            unit = Fraction(10) ** (exponent - digits + 1)
            near = min(max(midpoint // unit, first), end)
            tried += [n * unit for n in range(max(near - 3, first), min(near + 4, end)) if n % 10]
        found.update(sorted(x for x in tried if low < x < midpoint)[-1:])
        found.update(x for x in tried if x == midpoint)
        found.update(sorted(x for x in tried if midpoint < x < high)[:1])
    return found


def check_around(format, floats, digit_counts, options=None):
    """The options have to name just these floats. Without any, they're named by their bits."""
    if options is None:
        options = [f"-b{bits:x}" for bits in floats]
    result = run("around", "-f", format.name, *(f"-d{item}" for item in digit_counts), *options)

    expected = []
    for below in {bits - side for bits in floats for side in (0, 1)} - {-1, infinity_of(format)}:
        low, high = value_of(format, below), value_of(format, below + 1)
        expected += closest_between(low, high, digit_counts)
    listed = [x for _, x, _ in checked_ranking(format, result)]
    assert len(listed) == len(expected) and set(listed) == set(expected), (format, digit_counts)
    return result.stdout


def check_values(format, texts, digit_counts):
    ceiling = Fraction(2) ** (format.max_log + 1)
    floats = [int(bits_of(format, min(Fraction(text), ceiling)), 16) for text in texts]
    check_around(format, floats, digit_counts, [f"-v{text}" for text in texts])


def exit_code_for(suite, parse):
    answers = ((text, struct.pack(">d", parse(text)).hex()) for text, *_ in rows(suite))
    return run_check(suite, answers).returncode


def overflows_early(text):
    return math.inf if Fraction(text) > sys.float_info.max else float(text)


def stays_subnormal(text):
    is_subnormal = Fraction(text) < sys.float_info.min
    return min(float(text), sys.float_info.min - 5e-324) if is_subnormal else float(text)


def keeps_twenty_digits(text):
    return float(first_digits(text, 20))


# Every half, and then in each format some floats at random and those at each power of ten.
check_around(F16, range(0x7C01), [5, "full"], ["-b0..7c00"])
draw = random.Random(1)
for format in (F64, F32, F16):
    lengths = [1, 2, 3, 4, 8, 9, 16, 17, 18, "full"]
    floats = [draw.randint(0, infinity_of(format)) for _ in range(100)]
    check_around(format, [*range(30), *floats, infinity_of(format)], [*lengths, 40, 800])
    check_values(format, [f"1e{exponent}" for exponent in range(-330, 315)], lengths)

# These three faults all pass generate's default cases, and around's have to catch each.
powers = [int(bits_of(F64, Fraction(2) ** log), 16) for log in range(-1074, 1025)]
defaults = check_around(F64, [0, *powers], [*range(15, 21), "full", 2000], options=[])
assert run("around").stdout == defaults and exit_code_for(defaults, float) == 0
for faulty in (overflows_early, stays_subnormal, keeps_twenty_digits):
    assert exit_code_for(defaults, faulty) == 1, faulty.__name__
