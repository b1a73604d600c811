#!/usr/bin/env python3
"""Checks the built program against Python's fractions and its float parser.

At real digit counts there are too many decimals to try. So to see that no harder one was left out,
this looks for them by another method: it bisects the significands, and drops each range in which no
modular product comes close enough. It finds the ties by solving a congruence for each last digit.
"""
import math
import os
import struct
import subprocess
import sys
from collections import defaultdict, namedtuple
from fractions import Fraction

sys.setrecursionlimit(20_000)

Format = namedtuple("Format", "name precision min_log max_log")
F64 = Format("f64", 53, -1022, 1023)
F32 = Format("f32", 24, -126, 127)
F16 = Format("f16", 11, -14, 15)


def run(*arguments, text=None):
    command = [os.environ["PROGRAM"], *arguments]
    return subprocess.run(command, input=text, capture_output=True, text=True)


def rows(output):
    return [line.split("\t") for line in output.splitlines() if not line.startswith("#")]


def spacing_at(format, x):
    log = x.numerator.bit_length() - x.denominator.bit_length()
    log -= Fraction(2) ** log > x
    return Fraction(2) ** (max(log, format.min_log) - format.precision + 1)


def midpoint_at(format, x):
    spacing = spacing_at(format, x)
    return (x // spacing + Fraction(1, 2)) * spacing


def distance_of(format, x):
    return abs(x / midpoint_at(format, x) - 1)


def bits_of(format, x):
    spacing = spacing_at(format, x)
    rounded = round(x / spacing) * spacing
    value = math.inf if rounded == 2 ** (format.max_log + 1) else float(rounded)
    return struct.pack({F64: ">d", F32: ">f", F16: ">e"}[format], value).hex()


def first_multiple(a, m, low, high):
    """The least n >= 0 with low <= a * n % m <= high, or None."""
    a %= m
    if low == 0:
        return 0
    if a == 0:
        return None
    n = -(-low // a)
    if a * n <= high:
        return n
    wraps = first_multiple(m, a, -high % a, -low % a)
    return None if wraps is None else -(-(low + m * wraps) // a)


def may_come_close(format, unit, first, last, limit):
    """False only if the significands first..last have no near miss within the limit."""
    spacing = spacing_at(format, first * unit)
    if spacing != spacing_at(format, last * unit):
        return True
    a, half = (2 * unit / spacing).as_integer_ratio()
    reach = min(int(limit * midpoint_at(format, last * unit) * 2 * half / spacing), half - 1)
    if reach == 0:
        return False
    for start in (half - reach, half + 1):
        low = (start - first * a) % (2 * half)
        if low + reach > 2 * half:
            return True
        n = first_multiple(a, 2 * half, low, low + reach - 1)
        if n is not None and first + n <= last:
            return True
    return False


def near_misses_within(format, exponent, digits, limit):
    unit = Fraction(10) ** (exponent - digits + 1)
    highest = min(10**digits, math.ceil(2 ** (format.max_log + 1) / unit)) - 1
    found, ranges = [], [(10 ** (digits - 1), highest)]
    while ranges:
        first, last = ranges.pop()
        if not may_come_close(format, unit, first, last, limit):
            continue
        if first < last:
            middle = (first + last) // 2
            ranges += [(first, middle), (middle + 1, last)]
        elif first % 10 != 0:
            found.append((distance_of(format, first * unit), first * unit))
    return sorted(found)


def ties_between(unit, spacing, first, end, count):
    """The smallest significands in range(first, end) that are on a midpoint and don't end in 0."""
    # With the last digit r, a tie is (10 q + r) a = half, modulo 2 half.
    a, half = (2 * unit / spacing).as_integer_ratio()
    common = math.gcd(10 * a, 2 * half)
    period = 2 * half // common
    found = []
    for r in range(1, 10):
        if (half - r * a) % common == 0:
            q = (half - r * a) // common * pow(10 * a // common, -1, period)
            least = first + (10 * q + r - first) % (10 * period)
            found += range(least, end, 10 * period)[:count]
    return sorted(found)[:count]


def smallest_ties(format, exponent, digits, count):
    unit = Fraction(10) ** (exponent - digits + 1)
    found, first = [], 10 ** (digits - 1)
    while first < 10**digits and first * unit < 2 ** (format.max_log + 1):
        spacing = spacing_at(format, first * unit)
        end = min(10**digits, math.ceil(spacing * 2**format.precision / unit))
        found += ties_between(unit, spacing, first, end, count)
        first = end
    return [significand * unit for significand in found[:count]]


def check_suite(format, exponents, digit_counts, count, tie_count=2, search=True):
    """Without `search`, this looks only for ties that were left out, and not for near misses."""
    result = run("generate", "-f", format.name, "-n", str(count), "-t", str(tie_count),
                 "-e", ",".join(map(str, exponents)), "-d", ",".join(map(str, digit_counts)))
    assert result.returncode == 0, result.stderr

    ranking, ties, near_misses = [], defaultdict(list), defaultdict(list)
    for text, bits, kind, hardness in rows(result.stdout):
        x = Fraction(text)
        mantissa, exponent = text.split("e")
        digits = len(mantissa.replace(".", "").strip("0"))
        assert int(exponent) in exponents and digits in digit_counts, text
        assert bits == bits_of(format, x), text
        assert format != F64 or bits == struct.pack(">d", float(text)).hex(), text

        distance = distance_of(format, x)
        ranking.append((distance, x))
        if distance == 0:
            assert (kind, hardness) == ("tie", "inf"), text
            ties[int(exponent), digits].append(x)
            continue
        assert kind == ("near-above" if x > midpoint_at(format, x) else "near-below"), text
        score = math.log2(distance.denominator) - math.log2(distance.numerator)
        assert abs(float(hardness) - score) < 0.005001, text
        near_misses[int(exponent), digits].append((distance, x))
    assert all(a < b for a, b in zip(ranking, ranking[1:])), "the cases are out of order"

    for exponent in exponents:
        for digits in digit_counts:
            target = (format.name, exponent, digits)
            expected = smallest_ties(format, exponent, digits, tie_count)
            assert ties[exponent, digits] == expected, target
            if not search:
                continue
            listed = near_misses[exponent, digits]
            limit = listed[-1][0] if len(listed) == count else 1
            expected = near_misses_within(format, exponent, digits, limit)[:count]
            assert listed == expected, target
    return result.stdout


def check_report(suite):
    """A parser that keeps only 19 digits has to fail on just the cases that it gets wrong."""
    answers, expected = [], []
    for text, bits, kind, _ in rows(suite):
        mantissa, exponent = text.split("e")
        answer = struct.pack(">d", float(f"{mantissa[:20]}e{exponent}")).hex()
        answers.append(f"{text} {answer}\n")
        if answer != bits:
            distance = distance_of(F64, Fraction(text))
            precision = "exact" if distance == 0 else str(int(1 / distance).bit_length())
            expected.append([text, bits, answer, kind, precision])

    with open("cases", "w") as file:
        file.write(suite)
    result = run("check", "cases", text="".join(answers))
    assert expected and result.returncode == 1 and rows(result.stdout) == expected


# 10^146 and 10^-146 are within 0.2% of a power of two, so they leave the narrowest bands.
edges = [-324, -323, -308, -147, -146, -20, -5, -1, 0, 14, 15, 16, 22, 23, 40, 145, 146, 308]
check_suite(F64, edges, [3, 9, 15, 16, 17, 19, 20, 30], 5)
check_suite(F64, [-324, -3, 0, 308], [100], 2)
check_suite(F32, range(-46, 39), [7, 9, 12], 3)
check_suite(F16, range(-8, 5), [3, 5, 8, 25], 10)
check_suite(F64, edges, [767, 768, 769, 1100], 3, search=False)
check_report(check_suite(F64, range(-324, 309), range(15, 22), 3, search=False))

# A double's tie has at most 768 digits, a single's 113 and a half's 22. Six ties in a row step over
# one that ends in 0. The halves' lists are whole, so they cross each power of two.
check_suite(F64, edges, range(1, 771), 0, tie_count=6, search=False)
check_suite(F64, range(-5, 61), range(1, 71), 0, tie_count=6, search=False)
check_suite(F32, range(-46, 39), range(1, 116), 0, tie_count=6, search=False)
halves = check_suite(F16, range(-8, 5), range(1, 25), 0, tie_count=100_000, search=False)
assert len(rows(halves)) == 0x7C00, "each finite half has a midpoint above it"
