#!/usr/bin/env python3
"""Checks generate and check against Python's fractions and its float parser.

At real digit counts there are too many decimals to try. So to see that no harder one was left out,
this looks for them by another method: it lists the points of a lattice that lie in a trapezoid. It
finds the ties by solving a congruence for each last digit.
"""
import math
import struct
from collections import defaultdict
from fractions import Fraction

from exact import F16, F32, F64, checked_ranking, distance_of, first_digits, spacing_at
from program import rows, run, run_check


def bands(format, unit, digits):
    """Yields the floats' spacing, and each range(first, end) of significands that shares one."""
    first = 10 ** (digits - 1)
    while first < 10**digits and first * unit < 2 ** (format.max_log + 1):
        spacing = spacing_at(format, first * unit)
        end = min(10**digits, math.ceil(spacing * 2**format.precision / unit))
        yield spacing, first, end
        first = end


def short_basis(u, v, width, height):
    """Gauss's reduction, with lengths measured as if a box of this size were a square."""
    def dot(p, q):
        return p[0] * q[0] * height**2 + p[1] * q[1] * width**2

    while True:
        times = (2 * dot(u, v) + dot(u, u)) // (2 * dot(u, u))
        v = (v[0] - times * u[0], v[1] - times * u[1])
        if dot(v, v) >= dot(u, u):
            return u, v
        u, v = v, u


def steps_inside(start, step, edges):
    """Each n that puts (x, y) = start + n step where p x + q y >= c, for every edge (p, q, c)."""
    lows, highs = [], []
    for p, q, c in edges:
        slope, need = p * step[0] + q * step[1], c - p * start[0] - q * start[1]
        if slope > 0:
            lows.append(-(-need // slope))
        elif slope < 0:
            highs.append(need // slope)
        elif need > 0:
            return range(0)
    return range(max(lows), min(highs) + 1)


def near_misses_between(unit, spacing, first, end, limit):
    """Yields each significand in range(first, end) that is a near miss within the limit."""
    # The significand d is r = d a - (2 k + 1) half from midpoint k, so the points (d, r + half) are
    # a lattice. A near miss has 0 < |r| < half, and |r| <= limit (d a - r).
    a, half = (2 * unit / spacing).as_integer_ratio()
    top, bottom = limit.as_integer_ratio()
    reach = min(top * (end * a + half) // bottom, half - 1)
    if reach == 0:
        return

    # Any basis would do, but with a short one, few lines along u cross the box.
    u, v = short_basis((1, a), (0, 2 * half), end - first, reach)
    corners = [(u[0] * (r + half) - u[1] * d) // (u[0] * v[1] - u[1] * v[0])
               for d in (first, end) for r in (-reach, reach)]
    for line in range(min(corners), max(corners) + 1):
        start = (line * v[0], line * v[1] - half)
        for side in (-1, 1):
            edges = [(1, 0, first), (-1, 0, 1 - end), (0, side, 1), (0, -side, 1 - half),
                     (top * a, -top - side * bottom, 0)]
            yield from (start[0] + n * u[0] for n in steps_inside(start, u, edges))


def near_misses_within(format, exponent, digits, limit):
    unit = Fraction(10) ** (exponent - digits + 1)
    found = [significand * unit for band in bands(format, unit, digits)
             for significand in near_misses_between(unit, *band, limit) if significand % 10 != 0]
    return sorted((distance_of(format, x), x) for x in found)


def ties_between(unit, spacing, first, end, count):
    """The smallest significands in range(first, end) that are on a midpoint and don't end in 0."""
    # With the last digit r, a tie is (10 q + r) a = half, modulo 2 half.
    a, half = (2 * unit / spacing).as_integer_ratio()
    common = math.gcd(10 * a, 2 * half)
    period = 2 * half // common
    found = []
    for r in range(1, 10):
        if (half - r * a) % common == 0:
            q = (half - r * a) // common * pow(10 * a // common, -1, period)
            least = first + (10 * q + r - first) % (10 * period)
            found += range(least, end, 10 * period)[:count]
    return sorted(found)[:count]


def smallest_ties(format, exponent, digits, count):
    unit = Fraction(10) ** (exponent - digits + 1)
    found = []
    for band in bands(format, unit, digits):
        found += ties_between(unit, *band, count)
    return [significand * unit for significand in found[:count]]


def check_suite(format, exponents, digit_counts, count, tie_count=2):
    result = run("generate", "-f", format.name, "-n", str(count), "-t", str(tie_count),
                 "-e", ",".join(map(str, exponents)), "-d", ",".join(map(str, digit_counts)))

    ties, near_misses = defaultdict(list), defaultdict(list)
    for distance, x, text in checked_ranking(format, result):
        mantissa, power = text.split("e")
        exponent, digits = int(power), len(mantissa.replace(".", "").strip("0"))
        assert exponent in exponents and digits in digit_counts, text
        if distance == 0:
            ties[exponent, digits].append(x)
        else:
            near_misses[exponent, digits].append((distance, x))

    for exponent in exponents:
        for digits in digit_counts:
            target = (format.name, exponent, digits)
            expected = smallest_ties(format, exponent, digits, tie_count)
            assert ties[exponent, digits] == expected, target
            if count == 0:
                continue
            listed = near_misses[exponent, digits]
            limit = listed[-1][0] if len(listed) == count else 1
            expected = near_misses_within(format, exponent, digits, limit)[:count]
            assert listed == expected, target
    return result.stdout


def check_report(suite):
    """A parser that keeps only 19 digits has to fail on just the cases that it gets wrong."""
    answers, expected = [], []
    for text, bits, kind, _ in rows(suite):
        answer = struct.pack(">d", float(first_digits(text, 19))).hex()
        answers.append((text, answer))
        if answer != bits:
            distance = distance_of(F64, Fraction(text))
            precision = "exact" if distance == 0 else str(int(1 / distance).bit_length())
            expected.append([text, bits, answer, kind, precision])

    result = run_check(suite, answers)
    assert expected and result.returncode == 1 and rows(result.stdout) == expected


# 10^146 and 10^-146 are within 0.2% of a power of two, so they leave the narrowest bands.
edges = [-324, -323, -308, -147, -146, -20, -5, -1, 0, 14, 15, 16, 22, 23, 40, 145, 146, 308]
check_suite(F64, edges, [3, 9, 15, 16, 17, 19, 20, 30], 5)
check_suite(F64, [-324, -3, 0, 308], [100], 2)
check_suite(F32, range(-46, 39), [7, 9, 12], 3)
check_suite(F16, range(-8, 5), [3, 5, 8, 25], 10)
check_suite(F64, edges, range(101, 767, 19), 3)
check_suite(F64, edges, [767, 768, 769, 1100], 3)
check_report(check_suite(F64, range(-324, 309), range(15, 22), 3))

# A double's tie has at most 768 digits, a single's 113 and a half's 22. Six ties in a row step over
# one that ends in 0. The halves' lists are whole, so they cross each power of two.
check_suite(F64, edges, range(1, 771), 0, tie_count=6)
check_suite(F64, range(-5, 61), range(1, 71), 0, tie_count=6)
check_suite(F32, range(-46, 39), range(1, 116), 0, tie_count=6)
halves = check_suite(F16, range(-8, 5), range(1, 25), 0, tie_count=100_000)
assert len(rows(halves)) == 0x7C00, "each finite half has a midpoint above it"
