"""The scripts' shared arithmetic on decimals and floats, which is in exact fractions."""
import math
import struct
from collections import namedtuple
from fractions import Fraction

from program import rows

Format = namedtuple("Format", "name precision min_log max_log")
F64 = Format("f64", 53, -1022, 1023)
F32 = Format("f32", 24, -126, 127)
F16 = Format("f16", 11, -14, 15)


def first_digits(text, count):
    """A case's decimal, as a parser that ignores all but this many of its digits would read it."""
    mantissa, exponent = text.split("e")
    return f"{mantissa[:count + len('.')]}e{exponent}"


def spacing_at(format, x):
    log = x.numerator.bit_length() - x.denominator.bit_length()
    log -= Fraction(2) ** log > x
    return Fraction(2) ** (max(log, format.min_log) - format.precision + 1)


def midpoint_at(format, x):
    spacing = spacing_at(format, x)
    return (x // spacing + Fraction(1, 2)) * spacing


def distance_of(format, x):
    return abs(x / midpoint_at(format, x) - 1)


def bits_of(format, x):
    spacing = spacing_at(format, x)
    rounded = round(x / spacing) * spacing
    value = math.inf if rounded == 2 ** (format.max_log + 1) else float(rounded)
    return struct.pack({F64: ">d", F32: ">f", F16: ">e"}[format], value).hex()


def checked_ranking(format, result):
    """Checks each row's columns and its rank, and returns its distance, value and text."""
    assert result.returncode == 0, result.stderr

    ranking = []
    for text, bits, kind, hardness in rows(result.stdout):
        x = Fraction(text)
        assert bits == bits_of(format, x), text
        assert format != F64 or bits == struct.pack(">d", float(text)).hex(), text

        distance = distance_of(format, x)
        ranking.append((distance, x, text))
        if distance == 0:
            assert (kind, hardness) == ("tie", "inf"), text
            continue
        assert kind == ("near-above" if x > midpoint_at(format, x) else "near-below"), text
        score = math.log2(distance.denominator) - math.log2(distance.numerator)
        assert abs(float(hardness) - score) < 0.005001, text
    assert all(a[:2] < b[:2] for a, b in zip(ranking, ranking[1:])), "the cases are out of order"
    return ranking
