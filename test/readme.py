#!/usr/bin/env python3
"""Runs some of README.md's commands as they're shown, and checks what it says of them."""
import os
import re
import subprocess
from collections import Counter
from fractions import Fraction
from pathlib import Path

from exact import F64, bits_of, spacing_at
from program import rows, run_check

README = (Path(__file__).parent.parent / "README.md").read_text()
HALFWAY = '"$PROGRAM" "$@"'


def run_section(title, **commands):
    """Runs a section's code, in which each of these commands is the shell script that's given."""
    for name, script in commands.items():
        Path(name).write_text(f"#!/bin/sh\n{script}\n")
        Path(name).chmod(0o755)

    section = README.split(f"\n## {title}\n")[1].split("\n## ")[0]
    code = "\n".join(re.findall(r"^    (?:\$ )?(.*)", section, re.MULTILINE))
    variables = {**os.environ, "PATH": f"{os.getcwd()}:{os.environ['PATH']}"}
    return subprocess.run(["sh", "-c", code], env=variables, capture_output=True, text=True)


def rounded_twice(text):
    spacing = spacing_at(F64._replace(precision=64), Fraction(text))
    return bits_of(F64, round(Fraction(text) / spacing) * spacing)


# The short suite has every kind of case, so it catches a parser that passes all of the ties.
assert run_section("Making a short suite", halfway=HALFWAY).returncode == 0
short = Path("short.tsv").read_text()
assert Counter(row[2] for row in rows(short)) == {"tie": 100, "near-below": 100, "near-above": 100}
report = run_check(short, ((text, rounded_twice(text)) for text, *_ in rows(short)))
assert report.returncode == 1
assert {row[3] for row in rows(report.stdout)} == {"near-below", "near-above"}

# The nightly script passes a correct parser, and gives no report if an earlier command fails.
NIGHTLY, HARNESS = "Checking both suites in one run", "cut -f 1,2"
result = run_section(NIGHTLY, halfway=HALFWAY, harness=HARNESS)
assert (result.returncode, result.stdout) == (0, "# 0 of 95140 cases failed\n")
for halfway, harness in (
    (f'{HALFWAY}; [ "$1" != generate ] || exit 9', HARNESS),
    (f'{HALFWAY}; [ "$1" != around ] || exit 9', HARNESS),
    (HALFWAY, f"{HARNESS}; exit 9"),
):
    result = run_section(NIGHTLY, halfway=halfway, harness=harness)
    assert (result.returncode, result.stdout) == (9, ""), (halfway, harness)
