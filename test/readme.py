#!/usr/bin/env python3
"""Runs some of README.md's commands as they're shown, and checks what it says of them."""
import os
import re
import subprocess
import textwrap
from collections import Counter
from fractions import Fraction
from pathlib import Path

from exact import F64, bits_of, spacing_at
from program import rows, run_check

README = (Path(__file__).parent.parent / "README.md").read_text()
HALFWAY = '"$PROGRAM" "$@"'
PROMPT = "$ "


def code_blocks(title):
    section = README.split(f"\n## {title}\n")[1].split("\n## ")[0]
    blocks = re.findall(r"^    .*\n(?:\n?    .*\n)*", section, re.MULTILINE)
    return [textwrap.dedent(block) for block in blocks]


def run_shell(code, **commands):
    """Runs shell code, in which each of these commands is the shell script that's given."""
    for name, script in commands.items():
        Path(name).write_text(f"#!/bin/sh\n{script}\n")
        Path(name).chmod(0o755)

    variables = {**os.environ, "PATH": f"{os.getcwd()}:{os.environ['PATH']}"}
    return subprocess.run(["sh", "-c", code], env=variables, capture_output=True, text=True)


def check_session(block, exit_code=0):
    """Runs the lines that have a prompt, which have to print the others."""
    lines = block.splitlines(keepends=True)
    typed = "".join(line[len(PROMPT):] for line in lines if line.startswith(PROMPT))
    printed = "".join(line for line in lines if not line.startswith(PROMPT))
    result = run_shell(typed, halfway=HALFWAY)
    assert (result.returncode, result.stdout, result.stderr) == (exit_code, printed, ""), block


def rounded_twice(text):
    spacing = spacing_at(F64._replace(precision=64), Fraction(text))
    return bits_of(F64, round(Fraction(text) / spacing) * spacing)


# The short suite has every kind of case, so it catches a parser that passes all of the ties.
[shorten] = code_blocks("Making a short suite")
check_session(shorten)
short = Path("short.tsv").read_text()
assert Counter(row[2] for row in rows(short)) == {"tie": 100, "near-below": 100, "near-above": 100}
report = run_check(short, ((text, rounded_twice(text)) for text, *_ in rows(short)))
assert report.returncode == 1
assert {row[3] for row in rows(report.stdout)} == {"near-below", "near-above"}

# The first example prints what's shown, and its harness passes the nightly script too.
_build, make_cases, shown_harness, answer, passing, failing = code_blocks("Testing a parser")
[nightly] = code_blocks("A nightly run")
Path("harness").write_text(shown_harness)
for session in (make_cases, answer, passing):
    check_session(session)
check_session(failing, exit_code=1)
result = run_shell(nightly, halfway=HALFWAY)
assert (result.returncode, result.stdout) == (0, "# 0 of 95140 cases failed\n")

# The nightly script gives no report if an earlier command fails.
HARNESS = "cut -f 1,2"
for halfway, harness in (
    (f'{HALFWAY}; [ "$1" != generate ] || exit 9', HARNESS),
    (f'{HALFWAY}; [ "$1" != around ] || exit 9', HARNESS),
    (HALFWAY, f"{HARNESS}; exit 9"),
):
    result = run_shell(nightly, halfway=halfway, harness=harness)
    assert (result.returncode, result.stdout) == (9, ""), (halfway, harness)
