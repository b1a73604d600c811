"""Runs the built program for the other scripts, and reads what it prints."""
import os
import subprocess


def run(*arguments, text=None):
    command = [os.environ["PROGRAM"], *arguments]
    return subprocess.run(command, input=text, capture_output=True, text=True)


def rows(output):
    return [line.split("\t") for line in output.splitlines() if not line.startswith("#")]


def run_check(suite, answers):
    """Runs check on a suite. Each answer is a decimal and the parser's bits for it."""
    with open("cases", "w") as file:
        file.write(suite)
    return run("check", "cases", text="".join(f"{text} {bits}\n" for text, bits in answers))
