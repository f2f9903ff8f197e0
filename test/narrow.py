#!/usr/bin/env python3
"""Drives consoles that have a width of their own, whatever the window's, on real pseudo-terminals."""
import os
import subprocess
import sys

CONSOLE = r"""
import re, sys
how, width, name = sys.argv[1], int(sys.argv[2]), sys.argv[3]
last, count = "0", 1
while True:
    try: line = input(f"{count}: ").strip().rstrip(";")
    except EOFError: break
    count += 1
    line = re.sub(r"[\w%]+", lambda word: last if word[0] == name else word[0], line)
    last = str(eval(line.replace("^", "**"))) if re.fullmatch(r"[\d +*^()-]+", line) else line
    pieces = [last[at:at + width] for at in range(0, len(last), width)]
    print("\n".join(pieces if how == "wrap" else pieces[:1]))
"""
CLIPPED = "clipped: the console cuts its lines short, so this may be only part of the answer"
SKIPPED = "skipped: the last answer was lost in checking it, and this problem uses it"


def expect_report(how, width, name, exit_code, lines):
    """Solves the problems that are in a report, and expects that report."""
    arguments = [f"--arg={argument}" for argument in ("-c", CONSOLE, how, width, name)]
    command = [os.environ["PROGRAM"], "solve", "--console", sys.executable, *arguments, "--again", name]
    problems = "\n".join(line[2:] for line in lines if line.startswith("> "))
    run = subprocess.run(command, input=problems, capture_output=True, text=True, timeout=60)
    assert (run.returncode, run.stdout.splitlines()) == (exit_code, lines), run.stdout + run.stderr


expect_report("cut", 80, "%", 1, [
    "> 2^300", CLIPPED, f"  | {str(2**300)[:80]}", "  (window widened to 320 columns)",
    "> 3 + 4", "verified: 7",
    "> %*2", "verified: 14",
])
expect_report("cut", 60, "%", 1, [
    "> 10^55", f"verified: {10**55}",
    "> % + 1", f"verified: {10**55 + 1}",
    "> 10^56", CLIPPED, f"  | {10**56}",
    "> % + 1", SKIPPED,
    "> 2^300", CLIPPED, f"  | {str(2**300)[:60]}",
])
expect_report("cut", 13, "ws", 1, [
    "> alpha + beta + gamma", CLIPPED, "  | alpha + beta",
    "> ws + 1", SKIPPED,
    "> rows", "verified: rows",
    "> ws + 1", "verified: rows + 1",
])
expect_report("wrap", 60, "%", 0, [
    "> 10^58", f"verified: {10**58}",
    "> % + 1", f"verified: {10**58 + 1}",
])
