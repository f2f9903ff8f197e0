#!/usr/bin/env python3
"""Takes the widest, tallest and deepest answers through the stand-in, on a real pseudo-terminal."""
import math
import os
import subprocess
import sys

if hasattr(sys, "set_int_max_str_digits"):
    sys.set_int_max_str_digits(0)


def solve(problem):
    run = subprocess.run([os.environ["PROGRAM"], "solve"], input=problem, capture_output=True, text=True)
    assert run.stderr == "", run.stderr
    return run.stdout.splitlines()[1:]


def expect_verified(problem, formula):
    verdict = solve(problem)[0]
    assert verdict == f"verified: {formula}", f"{problem[:60]} gave {verdict[:60]}"


# These are far longer than the 4,095 bytes that a terminal usually takes in a line.
expect_verified("2^217000", 2**217000)
expect_verified("factorial(3000)/3001^900", f"{math.factorial(3000)}/{3001**900}")

series = " + ".join(f"x^{n}/{n + 1}" for n in range(2, 7000))
rows = (", ".join(f"1/{row + column}" for column in range(1, 101)) for row in range(1, 101))
hilbert = "matrix(" + ", ".join(f"[{row}]" for row in rows) + ")"
continued = "1/(1 + " * 200 + "x" + ")" * 200
roots = "[" + ", ".join(f"x[{n}] = {n}.50e-3/n!" for n in range(3000)) + "]"
decimal = "0." + "142857" * 10900 + "00"
subscripts = "a[" * 300 + "i" + "]" * 300
for formula in (series, hilbert, continued, roots, decimal, subscripts):
    expect_verified(formula, formula)

verdict, *picture, _widened = solve("3^200000")
assert verdict.startswith("wrapped:"), verdict[:60]
assert "".join(row.strip(" |\\") for row in picture) == str(3**200000)
