#!/usr/bin/env python3
"""Reads each notation back into a formula, as the stand-in draws it and as other consoles do."""
from harness import expect_report, expect_verified, run_tests


def test_fractions_powers_and_matrices_from_a_file():
    problems = ["1/2 + 1/3", "(x + 1)^(n/2) / (3*y) - (a - b)", "matrix([1/2, x^2], [-3, 1/(1 + 1/x)])^-1"]
    with open("problems", "w") as file:
        file.writelines(f"{problem}\n" for problem in problems)
    expect_report(0, """
        > 1/2 + 1/3
        verified: 5/6
        > (x + 1)^(n/2) / (3*y) - (a - b)
        verified: (x + 1)^(n/2)/(3*y) - (a - b)
        > matrix([1/2, x^2], [-3, 1/(1 + 1/x)])^-1
        verified: matrix([1/2, x^2], [-3, 1/(1 + 1/x)])^(-1)
    """, "problems", problems="")


def test_tallest_and_deepest_answers():
    rows = (", ".join(f"1/{row + column}" for column in range(1, 101)) for row in range(1, 101))
    hilbert = "matrix(" + ", ".join(f"[{row}]" for row in rows) + ")"
    continued = "1/(1 + " * 200 + "x" + ")" * 200
    subscripts = "a[" * 300 + "i" + "]" * 300
    for formula in (hilbert, continued, subscripts):
        expect_verified(formula, formula)


run_tests(globals())
