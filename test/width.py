#!/usr/bin/env python3
"""Solves problems whose answers are wider than the window, or than the console will draw."""
import math
import sys

from harness import CLIPPED, LOST, expect_report, expect_verified, python, run, run_tests, solve, sums

if hasattr(sys, "set_int_max_str_digits"):
    sys.set_int_max_str_digits(0)


def test_widest_answers():
    # These are far longer than the 4,095 bytes that a terminal usually takes in a line.
    expect_verified("2^217000", 2**217000)
    expect_verified("factorial(3000)/3001^900", f"{math.factorial(3000)}/{3001**900}")

    series = " + ".join(f"x^{n}/{n + 1}" for n in range(2, 7000))
    roots = "[" + ", ".join(f"x[{n}] = {n}.50e-3/n!" for n in range(3000)) + "]"
    decimal = "0." + "142857" * 10900 + "00"
    for formula in (series, roots, decimal):
        expect_verified(formula, formula)


def test_answer_that_is_too_wide_for_any_window():
    ended = solve("3^200000")
    _heading, verdict, *picture, _widened = ended.stdout.splitlines()
    assert verdict.startswith("wrapped:") and ended.stderr == "", verdict[:60] + ended.stderr
    assert "".join(row.strip(" |\\") for row in picture) == str(3**200000)


def test_stand_in_wraps_at_80_columns_with_no_terminal_to_measure():
    ended = run("stand-in", input="10^100;\n")
    assert ended.returncode == 0, ended
    lines = ended.stdout.splitlines()
    assert "1" + "0" * 78 + "\\" in lines and "0" * 22 in lines, lines


def test_labels_colors_and_breaks_between_terms():
    source = r"""
import os, signal, textwrap
def measure(*_):
    global width
    width = os.get_terminal_size().columns
measure()
signal.signal(signal.SIGWINCH, measure)
while True:
    line = input("\033[1m(c7)\033[0m ").rstrip("$")
    if line != "ws":
        answer = line
    print("(d7)\t" + textwrap.fill(answer, width - 8))
"""
    problem = " + ".join(f"term{n}" for n in range(40))
    options = ["--prompt", "(c#) ", "--label", "(d#)", "--terminator", "$", "--again", "ws"]
    ended = solve(problem, *python(source), *options)
    assert f"verified: {problem}\n  (window widened" in ended.stdout, ended


def test_prompt_that_is_redrawn_when_the_window_widens():
    source = r"""
import signal, os, time
signal.signal(signal.SIGWINCH, lambda *_: os.write(1, b"\r\033[K1: "))
while True:
    line = input("1: ").rstrip(";")
    if line != "%":
        answer = line
    time.sleep(0.1)
    print(answer)
"""
    digits = "1234567890" * 10
    expect_report(0, f"""
        > {digits}
        verified: {digits}
          (window widened to 320 columns)
        > x
        verified: x
    """, *python(source))


def test_lines_that_are_cut_behind_a_label_or_an_indent():
    for label in ("(d1) ", "    ", "\t", ""):
        expect_report(0, f"""
            > 2^300
            verified: {2**300}
              (window widened to 320 columns)
        """, *sums(overflow="cut", label=label), "--label", "(d#)")


def test_width_that_is_read_before_the_prompt():
    for overflow in ("cut", "wrap"):
        expect_report(0, f"""
            > 2^300
            verified: {2**300}
              (window widened to 320 columns)
            > 2^1200
            verified: {2**1200}
              (window widened to 1280 columns)
            > % - 2^1200 + 1
            verified: 1
        """, *sums(overflow=overflow, width="before_prompt"))


def test_width_that_is_read_before_the_prompt_while_the_label_grows():
    for overflow in ("cut", "wrap"):
        options = [*sums(overflow=overflow, width="before_prompt", label="(d#) "), "--label", "(d#)"]
        for count in range(5):
            report = "> 1\nverified: 1\n" * count + f"> 2^300\nverified: {2**300}\n  (window widened to 320 columns)"
            expect_report(0, report, *options)


def test_own_width_that_is_the_same_as_the_first_window():
    expect_report(1, f"""
        > 2^300
        {CLIPPED}
          | {str(2**300)[:80]}
          (window widened to 320 columns)
        > 3 + 4
        verified: 7
        > %*2
        verified: 14
    """, *sums(overflow="cut", width=80))


def test_own_width_that_is_less_than_the_window():
    expect_report(1, f"""
        > 10^55
        verified: {10**55}
        > % + 1
        verified: {10**55 + 1}
        > 10^56
        {CLIPPED}
          | {10**56}
        > % + 1
        {LOST}
        > 2^300
        {CLIPPED}
          | {str(2**300)[:60]}
    """, *sums(overflow="cut", width=60))


def test_own_width_that_cuts_between_terms():
    expect_report(1, f"""
        > alpha + beta + gamma
        {CLIPPED}
          | alpha + beta
        > ws + 1
        {LOST}
        > rows
        verified: rows
        > ws + 1
        verified: rows + 1
    """, *sums(overflow="cut", width=13, last="ws"), "--again", "ws")


def test_own_width_that_only_wraps():
    expect_report(0, f"""
        > 10^58
        verified: {10**58}
        > % + 1
        verified: {10**58 + 1}
    """, *sums(overflow="wrap", width=60))


run_tests(globals())
