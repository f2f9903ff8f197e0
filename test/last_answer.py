#!/usr/bin/env python3
"""Solves problems that use the last answer or a numbered line. timeout.py has those that follow a timeout."""
from harness import CHANGED, ERROR, LOST, NUMBERED, UNREADABLE, expect_report, run_tests, solve, sums

STALE = """
        > y: x + 1
        verified: x + 1
        > x: 2
        verified: 2
        > y
        mismatch: x + 1
          | x + 1
          typed back, it drew:
          | 3"""


def test_mismatch_loses_it():
    expect_report(1, f"""{STALE}
        > %*2
        {LOST}
    """)


def test_it_stays_lost_until_the_next_answer():
    expect_report(1, f"""{STALE}
        > 1/0
        {ERROR}
          | ***** division by zero
        > z: % + 1
        {LOST}
        > %
        {LOST}
        > %pi + z
        verified: %pi + z
        > %*2
        verified: (%pi + z)*2
    """)


def test_ambiguous_or_wide_answer_keeps_it():
    expect_report(1, f"""
        > a/b/c
        ambiguous: its readings include a/(b/c) and (a/b)/c
          | a
          | -
          | b
          | -
          | c
        > %*2
        verified: ((a/b)/c)*2
        > 2^300
        verified: {2**300}
          (window widened to 320 columns)
        > %/2^298
        verified: 4
    """)


def test_answer_that_is_too_wide_for_any_window_keeps_it():
    ended = solve("factorial(20000)\n%/factorial(19999)\n")
    assert ended.stdout.endswith("\nverified: 20000\n"), ended.stdout[-200:]


def test_changed_answer_loses_it():
    expect_report(1, f"""
        > 10^100
        {CHANGED}
          | 1{"0" * 78}\\
          |{" "}
          | {"0" * 22}
          asked again, it drew:
          | ws
          (window widened to 320 columns)
        > ws + 1
        {LOST}
        > 10^100
        verified: {10**100}
    """, "--again", "ws")


def test_message_after_a_rounded_answer():
    expect_report(1, f"""
        > 1/3
        verified: 0.33
        > help
        {UNREADABLE}
          | See the manual.
        > %*300
        {LOST}
        > {{4, 6}}
        {UNREADABLE}
          | {{4, 6}}
        > max(%)
        verified: 6
        > help
        {UNREADABLE}
          | See the manual.
        > %*7
        verified: 42
    """, *sums())


def test_number_straight_before_it():
    expect_report(1, f"""
        > 1/3
        verified: 0.33
        > 300*%
        {LOST}
        > 300%
        {LOST}
    """, *sums())
    expect_report(1, f"""
        > 1/3
        verified: 0.33
        > 300ws
        {LOST}
        > news + x2ws
        verified: news + x2ws
        > 5
        verified: 5
        > 3ws
        verified: 15
    """, *sums(last="ws"), "--again", "ws")


def test_numbered_lines():
    expect_report(1, f"""
        > 5
        verified: 5
        > 7
        verified: 7
        > r: 11
        verified: 11
        > d1 + d2
        {NUMBERED}
        > d3 + 1
        {NUMBERED}
        > c2
        {NUMBERED}
        > % + r
        verified: 22
        > d + ad1 + d1x
        verified: d + ad1 + d1x
    """, *sums(prompt="(c#) ", label="(d#) "), "--prompt", "(c#) ", "--label", "(d#)")


def test_numbered_lines_whose_names_begin_with_the_last_answer():
    expect_report(1, f"""
        > d1 + d2
        verified: d1 + d2
        > 1/3
        verified: 0.33
        > % + %o2
        {NUMBERED}
        > 2%o12
        {NUMBERED}
        > %i
        verified: %i
    """, *sums(prompt="(%i#) ", label="(%o#) "), "--prompt", "(%i#) ", "--label", "(%o#)")


run_tests(globals())
