#!/usr/bin/env python3
"""Tries the command line, the file of problems and the exit codes."""
from harness import BLANK, ERROR, NOT_ONE, expect_report, run, run_tests, solve, sums


def test_file_with_comments_blank_lines_and_second_statements():
    with open("homework.txt", "w") as file:
        file.write("# Sheet 3\nn: 6;\n\n  n/4  \nn: 1; n\nn: 2$\n%*n\n")
    expect_report(1, f"""
        > n: 6;
        verified: 6
        > n/4
        verified: 3/2
        > n: 1; n
        {NOT_ONE}
        > n: 2$
        {NOT_ONE}
        > %*n
        verified: 9
    """, "homework.txt", problems="")


def test_again_that_is_two_statements():
    ended = solve("1\n", "--again", "a; b")
    assert (ended.returncode, ended.stdout) == (2, "") and "--again" in ended.stderr, ended


def test_console_that_is_silent_then_complains_then_leaves():
    options = [*sums(), "--terminator", "", "--error", "Division"]
    stderr = "formulas: the console ended; its last line was: Goodbye\n"
    expect_report(3, f"""
        > 6
        verified: 6
        > quiet
        {BLANK}
        > 1/0
        {ERROR}
          | Division by zero
        > %*7
        verified: 42
        > quit
    """, *options, problems="6\nquiet\n1/0\n%*7\nquit\n2 + 3\n", stderr=stderr)


def test_stand_in_by_hand():
    ended = run("stand-in", input="x^(1 + 1)/3;\nx\n")
    assert (ended.returncode, ended.stdout) == (0, (
        "Practice algebra console. End each statement with a semicolon.\n"
        "\n1: \n 2\nx\n--\n3\n"
        "\n2: \n***** missing semicolon\n"
        "\n3: "
    )), ended


run_tests(globals())
