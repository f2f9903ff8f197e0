#!/usr/bin/env python3
"""Drives consoles that echo, reset their terminal, die or won't leave."""
import os
import signal
import subprocess
import time

from harness import BLANK, PROGRAM, console, expect_report, python, run_tests, shell, solve, sums


def test_long_line_after_the_console_resets_its_terminal():
    source = 'while stty sane; printf "1: "; read -r line; do echo "${line%;}"; done'
    digits = "1234567890" * 1000
    ended = solve(digits, *shell(source), "--again", "")
    assert f"verified: {digits}\n" in ended.stdout, ended.stderr


def test_long_line_that_the_console_echoes_as_it_reads():
    source = r"""
import os
while True:
    print("1: ", end="", flush=True)
    chunk = b""
    while not chunk.endswith(b"\n"):
        chunk = os.read(0, 100) or exit()
        print(chunk.decode(), end="", flush=True)
    print("42")
"""
    ended = solve("1+" * 200_000 + "1", *python(source))
    assert ended.stdout.endswith("\nverified: 42\n"), ended.stderr


def test_echo_with_no_terminator_is_told_from_an_answer():
    source = r"""
import sys
while True:
    line = input("1: ")
    if sys.argv[1] == "echo":
        print(line)
    print({"clear(x)": "", "h": "h\n-\n2\n", "h/2": "h\n-\n2\n", "7": "7\n"}.get(line.strip(), line + "\n"), end="")
"""
    for habit in ("echo", "quiet"):
        expect_report(1, f"""
            > clear(x)
            {BLANK}
            > h
            verified: h/2
            > 7
            verified: 7
        """, *python(source, habit), "--terminator", "")


def test_line_editor_that_scrolls_its_echo_and_erases_its_prompt():
    for terminator in (";", ""):
        for problem in ("1+" * 50 + "1", "2**300"):
            ended = solve(problem, *sums(readline=True), "--terminator", terminator)
            assert f"\nverified: {eval(problem)}\n" in ended.stdout, ended.stdout


def test_console_that_is_missing_or_dies_or_babbles():
    ended = solve("x", *console("no-such-console"))
    assert ended.returncode == 3 and "didn't start" in ended.stderr, ended
    ended = solve("x", *shell('printf "1: "; read line; echo 123; kill -9 $$'))
    assert (ended.returncode, ended.stdout) == (3, "> x\n") and "ended" in ended.stderr, ended
    ended = solve("x", *shell("yes"), "--timeout", "500ms")
    assert ended.returncode == 3 and "no prompt" in ended.stderr, ended


def wait_until(condition):
    deadline = time.monotonic() + 20
    while not condition():
        assert time.monotonic() < deadline
        time.sleep(0.02)


def test_nothing_is_left_running():
    source = 'trap "" HUP TERM; sleep 100 & echo $! > new; mv new helper; wait'
    for ending in (None, signal.SIGINT, signal.SIGTERM, signal.SIGKILL):
        tool = subprocess.Popen([PROGRAM, "solve", *shell(source), "--timeout", "3s"], stderr=subprocess.DEVNULL)
        wait_until(lambda: os.path.exists("helper"))
        with open("helper") as file:
            helper = int(file.read())
        os.remove("helper")
        if ending:
            tool.send_signal(ending)
        tool.wait(timeout=30)
        wait_until(lambda: not os.path.exists(f"/proc/{helper}"))


run_tests(globals())
