#!/usr/bin/env python3
"""Drives consoles that behave worse than the stand-in, on real pseudo-terminals."""
import os
import signal
import subprocess
import sys
import time

PROGRAM = os.environ["PROGRAM"]


def command(interpreter, source, *options):
    return [PROGRAM, "solve", "--console", interpreter, "--arg=-c", f"--arg={source}", *options]


def solve(problems, *arguments):
    return subprocess.run(command(*arguments), input=problems, capture_output=True, text=True, timeout=60)


def wait_until(condition):
    deadline = time.monotonic() + 20
    while not condition():
        assert time.monotonic() < deadline
        time.sleep(0.02)


def test_long_line_after_the_console_resets_its_terminal():
    console = 'while stty sane; printf "1: "; read -r line; do echo "${line%;}"; done'
    digits = "1234567890" * 1000
    run = solve(digits, "sh", console, "--again", "")
    assert f"verified: {digits}\n" in run.stdout, run.stderr


def test_long_line_that_the_console_echoes_as_it_reads():
    console = r"""
import os
while True:
    print("1: ", end="", flush=True)
    chunk = b""
    while not chunk.endswith(b"\n"):
        chunk = os.read(0, 100) or exit()
        print(chunk.decode(), end="", flush=True)
    print("42")
"""
    run = solve("1+" * 200_000 + "1", sys.executable, console)
    assert run.stdout.endswith("\nverified: 42\n"), run.stderr


def test_echo_with_no_terminator_is_told_from_an_answer():
    console = r"""
import sys
while True:
    line = input("1: ")
    if sys.argv[1] == "echo":
        print(line)
    print({"clear(x)": "", "h": "h\n-\n2\n", "h/2": "h\n-\n2\n", "7": "7\n"}.get(line.strip(), line + "\n"), end="")
"""
    expected = "> clear(x)\nblank: the console drew nothing\n> h\nverified: h/2\n> 7\nverified: 7\n"
    for habit in ("echo", "quiet"):
        run = solve("clear(x)\nh\n7", sys.executable, console, f"--arg={habit}", "--terminator", "")
        assert run.stdout == expected, run.stdout


def test_line_editor_that_scrolls_its_echo_and_erases_its_prompt():
    console = r"""
import os, readline
while True:
    os.system("stty sane")
    line = input("1: ").rstrip("; ")
    if line != "%":
        answer = eval(line)
    print(answer)
"""
    for terminator in (";", ""):
        for problem in ("1+" * 50 + "1", "2**300"):
            run = solve(problem, sys.executable, console, "--terminator", terminator)
            assert f"\nverified: {eval(problem)}\n" in run.stdout, run.stdout


def test_console_that_is_missing_or_dies_or_babbles():
    run = solve("x", "no-such-console", "")
    assert run.returncode == 3 and "didn't start" in run.stderr, run
    run = solve("x", "sh", 'printf "1: "; read line; echo 123; kill -9 $$')
    assert (run.returncode, run.stdout) == (3, "> x\n") and "ended" in run.stderr, run
    run = solve("x", "sh", "yes", "--timeout", "500ms")
    assert run.returncode == 3 and "no prompt" in run.stderr, run


def test_nothing_is_left_running():
    console = 'trap "" HUP TERM; sleep 100 & echo $! > new; mv new helper; wait'
    for ending in (None, signal.SIGINT, signal.SIGTERM, signal.SIGKILL):
        tool = subprocess.Popen(command("sh", console, "--timeout", "3s"), stderr=subprocess.DEVNULL)
        wait_until(lambda: os.path.exists("helper"))
        with open("helper") as file:
            helper = int(file.read())
        os.remove("helper")
        if ending:
            tool.send_signal(ending)
        tool.wait(timeout=30)
        wait_until(lambda: not os.path.exists(f"/proc/{helper}"))


for name, test in list(globals().items()):
    if name.startswith("test_"):
        test()
