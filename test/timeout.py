#!/usr/bin/env python3
"""Interrupts consoles that take too long, on real pseudo-terminals."""
import os
import subprocess
import sys
from concurrent.futures import ThreadPoolExecutor

SLOW = r"""
import re, signal, sys, time
prompt, label = sys.argv[1:] or ("#: ", "")
signal.signal(signal.SIGINT, signal.default_int_handler)
names, count = {"%": "0"}, 0

def answer(line):
    if line == "nap": time.sleep(0.3); return "1"
    if line == "ask": input("Is a positive, negative or zero? ")
    if line == "chat": print("trying parts\n   trying a substitution\n", flush=True)
    if line == "fragile": signal.signal(signal.SIGINT, signal.SIG_DFL)
    if line == "deaf": signal.signal(signal.SIGINT, signal.SIG_IGN)
    if line in ("spin", "chat", "fragile", "deaf"): time.sleep(60)
    if line == "quoted": return "spin"
    text = re.sub("[a-z%]+", lambda name: names.get(name[0], name[0]), line)
    return str(eval(text.replace("^", "**"))) if re.fullmatch("[-+*^0-9 ]+", text) else text

while True:
    count += 1
    try:
        name, _, line = input(prompt.replace("#", str(count))).strip().rstrip(";").rpartition(":")
        names[name] = names["%"] = answer(line.strip())
        print(label.replace("#", str(count)) + names["%"])
    except KeyboardInterrupt: print("\nInterrupted")
    except EOFError: break
"""
TIMEOUT = "timeout: the console took too long, and was interrupted"
NO_PROMPT = "formulas: no prompt came in time (see --timeout and --prompt)"


def expect_report(console, exit_code, lines, *options, timeout="2s", unreached=(), ending=""):
    """Solves the problems that are in a report, and expects that report."""
    command = [os.environ["PROGRAM"], "solve", "--console", sys.executable, "--arg=-c", f"--arg={console}"]
    problems = "\n".join([line[2:] for line in lines if line.startswith("> ")] + list(unreached))
    run = subprocess.run(
        [*command, "--timeout", timeout, *options], input=problems, capture_output=True, text=True, timeout=60
    )
    assert (run.returncode, run.stdout.splitlines()) == (exit_code, lines), run.stdout[-2000:] + run.stderr
    assert run.stderr == (f"{NO_PROMPT}{ending}\n" if exit_code == 3 else ""), run.stderr


def test_names_keep_their_values():
    expect_report(SLOW, 1, ["> n: 6", "verified: 6", "> spin", TIMEOUT, "> n*7", "verified: 42"])


def test_question_is_quoted():
    expect_report(SLOW, 1, ["> ask", TIMEOUT, "  | Is a positive, negative or zero?", "> 2 + 3", "verified: 5"])


def test_window_keeps_its_width():
    expect_report(SLOW, 1, [
        "> 2^300", f"verified: {2**300}", "  (window widened to 320 columns)",
        "> spin", TIMEOUT,
        "> spin", TIMEOUT,
        "> 3^200", f"verified: {3**200}",
    ])


def test_last_line_with_ink_is_quoted():
    lines = ["> 1 + 1", "verified: 2", "> chat", TIMEOUT, "  | trying a substitution", "> 2^10", "verified: 1024"]
    expect_report(SLOW, 1, lines, "--arg=(c#) ", "--arg=(d#) ", "--prompt", "(c#) ", "--label", "(d#)")


def test_answer_in_time_is_not_interrupted():
    expect_report(SLOW, 0, ["> nap", "verified: 1", "> nap", "verified: 1"], timeout="3s")


def test_console_that_dies_or_is_deaf_or_hangs_in_checking():
    for problem in ("fragile", "deaf", "quoted"):
        expect_report(SLOW, 3, ["> 1 + 1", "verified: 2", f"> {problem}"], unreached=["2 + 2"])


def test_last_answer_is_the_one_that_was_shown():
    late = 'if line == "late": signal.signal(signal.SIGINT, lambda *_: None); signal.pause(); return "1"'
    console = SLOW.replace("def answer(line):", f"def answer(line):\n    {late}")
    expect_report(console, 1, [
        "> 6", "verified: 6",
        "> spin", TIMEOUT,
        "> %*7", "verified: 42",
        "> late", TIMEOUT,
        "> %*7", "skipped: the last answer was lost in checking it, and this problem uses it",
    ])


def test_last_answer_is_kept_with_no_again():
    lines = ["> 6", "verified: 6", "> spin", TIMEOUT, "> %*7", "verified: 42"]
    expect_report(SLOW, 1, lines, "--again", "")


def test_answer_that_takes_too_long_to_draw():
    slow = 'if line == "huge" or names.get(line) == "huge": names["%"] = "huge"; time.sleep(60)'
    console = SLOW.replace("def answer(line):", f"def answer(line):\n    {slow}")
    expect_report(console, 1, ["> huge", TIMEOUT, "> 2 + 3", "verified: 5"])


def test_line_editor_that_echoes():
    console = SLOW.replace("import re,", "import os, readline, re,").replace("count += 1", "os.system('stty sane')")
    expect_report(console, 1, [
        "> spin", TIMEOUT,
        f"> {'n' * 100}: spin", TIMEOUT,
        "> ask", TIMEOUT, "  | Is a positive, negative or zero?",
        "> 2 + 3", "verified: 5",
    ])


def test_console_that_reads_the_key_itself():
    console = r"""
import os, tty
tty.setraw(0)
while True:
    os.write(1, b"1: ")
    line = os.read(0, 1000) or exit()
    if line == b"spin;\n":
        assert os.read(0, 1000) == b"\3"
    else:
        os.write(1, line[:-2] + b"\r\n")
"""
    expect_report(console, 1, ["> spin", TIMEOUT, "> x", "verified: x"])


def test_console_that_puts_off_the_interrupt_until_its_next_prompt():
    console = r"""
import signal, time
signal.signal(signal.SIGINT, signal.default_int_handler)
while True:
    try:
        print("1: ", end="", flush=True)
        if signal.SIGINT in signal.sigpending(): time.sleep(0.2)
        signal.pthread_sigmask(signal.SIG_UNBLOCK, [signal.SIGINT])
        line = input().rstrip(";")
        signal.pthread_sigmask(signal.SIG_BLOCK, [signal.SIGINT])
        while line == "late" and signal.SIGINT not in signal.sigpending(): time.sleep(0.01)
        print(line)
    except KeyboardInterrupt: print("\nInterrupted")
"""
    expect_report(console, 1, ["> late", TIMEOUT, "> x", "verified: x", "> y", "verified: y"])


def test_long_line_that_is_still_being_typed():
    console = r"""
import os, signal, time
signal.signal(signal.SIGINT, signal.default_int_handler)
while True:
    try:
        os.write(1, b"1: ")
        line = b""
        while not line.endswith(b"\n"):
            chunk = os.read(0, 4000) or exit()
            os.write(1, chunk)
            line += chunk
            if len(line) > 5000: time.sleep(0.02)
        os.write(1, line[:-2] + b"\n")
    except KeyboardInterrupt: print("\nInterrupted")
"""
    expect_report(console, 1, ["> " + "1+" * 400_000 + "1", TIMEOUT, "> x", "verified: x"])


def test_long_line_that_is_never_read():
    console = "import time; print('1: ', end='', flush=True); time.sleep(60)"
    expect_report(console, 3, ["> " + "1+" * 400_000 + "1"], unreached=["x"])


def test_console_that_answers_before_the_end_of_a_long_line():
    console = "import os, time; os.write(1, b'1: '); os.read(0, 10); os.write(1, b'42\\n2: '); time.sleep(60)"
    expect_report(console, 3, ["> " + "1+" * 400_000 + "1"], unreached=["x"], ending="; its last line was: 2: ")


# They mostly wait, so they run side by side.
with ThreadPoolExecutor(4) as pool:
    list(pool.map(lambda test: test(), [test for name, test in globals().items() if name.startswith("test_")]))
