#!/usr/bin/env python3
"""Drives a console whose habits could get a wrong answer verified, on real pseudo-terminals."""
import os
import subprocess
import sys
from concurrent.futures import ThreadPoolExecutor

# Does sums, and remembers names and numbered lines. Each NAME=VALUE argument sets a habit.
CONSOLE = r"""
import os, re, signal, sys, time
habits = {"prompt": "#: ", "label": "", "last": "%", "width": "", "held": ""}
habits.update(arg.split("=") for arg in sys.argv[1:])
names, count, pressed = {habits["last"]: 0}, 0, []
signal.signal(signal.SIGINT, lambda *_: pressed.append(1))

def value_of(line):
    if line == "slow":  # Finishes just after Ctrl-C, in spite of it.
        while not pressed: time.sleep(0.05)
        if not habits["held"]: pressed.clear()
        return 777
    text = re.sub(r"(?<![%\w])(\d+)(?=[%a-z])", r"\1*", line)
    text = re.sub(r"[%a-z][%\w]*", lambda name: str(names.get(name[0], name[0])), text)
    try: return eval(text.replace("^", "**"))
    except (NameError, SyntaxError): return text

while True:
    count += 1
    prompt, label = (habits[key].replace("#", str(count)) for key in ("prompt", "label"))
    width = os.get_terminal_size().columns
    try: name, _, line = input(prompt).strip().rstrip(";").rpartition(":")
    except EOFError: break
    if pressed: pressed.clear(); print("Interrupted"); continue
    if line == "help": print("See the manual."); continue
    if not line: continue
    value = value_of(line.strip())
    for key in (name, habits["last"], prompt.strip("() "), label.strip("() ")): names[key] = value
    text = label + (f"{value:.2f}" if isinstance(value, float) else str(value))
    if habits["width"] == "cut": text = text[:width]
    if habits["width"] == "wrap": text = "\n".join(text[i:i + width] for i in range(0, len(text), width))
    print(text)
"""
NUMBERED = "skipped: checking changes the console's line numbers, and this problem uses one"
LOST = "skipped: the last answer was lost in checking it, and this problem uses it"
TIMEOUT = "timeout: the console took too long, and was interrupted"
UNREADABLE = "unreadable: no formula fits this picture"
HELP = ["> help", UNREADABLE, "  | See the manual."]


def expect_report(exit_code, lines, *options, **habits):
    """Solves the problems that are in a report, and expects that report."""
    arguments = ["-c", CONSOLE, *(f"{name}={value}" for name, value in habits.items())]
    command = [os.environ["PROGRAM"], "solve", "--console", sys.executable, *(f"--arg={each}" for each in arguments)]
    problems = "\n".join(line[2:] for line in lines if line.startswith("> "))
    run = subprocess.run([*command, *options], input=problems, capture_output=True, text=True, timeout=60)
    assert (run.returncode, run.stdout.splitlines()) == (exit_code, lines), run.stdout + run.stderr


def test_numbered_lines():
    expect_report(1, [
        "> 5", "verified: 5",
        "> 7", "verified: 7",
        "> r: 11", "verified: 11",
        "> d1 + d2", NUMBERED,
        "> d3 + 1", NUMBERED,
        "> c2", NUMBERED,
        "> % + r", "verified: 22",
        "> d + ad1 + d1x", "verified: d + ad1 + d1x",
    ], "--prompt", "(c#) ", "--label", "(d#)", prompt="(c#) ", label="(d#) ")


def test_numbered_lines_whose_names_begin_with_the_last_answer():
    expect_report(1, [
        "> d1 + d2", "verified: d1 + d2",
        "> 1/3", "verified: 0.33",
        "> % + %o2", NUMBERED,
        "> 2%o12", NUMBERED,
        "> %i", "verified: %i",
    ], "--prompt", "(%i#) ", "--label", "(%o#)", prompt="(%i#) ", label="(%o#) ")


def test_message_after_a_rounded_answer():
    expect_report(1, [
        "> 1/3", "verified: 0.33",
        *HELP,
        "> %*300", LOST,
        "> {4, 6}", UNREADABLE, "  | {4, 6}",
        "> max(%)", "verified: 6",
        *HELP,
        "> %*7", "verified: 42",
    ])


def test_number_straight_before_the_last_answer():
    expect_report(1, ["> 1/3", "verified: 0.33", "> 300*%", LOST, "> 300%", LOST])
    expect_report(1, [
        "> 1/3", "verified: 0.33",
        "> 300ws", LOST,
        "> news + x2ws", "verified: news + x2ws",
        "> 5", "verified: 5",
        "> 3ws", "verified: 15",
    ], "--again", "ws", last="ws")


# They mostly wait, so they run side by side.
with ThreadPoolExecutor(4) as pool:
    list(pool.map(lambda test: test(), [test for name, test in globals().items() if name.startswith("test_")]))
