"""What the scripts here share. They run the built tool, on real pseudo-terminals."""
import os
import subprocess
import sys
import textwrap
from concurrent.futures import ThreadPoolExecutor
from pathlib import Path

PROGRAM = os.environ["PROGRAM"]
CONSOLES = Path(__file__).resolve().parent / "consoles"

BLANK = "blank: the console drew nothing"
CHANGED = "changed: the wider window got a different answer (see --again)"
CLIPPED = "clipped: the console cuts its lines short, so this may be only part of the answer"
ERROR = "error: the console complained"
TIMEOUT = "timeout: the console took too long, and was interrupted"
UNREADABLE = "unreadable: no formula fits this picture"
LOST = "skipped: the last answer was lost in checking it, and this problem uses it"
NOT_ONE = "skipped: a problem has to be one statement, with no control characters"
NUMBERED = "skipped: checking changes the console's line numbers, and this problem uses one"


def console(program, *arguments):
    """Returns the options that name a console."""
    return ["--console", program, *(f"--arg={argument}" for argument in arguments)]


def python(source, *arguments):
    return console(sys.executable, "-c", source, *arguments)


def shell(source):
    return console("sh", "-c", source)


def sums(**habits):
    """Names consoles/sums.py, which lists the habits that it can have."""
    return console(sys.executable, CONSOLES / "sums.py", *(f"{name}={value}" for name, value in habits.items()))


def canned(pictures):
    """Names consoles/canned.py, which draws what the stand-in doesn't."""
    return console(sys.executable, CONSOLES / "canned.py", textwrap.dedent(pictures))


def run(*arguments, input=""):
    return subprocess.run([PROGRAM, *arguments], input=input, capture_output=True, text=True, timeout=60)


def solve(problems, *options):
    return run("solve", *options, input=problems)


def expect_report(exit_code, report, *options, problems=None, stderr=""):
    """Expects exactly this report, less its indent. The problems are its headings, unless they're given."""
    report = textwrap.dedent(report).strip() + "\n"
    if problems is None:
        problems = "\n".join(line[2:] for line in report.splitlines() if line.startswith("> "))
    ended = solve(problems, *options)
    assert (ended.returncode, ended.stdout, ended.stderr) == (exit_code, report, stderr), (
        f"exit code {ended.returncode}\n{ended.stdout[-2000:]}{ended.stderr}"
    )


def expect_verified(problem, formula):
    """Expects this formula from the stand-in, in a window of any width."""
    ended = solve(problem)
    verdict = ended.stdout.splitlines()[1]
    assert (verdict, ended.stderr) == (f"verified: {formula}", ""), f"{problem[:60]} gave {verdict[:60]}{ended.stderr}"


def run_tests(names):
    """Runs a script's test_ functions. They mostly wait, so they run side by side."""
    with ThreadPoolExecutor(4) as pool:
        list(pool.map(lambda test: test(), [test for name, test in names.items() if name.startswith("test_")]))
