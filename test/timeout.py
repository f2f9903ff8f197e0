#!/usr/bin/env python3
"""Interrupts consoles that take too long."""
from harness import LOST, TIMEOUT, UNREADABLE, expect_report, python, run_tests, sums

SOON = ["--timeout", "2s"]
NO_PROMPT = "formulas: no prompt came in time (see --timeout and --prompt)"
LONG_LINE = "1+" * 400_000 + "1"


def test_names_keep_their_values():
    expect_report(1, f"""
        > n: 6
        verified: 6
        > spin
        {TIMEOUT}
        > n*7
        verified: 42
    """, *sums(), *SOON)


def test_question_is_quoted():
    expect_report(1, f"""
        > ask
        {TIMEOUT}
          | Is a positive, negative or zero?
        > 2 + 3
        verified: 5
    """, *sums(), *SOON)


def test_window_keeps_its_width():
    expect_report(1, f"""
        > 2^300
        verified: {2**300}
          (window widened to 320 columns)
        > spin
        {TIMEOUT}
        > spin
        {TIMEOUT}
        > 3^200
        verified: {3**200}
    """, *sums(), *SOON)


def test_last_line_with_ink_is_quoted():
    expect_report(1, f"""
        > 1 + 1
        verified: 2
        > chat
        {TIMEOUT}
          | trying a substitution
        > 2^10
        verified: 1024
    """, *sums(prompt="(c#) ", label="(d#) "), "--prompt", "(c#) ", "--label", "(d#)", *SOON)


def test_answer_in_time_is_not_interrupted():
    expect_report(0, "> nap\nverified: 1\n" * 2, *sums(), "--timeout", "3s")


def test_console_that_dies_or_is_deaf_or_hangs_in_checking():
    for problem in ("fragile", "deaf", "quoted"):
        expect_report(3, f"""
            > 1 + 1
            verified: 2
            > {problem}
        """, *sums(), *SOON, problems=f"1 + 1\n{problem}\n2 + 2", stderr=f"{NO_PROMPT}\n")


def test_last_answer_is_the_one_that_was_shown():
    expect_report(1, f"""
        > 6
        verified: 6
        > spin
        {TIMEOUT}
        > %*7
        verified: 42
        > late
        {TIMEOUT}
        > %*7
        {LOST}
    """, *sums(), *SOON)


def test_last_answer_is_kept_with_no_again():
    expect_report(1, f"""
        > 6
        verified: 6
        > spin
        {TIMEOUT}
        > %*7
        verified: 42
    """, *sums(), "--again", "", *SOON)


def test_last_answer_is_kept_with_no_again_in_a_wider_window():
    expect_report(1, f"""
        > 2^300
        verified: {2**300}
          (window widened to 320 columns)
        > 6
        verified: 6
        > spin
        {TIMEOUT}
        > %*7
        verified: 42
    """, *sums(), "--again", "", *SOON)


def test_last_answer_is_skipped_after_a_message_and_a_timeout():
    expect_report(1, f"""
        > 6
        verified: 6
        > spin
        {TIMEOUT}
        > %*7
        verified: 42
        > help
        {UNREADABLE}
          | See the manual.
        > spin
        {TIMEOUT}
        > %*7
        {LOST}
    """, *sums(), *SOON)


def test_message_after_a_late_answer():
    expect_report(1, f"""
        > 6
        verified: 6
        > late
        {TIMEOUT}
        > help
        {UNREADABLE}
          | See the manual.
        > %*7
        {LOST}
        > 2 + 3
        verified: 5
    """, *sums(), *SOON)


def test_answer_that_takes_too_long_to_draw():
    expect_report(1, f"""
        > huge
        {TIMEOUT}
        > 2 + 3
        verified: 5
    """, *sums(), *SOON)


def test_answer_that_takes_too_long_to_draw_loses_the_last_answer():
    expect_report(1, f"""
        > 6
        verified: 6
        > huge
        {TIMEOUT}
        > %*7
        {LOST}
        > 2 + 3
        verified: 5
        > %*2
        verified: 10
    """, *sums(), *SOON)


def test_ctrl_c_that_is_kept_for_the_next_statement():
    for options in ([], ["--error", "Interrupted"], ["--again", ""]):
        expect_report(1, f"""
            > n: 1
            verified: 1
            > late
            {TIMEOUT}
            > n: n + 4
            verified: 5
            > n*2
            verified: 10
        """, *sums(keeps_ctrl_c=True), *options, *SOON)


def test_line_editor_that_echoes():
    expect_report(1, f"""
        > spin
        {TIMEOUT}
        > {"n" * 100}: spin
        {TIMEOUT}
        > ask
        {TIMEOUT}
          | Is a positive, negative or zero?
        > 2 + 3
        verified: 5
    """, *sums(readline=True), *SOON)


def test_console_that_reads_the_key_itself():
    source = r"""
import os, tty
tty.setraw(0)
while True:
    os.write(1, b"1: ")
    line = os.read(0, 1000) or exit()
    if line == b"spin;\n":
        assert os.read(0, 1000) == b"\3"
    else:
        os.write(1, line[:-2] + b"\r\n")
"""
    expect_report(1, f"> spin\n{TIMEOUT}\n> x\nverified: x", *python(source), *SOON)


def test_console_that_puts_off_the_interrupt_until_its_next_prompt():
    source = r"""
import signal, time
signal.signal(signal.SIGINT, signal.default_int_handler)
while True:
    try:
        print("1: ", end="", flush=True)
        if signal.SIGINT in signal.sigpending(): time.sleep(0.2)
        signal.pthread_sigmask(signal.SIG_UNBLOCK, [signal.SIGINT])
        line = input().rstrip(";")
        signal.pthread_sigmask(signal.SIG_BLOCK, [signal.SIGINT])
        while line == "late" and signal.SIGINT not in signal.sigpending(): time.sleep(0.01)
        print(line)
    except KeyboardInterrupt: print("\nInterrupted")
"""
    expect_report(1, f"> late\n{TIMEOUT}\n> x\nverified: x\n> y\nverified: y", *python(source), *SOON)


def test_long_line_that_is_still_being_typed():
    source = r"""
import os, signal, time
signal.signal(signal.SIGINT, signal.default_int_handler)
while True:
    try:
        os.write(1, b"1: ")
        line = b""
        while not line.endswith(b"\n"):
            chunk = os.read(0, 4000) or exit()
            os.write(1, chunk)
            line += chunk
            if len(line) > 5000: time.sleep(0.02)
        os.write(1, line[:-2] + b"\n")
    except KeyboardInterrupt: print("\nInterrupted")
"""
    expect_report(1, f"> {LONG_LINE}\n{TIMEOUT}\n> x\nverified: x", *python(source), *SOON)


def test_long_line_that_is_never_read():
    source = "import time; print('1: ', end='', flush=True); time.sleep(60)"
    expect_report(3, f"> {LONG_LINE}", *python(source), *SOON, problems=f"{LONG_LINE}\nx", stderr=f"{NO_PROMPT}\n")


def test_console_that_answers_before_the_end_of_a_long_line():
    source = "import os, time; os.write(1, b'1: '); os.read(0, 10); os.write(1, b'42\\n2: '); time.sleep(60)"
    stderr = f"{NO_PROMPT}; its last line was: 2: \n"
    expect_report(3, f"> {LONG_LINE}", *python(source), *SOON, problems=f"{LONG_LINE}\nx", stderr=stderr)


run_tests(globals())
