# Reviews

## 2027-01-08, at 0ce0edf
Three bugs were found. Each console below is run by `tmp/main solve --console python3 --arg FILE`.

### 1. After a plain message, `%` is an answer that was never shown, and the result is verified
    last = "0"
    while True:
        line = input("1: ").rstrip(";")
        if line == "help": print("See the manual."); continue
        last = eval(line.replace("%", repr(last))); print(f"{last:.2f}")

- **Input:** `1/3`, `help`, `%*300`.
- **Right:** `%*300` is skipped, as it is without `help`. By hand it's 100.00. Rule 7 in NOTES.md says that `%` is the last answer shown, or else the problem is skipped. A message such as `help`'s isn't an answer, and leaves `%` alone.
- **Seen:** `verified: 0.33`, `unreadable`, and then `verified: 99.00`.

The same happens after a `mismatch`, and after a `timeout`. With a console that ignores Ctrl-C and answers `hard` with 1000 after 1.5 s, the problems `6`, `hard`, `help`, `%*7` with `--timeout 1s` end in `verified: 7000`. The 1000 is nowhere in the report.

### 2. The run stops although the prompt came back, if the unfinished line grew after Ctrl-C
    import signal, time
    stop = []
    signal.signal(signal.SIGINT, lambda *_: stop.append(1))
    while True:
        line = input("1: ").rstrip(";")
        if line != "hard": print(line); continue
        while not stop: time.sleep(0.3); print(".", end="", flush=True)
        stop.clear()

- **Input:** `hard`, `x`, with `--timeout 1s`. The console prints one more dot after Ctrl-C, and then its prompt: `....1: `.
- **Right:** `timeout`, quoting the dots, then `verified: x`, and exit code 1. The ticket says to go on if the prompt comes back, and NOTES.md says that it may come on the line that the console had left unfinished.
- **Seen:** `no prompt came in time` and exit code 3, with `x` never answered, in 3 runs of 3.

A console that stops at once fails too, if it prints dots quickly (5 runs of 5). The run goes on if no dot comes after Ctrl-C, or if a newline comes before the prompt.

### 3. A console that answered in time is interrupted, if the tool was suspended
    import time
    while True:
        try:
            line = input("1: ").rstrip(";")
            if line == "nap": time.sleep(1); line = "7" * 5000
            if line != "%": last = line
            print(last)
        except KeyboardInterrupt: print("\nInterrupted")

- **Input:** `nap`, `x`, with `--timeout 2s`. After 0.5 s, suspend the tool with Ctrl-Z (SIGTSTP), and resume it 3 s later.
- **Right:** the 5,000 digits are verified, as they are without the pause. The console had written its answer and its prompt after 1.0 s. The ticket and rule 8 say that a console that answers in time is never interrupted.
- **Seen:** `timeout`, quoting the first 4,095 digits. The answer is lost. A short answer survives the same pause.

### For the owner to decide
Each was tried. README.md or NOTES.md names all but the first.
- **Should a runaway problem's output be kept in full?** Only its last line is quoted. With the default `--timeout`, a Python loop that prints a line at a time took the tool to 1 GB, and one that prints 100 at a time to 9.8 GB. Both runs went on here, but a laptop could run out of memory.
- **Is a second of quiet enough after an interrupt?** With a console that acts on Ctrl-C 1.5 s after its late answer's prompt, each of the four later problems got `mismatch: Interrupted`, with its real answer under "typed back". Nothing said that they were out of step. That's against rule 6.
- **May part of an integer be verified?** `2^100` was verified with 20 of its 31 digits by each of the three kinds of cutting console that README.md lists. That's against rules 3 and 5.
- **Should `%` be guarded with `--again ''`?** With bug 1's late console, `6`, `hard`, `%*7` ends in `verified: 7000`.
- **May a message be verified?** Without `--error`, a console that draws products with blanks gave `verified: Division*by*zero`.
- **Should a console whose `=` assigns be caught?** Typing back the answer `x = 1` set `x`, and the next problem, `x`, was verified as 1.

### Tried, and found right
- 24,000 random formulas in all of the notations, on the stand-in, against a separate parser. Each was verified with the grouping that was typed, or was `ambiguous` (2%).
- `70000!`, matrices of 150 by 150 and of 9,000 rows, sums of 3,000 terms, nesting 200 to 900 deep, and 30,000 problems in one file. Each took under 3 s.
- A byte order mark, CRLF, tabs, bad UTF-8, control characters and stray terminators.
- Timeouts on a question, colored text, numbered trace lines, a line redrawn in place, an error mark and a late answer. Also several in a row, with `%` between them, and with SIGINT ignored by the tool's parent.

No real algebra console was at hand.

## 2027-01-08, at 7bc3013
This review looked where the one above didn't, and found four more bugs. Consoles are run as above.

### 1. A cut integer is verified, if the console reads the window's width before its prompt
    import os
    while True:
        width = os.get_terminal_size().columns
        line = input("1: ").rstrip(";")
        if line != "%": last = eval(line.replace("^", "**"))
        print(str(last)[:width])

- **Input:** `2^300`.
- **Right:** all 91 digits, or else a flag, by rules 3 and 5. The console cuts only at the window's edge, and its width never shrinks, so it's none of the three kinds that README.md says can't be caught.
- **Seen:** `verified` with the first 80 digits, `(window widened to 320 columns)` and exit code 0, in 5 runs of 5. A second `2^300` in the same run gets all 91.

If such a console wraps instead of cutting, the answer is `unreadable`, and is shown still wrapped at 80 columns.

### 2. Checking a rounded answer changes `%`, if it's drawn with no point
    last = 0
    while True:
        last = eval(input("1: ").rstrip(";").replace("%", repr(last))); print("%g" % last)

- **Input:** `1000000/3`, `% - 333333`.
- **Right:** 0.333333, as the console gives by hand, or else `skipped`. README.md says that `%` gives what it would by hand, and that it's skipped because a console may hold more digits than it draws.
- **Seen:** `verified: 333333`, then `verified: 0`, and exit code 0.

### 3. A console that's run under `script` gets no answer read
- **Input:** `1+1`, to `tmp/main solve --console script --arg=-qc --arg 'tmp/main stand-in' --arg /dev/null`. That's the usual way to keep a transcript, here with util-linux 2.38.1.
- **Right:** `verified: 2`. By hand, the same command echoes `1+1;` and draws `2`, and README.md says that an echo is left out.
- **Seen:** `unreadable`, with the rows `1+1;^J` and `2`. So is every other short answer, and a wide one is `changed`. With `--arg=-Enever` first, `2^300` is verified in full.

### 4. A label that isn't ASCII pushes its row out of line
    while True:
        line = input("1: ").rstrip(";")
        print("   2\n→ x" if line == "x^2" else "→ " + line)

- **Input:** `x^2`, with `--label '→'`.
- **Right:** `verified: x^2`, as with `=` for `→` in the console and the option.
- **Seen:** `unreadable`, and the picture isn't shown as drawn: its `x` is to the right of the `2`. A fraction fails in the same way.

### For the owner to decide
Each was tried. NOTES.md or README.md gives the rule behind the first five.
- **Should a problem that names a numbered answer be skipped?** Checking advances the console's line numbers. With answers labeled `(d1)` and so on, `5`, `7`, `11`, `d1 + d2` ended in `verified: 10`, where by hand it's 12. Then `d3 + 1` was verified as 10^79, from the measuring integer. README.md offers `--label '(d#)'` with no warning of this.
- **Does `300%` use the last answer?** On a console that multiplies without a sign, `1/3` drew 0.33. Then `300*%` was skipped, but `300%` was verified as 99.00, where by hand it's 100.00.
- **Should a console be let finish before it's killed?** One that logs to a buffered file left it empty after a run with exit code 0. After Ctrl-D by hand, the file is whole.
- **Should a call be typed back, if that runs it?** The quoted `'kill(n)` drew `kill(n)`, and typing that back cleared `n`. It was a `mismatch`, but the next problem, `n`, was verified as `n` and not 5.
- **May a prompt begin with a carriage return?** With the prompt `\r1: `, a silent assignment that was done at once got `timeout`. That's against rule 8.
- **Should a line that only begins like the prompt stop the run?** An error message with the line `3: unexpected token` gave `printed out of turn` and exit code 3.
- **Should a lone carriage return end a line?** A file with such line ends that begins with a `#` comment gave no output, and exit code 0. And a console in raw mode that takes only a carriage return for Enter timed out on each problem.

### Tried, and found right
- 3,000 random runs of eight problems on the stand-in, with assignments, `%` and wide answers. Each picture was the one that the stand-in gives by hand, for the problems that weren't skipped.
- Integers, fractions, powers, sums and matrices at each width from six under to two over each of the six windows. Each was verified whole, or was `wrapped` at the widest.
- The stand-in's signs, powers and subscripts at their edges, and large binomials and sums of fractions, each in about a second or less.
- Python's own prompt as a console, with errors, a timeout and 4,001 digits.
- The report piped into the tool or added to its own input, a missing file, a folder, closed input or output, a full disk, UTF-16, and very small and large timeouts.
- The program run through a link or removed while in use, 16 runs at once, and a helper that the console starts in a session of its own, which is killed.

No real algebra console was at hand.
