# Reviews

## 2027-01-08, at 0ce0edf
Three bugs were found. Each console below is run by `tmp/main solve --console python3 --arg FILE`.

### 1. After a plain message, `%` is an answer that was never shown, and the result is verified
    last = "0"
    while True:
        line = input("1: ").rstrip(";")
        if line == "help": print("See the manual."); continue
        last = eval(line.replace("%", repr(last))); print(f"{last:.2f}")

- **Input:** `1/3`, `help`, `%*300`.
- **Right:** `%*300` is skipped, as it is without `help`. By hand it's 100.00. Rule 7 in NOTES.md says that `%` is the last answer shown, or else the problem is skipped. A message such as `help`'s isn't an answer, and leaves `%` alone.
- **Seen:** `verified: 0.33`, `unreadable`, and then `verified: 99.00`.

The same happens after a `mismatch`, and after a `timeout`. With a console that ignores Ctrl-C and answers `hard` with 1000 after 1.5 s, the problems `6`, `hard`, `help`, `%*7` with `--timeout 1s` end in `verified: 7000`. The 1000 is nowhere in the report.

### 2. The run stops although the prompt came back, if the unfinished line grew after Ctrl-C
    import signal, time
    stop = []
    signal.signal(signal.SIGINT, lambda *_: stop.append(1))
    while True:
        line = input("1: ").rstrip(";")
        if line != "hard": print(line); continue
        while not stop: time.sleep(0.3); print(".", end="", flush=True)
        stop.clear()

- **Input:** `hard`, `x`, with `--timeout 1s`. The console prints one more dot after Ctrl-C, and then its prompt: `....1: `.
- **Right:** `timeout`, quoting the dots, then `verified: x`, and exit code 1. The ticket says to go on if the prompt comes back, and NOTES.md says that it may come on the line that the console had left unfinished.
- **Seen:** `no prompt came in time` and exit code 3, with `x` never answered, in 3 runs of 3.

A console that stops at once fails too, if it prints dots quickly (5 runs of 5). The run goes on if no dot comes after Ctrl-C, or if a newline comes before the prompt.

### 3. A console that answered in time is interrupted, if the tool was suspended
    import time
    while True:
        try:
            line = input("1: ").rstrip(";")
            if line == "nap": time.sleep(1); line = "7" * 5000
            if line != "%": last = line
            print(last)
        except KeyboardInterrupt: print("\nInterrupted")

- **Input:** `nap`, `x`, with `--timeout 2s`. After 0.5 s, suspend the tool with Ctrl-Z (SIGTSTP), and resume it 3 s later.
- **Right:** the 5,000 digits are verified, as they are without the pause. The console had written its answer and its prompt after 1.0 s. The ticket and rule 8 say that a console that answers in time is never interrupted.
- **Seen:** `timeout`, quoting the first 4,095 digits. The answer is lost. A short answer survives the same pause.

### For the owner to decide
Each was tried. README.md or NOTES.md names all but the first.
- **Should a runaway problem's output be kept in full?** Only its last line is quoted. With the default `--timeout`, a Python loop that prints a line at a time took the tool to 1 GB, and one that prints 100 at a time to 9.8 GB. Both runs went on here, but a laptop could run out of memory.
- **Is a second of quiet enough after an interrupt?** With a console that acts on Ctrl-C 1.5 s after its late answer's prompt, each of the four later problems got `mismatch: Interrupted`, with its real answer under "typed back". Nothing said that they were out of step. That's against rule 6.
- **May part of an integer be verified?** `2^100` was verified with 20 of its 31 digits by each of the three kinds of cutting console that README.md lists. That's against rules 3 and 5.
- **Should `%` be guarded with `--again ''`?** With bug 1's late console, `6`, `hard`, `%*7` ends in `verified: 7000`.
- **May a message be verified?** Without `--error`, a console that draws products with blanks gave `verified: Division*by*zero`.
- **Should a console whose `=` assigns be caught?** Typing back the answer `x = 1` set `x`, and the next problem, `x`, was verified as 1.

### Tried, and found right
- 24,000 random formulas in all of the notations, on the stand-in, against a separate parser. Each was verified with the grouping that was typed, or was `ambiguous` (2%).
- `70000!`, matrices of 150 by 150 and of 9,000 rows, sums of 3,000 terms, nesting 200 to 900 deep, and 30,000 problems in one file. Each took under 3 s.
- A byte order mark, CRLF, tabs, bad UTF-8, control characters and stray terminators.
- Timeouts on a question, colored text, numbered trace lines, a line redrawn in place, an error mark and a late answer. Also several in a row, with `%` between them, and with SIGINT ignored by the tool's parent.

No real algebra console was at hand.
