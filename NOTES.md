# Notes

## Rules that must always hold
1. A formula is marked verified only if the console redrew the same picture from it.
2. Parentheses preserve the drawn grouping. Each item stays in its own list, each subscript on its own name, and each side on its own side of `=`.
3. Long integers keep every digit, and a decimal comes out character for character as drawn.
4. A picture with two possible readings is kept as drawn and flagged.
5. An answer that wraps is asked for again in a wider window. A part of an answer is never verified as the whole, whether the window or the console cut it.
6. I never get one problem's answer under another problem.
7. `%` in my problem means the last answer that I was shown. If that answer was lost, the problem is skipped, and never typed.
8. A problem that names a numbered line is never typed.
9. A console that answers in time is never interrupted. Each problem is interrupted once at most, and no wait goes on for ever.
10. A Ctrl-C that the console kept for its next statement never costs another problem its answer.

## Other rules

### Problems
- A line is one statement unless it has a control character, or a terminator anywhere but its end. If the terminator is `;` or `$`, the other one isn't allowed anywhere. An `--again` that isn't one statement is a bad option.
- With `--terminator ''`, three blanks are typed after each statement, which tell its echo from an answer that repeats it.
- A problem uses the `--again` text, less any terminator, or a numbered line's name if it has it in the same case, with no ASCII letter, digit, `_` or `%` touching either end. A number that begins the word doesn't count as touching, so `1.5e3%` and `2ws` use the last answer, and `x2ws` doesn't.
- The skip for a numbered line comes before the one for a lost last answer, and leaves the last answer alone.

### Pictures and formulas
- Two pictures are the same if they differ only in their margins and labels.
- Two different trees are two readings, even if their values are equal.
- Parentheses that change no grouping, as in `(a b) + c`, are dropped. Those in `(a + b) + c` are kept. A factorial gets parentheses just where a power would, and its operand just where a base would.
- Of two stacked bars, the longer is the main one. Equal bars are ambiguous unless a sign, a list's bracket or an operand beside them shows the baseline. A label or another cell of a matrix doesn't count.
- A minus that touches a bar is taken for part of the bar. Typing the formula back then shows a mismatch.
- A word or a number that goes past the end of its bar makes the picture unreadable.
- A bar or a raised position groups an equation as it does a sum, so no parentheses need be drawn there.
- A matrix of even height has two middle rows. So `]-1` on the upper one is ambiguous, between a subtraction and an exponent. `]- 1` is an exponent, and `] - 1` a subtraction. There `M^n-1`, drawn with no blanks, is ambiguous with `M^n[-1]`.
- `matrix(` followed by a list has to be a whole matrix, with rows of one length, so `matrix([a], b)` is unreadable, and a syntax error.
- A list on one line has to touch both of its brackets, and have no two blanks in a row outside an inner matrix. So `[ a, b ]` and `[ ]` are unreadable.
- If an exponent fills the gap between a function's name and its `(`, a later exponent or `!` applies to that whole power.
- An operand that touches a subscript, as in a call of `f[i]`, is unreadable. So is `a[i]` drawn on one line.
- A `!` has to touch its operand, so `n !` and `a != b` are unreadable.

### Width
- The window starts at 80 columns, grows fourfold at a time, and never shrinks. It grows when a line, with its label and indent, has ink in the last four columns. Since a wrap may leave no mark, it also grows for a picture of several rows that fills about half of it.
- In each wider window, `--again` is typed twice. Each reply has to have the same letters and digits as before, or be the earlier picture with what the edge had clipped off.
- With `--again ''`, the problem is retyped once in each wider window, where the reply is compared in the same way, and once more in the last. A console that reads the width before its prompt may then get `changed`.
- A redrawn prompt is never an answer, not even a blank one. That's a carriage return and the same prompt on the prompt's own line, or after the window is widened, the same prompt with nothing above it.
- To see a cut, an integer of at least 79 nines is typed after a formula, and then the formula again. That's done for the first formula, and then only for a picture that comes near the end of what's been measured. It changes no variable, and never widens the window.
- Only a picture that would be `verified` or a `mismatch` is `clipped`. Its label and indent count toward its width.

### Timeouts and stopping
- To interrupt is to type Ctrl-C on the console's terminal, even in the middle of a long problem. The prompt may then come on the line that the console had left unfinished.
- A late answer isn't shown, and the problem is still a `timeout`. That answer and the interrupt may each bring a prompt, so all that comes up to the last prompt is dropped. Waiting for the console to go quiet can take the wait past `--timeout`, by a second at most, or by `--timeout` if that's less.
- The line that's quoted for a `timeout` keeps any label. An echo that's only begun isn't quoted. If the run stops, its message gives the last line from before the interrupt.
- The reply to the spare statement after a `timeout` is dropped. With `--again ''`, that statement is whatever is likeliest to keep the last answer: that answer's formula if it was verified, `%` if it wasn't, and `0` if there's been none. If it takes too long and `0` is typed in its place, the last answer is lost.
- When the run stops, the answers so far have been written. The console and all that it started are killed when the tool ends.

### The practice console
- It makes a matrix of `matrix(r, s)` if those hold rows of one length.
- It draws `(n!)^2` with its parentheses.
- It refuses to divide anything by 0, even a decimal, a list or an equation.
- It refuses a power or a factorial of more than about 300,000 digits, and may refuse a power from half that size.
