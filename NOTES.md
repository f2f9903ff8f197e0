# Notes

## Rules that must always hold
1. A formula is marked verified only if the console redrew the same picture from it.
2. Parentheses preserve the drawn grouping. Each item stays in its own list, each subscript on its own name, and each side on its own side of `=`.
3. Long integers keep every digit, and a decimal comes out character for character as drawn.
4. A picture with two possible readings is kept as drawn and flagged.
5. An answer that wraps is asked for again in a wider window. A part of an answer is never verified as the whole, whether the window or the console cut it.
6. I never get one problem's answer under another problem.
7. `%` in my problem means the last answer that I was shown, or else the problem is skipped.
8. A console that answers in time is never interrupted.
9. Each problem is interrupted once at most, and no wait goes on for ever.
10. A problem that names a numbered line, or a last answer that was lost, is never typed.
11. A Ctrl-C that the console kept for its next statement never costs another problem its answer.

## Other rules
- No particular console is meant. The pictures follow the common style of Macsyma and REDUCE, and the prompt and other habits are options.
- Blank lines, and lines that begin with `#`, aren't problems.
- A line is skipped if it has a control character, or a terminator anywhere but its end. If the terminator is `;` or `$`, the other one isn't allowed anywhere.
- With `--terminator ''`, three blanks are typed after each statement, which tell its echo from an answer that repeats it.
- `--again` has to be one statement by the same rule, or it's a bad option.
- Two pictures are the same if they differ only in their margins and labels.
- Parentheses that change no grouping, as in `(a b) + c`, are dropped. Those in `(a + b) + c` are kept.
- Two different trees are two readings, even if their values are equal.
- Of two stacked bars, the longer is the main one. Equal bars are ambiguous unless a sign, a list's bracket or an operand beside them shows the baseline. A label or another cell of a matrix doesn't count.
- A minus that touches a bar is taken for part of the bar. Typing the formula back then shows a mismatch.
- A matrix of even height has two middle rows. So `]-1` on the upper one is ambiguous, between a subtraction and an exponent. `]- 1` is an exponent, and `] - 1` a subtraction. There `M^n-1`, drawn with no blanks, is ambiguous with `M^n[-1]`.
- A word or a number that goes past the end of its bar makes the picture unreadable.
- `f(x)` is a call, and `f (x)` is a product. An exponent that fills the gap is the call's, and a later exponent or `!` applies to that whole power.
- A bar or a raised position groups an equation as it does a sum, so no parentheses need be drawn there.
- A list on one line has to touch both of its brackets, and have no two blanks in a row outside an inner matrix. So `[ a, b ]` and `[ ]` are unreadable.
- An operand that touches a subscript, as in a call of `f[i]`, is unreadable. So is `a[i]` drawn on one line.
- A `!` has to touch its operand, so `n !` and `a != b` are unreadable.
- In a formula, a factorial gets parentheses just where a power would, and its operand just where a base would.
- The window starts at 80 columns, grows fourfold at a time, and never shrinks. It grows when a line, with its label and indent, has ink in the last four columns. Since a wrap may leave no mark, it also grows for a picture of several rows that fills about half of it.
- In each wider window, `--again` is typed twice, since a console may only read the width before its next prompt. Both replies have to be the same answer, and the second is the one that's read.
- The answer in the wider window has to have the same letters and digits as before, or be the earlier picture with what the edge had clipped off.
- With `--again ''`, the problem is retyped in each wider window and once more in the last, where it has to draw the same picture both times. Any assignment in it is made each time. A console that reads the width before its prompt may then get `changed`.
- A carriage return and the same prompt, on the prompt's own line, are never an answer, not even a blank one.
- After the window is widened, the same prompt with nothing above it is taken to have been redrawn, and the answer is still awaited.
- A picture that would be `verified` or a `mismatch` is `clipped` if it has ink, counting its label and indent, in the last four columns of a console that's seen to cut its lines. A cut at the window's edge, or one column before it, doesn't count.
- To see a cut, an integer of at least 79 nines is typed after a formula, and then the formula again. That's done for the first formula, and then only for a picture that comes near the end of what's been measured. It changes no variable, and never widens the window.
- Asking again, typing back and measuring are statements like any other. They advance the console's line numbers.
- The last answer is also lost after `wrapped` or `verified`, if the formula drew something else when it was last typed, as `%` does after measuring. It's lost once a formula with a decimal is typed back, and never after `ambiguous` or `unreadable`.
- A real answer that comes with a warning, in one picture, doesn't bring back a last answer that was lost, since `%` doesn't redraw the warning.
- A problem uses the last answer if it has the `--again` text, less any terminator, with no ASCII letter, digit, `_` or `%` touching either end. A number that begins the word doesn't count as touching, so `300%`, `1.5e3%` and `2ws` use it, and `x2ws` doesn't.
- A numbered line's name is told from a longer name in the same way, and its case has to match. That skip comes before the one for a lost last answer, and leaves the last answer alone.
- Nothing extra is typed to catch a stray prompt, so rule 6 has the limit that README.md gives.
- To interrupt is to type Ctrl-C on the console's terminal, even in the middle of a long problem. It can't overtake more than 4 KB that the console has left unread.
- After an interrupt, the prompt may come on the line that the console had left unfinished. A late answer isn't shown, and the problem is still a `timeout`.
- A late answer and the interrupt may each bring a prompt. So once one is back, the tool waits until the console has been quiet for 1 s, or for `--timeout` if that's less, and drops what comes up to its last prompt. That can take the wait past `--timeout`, by that much at most.
- After a `timeout`, a spare statement is typed before the next problem, and its reply is dropped. It's `--again`. With `--again ''`, it's whatever is likeliest to keep the last answer: that answer's formula if it was verified, `%` if it wasn't, and `0` if there's been none.
- If the spare statement takes too long, as when the late answer is slow to draw, it's interrupted once and `0` is typed in its place. That loses the last answer. If `0` takes too long as well, the run stops.
- The line that's quoted for a `timeout` keeps any label. An echo that's only begun isn't quoted. If the run stops, its message gives the last line from before the interrupt.
- If the console ends, prints out of turn, or times out and isn't brought back, the run stops, since later problems may depend on earlier ones. Answers so far have been written. The console and all that it started are killed when the tool ends.
- A picture that's nested more than 1,000 deep, or about 500 in exponents, is unreadable.
- `matrix(` followed by a list has to be a whole matrix, with rows of one length, so `matrix([a], b)` is unreadable, and a syntax error. The stand-in makes a matrix of `matrix(r, s)` if those hold such rows.
- The stand-in draws `(n!)^2` with its parentheses. It refuses to divide anything by 0, even a decimal, a list or an equation.
- The stand-in refuses a power or a factorial of more than about 300,000 digits, and may refuse a power from half that size.
