#!/bin/sh
# Solves problems that use % with the stand-in, after answers that lose it and answers that don't.
set -eu

# Solves the problems that are in a report, and expects that report.
expect_flagged() {
  cat > expected
  status=0
  sed -n 's/^> //p' expected | "$PROGRAM" solve > out || status=$?
  diff expected out
  [ "$status" = 1 ]
}

expect_flagged <<'END'
> y: x + 1
verified: x + 1
> x: 2
verified: 2
> y
mismatch: x + 1
  | x + 1
  typed back, it drew:
  | 3
> %*2
skipped: the last answer was lost in checking it, and this problem uses it
END

expect_flagged <<'END'
> y: x + 1
verified: x + 1
> x: 2
verified: 2
> y
mismatch: x + 1
  | x + 1
  typed back, it drew:
  | 3
> 1/0
error: the console complained
  | ***** division by zero
> z: % + 1
skipped: the last answer was lost in checking it, and this problem uses it
> %
skipped: the last answer was lost in checking it, and this problem uses it
> %pi + z
verified: %pi + z
> %*2
verified: (%pi + z)*2
END

expect_flagged <<'END'
> a/b/c
ambiguous: its readings include a/(b/c) and (a/b)/c
  | a
  | -
  | b
  | -
  | c
> %*2
verified: ((a/b)/c)*2
> 2^300
verified: 2037035976334486086268445688409378161051468393665936250636140449354381299763336706183397376
  (window widened to 320 columns)
> %/2^298
verified: 4
END

printf '%s\n' 'factorial(20000)' '%/factorial(19999)' | "$PROGRAM" solve | tail -n 1 > out
grep -qx 'verified: 20000' out
