#!/bin/sh
# Solves equations, lists, decimals, subscripts and factorials, on real pseudo-terminals.
set -eu

# Solves the problems that are in a report, and expects that report. Takes the exit code and options.
expect_report() {
  cat > expected
  exit_code=$1
  shift
  status=0
  sed -n 's/^> //p' expected | "$PROGRAM" solve "$@" > out || status=$?
  diff expected out
  [ "$status" = "$exit_code" ]
}

expect_report 1 --pictures <<'END'
> roots: [x = 2/4, x = 1 - 4]
verified: [x = 1/2, x = -3]
  |      1
  | [x = -, x = - 3]
  |      2
> %[2]
verified: x = -3
  | x = - 3
> %*2
verified: (x = -3)*2
  | (x = - 3) 2
> roots[1]
verified: x = 1/2
  |     1
  | x = -
  |     2
> []
verified: []
  | []
> y = a/b/c
verified: y = (a/b)/c
  |     a
  |     -
  |     b
  | y = -
  |     c
> [a/(b/c)]
verified: [a/(b/c)]
  |  a
  | [-]
  |  b
  |  -
  |  c
> roots[3]
error: the console complained
  | ***** no such item
> a = b = c
error: the console complained
  | ***** syntax error
END

expect_report 0 --pictures <<'END'
> [a]
verified: [a]
  | [a]
> matrix([a])
verified: matrix([a])
  | [ a ]
> [a*b]
verified: [a*b]
  | [a b]
> [matrix([a, b])]
verified: [matrix([a, b])]
  | [[ a  b ]]
> [[3, 1 - 2], [matrix([1], [0])]]
verified: [[3, -1], [matrix([1], [0])]]
  |             [ 1 ]
  | [[3, - 1], [[   ]]]
  |             [ 0 ]
> matrix([[a, b], c = 1], [[], x^2])
verified: matrix([[a, b], c = 1], [[], x^2])
  | [ [a, b]  c = 1 ]
  | [               ]
  | [           2   ]
  | [   []     x    ]
END

expect_report 1 <<'END'
> 0.50 + 2*3
verified: 0.50 + 6
> %*2
skipped: the last answer was lost in checking it, and this problem uses it
> r: 9.5E-7/x
verified: 9.5E-7/x
> [r, 1.0e+20 - 2.5b3]
verified: [9.5E-7/x, 1.0e+20 - 2.5b3]
> %[1]
skipped: the last answer was lost in checking it, and this problem uses it
> 2 + 3
verified: 5
> %*2
verified: 10
> 0.14285714285714285714285714285714285714285714285714285714285714285714285714285714285714285700
verified: 0.14285714285714285714285714285714285714285714285714285714285714285714285714285714285714285700
  (window widened to 320 columns)
> .5
error: the console complained
  | ***** syntax error
END

expect_report 1 --pictures <<'END'
> a[1,1]*a[2,2] - a[1,2]^2
verified: a[1, 1]*a[2, 2] - a[1, 2]^2
  |                2
  | a     a     - a
  |  1, 1  2, 2    1, 2
> x[i]^(n+1)*y
verified: x[i]^(n + 1)*y
  |  n + 1
  | x      y
  |  i
> x^a[i]
verified: x^a[i]
  |  a
  |   i
  | x
> x[n^2]
verified: x[n^2]
  | x
  |   2
  |  n
> a[k[1 + 1]]/a[n+1]
verified: a[k[2]]/a[n + 1]
  |  a
  |   k
  |    2
  | ------
  | a
  |  n + 1
> matrix([u[1], u[2]^2], [0, v[1/2]])
verified: matrix([u[1], u[2]^2], [0, v[1/2]])
  | [      2 ]
  | [ u   u  ]
  | [  1   2 ]
  | [        ]
  | [ 0   v  ]
  | [      1 ]
  | [      - ]
  | [      2 ]
> a[b/c/d]
ambiguous: its readings include a[b/(c/d)] and a[(b/c)/d]
  | a
  |  b
  |  -
  |  c
  |  -
  |  d
END

expect_report 1 <<'END'
> 5!
verified: 120
> -3!
verified: -6
> 2^3!
verified: 64
> x^n/n!
verified: x^n/n!
> (n+1)!*k!
verified: (n + 1)!*k!
> n!^2
verified: (n!)^2
> 2^n!
verified: 2^(n!)
> (2^n)!
verified: (2^n)!
> (n!)!
verified: (n!)!
> factorial(n)
verified: factorial(n)
> n!!
error: the console complained
  | ***** syntax error
> 100000!
error: the console complained
  | ***** number too large
END

expect_report 0 <<'END'
> [x[1] = (3/2)^1, x[2] = (3/2)^2, x[3] = (3/2)^3, x[4] = (3/2)^4, x[5] = (3/2)^5, x[6] = (3/2)^6, x[7] = (3/2)^7, x[8] = (3/2)^8, x[9] = (3/2)^9, x[10] = (3/2)^10, x[11] = (3/2)^11, x[12] = (3/2)^12]
verified: [x[1] = 3/2, x[2] = 9/4, x[3] = 27/8, x[4] = 81/16, x[5] = 243/32, x[6] = 729/64, x[7] = 2187/128, x[8] = 6561/256, x[9] = 19683/512, x[10] = 59049/1024, x[11] = 177147/2048, x[12] = 531441/4096]
  (window widened to 320 columns)
> %[12]
verified: x[12] = 531441/4096
END

# Other consoles draw some things that the stand-in doesn't.
cat > canned.py <<'END'
"""Draws the pictures in pictures.txt, where each follows the statements that give it, behind >."""
pictures = {}
for entry in open("pictures.txt").read().strip("\n").split("\n\n"):
    lines = entry.split("\n")
    for line in lines:
        if line.startswith("> "): pictures[line[2:]] = [row for row in lines if not row.startswith("> ")]
last, count = ["0"], 1
while True:
    try: line = input(f"{count}: ").strip().rstrip(";")
    except EOFError: break
    count += 1
    if line != "%": last = [line] if line.isdigit() else pictures.get(line, ["***** unknown"])
    print("\n".join(last))
END

cat > pictures.txt <<'END'
> diff(tan(x), x)
> sec(x)^2
   2
sec (x)

> integrate(sin(x)^3, x)
> cos(x)^3/3 - cos(x)
   3
cos (x)
------- - cos(x)
   3

> factor(s^2*x + s^2)
> s^2*(x + 1)
 2
s  (x + 1)

> central(n)
> (2*n)!/(n!)^2
(2 n)!
------
   2
 n!

> eigenvalues(m)
> [[3, -1], [1, 1]]
[[3, - 1], [1, 1]]

> solve(a*x^2 + b*x + c, x)
> [x = -(sqrt(b^2 - 4*a*c) + b)/(2*a), x = (sqrt(b^2 - 4*a*c) - b)/(2*a)]
             2                         2
       sqrt(b  - 4 a c) + b      sqrt(b  - 4 a c) - b
[x = - --------------------, x = --------------------]
               2 a                       2 a
END

expect_report 0 --console python3 --arg canned.py <<'END'
> diff(tan(x), x)
verified: sec(x)^2
> integrate(sin(x)^3, x)
verified: cos(x)^3/3 - cos(x)
> factor(s^2*x + s^2)
verified: s^2*(x + 1)
> central(n)
verified: (2*n)!/(n!)^2
> eigenvalues(m)
verified: [[3, -1], [1, 1]]
> solve(a*x^2 + b*x + c, x)
verified: [x = -(sqrt(b^2 - 4*a*c) + b)/(2*a), x = (sqrt(b^2 - 4*a*c) - b)/(2*a)]
  (window widened to 320 columns)
END

cat > pictures.txt <<'END'
> tight
> matrix([a, b])
[a  b]

> tall
> matrix([x^2])
[ 2]
[x ]

> chain
a = b = c

> double
n!!

> late
 n
2 !

> point
5.

> short
1e5

> open
[a, b

> under
(a + b)
       i

> adrift
a
  i
END

expect_report 1 --console python3 --arg canned.py <<'END'
> tight
verified: matrix([a, b])
> tall
verified: matrix([x^2])
> chain
unreadable: no formula fits this picture
  | a = b = c
> double
unreadable: no formula fits this picture
  | n!!
> late
unreadable: no formula fits this picture
  |  n
  | 2 !
> point
unreadable: no formula fits this picture
  | 5.
> short
unreadable: no formula fits this picture
  | 1e5
> open
unreadable: no formula fits this picture
  | [a, b
> under
unreadable: no formula fits this picture
  | (a + b)
  |        i
> adrift
unreadable: no formula fits this picture
  | a
  |   i
END
