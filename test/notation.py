#!/usr/bin/env python3
"""Reads each notation back into a formula, as the stand-in draws it and as other consoles do."""
from harness import ERROR, LOST, UNREADABLE, canned, expect_report, expect_verified, run_tests


def test_fractions_powers_and_matrices_from_a_file():
    problems = ["1/2 + 1/3", "(x + 1)^(n/2) / (3*y) - (a - b)", "matrix([1/2, x^2], [-3, 1/(1 + 1/x)])^-1"]
    with open("problems", "w") as file:
        file.writelines(f"{problem}\n" for problem in problems)
    expect_report(0, """
        > 1/2 + 1/3
        verified: 5/6
        > (x + 1)^(n/2) / (3*y) - (a - b)
        verified: (x + 1)^(n/2)/(3*y) - (a - b)
        > matrix([1/2, x^2], [-3, 1/(1 + 1/x)])^-1
        verified: matrix([1/2, x^2], [-3, 1/(1 + 1/x)])^(-1)
    """, "problems", problems="")


def test_tallest_and_deepest_answers():
    rows = (", ".join(f"1/{row + column}" for column in range(1, 101)) for row in range(1, 101))
    hilbert = "matrix(" + ", ".join(f"[{row}]" for row in rows) + ")"
    continued = "1/(1 + " * 200 + "x" + ")" * 200
    subscripts = "a[" * 300 + "i" + "]" * 300
    for formula in (hilbert, continued, subscripts):
        expect_verified(formula, formula)


def test_equations_and_lists():
    expect_report(1, f"""
        > roots: [x = 2/4, x = 1 - 4]
        verified: [x = 1/2, x = -3]
          |      1
          | [x = -, x = - 3]
          |      2
        > %[2]
        verified: x = -3
          | x = - 3
        > %*2
        verified: (x = -3)*2
          | (x = - 3) 2
        > roots[1]
        verified: x = 1/2
          |     1
          | x = -
          |     2
        > []
        verified: []
          | []
        > y = a/b/c
        verified: y = (a/b)/c
          |     a
          |     -
          |     b
          | y = -
          |     c
        > [a/(b/c)]
        verified: [a/(b/c)]
          |  a
          | [-]
          |  b
          |  -
          |  c
        > roots[3]
        {ERROR}
          | ***** no such item
        > a = b = c
        {ERROR}
          | ***** syntax error
    """, "--pictures")


def test_list_is_told_from_a_matrix():
    expect_report(0, """
        > [a]
        verified: [a]
          | [a]
        > matrix([a])
        verified: matrix([a])
          | [ a ]
        > [a*b]
        verified: [a*b]
          | [a b]
        > [matrix([a, b])]
        verified: [matrix([a, b])]
          | [[ a  b ]]
        > [[3, 1 - 2], [matrix([1], [0])]]
        verified: [[3, -1], [matrix([1], [0])]]
          |             [ 1 ]
          | [[3, - 1], [[   ]]]
          |             [ 0 ]
        > matrix([[a, b], c = 1], [[], x^2])
        verified: matrix([[a, b], c = 1], [[], x^2])
          | [ [a, b]  c = 1 ]
          | [               ]
          | [           2   ]
          | [   []     x    ]
    """, "--pictures")


def test_decimals():
    expect_report(1, f"""
        > 0.50 + 2*3
        verified: 0.50 + 6
        > %*2
        {LOST}
        > r: 9.5E-7/x
        verified: 9.5E-7/x
        > [r, 1.0e+20 - 2.5b3]
        verified: [9.5E-7/x, 1.0e+20 - 2.5b3]
        > %[1]
        {LOST}
        > 2 + 3
        verified: 5
        > %*2
        verified: 10
        > 0.14285714285714285714285714285714285714285714285714285714285714285714285714285714285714285700
        verified: 0.14285714285714285714285714285714285714285714285714285714285714285714285714285714285714285700
          (window widened to 320 columns)
        > .5
        {ERROR}
          | ***** syntax error
    """)


def test_subscripts():
    expect_report(1, """
        > a[1,1]*a[2,2] - a[1,2]^2
        verified: a[1, 1]*a[2, 2] - a[1, 2]^2
          |                2
          | a     a     - a
          |  1, 1  2, 2    1, 2
        > x[i]^(n+1)*y
        verified: x[i]^(n + 1)*y
          |  n + 1
          | x      y
          |  i
        > x^a[i]
        verified: x^a[i]
          |  a
          |   i
          | x
        > x[n^2]
        verified: x[n^2]
          | x
          |   2
          |  n
        > a[k[1 + 1]]/a[n+1]
        verified: a[k[2]]/a[n + 1]
          |  a
          |   k
          |    2
          | ------
          | a
          |  n + 1
        > matrix([u[1], u[2]^2], [0, v[1/2]])
        verified: matrix([u[1], u[2]^2], [0, v[1/2]])
          | [      2 ]
          | [ u   u  ]
          | [  1   2 ]
          | [        ]
          | [ 0   v  ]
          | [      1 ]
          | [      - ]
          | [      2 ]
        > a[b/c/d]
        ambiguous: its readings include a[b/(c/d)] and a[(b/c)/d]
          | a
          |  b
          |  -
          |  c
          |  -
          |  d
    """, "--pictures")


def test_factorials():
    expect_report(1, f"""
        > 5!
        verified: 120
        > -3!
        verified: -6
        > 2^3!
        verified: 64
        > x^n/n!
        verified: x^n/n!
        > (n+1)!*k!
        verified: (n + 1)!*k!
        > n!^2
        verified: (n!)^2
        > 2^n!
        verified: 2^(n!)
        > (2^n)!
        verified: (2^n)!
        > (n!)!
        verified: (n!)!
        > factorial(n)
        verified: factorial(n)
        > n!!
        {ERROR}
          | ***** syntax error
        > 100000!
        {ERROR}
          | ***** number too large
    """)


def test_long_list_of_equations():
    expect_report(0, """
        > [x[1] = (3/2)^1, x[2] = (3/2)^2, x[3] = (3/2)^3, x[4] = (3/2)^4, x[5] = (3/2)^5, x[6] = (3/2)^6, x[7] = (3/2)^7, x[8] = (3/2)^8, x[9] = (3/2)^9, x[10] = (3/2)^10, x[11] = (3/2)^11, x[12] = (3/2)^12]
        verified: [x[1] = 3/2, x[2] = 9/4, x[3] = 27/8, x[4] = 81/16, x[5] = 243/32, x[6] = 729/64, x[7] = 2187/128, x[8] = 6561/256, x[9] = 19683/512, x[10] = 59049/1024, x[11] = 177147/2048, x[12] = 531441/4096]
          (window widened to 320 columns)
        > %[12]
        verified: x[12] = 531441/4096
    """)


def test_styles_of_other_consoles():
    pictures = """
        > diff(tan(x), x)
        > sec(x)^2
           2
        sec (x)

        > integrate(sin(x)^3, x)
        > cos(x)^3/3 - cos(x)
           3
        cos (x)
        ------- - cos(x)
           3

        > factor(s^2*x + s^2)
        > s^2*(x + 1)
         2
        s  (x + 1)

        > central(n)
        > (2*n)!/(n!)^2
        (2 n)!
        ------
           2
         n!

        > eigenvalues(m)
        > [[3, -1], [1, 1]]
        [[3, - 1], [1, 1]]

        > solve(a*x^2 + b*x + c, x)
        > [x = -(sqrt(b^2 - 4*a*c) + b)/(2*a), x = (sqrt(b^2 - 4*a*c) - b)/(2*a)]
                     2                         2
               sqrt(b  - 4 a c) + b      sqrt(b  - 4 a c) - b
        [x = - --------------------, x = --------------------]
                       2 a                       2 a
    """
    expect_report(0, """
        > diff(tan(x), x)
        verified: sec(x)^2
        > integrate(sin(x)^3, x)
        verified: cos(x)^3/3 - cos(x)
        > factor(s^2*x + s^2)
        verified: s^2*(x + 1)
        > central(n)
        verified: (2*n)!/(n!)^2
        > eigenvalues(m)
        verified: [[3, -1], [1, 1]]
        > solve(a*x^2 + b*x + c, x)
        verified: [x = -(sqrt(b^2 - 4*a*c) + b)/(2*a), x = (sqrt(b^2 - 4*a*c) - b)/(2*a)]
          (window widened to 320 columns)
    """, *canned(pictures))


def test_tight_matrices_and_unreadable_pictures():
    pictures = """
        > tight
        > matrix([a, b])
        [a  b]

        > tall
        > matrix([x^2])
        [ 2]
        [x ]

        > chain
        a = b = c

        > double
        n!!

        > late
         n
        2 !

        > point
        5.

        > short
        1e5

        > open
        [a, b

        > under
        (a + b)
               i

        > adrift
        a
          i
    """
    expect_report(1, f"""
        > tight
        verified: matrix([a, b])
        > tall
        verified: matrix([x^2])
        > chain
        {UNREADABLE}
          | a = b = c
        > double
        {UNREADABLE}
          | n!!
        > late
        {UNREADABLE}
          |  n
          | 2 !
        > point
        {UNREADABLE}
          | 5.
        > short
        {UNREADABLE}
          | 1e5
        > open
        {UNREADABLE}
          | [a, b
        > under
        {UNREADABLE}
          | (a + b)
          |        i
        > adrift
        {UNREADABLE}
          | a
          |   i
    """, *canned(pictures))


run_tests(globals())
