import ../grammar

fn drawn(text: Str) -> Text { draw(grammar.parse_text(text)).text() }

test "exponents are raised, and fractions are stacked" {
  expect drawn("-(x + 1)^2/(3*y) + (a/b)^(n^2)*f(x, 1/2)") == """
             2       2
      (x + 1)     a n       1
    - -------- + (-)   f(x, -)
        3 y       b         2
    """
}

test "a matrix has centered columns, and a blank line between its rows" {
  expect drawn("2*matrix([1/2, x^2], [-100, 0])") == """
      [   1     2 ]
      [   -    x  ]
    2 [   2       ]
      [           ]
      [ - 100  0  ]
    """
}

test "an equation is in parentheses beside another operand" {
  expect drawn("(x = -3)*2 = (f(a = b) = c)") == "(x = - 3) 2 = (f(a = b) = c)"
}

test "a list's brackets are one row high" {
  expect drawn("[x = 1/2, [], matrix([a])]") == "     1\n[x = -, [], [ a ]]\n     2"
}

test "subscripts are lowered, under any exponent" {
  expect drawn("a[1, 2]^2*x[i]^(n + 1)*v[k^2]") == """
     2     n + 1
    a     x      v
     1, 2  i       2
                  k
    """
}

test "a factorial's operand has parentheses where a base would" {
  expect drawn("n!*(n!)!*(n + 1)!*factorial(n)") == "n! (n!)! (n + 1)! factorial(n)"
}

test "two different towers look the same" { expect drawn("(a/b)/c") == drawn("a/(b/c)") }

test "a picture wraps only if it's wider than the window" {
  block = draw(grammar.parse_text("123456/x"))
  expect block.wrapped(6) == "123456\n------\n  x"
  expect block.wrapped(5) == "1234\n----\\\n  x\n\n56\n--\n"
}
