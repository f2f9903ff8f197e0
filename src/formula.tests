fn a() -> Expr { :name("a") }

fn minus(left: Expr, right: Expr) -> Expr {
  :sum(left, [Term { is_subtracted: true, value: right }])
}

test "parentheses show each grouping" {
  expect write(minus(a(), minus(a(), a()))) == "a - (a - a)"
  expect write(minus(minus(a(), a()), a())) == "(a - a) - a"
  expect write(minus(:negation(a()), :negation(a()))) == "-a - (-a)"
  expect write(:quotient(minus(a(), a()), :product([a(), a()]))) == "(a - a)/(a*a)"
  expect write(:product([:quotient(a(), a()), a()])) == "(a/a)*a"
  expect write(:power(a(), :power(a(), a()))) == "a^(a^a)"
  expect write(:power(:power(a(), a()), a())) == "(a^a)^a"
  expect write(:power(:negation(a()), :negation(a()))) == "(-a)^(-a)"
  expect write(:negation(:power(a(), a()))) == "-a^a"
}

test "calls and matrices list their parts" {
  expect write(:call("f", [minus(a(), a()), a()])) == "f(a - a, a)"
  expect write(:matrix([[a(), :negation(a())], [:number("0"), a()]])) == "matrix([a, -a], [0, a])"
}

test "a long integer keeps every digit" {
  digits = "0123456789".repeat(1000)
  expect write(:number(digits)) == digits
}
