import ./formula
import ./samples

fn respelled(text: Str) -> Text { formula.write(parse_text(text)) }

test respelled {
  "a/b/c"                    => "(a/b)/c"
  "a*b/c*d"                  => "((a*b)/c)*d"
  "a^b^c"                    => "a^(b^c)"
  "x^-1 * -y"                => "x^(-1)*(-y)"
  " ((a))-b+(c*d) "          => "a - b + c*d"
  "matrix([1,f(x,y)],[3,4])" => "matrix([1, f(x, y)], [3, 4])"
  "(a+b)=(-c)"               => "a + b = -c"
  "(a=b)=-(c=d)"             => "(a = b) = -(c = d)"
  "f((a=b),matrix([(c=d)]))" => "f(a = b, matrix([c = d]))"
  "[[a],[],(b=c)]-[d]^2"     => "[[a], [], b = c] - [d]^2"
  "a[1,(n+1)]^b[i]-c"        => "a[1, n + 1]^b[i] - c"
  "-n!^2 + 2^n! - x/n!"      => "-(n!)^2 + 2^(n!) - x/n!"
  "(2^n)!*(n!)!*(-n)!*f(n)!" => "(2^n)!*(n!)!*(-n)!*f(n)!"
  "0.50-9.5E-7+1.0e+20-e-2"  => "0.50 - 9.5E-7 + 1.0e+20 - e - 2"
}

test "a line that isn't one formula is refused" {
  text = each("", "a +", "(a", "a)", "2x", "a b", "f()", "a;b", "é", "matrix([1], [2, 3])")
  expect parse_text(text) fails BadSyntax {}
}

test "an incomplete or doubled equation, list, subscript, factorial or decimal is refused" {
  expect parse_text(
    each(
      "a = b = c",
      "a =",
      "[a",
      "[a,]",
      "[,]",
      "a[]",
      "a[1][2]",
      "(a)[1]",
      "2[1]",
      "a[1](x)",
      "n!!",
      "2^n!!",
      ".5",
      "5.",
      "1e5",
      "1.5e",
    )
  ) fails BadSyntax {}
}

test "endless nesting is refused" { expect parse_text("(".repeat(5000)) fails TooDeep {} }

test "a formula parses back to the tree that it was written from" (steps: samples.Steps) {
  tree = samples.tree_of(steps)
  expect parse_text(formula.write(tree)) == tree
}
