import ./dialect { Dialect }
import ./picture { Display }

test "with no terminator, an answer that repeats the problem is kept" {
  expect Dialect { terminator: "" }.display_in(each("42\n", "42   \n42\n"), "42").picture.rows
    == ["42"]
}

test "the echo is left out and nothing else, however like it the answer is" {
  dialect = Dialect { terminator: each(";", "") }
  statement = each("x", "42", "x + 1")
  echoed = each("", "{dialect.line_for(statement)}\n")
  var drawn = ""
  for _ in 0..each(0..=2) {
    drawn += each("#\n", "# \n", " #\n", "#2\n", "-\n", "\n").replace("#", statement)
  }

  expect dialect.display_in(echoed + drawn, statement) == Display.of(drawn)
}

test "an echo that's too long for the window is left out too" {
  dialect = Dialect { terminator: each(";", "") }
  statement = "12 + 34*5"
  typed = dialect.line_for(statement)
  at = each(2..statement.size)
  echoed = each(
    "<{typed[at..]}",
    "<{typed[at..]}      ",
    "{typed[..at]}\n{typed[at..]}",
    "{typed[..1]}\n{typed[1..at]}\n{typed[at..]}",
  )
  drawn = each("", "182\n", "<5>\n", "{statement}\n", "12 +\n 34*5\n")
  expect dialect.display_in("{echoed}\n{drawn}", statement) == Display.of(drawn)
  expect dialect.display_in(drawn, statement) == Display.of(drawn)
}

test "an echo that's cut short isn't a last line" {
  echoed = each("f(x) + 1;", "f(x)\n + 1;", "<x) + 1; ")
  size = each(2..=echoed.size)
  if echoed[size - 1] != '\n' {
    expect Dialect {}.last_line_in(echoed[..size], "f(x) + 1") is none
  }
}
