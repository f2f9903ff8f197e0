test "a prompt is a whole line, with any number" {
  expect Dialect {}.is_prompt(each("1: ", "120: "))
  expect not Dialect {}.is_prompt(each("", ": ", "12", "1:", "1: x", " 1: "))
  expect Dialect { prompt: "# " }.is_prompt("# ")
}

test "a problem is one statement, with or without its terminator" {
  expect Dialect {}.statement_in(each("a + b", " a +\tb; ")) == "a + b"
  expect Dialect {}.statement_in(each("a; b", "a$ b", "a;;", ";", "a\rb", "a\u{3}", "a\u{7f}"))
    is none
  expect Dialect { terminator: "" }.statement_in("a") == "a"
  expect Dialect { terminator: ";;" }.statement_in("a; b;;") == "a; b"
  expect Dialect { terminator: ";;" }.statement_in("a;; b") is none
}

test mentions {
  "%", "%"                 => true
  "2*%", "%"               => true
  "f(%, 1)", "%"           => true
  "%pi + %", "%"           => true
  "%pi + a% + %%", "%"     => false
  "%1 + x1% + %_", "%"     => false
  "1%", "%"                => true
  "e5% + 2e% + x2e5%", "%" => false
  "rows + ws", "ws"        => true
  "rows + ws2", "ws"       => false
  "w", "ws"                => false
  "xa a a", "a a"          => true
}

// A console splits a word into a number and then a name, either of which may be missing.
table Lead  | text: Str {
  nothing   | ""
  digit     | "2"
  integer   | "300"
  decimal   | "0.5"
  exponent  | "1.5e3"
  signed    | "9.5E-7"
  big_float | "2.5b30"
  bare      | "1E5"
}

table Word   | text: Str {
  no_name    | ""
  percent    | "%"
  ws         | "ws"
  line       | "d12"
  other_line | "%o3"
  constant   | "%pi"
  news       | "news"
  inner      | "x2ws"
  inner_last | "x2%"
  inner_line | "a1d1"
  longer     | "d1x"
  ws2        | "ws2"
}

table Sign | text: Str {
  plus     | " + "
  times    | "*"
  blank    | " "
  open     | "("
  comma    | ","
}

test "a name is found just where the console would read it, whatever number comes before it" (
  words: List<(Lead, Word, Sign)>,
) {
  var statement = "", names = List<Word>()
  for (lead, word, sign) in words {
    statement += "{lead.text}{word.text}{sign.text}"
    names.push(word)
  }

  expect mentions(statement, "%") == names.has(:percent)
  expect mentions(statement, "ws") == names.has(:ws)
  expect Dialect { label: "(d#)" }.names_a_line(statement) == names.has(:line)
  expect Dialect { prompt: "%o#> " }.names_a_line(statement) == names.has(:other_line)
}

test "only a name that ends in # numbers the lines" {
  expect Dialect { label: each("d#", "(d#)", "→d# =", "#d#", "a# d#") }.names_a_line("1 + d12")
  expect not Dialect { label: each("(#)", "d", "d[#]", "d#x", "d #", "ad#", "D#") }.names_a_line(
    "1 + d12 + d12x + d[12]"
  )
  expect Dialect { label: "%# =" }.names_a_line("%1")
}

test "the echo and the label aren't part of the picture" {
  dialect = Dialect { label: "(d#)" }
  expect dialect.display_in("x^2;\n        2\n(d12)  x\n", "x^2").picture.rows == [" 2", "x"]
  expect dialect.display_in("x;\n", "x").picture.height() == 0
}

test "the reach counts a label and an indent, but not the echo or blanks at the end" {
  output = each("(d1) 42", "     42  ", "(d1) 42\n\n 7")
  expect Dialect { label: "(d#)" }.display_in("40 + 1 + 1;\n{output}\n", "40 + 1 + 1").reach == 7
}

test "with no terminator, an answer that repeats the problem is kept" {
  expect Dialect { terminator: "" }.display_in(each("42\n", "42   \n42\n"), "42").picture.rows
    == ["42"]
}

test "the echo is left out and nothing else, however like it the answer is" {
  dialect = Dialect { terminator: each(";", "") }
  statement = each("x", "42", "x + 1")
  echo = each("", "{dialect.line_for(statement)}\n")
  var drawn = ""
  for _ in 0..each(0..=2) {
    drawn += each("#\n", "# \n", " #\n", "#2\n", "-\n", "\n").replace("#", statement)
  }

  expect dialect.display_in(echo + drawn, statement) == Display.of(drawn)
}

test "an echo that's too long for the window is left out too" {
  dialect = Dialect { terminator: each(";", "") }
  statement = "12 + 34*5"
  typed = dialect.line_for(statement)
  at = each(2..statement.size)
  echo = each(
    "<{typed[at..]}",
    "<{typed[at..]}      ",
    "{typed[..at]}\n{typed[at..]}",
    "{typed[..1]}\n{typed[1..at]}\n{typed[at..]}",
  )
  drawn = each("", "182\n", "<5>\n", "{statement}\n", "12 +\n 34*5\n")
  expect dialect.display_in("{echo}\n{drawn}", statement) == Display.of(drawn)
  expect dialect.display_in(drawn, statement) == Display.of(drawn)
}

fn last_line(output: Str) -> Text? { Dialect {}.last_line_in(output, "f(x) + 1") }

test "the last line of unfinished output is the last with ink" {
  echo = each("", "f(x) + 1;\n", "f(x)\n + 1;\n", "<+ 1;  \n")
  expect last_line(echo + each("", "\n", "  \n ")) is none
  expect last_line(echo + "one\n  two" + each("", "\n", "\n\n  ")) == "  two"
  expect last_line(echo + "f(x) + 1\n") == "f(x) + 1"
}

test "an echo that's cut short isn't a last line" {
  echo = each("f(x) + 1;", "f(x)\n + 1;", "<x) + 1; ")
  size = each(2..=echo.size)
  if echo[size - 1] != '\n' { expect last_line(echo[..size]) is none }
}
