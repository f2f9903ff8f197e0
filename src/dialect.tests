test "a prompt is a whole line, with any number" {
  expect Dialect {}.is_prompt(each("1: ", "120: "))
  expect not Dialect {}.is_prompt(each("", ": ", "12", "1:", "1: x", " 1: "))
  expect Dialect { prompt: "# " }.is_prompt("# ")
}

test "a problem is one statement, with or without its terminator" {
  expect Dialect {}.statement_in(each("a + b", " a +\tb; ")) == "a + b"
  expect Dialect {}.statement_in(each("a; b", "a$ b", "a;;", ";", "a\rb", "a\u{3}", "a\u{7f}"))
    is none
  expect Dialect { terminator: "" }.statement_in("a") == "a"
  expect Dialect { terminator: ";;" }.statement_in("a; b;;") == "a; b"
  expect Dialect { terminator: ";;" }.statement_in("a;; b") is none
}

test "the echo and the label aren't part of the picture" {
  dialect = Dialect { label: "(d#)" }
  expect dialect.display_in("x^2;\n        2\n(d12)  x\n", "x^2").picture.rows == [" 2", "x"]
  expect dialect.display_in("x;\n", "x").picture.height() == 0
}

test "the reach counts a label and an indent, but not the echo or blanks at the end" {
  output = each("(d1) 42", "     42  ", "(d1) 42\n\n 7")
  expect Dialect { label: "(d#)" }.display_in("40 + 1 + 1;\n{output}\n", "40 + 1 + 1").reach == 7
}

fn last_line(output: Str) -> Text? { Dialect {}.last_line_in(output, "f(x) + 1") }

test "the last line of unfinished output is the last with ink" {
  echo = each("", "f(x) + 1;\n", "f(x)\n + 1;\n", "<+ 1;  \n")
  expect last_line(echo + each("", "\n", "  \n ")) is none
  expect last_line(echo + "one\n  two" + each("", "\n", "\n\n  ")) == "  two"
  expect last_line(echo + "f(x) + 1\n") == "f(x) + 1"
}
