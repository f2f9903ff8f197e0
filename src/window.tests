type TermSize = Int where 1 <= it <= 70

test "a break between terms is noticed, wherever it falls" (sizes: List<TermSize>) {
  var lines: List<Text> = [""]
  for size in sizes {
    term = " + " + "x".repeat(size)
    if lines[lines.size - 1].size + term.size > 73 { lines.push("") }
    lines[lines.size - 1] += term
  }

  expect may_have_wrapped(Display.of(lines.join("\n")), 80) == (lines.size > 1)
}

test "a small picture doesn't need a wider window" {
  expect not may_have_wrapped(Display.of(" 2\nx  + 1"), 80)
}

test "a break between terms is noticed behind a wide indent" {
  indent = " ".repeat(30)
  expect may_have_wrapped(Display.of("{indent}{"x".repeat(26)}\n{indent}+ {"y".repeat(24)}"), 80)
}

test "a small picture may be centered" {
  expect not may_have_wrapped(Display.of("{" ".repeat(40)}2\n{" ".repeat(39)}x  + 1"), 80)
}

test "a longer answer is only the same one if the edge hid the rest" {
  digits = "1234567890".repeat(8)
  expect could_be_same_answer(Display.of(digits), 80, Picture.of(digits + "1"))
  expect not could_be_same_answer(Display.of(digits), 80, Picture.of("1" + digits))
  expect not could_be_same_answer(Display.of(digits), 320, Picture.of(digits + "1"))
}
