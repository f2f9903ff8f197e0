type TermSize = Int where 1 <= it <= 70

test "a break between terms is noticed, wherever it falls" (sizes: List<TermSize>) {
  var lines: List<Text> = [""]
  for size in sizes {
    term = " + " + "x".repeat(size)
    if lines[lines.size - 1].size + term.size > 73 { lines.push("") }
    lines[lines.size - 1] += term
  }

  expect may_have_wrapped(Picture.of(lines.join("\n")), 80) == (lines.size > 1)
}

test "a small picture doesn't need a wider window" {
  expect not may_have_wrapped(Picture.of(" 2\nx  + 1"), 80)
}
