test "only the margins are dropped" {
  expect Picture.of("\n  \n    2  \n   x\n\n   y\n\n").rows == [" 2", "x", "", "y"]
  expect Picture.of(" \n\n").height() == 0
}

test "a picture is the same wherever it's drawn, but not if its parts move" {
  expect Picture.of(" 2\nx") == Picture.of("\n     2\n    x \n")
  expect Picture.of(" 2\nx") != Picture.of("2\nx")
  expect Picture.of(" 2\nx") != Picture.of(" 2\n\nx")
}

table Ink | text: Str {
  blank   | " "
  digit   | "7"
  dash    | "-"
  newline | "\n"
}

// The row, column and character of all that isn't blank.
fn dots(text: Str) -> List<(Int, Int, u8)> {
  var found = List<(Int, Int, u8)>()
  for row, line in text.lines() {
    for column, byte in line.bytes {
      if byte != ' ' { found.push((row, column, byte)) }
    }
  }

  found
}

test "a picture has all of the ink, moved as one into the corner" (inks: List<Ink>) {
  text = inks.map(ink => ink.text).join("")
  drawn = dots(text)
  top = drawn.map(dot => dot.0).min() else 0
  left = drawn.map(dot => dot.1).min() else 0
  expect dots(Picture.of(text).text()) == drawn.map(dot => (dot.0 - top, dot.1 - left, dot.2))
  expect reach(text) == (drawn.map(dot => dot.1 + 1).max() else 0)
}
