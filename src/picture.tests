test "only the margins are dropped" {
  expect Picture.of("\n  \n    2  \n   x\n\n   y\n\n").rows == [" 2", "x", "", "y"]
  expect Picture.of(" \n\n").height() == 0
}

test "a picture is the same wherever it's drawn, but not if its parts move" {
  expect Picture.of(" 2\nx") == Picture.of("\n     2\n    x \n")
  expect Picture.of(" 2\nx") != Picture.of("2\nx")
  expect Picture.of(" 2\nx") != Picture.of(" 2\n\nx")
}
