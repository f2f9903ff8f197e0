fn shown(output: Str) -> Text {
  var screen = Screen()
  screen.write(output)
  screen.finished_lines() + screen.cursor_line().utf8_lossy()
}

test shown {
  " 2\r\nx\r\n1: "                               => " 2\nx\n1: "
  "a\tb\t\tc"                                    => "a       b               c"
  "wait\rdone"                                   => "done"
  "ab\u{8}\u{8}\u{8}c"                           => "cb"
  "working\r\u{1b}[Kx"                           => "x"
  "\u{1b}[?2004h\u{1b}[1;31mx\u{1b}[m\u{7}\u{0}" => "x"
  "x\u{1b}[A2\u{1}"                              => "x^[[A2^A"
}

test "it doesn't matter where the reads fall" {
  output = "\u{1b}[1ma\tb\r\n\u{1b}[Ax\r\u{1b}[K1: "
  cut = each(0..output.size)
  var screen = Screen()
  screen.write(output[..cut])
  screen.write(output[cut..])
  expect screen.finished_lines() == "a       b\n" and screen.cursor_line() == "1: ".bytes
}

test "no control character gets through" (output: List<u8>) {
  var screen = Screen()
  screen.write(output)
  expect screen.cursor_line().all(byte => byte >= 0x20)
  expect screen.finished_lines().bytes.all(byte => byte >= 0x20 or byte == '\n')
}
