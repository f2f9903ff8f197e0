// Tells the echo of a typed line from the output that follows it. The terminal's echo is off, but a
// console with a line editor may have its own.

// Returns the output without any echo at its start.
pub fn remove(typed: Str, output: Str) -> Str {
  size = scrolled_size(typed, output) else whole_size(typed, output) else 0
  output[size..]
}

// GNU readline shows just the end of a long line, behind a <. Blanks may follow, where it erased.
fn scrolled_size(typed: Str, output: Str) -> Int? {
  size = try output.find('\n')
  end = try output[..size].trim_end().strip_prefix("<")
  hidden = try typed.trim_end().strip_suffix(end)
  if not end.is_empty() and hidden.size > 1 { size + 1 } else { none }
}

// Other editors show all of it, but may break it at the window's edge.
fn whole_size(typed: Str, output: Str) -> Int? {
  var unseen = typed, rest = output
  while not unseen.is_empty() {
    (line, later) = rest.cut('\n')
    if line.is_empty() { return none }
    unseen = try unseen.strip_prefix(line)
    rest = try later
  }

  output.size - rest.size
}

// Time may run out in the middle of either kind of echo.
pub fn is_unfinished(typed: Str, output: Str) -> Bool {
  if output.trim_end_chars(" ").strip_prefix("<") is some(shown) and not shown.is_empty() {
    if typed.contains(shown) { return true }
  }

  not output.ends_with("\n") and typed.starts_with(output.replace("\n", ""))
}
