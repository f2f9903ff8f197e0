// An answer as the console drew it, without the blank margins around it. So two pictures are equal
// if they differ only in where they were on the screen.
import ./expr { Numeral }

pub type Picture { pub readonly rows: List<Text> }

pub Picture is Equal

pub fn Picture.of(text: Str) -> Picture {
  lines = text.split('\n').map(line => line.trim_end())
  first = lines.find_where(line => not line.is_empty()) else return Picture { rows: [] }
  last = lines.find_last_where(line => not line.is_empty()) else panic("a line has ink")

  var margin = lines[first].size
  for line in lines {
    if not line.is_empty() { margin = min(margin, line.skip(0, " ")) }
  }

  var rows = List<Text>()
  for line in lines[first..last + 1] {
    rows.push(if line.is_empty() { "" } else { line[margin..] })
  }

  Picture { rows }
}

pub fn Picture.height(self) -> Int { @rows.size }
pub fn Picture.width(self) -> Int { @rows.map(row => row.size).max() else 0 }
pub fn Picture.text(self) -> Text { @rows.join("\n") }

// A row is blank beyond its end.
pub fn Picture.at(self, row: Int, column: Int) -> u8 {
  claim result == @ink(row, column)

  @rows[row].get(column) else ' '
}

pub spec fn Picture.ink(self, row: Int, column: Int) -> u8 {
  if 0 <= row < @rows.size and 0 <= column < @rows[row].size { @rows[row][column] } else { ' ' }
}

// The number that begins here. It's a whole word, so neither 5 nor 7 is one in 9.5E-7.
pub spec fn Picture.number_at(self, row: Int, column: Int) -> Numeral? {
  claim if result is not none { @ink(row, column) is '0'..='9' }

  if @ink(row, column) is not '0'..='9' or is_in_word(@rows[row], column - 1) { return none }

  line = @rows[row]
  Numeral.of(line[column..word_end(line, column)])
}

pub spec fn is_in_word(line: [u8], at: Int) -> Bool {
  if at < 0 or at >= line.size { return false }
  if line[at] is not '+' | '-' { return line[at] == '.' or expr.name_chars.has(line[at]) }

  at > 0 and line[at - 1] is 'e' | 'E' | 'b' and any point in 0..at - 1 {
    line[point] == '.' and every place in point + 1..at - 1 { line[place] is '0'..='9' }
  }
}

pub spec fn word_end(line: [u8], start: Int) -> Int {
  decreases max(line.size - start, 0)
  claim start <= result <= max(start, line.size)
  claim not is_in_word(line, result) and every at in start..result { is_in_word(line, at) }

  if is_in_word(line, start) { word_end(line, start + 1) } else { start }
}

pub spec fn Picture.has_number(self, numeral: Numeral) -> Bool {
  any row in 0..@rows.size {
    any column in 0..@rows[row].size { @number_at(row, column) == numeral }
  }
}

// Returns what a window would leave of the picture, if it had room for only this many columns.
pub fn Picture.clipped(self, width: Int) -> Picture {
  Picture.of(@rows.map(row => row.first_bytes(width)).join("\n"))
}

// A picture where it stood on the screen. `reach` counts the columns from the window's left edge to
// its last ink, so it includes the label and the margin that the picture leaves out.
pub data Display { picture: Picture, reach: Int }

pub fn Display.of(text: Str) -> Display {
  Display { picture: Picture.of(text), reach: reach(text) }
}

pub fn reach(text: Str) -> Int { text.lines().map(line => line.trim_end().size).max() else 0 }
