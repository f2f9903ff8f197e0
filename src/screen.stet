// Turns what a console writes to its terminal into the text that a person would see.
//
// It's a printing terminal, which never goes back to an earlier line. A control that it doesn't
// know is shown as ^[ or the like, so a picture that depends on one is unreadable and not misread.

pub type Screen {
  finished: List<u8> = [],
  line: List<u8> = [],
  column: Int = 0,
  escape: List<u8> = [],               // An escape sequence can be split between two reads.
  pub readonly prompt: List<u8> = [],  // What was on the first line before it was cleared.
  has_returned: Bool = false,          // Whether the cursor has gone back over that prompt.
}

const escape_byte: u8 = 0x1b
const tab_width = 8

pub fn Screen.new() -> Screen { Screen {} }

pub fn Screen.write(edit self, bytes: [u8]) {
  for byte in bytes {
    if @escape.is_empty() { @obey(byte) } else { @continue_escape(byte) }
  }
}

// Starts afresh after a prompt. A line editor may return and draw that again at any moment, which
// leaves the screen clear. An escape sequence that has begun is kept, or its end would be taken for
// text.
pub fn Screen.clear(edit self) {
  self = Screen { escape: @escape, prompt: copy @before_cursor() }
}

// Returns a blank screen for what comes next, on which no prompt is taken for a redrawn one.
pub fn Screen.afresh(self) -> Screen { Screen { escape: @escape } }

// Whether nothing has come since it was cleared, but for the start of a redrawn prompt.
pub fn Screen.is_clear(self) -> Bool {
  @finished.is_empty()
    and (@line.is_empty() or (@has_returned and @prompt.starts_with(@line.trim_end())))
}

// Returns the lines above the cursor's.
pub fn Screen.finished_lines(self) -> Text { @finished.utf8_lossy() }

pub fn Screen.has_finished_a_line(self) -> Bool { not @finished.is_empty() }
pub fn Screen.text(self) -> Text { @finished_lines() + @line.utf8_lossy() }
pub fn Screen.cursor_line(self) -> [u8] { @line }
pub fn Screen.before_cursor(self) -> [u8] { @line.first_items(@column) }

fn Screen.obey(edit self, byte: u8) {
  match byte {
    '\n' => {
      @finished.extend(@line)
      @finished.push('\n')
      @line.clear()
      @column = 0
    }
    '\r' => {
      @column = 0
      @has_returned = true
    }
    '\t' => @column = (@column + 1).round_up(tab_width)
    0x08 => if @column > 0 { @column -= 1 }
    0x00 | 0x07 => {}  // Padding and the bell leave no mark.
    screen.escape_byte => @escape.push(byte)
    else => @print(byte)
  }
}

fn Screen.continue_escape(edit self, byte: u8) {
  is_unfinished = if @escape.size == 1 { byte == '[' } else { byte is 0x20..=0x3f }
  @escape.push(byte)
  if is_unfinished { return }

  sequence = replace(edit @escape, [])
  match sequence[1..] {
    ['[', 'K'] | ['[', '0', 'K'] => @line.truncate(@column)
    ['[', .., 'm' | 'h' | 'l'] => {}  // These set colors and modes.
    else => for each in sequence { @print(each) }
  }
}

fn Screen.print(edit self, byte: u8) {
  if byte < 0x20 or byte == 0x7f {
    @put('^')
    @put(byte ^ 0x40)
  } else {
    @put(byte)
  }
}

fn Screen.put(edit self, byte: u8) {
  @line.grow_to(@column + 1, ' ')
  @line[@column] = byte
  @column += 1
  if @has_returned and @finished.is_empty() and @before_cursor() == @prompt { @clear() }
}
