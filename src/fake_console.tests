import ./algebra { Algebra }
import ./formula
import ./picture { Display, Picture }
import ./stand_in/calculator { Calculator }
import ./stand_in/drawing
import ./window { Columns }

// What a console does with a line that's too long. One that clips may leave its last column unused.
pub type Overflow = wraps | clips | clips_early

// What a console says when it abandons a statement for a Ctrl-C that it had kept.
pub type Excuse = message | complaint | nothing

// The stand-in, without a terminal. It never finishes `spin`, and finishes `late` too late.
// It draws a call of `set` in a notation that's unreadable.
pub data FakeConsole {
  calculator: Calculator = Calculator(),
  width: Columns = 80,
  indent: u8 = 0,
  overflow: Overflow = :wraps,
  own_width: Int? = none,  // It drops what goes past this column, whatever the window's width.
  looks_before_prompt: Bool = false,  // That's when it reads the width, and not when it draws.
  width_at_prompt: Columns = 80,
  line_name: Text? = none,  // With "d", it remembers its answers as d1, d2 and so on.
  answers: Int = 0,
  excuse: Excuse? = none,  // With one, it keeps each Ctrl-C for its next statement.
  has_ctrl_c: Bool = false,
}

pub FakeConsole is Algebra {
  pub fn enter(edit self, statement: Str) -> Algebra.enter {
    columns = if @looks_before_prompt { @width_at_prompt } else { @width }
    @width_at_prompt = @width
    if replace(edit @has_ctrl_c, false) and @excuse is some(excuse) {
      return match excuse {
        :message => :drew(Display.of("Interrupted"))
        :complaint => :complained(Picture.of("Interrupted"))
        :nothing => :drew(Display.of(""))
      }
    }

    if statement == "spin" { return :lost(:no_prompt) }
    if statement == "late" {
      _ = @enter("unseen")
      return :lost(:no_prompt)
    }

    if message_for(statement) is some(message) { return :drew(Display.of(message)) }

    tree = @calculator.answer(statement) catch _ { return :complained(Picture.of("no good")) }
    @answers += 1
    if @line_name is some(name) {
      _ = @calculator.answer("{name}{@answers}: %") catch _ { panic("a line's name is a name") }
    }

    if tree is :call("set", _) { return :drew(Display.of("<{formula.write(tree)}>")) }

    block = drawing.draw(tree)
    room = columns - @indent - if @overflow is :clips_early { 1 } else { 0 }
    drawn = if @overflow is :wraps { block.wrapped(room) } else { block.text() }
    lines = drawn.lines().map(line => " ".repeat(@indent) + line.first_bytes(room))
    :drew(Display.of(lines.map(line => line.first_bytes(@own_width else line.size)).join("\n")))
  }

  fn interrupt(edit self, _statement: Str) -> Algebra.interrupt {
    @has_ctrl_c = true
    :stopped(Picture.of(""))
  }

  fn columns(self) -> Columns { @width }
  fn resize(edit self, columns: Columns) { @width = columns }
}

// These leave the last answer alone. One is unreadable, one is ambiguous, and one is verified.
pub table message_for(statement: Str) -> Str? {
  "help"                => "See the manual."
  "menu"                => "one\n---\ntwo\n---\nsix"
  "what" or "Not*known" => "Not known"
  else                  => none
}
