import ./algebra { Algebra }
import ./expr { Expr }
import ./formula
import ./picture { Display, Picture }
import ./stand_in/calculator { Calculator }
import ./stand_in/drawing
import ./window { Columns }

// What a console does with a line that's too long. One that clips may leave its last column unused.
pub type Overflow = wraps | clips | clips_early

// What a console says when it abandons a statement for a Ctrl-C that it had kept.
pub type Excuse = message | complaint | nothing

// The stand-in, without a terminal, and with habits that a test can choose.
pub data FakeConsole {
  calculator: Calculator = Calculator(),

  // How it fits a picture into its window.
  width: Columns = 80,
  indent: u8 = 0,
  overflow: Overflow = :wraps,
  own_width: Int? = none,  // It drops what goes past this column, whatever the window's width.
  looks_before_prompt: Bool = false,  // That's when it reads the width, and not when it draws.
  width_at_prompt: Columns = 80,

  // How it numbers its lines.
  line_name: Text? = none,  // With "d", it remembers its answers as d1, d2 and so on.
  answers: Int = 0,

  // What it does with Ctrl-C.
  excuse: Excuse? = none,  // With one, it keeps each Ctrl-C for its next statement.
  has_ctrl_c: Bool = false,
}

pub FakeConsole is Algebra {
  pub fn enter(edit self, statement: Str) -> Algebra.enter {
    reply = @abandon_for_ctrl_c() else @obey_command(statement) else @answer(statement)
    @width_at_prompt = @width
    reply
  }

  fn interrupt(edit self, _statement: Str) -> Algebra.interrupt {
    @has_ctrl_c = true
    :stopped(Picture.of(""))
  }

  fn columns(self) -> Columns { @width }
  fn resize(edit self, columns: Columns) { @width = columns }
}

fn FakeConsole.abandon_for_ctrl_c(edit self) -> Algebra.enter? {
  if not replace(edit @has_ctrl_c, false) { return none }

  match try @excuse {
    :message => :drew(Display.of("Interrupted"))
    :complaint => :complained(Picture.of("Interrupted"))
    :nothing => :drew(Display.of(""))
  }
}

// It never finishes `spin`, and finishes `late` too late. Returns none for a formula.
fn FakeConsole.obey_command(edit self, statement: Str) -> Algebra.enter? {
  match statement {
    "spin" => :broke_down(:no_prompt)
    "late" => {
      _ = @answer("unseen")
      :broke_down(:no_prompt)
    }
    else => :drew(Display.of(try message_for(statement)))
  }
}

fn FakeConsole.answer(edit self, statement: Str) -> Algebra.enter {
  tree = @calculator.answer(statement) catch _ { return :complained(Picture.of("no good")) }
  @number_last_answer()
  :drew(Display.of(@draw(tree)))
}

fn FakeConsole.number_last_answer(edit self) {
  @answers += 1
  name = @line_name else return
  _ = @calculator.answer("{name}{@answers}: %") catch _ { panic("a line's name is a name") }
}

// A call of `set` is drawn in a notation that's unreadable.
fn FakeConsole.draw(self, tree: Expr) -> Text {
  if tree is :call("set", _) { return "<{formula.write(tree)}>" }

  block = drawing.draw(tree)
  columns = if @looks_before_prompt { @width_at_prompt } else { @width }
  room = columns - @indent - if @overflow is :clips_early { 1 } else { 0 }
  drawn = if @overflow is :wraps { block.wrapped(room) } else { block.text() }
  lines = drawn.lines().map(line => " ".repeat(@indent) + line.first_bytes(room))
  lines.map(line => line.first_bytes(@own_width else line.size)).join("\n")
}

// These leave the last answer alone. One is unreadable, one is ambiguous, and one is verified.
pub table message_for(statement: Str) -> Str? {
  "help"                => "See the manual."
  "menu"                => "one\n---\ntwo\n---\nsix"
  "what" or "Not*known" => "Not known"
  else                  => none
}
