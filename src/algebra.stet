// What the solver needs from an algebra console.
import ./picture { Display, Picture }
import ./window { Columns }

pub port Algebra {
  // Types one statement, and waits for the next prompt.
  enter(statement: Str) within forever
    -> drew(Display) | complained(Picture) | broke_down(Breakdown)

  // Types Ctrl-C after a statement that got no prompt in time, and waits for one again. Returns the
  // last line that the console had printed for the statement, which may be an empty picture.
  interrupt(statement: Str) within forever -> stopped(Picture) | no_prompt

  columns() readonly -> Columns
  resize(columns: Columns) fails Breakdown
}

// After any of these, nobody can tell which statement the console's next output would belong to.
// Only `no_prompt` can be mended, by an interrupt.
pub table Breakdown | message: Str {
  ended             | "the console ended"
  no_prompt         | "no prompt came in time (see --timeout and --prompt)"
  out_of_step       | "the console printed out of turn"
  broken            | "the pseudo-terminal failed"
}

pub type Reply = drawing(Display) | complaint(Picture)

pub fn Reply.picture(self) -> Picture {
  match self {
    :drawing(display) => display.picture
    :complaint(message) => message
  }
}

pub fn Reply.display(self) -> Display? {
  if self is :drawing(display) { display } else { none }
}

// Types one statement, and fails unless its prompt comes.
pub fn ask(statement: Str) -> Reply {
  match Algebra.enter(statement) {
    :drew(display) => :drawing(display)
    :complained(picture) => :complaint(picture)
    :broke_down(breakdown) => fail breakdown
    :timed_out | :canceled => fail Breakdown.no_prompt
    :malformed => fail Breakdown.broken
  }
}
