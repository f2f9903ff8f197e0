// Takes one problem through the console: asks it, reads the picture, and types the formula back.
import ./algebra { Algebra, Loss }
import ./formula
import ./picture { Picture }
import ./reader

pub data Answer { picture: Picture, verdict: Verdict }

pub type Verdict =
  | verified(formula: Text)
  | unverified(formula: Text, redrawn: Picture)
  | ambiguous(one: Text, other: Text)
  | unreadable
  | complaint
  | silence

pub fn solve(statement: Str) -> Answer {
  match ask(statement) {
    :complaint(picture) => Answer { picture, verdict: :complaint }
    :drawing(picture) => Answer { picture, verdict: judge(picture) }
  }
}

fn judge(picture: Picture) -> Verdict {
  if picture.height() == 0 { return :silence }

  match reader.read_picture(picture) {
    :unreadable => :unreadable
    // Either reading might redraw the picture, so typing one back would show nothing.
    :ambiguous(one, other) => :ambiguous(formula.write(one), formula.write(other))
    :clear(tree) => type_back(formula.write(tree), picture)
  }
}

fn type_back(text: Str, picture: Picture) -> Verdict {
  match ask(text) {
    :drawing(redrawn) if redrawn == picture => :verified(text)
    :drawing(redrawn) | :complaint(redrawn) => :unverified(text, redrawn)
  }
}

type Reply = drawing(Picture) | complaint(Picture)

fn ask(statement: Str) -> Reply {
  match Algebra.enter(statement) {
    :drew(picture) => :drawing(picture)
    :complained(picture) => :complaint(picture)
    :lost(loss) => fail loss
    :timed_out | :canceled => fail Loss.no_prompt
    :malformed => fail Loss.broken
  }
}
