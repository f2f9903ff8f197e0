// Takes one problem through the console: asks it, reads the picture, and types the formula back.
import ./algebra { Algebra, Loss }
import ./formula
import ./picture { Picture }
import ./reader
import ./window { Columns }

pub data Answer { picture: Picture, verdict: Verdict, widened_to: Columns? = none }

pub type Verdict =
  | verified(formula: Text)
  | unverified(formula: Text, redrawn: Picture)
  | ambiguous(one: Text, other: Text)
  | unreadable
  | too_wide
  | changed(redrawn: Picture)
  | complaint
  | silence

// `again` is the statement that redraws the last answer. Entering the problem a second time would
// repeat its work, and any assignment in it.
pub fn solve(statement: Str, again: Str = "%") -> Answer {
  var picture = match ask(statement) {
    :complaint(message) => return Answer { picture: message, verdict: :complaint }
    :drawing(drawn) => drawn
  }

  var columns = Algebra.columns(), widened_to: Columns? = none
  while window.may_have_wrapped(picture, columns) {
    if columns == window.max_columns {
      return Answer { picture, verdict: judge_at_widest(picture), widened_to }
    }

    columns = window.wider(columns)
    Algebra.resize(columns)
    widened_to = columns
    picture = match ask(again) {
      :drawing(redrawn) if window.could_be_same_answer(picture, redrawn) => redrawn
      :drawing(redrawn) | :complaint(redrawn) => return Answer {
        picture,
        verdict: :changed(redrawn),
        widened_to,
      }
    }
  }

  Answer { picture, verdict: judge(picture), widened_to }
}

// No wider window can show whether this picture is whole, so only a verified formula is given.
fn judge_at_widest(picture: Picture) -> Verdict {
  if window.touches_edge(picture, window.max_columns) { return :too_wide }
  if judge(picture) is :verified(text) { :verified(text) } else { :too_wide }
}

fn judge(picture: Picture) -> Verdict {
  if picture.height() == 0 { return :silence }

  match reader.read_picture(picture) {
    :unreadable => :unreadable
    // Either reading might redraw the picture, so typing one back would show nothing.
    :ambiguous(one, other) => :ambiguous(formula.write(one), formula.write(other))
    :clear(tree) => type_back(formula.write(tree), picture)
  }
}

fn type_back(text: Str, picture: Picture) -> Verdict {
  match ask(text) {
    :drawing(redrawn) if redrawn == picture => :verified(text)
    :drawing(redrawn) | :complaint(redrawn) => :unverified(text, redrawn)
  }
}

type Reply = drawing(Picture) | complaint(Picture)

fn ask(statement: Str) -> Reply {
  match Algebra.enter(statement) {
    :drew(picture) => :drawing(picture)
    :complained(picture) => :complaint(picture)
    :lost(loss) => fail loss
    :timed_out | :canceled => fail Loss.no_prompt
    :malformed => fail Loss.broken
  }
}
