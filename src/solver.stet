// Takes one problem through the console: asks it, reads the picture, and types the formula back.
import ./algebra { Algebra, Loss }
import ./formula
import ./picture { Picture }
import ./reader
import ./window { Columns }

pub data Answer {
  picture: Picture,
  verdict: Verdict,
  columns: Columns = window.first_columns,
  was_widened: Bool = false,
}

pub type Verdict =
  | verified(formula: Text)
  | unverified(formula: Text, redrawn: Picture)
  | ambiguous(one: Text, other: Text)
  | unreadable
  | too_wide
  | changed(redrawn: Picture)
  | complaint
  | silence

// `again` is the statement that redraws the last answer. Entering the problem a second time would
// repeat its work, and any assignment in it.
pub fn solve(statement: Str, again: Str = "%") -> Answer {
  // A verified formula was typed after the problem, and the console drew the same picture from it.
  claim if succeeds and result.verdict is :verified(text) {
    Algebra.enter.calls.size >= 2
      and last Algebra.enter(typed) returned reply
      and typed == text
      and reply == :drew(result.picture)
  }

  // Whatever the verdict, the picture is what the console gave for the problem or its repeat.
  claim if succeeds {
    any Algebra.enter(typed) returned reply {
      (typed == statement or typed == again)
        and (reply == :drew(result.picture) or reply == :complained(result.picture))
    }
  }

  // A formula is only given for a picture in which the reader found just that one.
  claim if succeeds and result.verdict is :verified(text) | :unverified(text, _) {
    reader.read_picture(result.picture) is :clear(tree) and text == formula.write(tree)
  }

  // Nor is one given for a picture that reaches the window's edge. A picture of several rows has to
  // fit in half of the window, unless that's as wide as it gets and the formula is verified.
  claim if succeeds and result.verdict is :verified(_) | :unverified(_, _) {
    result.picture.width() < result.columns
      and (result.picture.height() <= 1
        or 2 * result.picture.width() < result.columns
        or (result.columns == 65_535 and result.verdict is :verified(_)))
  }

  claim if succeeds {
    if result.was_widened {
      last Algebra.resize(to) returned _ and to == result.columns
    } else {
      last Algebra.columns returned found and found == result.columns
    }
  }

  var columns = Algebra.columns(), was_widened = false
  var picture = match ask(statement) {
    :complaint(message) => return Answer { picture: message, verdict: :complaint, columns }
    :drawing(drawn) => drawn
  }

  while window.may_have_wrapped(picture, columns) {
    if columns == window.max_columns {
      return Answer { picture, verdict: judge_at_widest(picture), columns, was_widened }
    }

    columns = window.wider(columns)
    Algebra.resize(columns)
    was_widened = true
    picture = match ask(again) {
      :drawing(redrawn) if window.could_be_same_answer(picture, redrawn) => redrawn
      :drawing(redrawn) | :complaint(redrawn) => {
        return Answer { picture, verdict: :changed(redrawn), columns, was_widened }
      }
    }
  }

  Answer { picture, verdict: judge(picture), columns, was_widened }
}

// No wider window can show whether this picture is whole, so only a verified formula is given.
fn judge_at_widest(picture: Picture) -> Verdict {
  if window.touches_edge(picture, window.max_columns) { return :too_wide }
  if judge(picture) is :verified(text) { :verified(text) } else { :too_wide }
}

fn judge(picture: Picture) -> Verdict {
  if picture.height() == 0 { return :silence }

  match reader.read_picture(picture) {
    :unreadable => :unreadable
    // Either reading might redraw the picture, so typing one back would show nothing.
    :ambiguous(one, other) => :ambiguous(formula.write(one), formula.write(other))
    :clear(tree) => type_back(formula.write(tree), picture)
  }
}

fn type_back(text: Str, picture: Picture) -> Verdict {
  claim if succeeds {
    (result is :verified(_)) == (last Algebra.enter returned reply and reply == :drew(picture))
  }

  match ask(text) {
    :drawing(redrawn) if redrawn == picture => :verified(text)
    :drawing(redrawn) | :complaint(redrawn) => :unverified(text, redrawn)
  }
}

type Reply = drawing(Picture) | complaint(Picture)

fn ask(statement: Str) -> Reply {
  match Algebra.enter(statement) {
    :drew(picture) => :drawing(picture)
    :complained(picture) => :complaint(picture)
    :lost(loss) => fail loss
    :timed_out | :canceled => fail Loss.no_prompt
    :malformed => fail Loss.broken
  }
}
