// Widens the window until an answer can't have wrapped, and asks for the answer in each new one.
import ./algebra { Algebra, ask }
import ./picture { Display, Picture }
import ./window { Columns }

// An answer, and the window that it's in.
pub data View { display: Display, columns: Columns, was_widened: Bool = false }

// Asking again brought another answer, or a complaint.
pub data Changed { redrawn: Picture }

// Leaves the view with the picture to read. If it fails with Changed, the view has the new window
// and the picture from before the change.
//
// Retyping the problem repeats its work, and any assignment in it, so that's only for a console
// that has no `again`.
pub fn widen(edit view: View, problem: Str, again: Str?) {
  match again {
    some(text) => widen_by_recalling(edit view, text)
    none => widen_by_retyping(edit view, problem)
  }
}

fn widen_by_recalling(edit view: View, again: Str) {
  while view.needs_wider_window() {
    invariant Algebra.enter.calls.size == 2 * Algebra.resize.calls.size
    invariant is_up_to_date(view, old view)

    narrow = view.columns
    view.grow_window()

    // A console that reads the width before its prompt draws one more answer at the old width.
    match ask(again) {
      :drawing(redrawn) if window.could_be_same_at_either_width(view.display, narrow, redrawn) => {}
      other => fail Changed { redrawn: other.picture() }
    }

    view.redraw(again, narrow)
  }
}

fn widen_by_retyping(edit view: View, problem: Str) {
  if not view.needs_wider_window() { return }

  first = view.display
  while view.needs_wider_window() {
    invariant Algebra.enter.calls.size == Algebra.resize.calls.size
    invariant is_up_to_date(view, old view)

    narrow = view.columns
    view.grow_window()
    view.redraw(problem, narrow)
  }

  // Retyping `n: -n` or `10*%` brings a new answer that can pass for the old one unwrapped. Only
  // two answers in one window can be compared exactly. That also catches one at the old width.
  match ask(problem) {
    :drawing(redrawn) if redrawn.picture == view.display.picture => {}
    other => {
      view.display = first  // Each later picture may be of another answer.
      fail Changed { redrawn: other.picture() }
    }
  }
}

// Whether the view has the last picture that was drawn, or is as it began if none has been.
spec fn is_up_to_date(view: View, start: View) -> Bool {
  if Algebra.resize.calls.size == 0 {
    view == start
  } else {
    view.was_widened
      and Algebra.enter.calls.get(Algebra.enter.calls.size - 1)?.result == :drew(view.display)
  }
}

fn View.needs_wider_window(self) -> Bool {
  @columns < window.max_columns and window.may_have_wrapped(@display, @columns)
}

fn View.grow_window(edit self) {
  @columns = window.wider(@columns)
  @was_widened = true
  Algebra.resize(@columns)
}

// `narrow` is the width of the window that the present picture was drawn in.
fn View.redraw(edit self, statement: Str, narrow: Columns) {
  @display = match ask(statement) {
    :drawing(redrawn) if window.could_be_same_answer(@display, narrow, redrawn.picture) => redrawn
    other => fail Changed { redrawn: other.picture() }
  }
}
