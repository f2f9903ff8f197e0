// Takes one problem through the console: asks it, reads the picture, and types the formula back.
import ./algebra { Algebra, Breakdown, ask }
import ./expr
import ./formula
import ./meaning
import ./picture { Display, Picture }
import ./reader
import ./ruler { Ruler, is_cut_short }
import ./widening { Changed, View }
import ./window { Columns }

pub data Answer {
  picture: Picture,
  verdict: Verdict,
  columns: Columns = window.first_columns,
  was_widened: Bool = false,
  // Checking it has left something else as the console's last answer, or may have.
  is_lost: Bool = false,
}

pub type Verdict =
  | verified(formula: Text)
  | mismatch(formula: Text, redrawn: Picture)
  | ambiguous(one: Text, other: Text)
  | unreadable
  | wrapped
  | clipped
  | changed(redrawn: Picture)
  | error
  | blank
  | timeout  // The picture is the last line that the console had printed, if any.

// `again` is the statement that redraws the last answer, if the console has one.
pub fn solve(statement: Str, again: Str?, edit ruler: Ruler) -> Answer {
  // --- Verdicts ---

  // A verified formula was typed after the problem, and the console drew the same picture from it.
  claim if succeeds and result.verdict is :verified(text) {
    Algebra.enter.calls.get(times_asked(again)) is some(call)
      and call.args.statement == text
      and call.result is some(:drew(redrawn))
      and redrawn.picture == result.picture
  }

  // Unless it was interrupted, the picture is what the console gave for the problem or its repeat.
  claim if succeeds and result.verdict is not :timeout {
    any Algebra.enter(typed) returned reply {
      (typed == statement or again == typed)
        and (reply == :complained(result.picture)
          or (reply is :drew(drawn) and drawn.picture == result.picture))
    }
  }

  // A formula is only given for a picture in which the reader found just that one. It means
  // that reading, with the same grouping, and has just the numbers that are drawn.
  claim if succeeds and result.verdict is :verified(text) | :mismatch(text, _) {
    reader.read_picture(result.picture) is :clear(tree)
      and meaning.of_text(text) == meaning.shape_of(tree)
      and reader.has_drawn_numbers(tree, result.picture)
  }

  // A picture that was drawn with room to spare gets the verdict that its readings call for: a
  // formula if it has one, unless it's clipped, and a flag if it has two.
  claim if succeeds and reply_to_read(again) is some(:drew(drawn)) {
    if result.verdict is not :changed(_) and has_room_to_spare(drawn, result.columns) {
      result.picture == drawn.picture
        and if drawn.picture.height() == 0 {
          result.verdict == :blank
        } else {
          match reader.read_picture(drawn.picture) {
            :clear(_) => result.verdict is :verified(_) | :mismatch(_, _) | :clipped
            :ambiguous(one, other) => result.verdict is :ambiguous(first, second)
              and meaning.of_text(first) == meaning.shape_of(one)
              and meaning.of_text(second) == meaning.shape_of(other)
            :unreadable => result.verdict == :unreadable
          }
        }
    }
  }

  // A picture with two readings never gets a formula, whatever its width, and nothing is typed
  // back.
  claim if succeeds and reader.read_picture(result.picture) is :ambiguous(_, _) {
    result.verdict is not :verified(_) | :mismatch(_, _)
      and Algebra.enter.calls.size <= times_asked(again)
  }

  // Each other flag has its cause in what the console did.
  claim if succeeds {
    match result.verdict {
      :error =>
        Algebra.enter.calls.size == 1 and reply_to_read(again) == :complained(result.picture)
      :wrapped => result.columns == 65_535
      :timeout => last Algebra.interrupt returned :stopped(line) and line == result.picture
      :mismatch(text, other) => Algebra.enter.calls.get(times_asked(again)) is some(call)
        and call.args.statement == text
        and call.result is some(reply)
        and (reply == :complained(other)
          or (reply is :drew(drawn) and drawn.picture == other and other != result.picture))
      :changed(other) => result.was_widened
        and Algebra.enter.calls.size <= times_asked(again)
        and ((last Algebra.enter returned :complained(message) and message == other)
          or (last_drew(other) and not window.has_same_characters(result.picture, other))
          or (again is none
            and confirming_reply() is some(:drew(drawn))
            and drawn.picture == other
            and reply_to_read(again) is some(:drew(earlier))
            and earlier.picture != other))
      else => true
    }
  }

  // --- Width ---

  // No formula is given unless the picture was drawn in the final window, and left its last four
  // columns empty. A picture of several rows has to leave room for a second one beside it, unless
  // the window is as wide as it gets and the formula is verified.
  claim if succeeds and result.verdict is :verified(_) | :mismatch(_, _) {
    reply_to_read(again) is some(:drew(drawn))
      and drawn.picture == result.picture
      and drawn.reach + 4 <= result.columns
      and (result.picture.height() <= 1
        or drawn.reach + result.picture.width() < result.columns
        or (result.columns == 65_535 and result.verdict is :verified(_)))
  }

  // It also has to leave four columns empty of those that the console was measured to show, unless
  // that's up to the window's edge. A picture is only called clipped if the console was seen to cut
  // a line short of that edge, and within four columns of the picture's end.
  claim if succeeds and result.verdict is :verified(_) | :mismatch(_, _) | :clipped {
    reply_to_read(again) is some(:drew(drawn))
      and if result.verdict is :clipped {
        ruler.cut_in == result.columns
          and ruler.shown < drawn.reach + 4
          and ruler.shown < result.columns - 1
      } else {
        drawn.reach + 4 <= ruler.shown or ruler.shown >= result.columns - 1
      }
  }

  // A measurement only comes from what the console did with a long integer.
  claim if succeeds {
    ruler == old ruler
      or any Algebra.enter(typed) returned reply {
        if reply is :drew(drawn) and is_cut_short(typed, drawn.picture) {
          ruler.shown == drawn.reach and ruler.cut_in == result.columns
        } else {
          ruler.shown == typed.size and ruler.cut_in is none
        }
      }
  }

  // If the problem had to be retyped, it gets a formula only if it drew the same picture twice
  // running.
  claim if succeeds and result.verdict is :verified(_) | :mismatch(_, _) {
    if result.was_widened and again is none {
      confirming_reply() is some(:drew(drawn)) and drawn.picture == result.picture
    }
  }

  // The problem is typed first, and each time that the window is widened, it's asked for twice. If
  // that's by retyping it, it's retyped once in each window, and once more in the last.
  claim before Algebra.enter(typed) {
    if Algebra.enter.calls.size == 0 {
      typed == statement
    } else if Algebra.enter.calls.size < times_asked(again) {
      typed == (again else statement)
    }
  }

  // The window only grows once the answer has been asked for in the one before.
  claim before Algebra.resize(_) { Algebra.enter.calls.size == asked_in_widening(again) + 1 }

  // The width that's reported is the window's own.
  claim if succeeds {
    if result.was_widened {
      last Algebra.resize(to) returned _ and to == result.columns
    } else {
      last Algebra.columns returned found and found == result.columns
    }
  }

  // Once the formula has been typed back, nothing is typed but an integer and that formula.
  claim before Algebra.enter(typed) {
    if Algebra.enter.calls.get(times_asked(again)) is some(typed_back) {
      typed == typed_back.args.statement or every byte in typed.bytes { byte == '9' }
    }
  }

  // --- The last answer ---

  // Unless the answer is marked as lost, it's the last thing that the console drew.
  claim if succeeds and not result.is_lost {
    result.verdict is :error | :timeout or last_drew(result.picture)
  }

  // It's lost after a mismatch, a change or a cut, and otherwise only if it was typed back in vain
  // or with a decimal.
  claim if succeeds {
    match result.verdict {
      :mismatch(_, _) | :changed(_) | :clipped => result.is_lost
      :ambiguous(_, _) | :unreadable | :error | :blank | :timeout => not result.is_lost
      :verified(text) => result.is_lost == (text.has('.') or not last_drew(result.picture))
      :wrapped => result.is_lost == not last_drew(result.picture)
    }
  }

  // A drawn decimal may be rounded, so its formula never passes for the console's own answer.
  claim if succeeds and result.verdict is :verified(_) and not result.is_lost {
    every numeral: expr.Numeral {
      if result.picture.has_number(numeral) { not numeral.has('.') }
    }
  }

  // --- Interrupts ---

  // The console is interrupted once at most, and only if the problem's first typing got no prompt.
  claim Algebra.interrupt.calls.size <= 1
  claim before Algebra.interrupt(typed) {
    typed == statement and Algebra.enter.calls.size == 1 and is_first_reply_overdue()
  }

  // It always is then. That's the verdict if the prompt comes back, and nothing more is typed.
  claim if succeeds { (result.verdict is :timeout) == is_first_reply_overdue() }
  claim not is_first_reply_overdue() or Algebra.interrupt called
  claim before Algebra.enter(_) { Algebra.interrupt never called }

  // It gives up just when the console breaks down, and no interrupt brings it back.
  claim fails
    == (Algebra.resize failed _
      or ((any Algebra.enter returned reply { reply is not :drew(_) | :complained(_) })
        and not Algebra.interrupt returned :stopped(_)))

  columns = Algebra.columns()
  reply = ask(statement) catch :no_prompt {
    return Answer { picture: interrupt(statement), verdict: :timeout, columns }
  }

  var view = match reply {
    :complaint(message) => return Answer { picture: message, verdict: :error, columns }
    :drawing(display) => View { display, columns }
  }

  widening.widen(edit view, statement, again) catch Changed(change) {
    return answer_for(view, :changed(change.redrawn))
  }

  check(view, edit ruler)
}

// Returns the last line that the console had printed for the statement.
fn interrupt(statement: Str) -> Picture {
  :stopped(last_line) = Algebra.interrupt(statement) else fail Breakdown.no_prompt
  last_line
}

// Gives the verdict on a picture, once the window has grown as far as it needs to or can.
fn check(view: View, edit ruler: Ruler) -> Answer {
  (display, columns) = (view.display, view.columns)
  if window.is_at_edge(display, columns) { return answer_for(view, :wrapped) }

  verdict = judge(display.picture)

  // No wider window can show whether such a picture is whole, so only a verified formula is given.
  if window.may_have_wrapped(display, columns) and verdict is not :verified(_) {
    return answer_for(view, :wrapped, is_replaced: verdict is :mismatch(_, _))
  }

  :verified(text) | :mismatch(text, _) = verdict else return answer_for(view, verdict)
  is_replaced = measure(view, text, edit ruler)
  is_cut = ruler.is_short_for(display.reach, columns)
  answer_for(view, if is_cut { :clipped } else { verdict }, is_replaced)
}

// Measures the console, if the picture calls for that. The integer takes the place of the last
// answer, so the formula is typed again after it. It can't go first, since a formula may name the
// last answer. Returns whether that has left another answer in the picture's place.
fn measure(view: View, text: Str, edit ruler: Ruler) -> Bool {
  integer = ruler.integer_for(view.display.reach, view.columns) else return false
  ruler.measure(integer, ask(integer).display(), view.columns)
  type_back(text, view.display.picture) is not :verified(_)
}

// `is_replaced` says that the console is known to have drawn something else since the picture.
fn answer_for(view: View, take verdict: Verdict, is_replaced: Bool = false) -> Answer {
  is_lost = match verdict {
    :mismatch(_, _) | :changed(_) | :clipped => true
    // The console may have held more digits than it drew, and now has only those that were typed.
    :verified(text) => is_replaced or text.has('.')
    else => is_replaced
  }

  Answer {
    picture: view.display.picture,
    verdict,
    columns: view.columns,
    was_widened: view.was_widened,
    is_lost,
  }
}

// Whether the console's last answer is one of those that were shown.
pub fn still_recalls(again: Str, shown: [Picture]) -> Bool {
  claim if succeeds {
    result == any picture in shown { last_drew(picture) }
  }

  claim before Algebra.enter(typed) { typed == again }

  not shown.is_empty() and ask(again) is :drawing(drawn) and shown.has(drawn.picture)
}

// A console may keep a Ctrl-C, and abandon its next statement for it. Nothing shows whether it has,
// so it's given a statement that can be spared, and the reply is dropped.
pub fn use_up_interrupt(spare: Str) {
  // It ends with a statement that got its prompt, after any interrupt of its own.
  claim if succeeds {
    last Algebra.enter returned :drew(_) | :complained(_)
      and after Algebra.interrupt returned _ { Algebra.enter called }
  }

  claim before Algebra.enter(typed) {
    typed == if Algebra.interrupt called { harmless } else { spare }
  }

  claim Algebra.interrupt.calls.size <= 1
  claim before Algebra.interrupt(_) { is_first_reply_overdue() }

  // The last answer may be the very thing that took too long to draw.
  _ = ask(spare) catch :no_prompt {
    _ = interrupt(spare)
    ask(harmless)
  }
}

// Any console takes this statement, and it changes nothing but the last answer.
pub const harmless = "0"

spec fn has_room_to_spare(drawn: Display, columns: Int) -> Bool {
  drawn.reach + 4 <= columns
    and (drawn.picture.height() <= 1 or drawn.reach + drawn.picture.width() + 16 <= columns)
}

// The answer is recalled twice in each wider window, or else the problem is retyped once.
spec fn asked_in_widening(again: Str?) -> Int {
  if again is none { Algebra.resize.calls.size } else { 2 * Algebra.resize.calls.size }
}

// The console's reply to the last of those, or to the problem if the window wasn't widened.
spec fn reply_to_read(again: Str?) -> Algebra.enter? {
  Algebra.enter.calls.get(asked_in_widening(again))?.result
}

// If the problem was retyped, the reply after that one, which has to have the same picture.
spec fn confirming_reply() -> Algebra.enter? {
  Algebra.enter.calls.get(Algebra.resize.calls.size + 1)?.result
}

spec fn is_first_reply_overdue() -> Bool {
  Algebra.enter.calls.get(0)?.result is some(:broke_down(:no_prompt) | :timed_out | :canceled)
}

// How many statements come before the formula is typed back.
spec fn times_asked(again: Str?) -> Int {
  asked_in_widening(again) + if Algebra.resize.calls.size > 0 and again is none { 2 } else { 1 }
}

spec fn last_drew(picture: Picture) -> Bool {
  last Algebra.enter returned :drew(drawn) and drawn.picture == picture
}

fn judge(picture: Picture) -> Verdict {
  if picture.height() == 0 { return :blank }

  match reader.read_picture(picture) {
    :unreadable => :unreadable
    // Either reading might redraw the picture, so typing one back would show nothing.
    :ambiguous(one, other) => :ambiguous(formula.write(one), formula.write(other))
    :clear(tree) => type_back(formula.write(tree), picture)
  }
}

fn type_back(text: Str, picture: Picture) -> Verdict {
  claim if succeeds { (result is :verified(_)) == last_drew(picture) }

  match ask(text) {
    :drawing(redrawn) if redrawn.picture == picture => :verified(text)
    other => :mismatch(text, other.picture())
  }
}
