// Tracks what earlier problems have left in the console: a last answer that may not be the one that
// the user saw, and a Ctrl-C that it may have kept.
import ./picture { Picture }
import ./solver { Answer }

pub type ConsoleState {
  // Checking may replace the last answer, and so may a problem that's finished in spite of an
  // interrupt. It's then in doubt until the console redraws one of the pictures in `shown`. There
  // may be several, since a message looks like an answer and leaves the last one alone.
  pub readonly is_in_doubt: Bool = false,
  pub readonly shown: List<Picture> = [],
  pub readonly may_hold_ctrl_c: Bool = false,
  // With no --again, this is the statement that's likeliest to leave the last answer as it is.
  guessed_again: Text = solver.harmless,
}

// With no --again, problems may still use the last answer, and a formula that wasn't verified can't
// be trusted to bring it back. So the commonest name for it is tried. A console that doesn't know
// that name may complain, but the reply is dropped.
const usual_again = "%"

pub fn ConsoleState.new() -> ConsoleState { ConsoleState {} }

pub fn ConsoleState.record(edit self, answer: Answer) {
  spec is_drawn = answer.verdict is not :error | :blank | :timeout

  claim @is_in_doubt
    == (old @is_in_doubt or answer.verdict is :timeout or (is_drawn and answer.is_lost))
  claim @may_hold_ctrl_c == (old @may_hold_ctrl_c or answer.verdict is :timeout)

  // A lost answer takes all the earlier pictures with it.
  claim every picture in @shown {
    not (is_drawn and answer.is_lost)
      and ((old @shown).has(picture) or (is_drawn and picture == answer.picture))
  }

  match answer.verdict {
    :error => {}
    :blank => @guessed_again = usual_again
    :timeout => {
      (@may_hold_ctrl_c, @is_in_doubt) = (true, true)

      // Its late answer could look like an earlier one, so only the latest picture still counts.
      @shown = copy @shown.last_items(1)
    }
    :verified(formula) => @record_picture(answer, guessed_again: formula)
    else => @record_picture(answer, guessed_again: usual_again)
  }
}

fn ConsoleState.record_picture(edit self, answer: Answer, guessed_again: Str) {
  @guessed_again = guessed_again
  if answer.is_lost {
    (@shown, @is_in_doubt) = ([], true)
  } else if @is_in_doubt {
    @shown.push(answer.picture)
  } else {
    @shown = [answer.picture]
  }
}

// This has to come before anything else is typed.
pub fn ConsoleState.use_up_ctrl_c(edit self, again: Str?) {
  if @may_hold_ctrl_c { solver.use_up_interrupt(again else @guessed_again) }
  @may_hold_ctrl_c = false
}

// Whether the last answer is one that the user saw. If that's in doubt, it's asked for again.
pub fn ConsoleState.confirm_last_answer(edit self, again: Str) -> Bool {
  if not @is_in_doubt { return true }

  @is_in_doubt = not solver.still_recalls(again, @shown)
  if @is_in_doubt { @shown.clear() }
  not @is_in_doubt
}
