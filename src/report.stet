// Words an answer for the user. A console's own text only appears behind a bar, where it can't
// pass for a verdict.
import printf
import ./picture { Picture }
import ./solver { Answer, Verdict }

pub fn heading(problem: Str) -> Text {
  "> {printf.replace_control_chars(problem.replace("\t", " "))}\n"
}

// Why a problem wasn't typed.
pub table Skip      | reason: Str {
  not_one_statement | "a problem has to be one statement, with no control characters"
  numbered_line     | "checking changes the console's line numbers, and this problem uses one"
  lost_last_answer  | "the last answer was lost in checking it, and this problem uses it"
}

pub fn skipped(skip: Skip) -> Text { "skipped: {skip.reason}\n" }

pub fn describe(answer: Answer, always_draw: Bool) -> Text {
  // The report begins with "verified: " just if the verdict is that, and then gives the formula.
  claim if answer.verdict is :verified(formula) { result.starts_with("verified: {formula}\n") }
  claim if answer.verdict is not :verified(_) { not result.starts_with("verified") }

  // Any other verdict's line is followed by the picture.
  claim if answer.verdict is not :verified(_) {
    result.starts_with("{headline(answer.verdict)}\n{quoted(answer.picture)}")
  }

  var text = "{headline(answer.verdict)}\n"
  if always_draw or answer.verdict is not :verified(_) { text += quoted(answer.picture) }
  if answer.verdict is :mismatch(_, redrawn) { text += "  typed back, it drew:\n{quoted(redrawn)}" }

  if answer.verdict is :changed(redrawn) { text += "  asked again, it drew:\n{quoted(redrawn)}" }
  if answer.was_widened { text += "  (window widened to {answer.columns} columns)\n" }

  text
}

fn headline(verdict: Verdict) -> Text {
  match verdict {
    :verified(formula) => "verified: {formula}"
    :mismatch(formula, _) => "mismatch: {formula}"
    :ambiguous(one, other) => "ambiguous: its readings include {one} and {other}"
    :unreadable => "unreadable: no formula fits this picture"
    :wrapped => "wrapped: even the widest window may not hold this picture"
    :clipped => "clipped: the console cuts its lines short, so this may be only part of the answer"
    :changed(_) => "changed: the wider window got a different answer (see --again)"
    :error => "error: the console complained"
    :blank => "blank: the console drew nothing"
    :timeout => "timeout: the console took too long, and was interrupted"
  }
}

fn quoted(picture: Picture) -> Text {
  picture.rows.map(row => "  | {printf.replace_control_chars(row)}\n").join("")
}
