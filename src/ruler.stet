// Finds out whether the console cuts its lines at a width of its own. Typing a formula back can't
// show that, since it's cut in the same place again. So the console is given a long integer to
// draw.
import ./expr
import ./picture { Display, Picture }
import ./window { Columns }

// What's been measured so far. It's kept for the whole run, so that few problems need the integer.
pub type Ruler {
  pub readonly shown: Int = 0,           // The console wasn't seen to cut within this many columns.
  pub readonly cut_in: Columns? = none,  // The window in which it was seen to cut just after them.
}

pub fn Ruler.new() -> Ruler { Ruler {} }

// Whether a picture that reaches this far may have ink in the last four columns that are shown. A
// console that shows all but the window's last column is taken to cut at the window's edge.
pub fn Ruler.is_short_for(self, reach: Int, columns: Columns) -> Bool {
  @shown - 4 < reach and @shown < columns - 1
}

// Returns the integer to type for a picture that reaches this far, or none if enough is known. It
// grows with the pictures, since a console may not take a line as long as the widest window.
pub fn Ruler.integer_for(self, reach: Int, columns: Columns) -> Text? {
  is_known_cut = @cut_in == columns and reach <= @shown
  if is_known_cut or not @is_short_for(reach, columns) { return none }
  "9".repeat(min(2 * reach + window.first_columns, columns - 1))
}

// `drawn` is none if the console complained.
pub fn Ruler.measure(edit self, integer: Str, drawn: Display?, columns: Columns) {
  self = if drawn is some(display) and is_cut_short(integer, display.picture) {
    Ruler { shown: display.reach, cut_in: columns }
  } else {
    Ruler { shown: integer.size }
  }
}

// A console that wraps the integer keeps all of its nines. One that rounds it or leaves out its
// middle has more digits after the first run of them, or doesn't begin with one.
pub fn is_cut_short(integer: Str, drawn: Picture) -> Bool {
  row = (drawn.rows.first() else return false).trim_start()
  row.starts_with("9")
    and row.trim_start_chars("9").bytes.find_in(expr.digit_chars) is none
    and drawn.text().count("9") < integer.size
}
