// Decides when the console's window has to grow.
import ./expr
import ./picture { Display, Picture }

pub const first_columns = 80
pub const max_columns = 0xffff  // Linux keeps a window's width in 16 bits.
pub type Columns = Int where first_columns <= it <= max_columns

// What a console may keep for an indent or a continuation mark on the later lines of an answer.
const margin = 16

// A line that was clipped can end short of the edge. The console may leave its last column unused,
// and the cut may fall in the blanks between two terms or cells.
const edge_gap = 3

// Some consoles cut at the edge, and others break before a term that won't fit and leave no mark.
// Either way two neighboring pieces overfill the window, so one of them fills half of it.
pub fn may_have_wrapped(display: Display, columns: Columns) -> Bool {
  picture = display.picture
  is_at_edge(display, columns)
    or (picture.height() > 1 and display.reach + picture.width() + margin > columns)
}

pub fn is_at_edge(display: Display, columns: Columns) -> Bool {
  display.reach >= columns - edge_gap
}

pub fn wider(columns: Columns) -> Columns { min(4 * columns, max_columns) }

// Wrapping moves letters and digits about, but neither adds nor drops any. Clipping drops all
// that's beyond the edge, and moves nothing. `columns` is the width of the narrow window.
pub fn could_be_same_answer(narrow: Display, columns: Columns, wide: Picture) -> Bool {
  has_same_characters(narrow.picture, wide)
    or (is_at_edge(narrow, columns) and wide.clipped(narrow.picture.width()) == narrow.picture)
}

// `redrawn` may still be at the narrow width, where a label that has grown leaves room for less.
pub fn could_be_same_at_either_width(narrow: Display, columns: Columns, redrawn: Display) -> Bool {
  could_be_same_answer(narrow, columns, redrawn.picture)
    or could_be_same_answer(redrawn, columns, narrow.picture)
}

pub fn has_same_characters(one: Picture, other: Picture) -> Bool {
  letters_and_digits(one) == letters_and_digits(other)
}

fn letters_and_digits(picture: Picture) -> List<u8> {
  picture.text().bytes.filter(byte => expr.name_chars.has(byte)).sorted()
}
