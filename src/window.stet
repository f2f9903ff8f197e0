// Decides when the console's window has to grow.
import ./expr
import ./picture { Picture }

pub const first_columns = 80
pub const max_columns = 0xffff  // Linux keeps a window's width in 16 bits.
pub type Columns = Int where first_columns <= it <= max_columns

// What a console may keep for a label, an indent or a continuation mark.
const margin = 16

// Some consoles cut at the edge, and others break before a term that won't fit and leave no mark.
// Either way two neighboring pieces overfill the window, so one of them fills half of it.
pub fn may_have_wrapped(picture: Picture, columns: Columns) -> Bool {
  touches_edge(picture, columns)
    or (picture.height() > 1 and 2 * picture.width() + margin > columns)
}

pub fn touches_edge(picture: Picture, columns: Columns) -> Bool { picture.width() >= columns }

pub fn wider(columns: Columns) -> Columns { min(4 * columns, max_columns) }

// Wrapping moves letters and digits about, but neither adds nor drops any.
pub fn could_be_same_answer(narrow: Picture, wide: Picture) -> Bool {
  letters_and_digits(narrow) == letters_and_digits(wide)
}

fn letters_and_digits(picture: Picture) -> List<u8> {
  picture.text().bytes.filter(byte => expr.name_chars.has(byte)).sorted()
}
