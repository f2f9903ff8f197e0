// Finds a matrix in a picture, and cuts it into cells. A blank line separates its rows, and two
// blank columns separate its columns, since one blank column is a product.
import ./picture { Picture }
import ./region { Region }

// Returns the matrix, with its brackets, whose left bracket passes through this row of the area's
// first column. Returns none if its brackets don't match, or there's ink above or below it.
pub fn find(picture: Picture, area: Region, row: Int) -> Region? {
  proved require picture.ink(row, area.left) == '['
  claim if result is some(matrix) {
    every other in area.top..area.bottom {
      every column in area.left..matrix.right {
        picture.ink(other, column) is ' ' | '[' | ']' or inside_of(matrix).has(other, column)
      }
    }
  }

  var top = row, bottom = row + 1
  while top > area.top and picture.at(top - 1, area.left) == '[' { top -= 1 }
  while bottom < area.bottom and picture.at(bottom, area.left) == '[' { bottom += 1 }

  // A matrix is centered on its baseline, as nearly as its height allows.
  if ((row - top) - (bottom - 1 - row)).abs() > 1 { return none }

  closing = try closing_bracket(picture, area, row)
  for other in top..bottom {
    if closing_bracket(picture, area, other) != closing { return none }
  }

  span = area.columns(area.left, closing + 1)
  if not span.above(top).is_blank(picture) or not span.below(bottom - 1).is_blank(picture) {
    return none
  }

  span.rows(top, bottom)
}

// Returns the column that closes the bracket in the area's first column.
fn closing_bracket(picture: Picture, area: Region, row: Int) -> Int? {
  claim if picture.ink(row, area.left) == '[' and result is some(column) {
    picture.ink(row, column) == ']'
  }

  var depth = 0
  for column in area.left..area.right {
    invariant if picture.ink(row, area.left) == '[' {
      if column == area.left { depth == 0 } else { depth > 0 }
    }

    depth += nesting(picture.at(row, column))
    if depth == 0 { return column }
  }

  none
}

table nesting(character: u8) -> Int {
  '['  => 1
  ']'  => -1
  else => 0
}

pub fn inside_of(matrix: Region) -> Region { matrix.columns(matrix.left + 1, matrix.right - 1) }

// Whether brackets that `find` took for a matrix's are drawn just as a list's are.
pub fn is_list(picture: Picture, matrix: Region) -> Bool {
  inside = inside_of(matrix)
  matrix.bottom == matrix.top + 1
    and (inside.left == inside.right or cells(picture, matrix) == [[inside]])
}

pub fn cells(picture: Picture, matrix: Region) -> List<List<Region>> {
  // No ink is left out.
  claim every row in matrix.top..matrix.bottom {
    every column in matrix.left + 1..matrix.right - 1 {
      picture.ink(row, column) == ' ' or any line in result {
        any cell in line { cell.has(row, column) }
      }
    }
  }

  inside = inside_of(matrix)
  var used_rows = List.filled(inside.bottom - inside.top, false)
  var used_columns = List.filled(inside.right - inside.left, false)
  for row in inside.top..inside.bottom {
    invariant marks_ink(used_rows, used_columns, picture, Region { ..inside, bottom: row })

    var depth = 0  // The gaps in an inner matrix don't divide this one.
    for column in inside.left..inside.right {
      character = picture.at(row, column)
      depth += nesting(character)
      if character != ' ' or depth > 0 {
        used_rows[row - inside.top] = true
        used_columns[column - inside.left] = true
      }
    }
  }

  columns = bands(used_columns, inside.left, gap: 2)
  bands(used_rows, inside.top, gap: 1).map(((top, bottom)) => {
    columns.map(((left, right)) => Region { top, bottom, left, right })
  })
}

spec fn marks_ink(rows: [Bool], columns: [Bool], picture: Picture, area: Region) -> Bool {
  every row in area.top..area.bottom {
    every column in area.left..area.right {
      picture.ink(row, column) == ' '
        or (rows.get(row - area.top) == true and columns.get(column - area.left) == true)
    }
  }
}

spec fn is_in_band(found: [(Int, Int)], at: Int) -> Bool {
  any band in found { band.0 <= at < band.1 }
}

// Returns the start and end of each stretch that has no `gap` unused places in a row.
fn bands(used: [Bool], offset: Int, gap: Int) -> List<(Int, Int)> {
  claim every at in offset..offset + used.size {
    if used[at - offset] { is_in_band(result, at) }
  }

  var found = List<(Int, Int)>()
  for index, is_used in used {
    invariant every band in found { band.0 < band.1 <= offset + index }

    if not is_used { continue }
    at = offset + index
    if edit found.last() is some(band) and at - band.1 < gap {
      band.1 = at + 1
    } else {
      found.push((at, at + 1))
    }
  }

  found
}
