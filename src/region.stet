// A rectangle of a picture. Its bottom row and right column are just outside it.
import ./picture { Picture }

pub data Region { top: Int, bottom: Int, left: Int, right: Int }

pub fn Region.all_of(picture: Picture) -> Region {
  Region { top: 0, bottom: picture.height(), left: 0, right: picture.width() }
}

pub fn Region.rows(self, top: Int, bottom: Int) -> Region { Region { ..self, top, bottom } }
pub fn Region.columns(self, left: Int, right: Int) -> Region { Region { ..self, left, right } }
pub fn Region.row(self, row: Int) -> Region { @rows(row, row + 1) }
pub fn Region.column(self, column: Int) -> Region { @columns(column, column + 1) }
pub fn Region.above(self, row: Int) -> Region { @rows(@top, row) }
pub fn Region.below(self, row: Int) -> Region { @rows(row + 1, @bottom) }

pub spec fn Region.has(self, row: Int, column: Int) -> Bool {
  @top <= row < @bottom and @left <= column < @right
}

// Whether all of the ink in this region is in the other one too.
pub spec fn Region.has_ink_only_in(self, other: Region, picture: Picture) -> Bool {
  every row in @top..@bottom {
    every column in @left..@right { picture.ink(row, column) == ' ' or other.has(row, column) }
  }
}

pub fn Region.is_blank(self, picture: Picture) -> Bool {
  claim if result {
    every row in @top..@bottom {
      every column in @left..@right { picture.ink(row, column) == ' ' }
    }
  }

  for row in @top..@bottom {
    for column in @left..@right {
      if picture.at(row, column) != ' ' { return false }
    }
  }

  true
}

// Returns the smallest region with the same ink, or none if there's no ink.
pub fn Region.trimmed(self, picture: Picture) -> Region? {
  claim if result is some(inked) { @has_ink_only_in(inked, picture) } else { @is_blank(picture) }

  if @is_blank(picture) { return none }

  var inked = self
  while inked.row(inked.top).is_blank(picture) { inked.top += 1 }
  while inked.row(inked.bottom - 1).is_blank(picture) { inked.bottom -= 1 }
  while inked.column(inked.left).is_blank(picture) { inked.left += 1 }
  while inked.column(inked.right - 1).is_blank(picture) { inked.right -= 1 }
  inked
}

pub fn Region.has_blank_row(self, picture: Picture) -> Bool {
  for row in @top..@bottom {
    if @row(row).is_blank(picture) { return true }
  }

  false
}
