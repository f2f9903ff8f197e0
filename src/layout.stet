// Flattens one level of a picture, by walking along its baseline.
//
// Whatever is drawn starts with ink on its own baseline: a word, a sign, a bracket or a bar. So
// the baseline is one of the rows that have ink in the leftmost column.
import ./grammar
import ./grid
import ./picture { Picture }
import ./region { Region }
import ./tokens { BadSyntax, Mark, Token }

// A part has a baseline of its own, and has yet to be read.
pub type Piece = token(Token) | part(Region, Role)

// An operand is one formula, such as a numerator. Subscripts may be several, with commas between.
pub type Role = operand | subscripts

// Each number that begins in the region is one of the pieces, or begins in one of the parts.
pub spec fn covers(pieces: [Piece], picture: Picture, region: Region) -> Bool {
  every row in region.top..region.bottom {
    every column in region.left..region.right {
      if picture.number_at(row, column) is some(numeral) {
        pieces.has(:token(:number(numeral)))
          or any piece in pieces { piece is :part(area, _) and area.has(row, column) }
      }
    }
  }
}

pub spec fn has_only_drawn_numbers(pieces: [Piece], picture: Picture) -> Bool {
  every piece in pieces {
    if piece is :token(:number(numeral)) { picture.has_number(numeral) }
  }
}

pub fn possible_baselines(picture: Picture, region: Region) -> List<Int> {
  var rows = List<Int>()
  for row in region.top..region.bottom {
    if picture.at(row, region.left) != ' ' { rows.push(row) }
  }

  rows
}

// Fails unless each character in the region belongs to one of the pieces.
pub fn flatten(picture: Picture, region: Region, baseline: Int) -> List<Piece> {
  claim if succeeds {
    covers(result, picture, region) and has_only_drawn_numbers(result, picture)
  }

  var walk = Walk { picture, region, baseline, column: region.left }
  while walk.column < region.right { walk.step() }
  walk.pieces
}

type Walk {
  picture: read Picture,
  region: Region,
  baseline: Int,
  column: Int,
  pieces: List<Piece> = [],
  open_lists: Int = 0,
  // For each parenthesis that's open, where its call begins in `pieces`, if that has an exponent.
  open_parentheses: List<Int?> = [],
}
  claim covers(@pieces, @picture, Region { ..@region, right: @column })
  claim has_only_drawn_numbers(@pieces, @picture)

fn Walk.step(edit self) {
  match @picture.at(@baseline, @column) {
    ' ' => @gap()
    '-' => @minus_or_fraction()
    '[' => @matrix_or_list()
    ']' => @end_of_list()
    '=' => @symbol(:equals)
    '+' => @symbol(:plus)
    '*' => @symbol(:times)
    ',' => @symbol(:comma)
    '!' => {
      // After an exponent, the parser would take it for that exponent's factorial.
      if @follows_exponent() or @follows_gap() { fail BadSyntax {} }
      @symbol(:bang)
    }
    '(' => @open_parenthesis()
    ')' => @close_parenthesis()
    else => @word()
  }
}

fn Walk.symbol(edit self, mark: Mark) {
  proved require @picture.ink(@baseline, @column) is not '0'..='9'

  if not @is_flat(@region.column(@column)) { fail BadSyntax {} }
  @add(mark)
  @column += 1
}

fn Walk.open_parenthesis(edit self) {
  proved require @picture.ink(@baseline, @column) == '('

  is_raised = @pieces is [.., :token(:name(_)), :token(:mark(:caret)), :part(_, _)]
  is_call = (is_raised or @follows_name()) and not @follows_gap()
  if not is_call { @begin_operand() }
  @open_parentheses.push(if is_call and is_raised { @pieces.size - 3 } else { none })
  @symbol(:open)
}

// An exponent after a function's name moves to the end of the call, so f^2(x) becomes (f(x)^2).
fn Walk.close_parenthesis(edit self) {
  proved require @picture.ink(@baseline, @column) == ')'

  @symbol(:close)
  start = @open_parentheses.pop() else fail BadSyntax {}
  move_exponent_last(edit @pieces, start else return)
}

// From `start` on, the pieces are a name, a caret, an exponent and the arguments.
fn move_exponent_last(edit pieces: List<Piece>, start: Int) {
  claim every piece in old pieces { pieces.has(piece) }
  claim every piece in pieces { piece is :token(:mark(_)) or (old pieces).has(piece) }

  drawn = pieces.split_off(start)
  pieces.push(:token(:mark(:open)))
  pieces.append(drawn[..1] + drawn[3..] + drawn[1..3])
  pieces.push(:token(:mark(:close)))
}

fn Walk.word(edit self) {
  line = @picture.rows[@baseline]
  span = @region.columns(@column, tokens.word_end(line, @column))

  // A word that goes on outside the region, as over the end of a bar, mustn't be cut in two.
  if tokens.is_in_word(line, span.left - 1) or span.right > @region.right { fail BadSyntax {} }
  if not @is_flat(span) { fail BadSyntax {} }
  text = line.slice(span.left, span.right) else fail BadSyntax {}
  token = tokens.of_word(text) else fail BadSyntax {}

  @begin_operand()
  @pieces.push(:token(token))
  @column = span.right
}

// A gap in the baseline may have subscripts under it and an exponent over it.
fn Walk.gap(edit self) {
  span = @run_of(" ")
  if span.below(@baseline).trimmed(@picture) is some(subscripts) {
    if not @follows_name() or subscripts.left != span.left or subscripts.top != @baseline + 1 {
      fail BadSyntax {}
    }

    @pieces.push(:part(subscripts, :subscripts))
  }

  if span.above(@baseline).trimmed(@picture) is some(exponent) {
    if exponent.left != span.left { fail BadSyntax {} }  // It doesn't touch a base.
    @add(:caret)
    @pieces.push(:part(exponent, :operand))
  }

  @column = span.right
}

fn Walk.minus_or_fraction(edit self) {
  span = @run_of("-")
  if span.right == span.left + 1 and @is_flat(span) { return @symbol(:minus) }

  @begin_operand()
  @add(:open)
  @pieces.push(:part(span.above(@baseline), :operand))
  @add(:over)
  @pieces.push(:part(span.below(@baseline), :operand))
  @add(:close)
  @column = span.right
}

fn Walk.matrix_or_list(edit self) {
  proved require @picture.ink(@baseline, @column) == '['

  @begin_operand()
  rest = @region.columns(@column, @region.right)
  if grid.find(@picture, rest, @baseline) is some(matrix) and not grid.is_list(@picture, matrix) {
    return @matrix(matrix)
  }

  // The parser would refuse this too, but only after each bracket had been searched for its mate.
  if @open_lists == grammar.max_nesting { fail BadSyntax {} }
  @open_lists += 1
  @symbol(:open_bracket)
}

fn Walk.end_of_list(edit self) {
  proved require @picture.ink(@baseline, @column) == ']'

  if @open_lists == 0 { fail BadSyntax {} }
  @open_lists -= 1
  @symbol(:close_bracket)
}

fn Walk.matrix(edit self, matrix: Region) {
  proved require grid.find(@picture, @region.columns(@column, @region.right), @baseline) == matrix

  @pieces.push(:token(:name("matrix")))
  @add(:open)
  rows = grid.cells(@picture, matrix)
  for row, cells in rows {
    invariant every done in rows[..row] { has_parts(@pieces, done) }

    if row > 0 { @add(:comma) }
    @add(:open_bracket)
    for column, cell in cells {
      invariant has_parts(@pieces, cells[..column])

      if column > 0 { @add(:comma) }
      @pieces.push(:part(cell, :operand))
    }

    @add(:close_bracket)
  }

  @add(:close)
  @column = matrix.right

  // No console spaces a subtraction as `]- x`. That's an exponent, so this row isn't the baseline.
  if @run_of("-").right > @column and @picture.at(@baseline, @column + 1) == ' ' {
    fail BadSyntax {}
  }
}

spec fn has_parts(pieces: [Piece], areas: [Region]) -> Bool {
  every area in areas { pieces.has(:part(area, :operand)) }
}

// Operands that stand side by side are multiplied. If they touch, it's some other notation.
fn Walk.begin_operand(edit self) {
  if not @follows_operand() { return }
  if not @follows_gap() { fail BadSyntax {} }
  @add(:times)
}

fn Walk.add(edit self, mark: Mark) { @pieces.push(:token(:mark(mark))) }

fn Walk.follows_operand(self) -> Bool {
  match @pieces.last() {
    some(:token(token)) => token.ends_operand()
    some(:part(_, _)) => true
    none => false
  }
}

fn Walk.follows_name(self) -> Bool { @pieces.last() is some(:token(:name(_))) }
fn Walk.follows_exponent(self) -> Bool { @pieces is [.., :token(:mark(:caret)), :part(_, _)] }
fn Walk.follows_gap(self) -> Bool { @region.column(@column - 1).is_blank(@picture) }

// Returns the columns from here on in which the baseline has one of these characters.
fn Walk.run_of(self, characters: AsciiSet) -> Region {
  claim every column in @column..result.right { characters.has(@picture.ink(@baseline, column)) }

  var end = @column
  while end < @region.right and characters.has(@picture.at(@baseline, end)) { end += 1 }
  @region.columns(@column, end)
}

fn Walk.is_flat(self, span: Region) -> Bool {
  span.above(@baseline).is_blank(@picture) and span.below(@baseline).is_blank(@picture)
}
