// Reads a picture into a tree. It tries every baseline of every part, and never chooses between two
// that both make sense.
import ./expr { Digits, Expr, integers }
import ./formula
import ./grammar
import ./layout
import ./picture { Picture }
import ./region { Region }
import ./tokens { BadSyntax, Token, integers_in }

// An ambiguous picture may have more readings than the two that are given.
pub type Reading = unreadable | clear(Expr) | ambiguous(Expr, Expr)

pub fn read_picture(picture: Picture) -> Reading {
  // A reading has just the integers that are drawn, each with all of its digits.
  claim if result is :clear(tree) { has_drawn_integers(tree, picture) }
  claim if result is :ambiguous(one, other) {
    has_drawn_integers(one, picture) and has_drawn_integers(other, picture)
  }

  var reader = Reader { picture }
  reader.part(Region.all_of(picture)) catch TooDeep(_) { :unreadable }
}

pub spec fn has_drawn_integers(tree: Expr, picture: Picture) -> Bool {
  every digits: Digits { integers(tree).has(digits) == picture.has_integer(digits) }
}

// Without `known`, a tower of equal bars could take exponential time.
type Reader { picture: read Picture, known: Map<Region, Reading> = Map() }
  claim every region, reading in @known { keeps_integers(reading, @picture, region) }

spec fn keeps_integers(reading: Reading, picture: Picture, region: Region) -> Bool {
  match reading {
    :unreadable => true
    :clear(tree) => are_integers_of(integers(tree), picture, region)
    :ambiguous(one, other) => are_integers_of(integers(one), picture, region)
      and are_integers_of(integers(other), picture, region)
  }
}

// The list has each integer that begins in the region, and none that isn't in the picture.
spec fn are_integers_of(found: [Digits], picture: Picture, region: Region) -> Bool {
  (every digits in found { picture.has_integer(digits) })
    and every row in region.top..region.bottom {
      every column in region.left..region.right {
        if picture.integer_at(row, column) is some(digits) { found.has(digits) }
      }
    }
}

fn Reader.part(edit self, area: Region) -> Reading {
  claim @picture == old @picture
  claim if succeeds { keeps_integers(result, @picture, area) }
  max_depth grammar.max_nesting

  region = area.trimmed(@picture) else return :unreadable
  if @known.get(region) is some(reading) { return reading }

  reading = @along_any_baseline(region)
  @known[region] = reading
  reading
}

fn Reader.along_any_baseline(edit self, region: Region) -> Reading {
  claim @picture == old @picture
  claim if succeeds { keeps_integers(result, @picture, region) }

  if region.has_blank_row(@picture) { return :unreadable }  // It's two things, one above the other.

  var found = Reading.unreadable
  for baseline in layout.possible_baselines(@picture, region) {
    reading = @along(region, baseline) catch BadSyntax(_) { continue }
    :clear(tree) = reading else return reading
    if found is :clear(earlier) and earlier != tree { return :ambiguous(earlier, tree) }
    found = reading
  }

  found
}

// The two lists of tokens differ just where a part is ambiguous.
fn Reader.along(edit self, region: Region, baseline: Int) -> Reading {
  claim @picture == old @picture
  claim if succeeds { keeps_integers(result, @picture, region) }

  var one = List<Token>(), other = List<Token>()
  pieces = layout.flatten(@picture, region, baseline)
  for index, piece in pieces {
    invariant stands_for(integers_in(one), pieces[..index], @picture)
    invariant stands_for(integers_in(other), pieces[..index], @picture)

    match piece {
      :token(token) => {
        one.push(token)
        other.push(token)
      }
      :part(area) => match @part(area) {
        :unreadable => fail BadSyntax {}
        :clear(tree) => {
          one.append(as_operand(tree))
          other.append(as_operand(tree))
        }
        :ambiguous(first, second) => {
          one.append(as_operand(first))
          other.append(as_operand(second))
        }
      }
    }
  }

  if one == other {
    :clear(grammar.parse(one))
  } else {
    :ambiguous(grammar.parse(one), grammar.parse(other))
  }
}

spec fn stands_for(found: [Digits], pieces: [layout.Piece], picture: Picture) -> Bool {
  (every digits in found { picture.has_integer(digits) }) and every piece in pieces {
    match piece {
      :token(token) => if token is :number(digits) { found.has(digits) } else { true }
      :part(area) => are_integers_of(found, picture, area)
    }
  }
}

fn as_operand(tree: Expr) -> List<Token> { formula.parenthesized(formula.spell(tree)) }
