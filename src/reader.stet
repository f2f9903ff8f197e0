// Reads a picture into a tree. It tries every baseline of every part, and never chooses between two
// that both make sense.
import ./expr { Numeral, Expr, numbers }
import ./formula
import ./grammar
import ./layout { Role }
import ./picture { Picture }
import ./region { Region }
import ./tokens { BadSyntax, Token, numbers_in }

// An ambiguous picture may have more readings than the two that are given.
pub type Reading = unreadable | clear(Expr) | ambiguous(Expr, Expr)

pub fn read_picture(picture: Picture) -> Reading {
  // A reading has just the numbers that are drawn, each character for character.
  claim if result is :clear(tree) { has_drawn_numbers(tree, picture) }
  claim if result is :ambiguous(one, other) {
    has_drawn_numbers(one, picture) and has_drawn_numbers(other, picture)
  }

  var reader = Reader { picture }
  reader.part(Region.all_of(picture), :operand) catch TooDeep(_) { :unreadable }
}

pub spec fn has_drawn_numbers(tree: Expr, picture: Picture) -> Bool {
  every numeral: Numeral { numbers(tree).has(numeral) == picture.has_number(numeral) }
}

// Without `known`, a tower of equal bars could take exponential time.
type Reader { picture: read Picture, known: Map<(Region, Role), Reading> = Map() }
  claim every part, reading in @known { keeps_numbers(reading, @picture, part.0) }

spec fn keeps_numbers(reading: Reading, picture: Picture, region: Region) -> Bool {
  match reading {
    :unreadable => true
    :clear(tree) => are_numbers_of(numbers(tree), picture, region)
    :ambiguous(one, other) => are_numbers_of(numbers(one), picture, region)
      and are_numbers_of(numbers(other), picture, region)
  }
}

// The list has each number that begins in the region, and none that isn't in the picture.
spec fn are_numbers_of(found: [Numeral], picture: Picture, region: Region) -> Bool {
  (every numeral in found { picture.has_number(numeral) })
    and every row in region.top..region.bottom {
      every column in region.left..region.right {
        if picture.number_at(row, column) is some(numeral) { found.has(numeral) }
      }
    }
}

// Subscripts are read as a list.
fn Reader.part(edit self, area: Region, role: Role) -> Reading {
  claim @picture == old @picture
  claim if succeeds { keeps_numbers(result, @picture, area) }
  max_depth grammar.max_nesting

  region = area.trimmed(@picture) else return :unreadable
  if @known.get((region, role)) is some(reading) { return reading }

  reading = @along_any_baseline(region, role)
  @known[(region, role)] = reading
  reading
}

fn Reader.along_any_baseline(edit self, region: Region, role: Role) -> Reading {
  claim @picture == old @picture
  claim if succeeds { keeps_numbers(result, @picture, region) }

  if region.has_blank_row(@picture) { return :unreadable }  // It's two things, one above the other.

  var found = Reading.unreadable
  for baseline in layout.possible_baselines(@picture, region) {
    reading = @along(region, role, baseline) catch BadSyntax(_) { continue }
    :clear(tree) = reading else return reading
    if found is :clear(earlier) and earlier != tree { return :ambiguous(earlier, tree) }
    found = reading
  }

  found
}

// The two lists of tokens differ just where a part is ambiguous.
fn Reader.along(edit self, region: Region, role: Role, baseline: Int) -> Reading {
  claim @picture == old @picture
  claim if succeeds { keeps_numbers(result, @picture, region) }

  var one = List<Token>(), other = List<Token>()
  pieces = layout.flatten(@picture, region, baseline)
  for index, piece in pieces {
    invariant stands_for(numbers_in(one), pieces[..index], @picture)
    invariant stands_for(numbers_in(other), pieces[..index], @picture)

    match piece {
      :token(token) => {
        one.push(token)
        other.push(token)
      }
      :part(area, inner) => match @part(area, inner) {
        :unreadable => fail BadSyntax {}
        :clear(tree) => {
          one.append(spell_as(inner, tree))
          other.append(spell_as(inner, tree))
        }
        :ambiguous(first, second) => {
          one.append(spell_as(inner, first))
          other.append(spell_as(inner, second))
        }
      }
    }
  }

  if one == other {
    :clear(parse_as(role, one))
  } else {
    :ambiguous(parse_as(role, one), parse_as(role, other))
  }
}

spec fn stands_for(found: [Numeral], pieces: [layout.Piece], picture: Picture) -> Bool {
  (every numeral in found { picture.has_number(numeral) }) and every piece in pieces {
    match piece {
      :token(token) => if token is :number(numeral) { found.has(numeral) } else { true }
      :part(area, _) => are_numbers_of(found, picture, area)
    }
  }
}

fn parse_as(role: Role, all: [Token]) -> Expr {
  match role {
    :operand => grammar.parse(all)
    :subscripts => grammar.parse_series(all)
  }
}

fn spell_as(role: Role, tree: Expr) -> List<Token> {
  match role {
    :operand => formula.parenthesized(formula.spell(tree))
    :subscripts => formula.spell(tree)
  }
}
