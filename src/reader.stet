// Reads a picture into a tree. It tries every baseline of every part, and never chooses between two
// that both make sense.
import ./expr { Expr }
import ./formula
import ./grammar
import ./layout
import ./picture { Picture }
import ./region { Region }
import ./tokens { BadSyntax, Token }

// An ambiguous picture may have more readings than the two that are given.
pub type Reading = unreadable | clear(Expr) | ambiguous(Expr, Expr)

pub fn read_picture(picture: Picture) -> Reading {
  var reader = Reader { picture }
  reader.part(Region.all_of(picture)) catch TooDeep(_) { :unreadable }
}

// Without `known`, a tower of equal bars could take exponential time.
type Reader { picture: read Picture, known: Map<Region, Reading> = Map() }

fn Reader.part(edit self, area: Region) -> Reading {
  max_depth grammar.max_nesting

  region = area.trimmed(@picture) else return :unreadable
  if @known.get(region) is some(reading) { return reading }

  reading = @along_any_baseline(region)
  @known[region] = reading
  reading
}

fn Reader.along_any_baseline(edit self, region: Region) -> Reading {
  if region.has_blank_row(@picture) { return :unreadable }  // It's two things, one above the other.

  var found = Reading.unreadable
  for baseline in layout.possible_baselines(@picture, region) {
    reading = @along(region, baseline) catch BadSyntax(_) { continue }
    :clear(tree) = reading else return reading
    if found is :clear(earlier) and earlier != tree { return :ambiguous(earlier, tree) }
    found = reading
  }

  found
}

// The two lists of tokens differ just where a part is ambiguous.
fn Reader.along(edit self, region: Region, baseline: Int) -> Reading {
  var one = List<Token>(), other = List<Token>()
  for piece in layout.flatten(@picture, region, baseline) {
    match piece {
      :token(token) => {
        one.push(token)
        other.push(token)
      }
      :part(area) => match @part(area) {
        :unreadable => fail BadSyntax {}
        :clear(tree) => {
          one.append(as_operand(tree))
          other.append(as_operand(tree))
        }
        :ambiguous(first, second) => {
          one.append(as_operand(first))
          other.append(as_operand(second))
        }
      }
    }
  }

  if one == other {
    :clear(grammar.parse(one))
  } else {
    :ambiguous(grammar.parse(one), grammar.parse(other))
  }
}

fn as_operand(tree: Expr) -> List<Token> { formula.parenthesized(formula.spell(tree)) }
