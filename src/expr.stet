// The expression tree that pictures and one-line formulas both stand for.

pub const digit_chars = ascii_set("0123456789")
pub const name_chars = ascii_set_where(c => c is 'a'..='z' | 'A'..='Z' | '0'..='9' | '_' | '%')

// An integer or a decimal. It stays text from the screen to the formula, so it's never rounded or
// reformatted.
pub type Numeral = Text where is_numeral(it)

fn is_numeral(text: [u8]) -> Bool {
  point = text.skip(0, digit_chars)
  if point == 0 { return false }
  if point == text.size { return true }
  if text[point] != '.' { return false }

  letter = text.skip(point + 1, digit_chars)
  if letter == point + 1 { return false }
  if letter == text.size { return true }
  if text[letter] is not 'e' | 'E' | 'b' { return false }

  exponent = if text.get(letter + 1) is some('+' | '-') { letter + 2 } else { letter + 1 }
  exponent < text.size and text.skip(exponent, digit_chars) == text.size
}

pub type Name = Text
  where it.size > 0 and not it[0].is_digit() and it.skip(0, name_chars) == it.size

// Sums and products are lists, so that a long one isn't a deep tree, and (a + b) + c keeps its
// parentheses.
pub type Expr =
  | number(Numeral)
  | name(Name)
  | subscripted(name: Name, subscripts: Exprs)
  | call(function: Name, arguments: Exprs)
  | list(List<Expr>)
  | matrix(Rows)
  | factorial(Expr)
  | power(base: Expr, exponent: Expr)
  | quotient(numerator: Expr, denominator: Expr)
  | product(Factors)
  | negation(Expr)
  | sum(first: Expr, rest: Terms)
  | equation(left: Expr, right: Expr)

pub data Term { is_subtracted: Bool, value: Expr }
pub type Terms = List<Term> where it.size > 0
pub type Exprs = List<Expr> where it.size > 0
pub type Factors = List<Expr> where it.size > 1
pub type Rows = List<Exprs> where it.size > 0 and it.all(row => row.size == it[0].size)

// The numbers in a tree, from left to right.
pub spec fn numbers(tree: Expr) -> [Numeral] {
  match tree {
    :number(numeral) => [numeral]
    :name(_) => []
    :subscripted(_, inside) | :call(_, inside) => numbers_in_all(inside)
    :list(items) => numbers_in_all(items)
    :product(factors) => numbers_in_all(factors)
    :matrix(rows) => numbers_in_rows(rows)
    :power(left, right) | :quotient(left, right) | :equation(left, right) =>
      numbers(left) + numbers(right)
    :factorial(value) | :negation(value) => numbers(value)
    :sum(first, rest) => numbers(first) + numbers_in_terms(rest)
  }
}

pub spec fn has_decimal(found: [Numeral]) -> Bool {
  any numeral in found { numeral.has('.') }
}

pub spec fn numbers_in_all(trees: [Expr]) -> [Numeral] { trees.flat_map(tree => numbers(tree)) }

pub spec fn numbers_in_rows(rows: [Exprs]) -> [Numeral] {
  rows.flat_map(row => numbers_in_all(row))
}

pub spec fn numbers_in_terms(terms: [Term]) -> [Numeral] {
  terms.flat_map(term => numbers(term.value))
}
