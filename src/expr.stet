// The expression tree that pictures and one-line formulas both stand for.

pub const digit_chars = ascii_set("0123456789")
pub const name_chars = ascii_set_where(c => c is 'a'..='z' | 'A'..='Z' | '0'..='9' | '_' | '%')

// An integer stays text from the screen to the formula, so there's no size at which it's rounded.
pub type Digits = Text where it.size > 0 and it.skip(0, digit_chars) == it.size

pub type Name = Text
  where it.size > 0 and not it[0].is_digit() and it.skip(0, name_chars) == it.size

// Sums and products are lists, so that a long one isn't a deep tree, and (a + b) + c keeps its
// parentheses.
pub type Expr =
  | number(Digits)
  | name(Name)
  | call(function: Name, arguments: Exprs)
  | matrix(Rows)
  | power(base: Expr, exponent: Expr)
  | quotient(numerator: Expr, denominator: Expr)
  | product(Factors)
  | negation(Expr)
  | sum(first: Expr, rest: Terms)

pub data Term { is_subtracted: Bool, value: Expr }
pub type Terms = List<Term> where it.size > 0
pub type Exprs = List<Expr> where it.size > 0
pub type Factors = List<Expr> where it.size > 1
pub type Rows = List<Exprs> where it.size > 0 and it.all(row => row.size == it[0].size)
