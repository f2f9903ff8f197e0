// Parses tokens into a tree, with the usual precedence. The tokens come from a typed line, or from
// the baseline of a picture.
import ./expr { Expr, Exprs, Rows, Term, numbers }
import ./tokens { BadSyntax, Mark, Token, numbers_in }

// Deeper nesting fails with TooDeep, before it can overflow the stack.
pub const max_nesting = 1000

pub fn parse_text(text: Str) -> Expr { parse(tokens.split(text)) }

pub fn parse(all: [Token]) -> Expr {
  // The tree has each of the numbers, whole and in order, and no others.
  claim if succeeds { numbers(result) == numbers_in(all) }

  var parser = Parser { rest: all }
  tree = parser.formula()
  if not parser.rest.is_empty() { fail BadSyntax {} }
  tree
}

// Parses formulas that have commas between them, as a list.
pub fn parse_series(all: [Token]) -> Expr {
  claim if succeeds { numbers(result) == numbers_in(all) }

  var parser = Parser { rest: all }
  items = parser.series()
  if not parser.rest.is_empty() { fail BadSyntax {} }
  :list(items)
}

type Parser { rest: [Token] }

// Whether these are the numbers that the parser passed on its way from `before` to `now`.
spec fn passed(found: [expr.Numeral], before: Parser, now: Parser) -> Bool {
  numbers_in(before.rest) == found + numbers_in(now.rest)
}

fn Parser.eat(edit self, mark: Mark) -> Bool {
  claim passed([], old self, self)

  if @rest.is_empty() or @rest[0] != :mark(mark) { return false }
  @rest = @rest[1..]
  true
}

fn Parser.need(edit self, mark: Mark) {
  if not @eat(mark) { fail BadSyntax {} }
}

// A second = is left unread, so a = b = c is refused.
fn Parser.formula(edit self) -> Expr {
  claim if succeeds { passed(numbers(result), old self, self) }

  left = @sum()
  if @eat(:equals) { :equation(left, @sum()) } else { left }
}

fn Parser.sum(edit self) -> Expr {
  claim if succeeds { passed(numbers(result), old self, self) }

  first = @term()
  var rest = List<Term>()
  loop {
    invariant passed(numbers(first) + expr.numbers_in_terms(rest), old self, self)

    is_subtracted = @eat(:minus)
    if not is_subtracted and not @eat(:plus) { break }
    rest.push(Term { is_subtracted, value: @term() })
  }

  if rest.is_empty() { first } else { :sum(first, rest) }
}

// A leading minus covers the whole product, as it does in a picture.
fn Parser.term(edit self) -> Expr {
  claim if succeeds { passed(numbers(result), old self, self) }

  if @eat(:minus) { :negation(@product()) } else { @product() }
}

fn Parser.product(edit self) -> Expr {
  claim if succeeds { passed(numbers(result), old self, self) }

  var factors: List<Expr> = [@factor()]
  loop {
    invariant passed(expr.numbers_in_all(factors), old self, self)

    if @eat(:times) {
      factors.push(@factor())
    } else if @eat(:over) {
      factors = [:quotient(product_of(factors), @factor())]
    } else {
      return product_of(factors)
    }
  }
}

fn product_of(take factors: List<Expr>) -> Expr {
  if factors.size == 1 { factors.remove(0) } else { :product(factors) }
}

fn Parser.factor(edit self) -> Expr {
  claim if succeeds { passed(numbers(result), old self, self) }
  max_depth max_nesting

  if @eat(:minus) { return :negation(@factor()) }
  var base = @atom()
  if @eat(:bang) { base = :factorial(base) }
  if @eat(:caret) { :power(base, @factor()) } else { base }
}

fn Parser.atom(edit self) -> Expr {
  claim if succeeds { passed(numbers(result), old self, self) }

  [token, ..] = @rest else fail BadSyntax {}
  @rest = @rest[1..]
  inside: Expr = match token {
    :number(numeral) => return :number(numeral)
    :name(name) => {
      if @eat(:open_bracket) { return :subscripted(name, @items()) }
      if not @eat(:open) { return :name(name) }
      if name == "matrix" and @rest is [:mark(:open_bracket), ..] {
        :matrix(@rows())
      } else {
        :call(name, @series())
      }
    }
    :mark(:open_bracket) => return :list(if @eat(:close_bracket) { [] } else { @items() })
    :mark(:open) => @formula()
    :mark(_) => fail BadSyntax {}
  }

  @need(:close)
  inside
}

fn Parser.series(edit self) -> Exprs {
  claim if succeeds { passed(expr.numbers_in_all(result), old self, self) }

  var items: List<Expr> = [@formula()]
  while @eat(:comma) { items.push(@formula()) }

  items
}

// Reads a series and the square bracket that closes it.
fn Parser.items(edit self) -> Exprs {
  claim if succeeds { passed(expr.numbers_in_all(result), old self, self) }

  items = @series()
  @need(:close_bracket)
  items
}

fn Parser.rows(edit self) -> Rows {
  claim if succeeds { passed(expr.numbers_in_rows(result), old self, self) }

  var rows = List<Exprs>()
  loop {
    @need(:open_bracket)
    rows.push(@items())
    if not @eat(:comma) { return Rows.of(rows) else fail BadSyntax {} }
  }
}
