// Parses tokens into a tree, with the usual precedence. The tokens come from a typed line, or from
// the baseline of a picture.
import ./expr { Expr, Exprs, Rows, Term }
import ./tokens { BadSyntax, Mark, Token }

// Deeper nesting fails with TooDeep, before it can overflow the stack.
pub const max_nesting = 1000

pub fn parse_text(text: Str) -> Expr { parse(tokens.split(text)) }

pub fn parse(all: [Token]) -> Expr {
  var parser = Parser { rest: all }
  tree = parser.sum()
  if not parser.rest.is_empty() { fail BadSyntax {} }
  tree
}

type Parser { rest: [Token] }

fn Parser.eat(edit self, mark: Mark) -> Bool {
  if @rest.is_empty() or @rest[0] != :mark(mark) { return false }
  @rest = @rest[1..]
  true
}

fn Parser.need(edit self, mark: Mark) {
  if not @eat(mark) { fail BadSyntax {} }
}

fn Parser.sum(edit self) -> Expr {
  first = @term()
  var rest = List<Term>()
  loop {
    is_subtracted = @eat(:minus)
    if not is_subtracted and not @eat(:plus) { break }
    rest.push(Term { is_subtracted, value: @term() })
  }

  if rest.is_empty() { first } else { :sum(first, rest) }
}

// A leading minus covers the whole product, as it does in a picture.
fn Parser.term(edit self) -> Expr {
  if @eat(:minus) { :negation(@product()) } else { @product() }
}

fn Parser.product(edit self) -> Expr {
  var factors: List<Expr> = [@factor()]
  loop {
    if @eat(:times) {
      factors.push(@factor())
    } else if @eat(:over) {
      factors = [:quotient(product_of(factors), @factor())]
    } else {
      return product_of(factors)
    }
  }
}

fn product_of(take factors: List<Expr>) -> Expr {
  if factors.size == 1 { factors.remove(0) } else { :product(factors) }
}

fn Parser.factor(edit self) -> Expr {
  max_depth max_nesting

  if @eat(:minus) { return :negation(@factor()) }
  base = @atom()
  if @eat(:caret) { :power(base, @factor()) } else { base }
}

fn Parser.atom(edit self) -> Expr {
  [token, ..] = @rest else fail BadSyntax {}
  @rest = @rest[1..]
  inside: Expr = match token {
    :number(digits) => return :number(digits)
    :name(name) => {
      if not @eat(:open) { return :name(name) }
      if name == "matrix" and @rest is [:mark(:open_row), ..] {
        :matrix(@rows())
      } else {
        :call(name, @series())
      }
    }
    :mark(:open) => @sum()
    :mark(_) => fail BadSyntax {}
  }

  @need(:close)
  inside
}

fn Parser.series(edit self) -> Exprs {
  var items: List<Expr> = [@sum()]
  while @eat(:comma) { items.push(@sum()) }
  items
}

fn Parser.rows(edit self) -> Rows {
  var rows = List<Exprs>()
  loop {
    @need(:open_row)
    rows.push(@series())
    @need(:close_row)
    if not @eat(:comma) { return Rows.of(rows) else fail BadSyntax {} }
  }
}
