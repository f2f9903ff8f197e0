// The stand-in's algebra. It does exact arithmetic and remembers names, and leaves the rest as it
// was typed.
import ../expr { Expr, Name, Term }
import ../grammar
import ../tokens { BadSyntax }
import ./ratio { Ratio }

pub type Calculator { values: Map<Text, Expr> }

pub data NoSuchItem {}

pub fn Calculator.new() -> Calculator { Calculator { values: Map() } }

// Answers a formula, or an assignment such as `n: n + 1`. The answer is then the value of `%`.
pub fn Calculator.answer(edit self, statement: Str) -> Expr {
  (before, after) = statement.cut(':')
  answer = @evaluate(grammar.parse_text(after else before))
  if after is not none {
    name = Name.of(before.trim()) else fail BadSyntax {}
    @values[name] = answer
  }

  @values["%"] = answer
  answer
}

// As in Macsyma, the names in a stored value aren't looked up again.
fn Calculator.evaluate(self, tree: Expr) -> Expr {
  inner: Expr = match tree {
    :name(name) => return @values.get(name) else tree
    :subscripted(name, subscripts) => {
      places = @evaluate_all(subscripts)
      value = @values.get(name) else return :subscripted(name, places)
      return item_of(value, places) else fail NoSuchItem {}
    }
    :number(_) => tree
    :call(function, arguments) => {
      values = @evaluate_all(arguments)
      if function == "matrix" and as_rows(values) is some(rows) { return :matrix(rows) }
      :call(function, values)
    }
    :list(items) => :list(@evaluate_all(items))
    :matrix(rows) => :matrix(rows.map(row => @evaluate_all(row)))
    :factorial(value) => :factorial(@evaluate(value))
    :power(base, exponent) => :power(@evaluate(base), @evaluate(exponent))
    :quotient(above, below) => :quotient(@evaluate(above), @evaluate(below))
    :product(factors) => :product(@evaluate_all(factors))
    :negation(value) => :negation(@evaluate(value))
    :sum(first, rest) => :sum(
      @evaluate(first),
      rest.map(term => Term { is_subtracted: term.is_subtracted, value: @evaluate(term.value) }),
    )
    :equation(left, right) => :equation(@evaluate(left), @evaluate(right))
  }

  if arithmetic(inner) is some(value) { value.tree() } else { inner }
}

fn Calculator.evaluate_all(self, trees: [Expr]) -> List<Expr> { trees.map(tree => @evaluate(tree)) }

// The first item of a list is at place 1.
fn item_of(value: Expr, places: [Expr]) -> Expr? {
  :list(items) = value else return none
  [:number(place)] = places else return none
  try items.get((try place.to_int()) - 1)
}

// Lists that come from names make a matrix, just as they would if they were written out.
fn as_rows(values: [Expr]) -> expr.Rows? {
  var rows = List<expr.Exprs>()
  for value in values {
    :list(items) = value else return none
    rows.push(try expr.Exprs.of(items))
  }

  expr.Rows.of(rows)
}

// Does the tree's top operation, if its operands are all numbers.
fn arithmetic(tree: Expr) -> Ratio? {
  match tree {
    :number(_) | :negation(_) => Ratio.of(tree)
    :factorial(argument) | :call("factorial", [argument]) => (try Ratio.of(argument)).factorial()
    :name(_) | :subscripted(_, _) | :call(_, _) | :list(_) | :matrix(_) | :equation(_, _) => none
    :power(base, exponent) => (try Ratio.of(base)).to_the(try Ratio.of(exponent))
    :quotient(above, below) => (try Ratio.of(below)).inverse().times(try Ratio.of(above))
    :product(factors) => {
      var product = try Ratio.of(factors[0])
      for factor in factors[1..] { product = product.times(try Ratio.of(factor)) }
      product
    }
    :sum(first, rest) => {
      var total = try Ratio.of(first)
      for term in rest {
        value = try Ratio.of(term.value)
        total = total.plus(if term.is_subtracted { value.negated() } else { value })
      }

      total
    }
  }
}
