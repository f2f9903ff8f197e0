// Writes a tree as a one-line formula.
import ./expr { Expr, Term }
import ./meaning { link_of, shape_of, shape_of_row }
import ./spelling
import ./tokens { Token, numbers_in, symbols }

pub fn write(tree: Expr) -> Text {
  // By the usual rules of precedence, the formula has just the tree's grouping, and each of its
  // numbers and names is whole and in its place.
  claim meaning.of_text(result) == shape_of(tree)
  claim if expr.has_decimal(expr.numbers(tree)) { result.has('.') }

  proof spelling.whole_reads_back(tree)
  proof spelling.words_are_apart(shape_of(tree))
  tokens.join(spell(tree))
}

// How tightly an expression holds together, loosest first.
type Binding = equation | sum | negation | product | power | atom

spec fn level(tightness: Binding) -> Int {
  if tightness is :atom { meaning.atom_level } else { meaning.equation_level + Int(tightness) }
}

fn binding(tree: Expr) -> Binding {
  claim level(result) == spelling.tightness(shape_of(tree))

  match tree {
    :equation(_, _) => :equation
    :sum(_, _) => :sum
    :negation(_) => :negation
    :product(_) | :quotient(_, _) => :product
    :power(_, _) | :factorial(_) => :power
    :number(_) | :name(_) | :subscripted(_, _) | :call(_, _) | :list(_) | :matrix(_) => :atom
  }
}

// Consoles disagree about a^b^c, and people about a/b*c, so neither is ever written.
pub fn spell(tree: Expr) -> List<Token> {
  claim symbols(result) == spelling.bare(shape_of(tree))
  claim numbers_in(result) == expr.numbers(tree)

  match tree {
    :number(numeral) => [:number(numeral)]
    :name(name) => [:name(name)]
    :subscripted(name, subscripts) => [Token.name(name)] + bracketed(subscripts)
    :call(function, arguments) =>
      [Token.name(function)] + parenthesized(series(arguments, :comma, :equation))
    :list(items) => bracketed(items)
    :matrix(rows) => [Token.name("matrix")] + parenthesized(matrix_rows(rows))
    :factorial(value) => operand(value, :atom) + [:mark(:bang)]
    :power(base, exponent) => operand(base, :atom) + [:mark(:caret)] + operand(exponent, :atom)
    :quotient(above, below) => operand(above, :power) + [:mark(:over)] + operand(below, :power)
    :product(factors) => series(factors, :times, :power)
    :negation(value) => [Token.mark(:minus)] + operand(value, :product)
    :sum(first, rest) => operand(first, :negation) + signed_terms(rest)
    :equation(left, right) => operand(left, :sum) + [:mark(:equals)] + operand(right, :sum)
  }
}

pub fn parenthesized(inside: [Token]) -> List<Token> {
  claim symbols(result) == spelling.enclosed('(', symbols(inside), ')')
  claim numbers_in(result) == numbers_in(inside)

  [Token.mark(:open)] + inside + [:mark(:close)]
}

fn bracketed(items: [Expr]) -> List<Token> {
  claim symbols(result) == spelling.bare(shape_of_row(items))
  claim numbers_in(result) == expr.numbers_in_all(items)

  if items.is_empty() { return [:mark(:open_bracket), :mark(:close_bracket)] }
  [Token.mark(:open_bracket)] + series(items, :comma, :equation) + [:mark(:close_bracket)]
}

fn operand(tree: Expr, at_least: Binding) -> List<Token> {
  claim symbols(result) == spelling.as_operand(shape_of(tree), level(at_least))
  claim numbers_in(result) == expr.numbers(tree)

  if Int(binding(tree)) < Int(at_least) { parenthesized(spell(tree)) } else { spell(tree) }
}

fn series(items: [Expr], separator: tokens.Mark, at_least: Binding) -> List<Token> {
  proved require items.size > 0
  proved require (separator == :comma and at_least == :equation)
    or (separator == :times and at_least == :power and items.size > 1)
  claim symbols(result)
    == spelling.bare(meaning.joined(tokens.character(separator), items.map(item => shape_of(item))))
  claim numbers_in(result) == expr.numbers_in_all(items)

  spec operator = tokens.character(separator)
  spec shapes = items.map(item => shape_of(item))
  var spelled = List<Token>()
  for index, item in items {
    invariant numbers_in(spelled) == expr.numbers_in_all(items[..index])
    invariant symbols(spelled) == spelling.separated(operator, shapes[..index])

    if index > 0 { spelled.push(:mark(separator)) }
    spelled.append(operand(item, at_least))
  }

  prove spelling.tightness(shapes[0]) >= meaning.equation_level by {
    spelling.tree_reads_back(items[0])
  }

  proof spelling.joined_is_separated(operator, shapes)
  spelled
}

fn signed_terms(terms: [Term]) -> List<Token> {
  claim symbols(result) == spelling.bare_links(terms.map(term => link_of(term)))
  claim numbers_in(result) == expr.numbers_in_terms(terms)

  var spelled = List<Token>()
  for index, term in terms {
    invariant numbers_in(spelled) == expr.numbers_in_terms(terms[..index])
    invariant symbols(spelled) == spelling.bare_links(terms[..index].map(each => link_of(each)))

    spelled.push(:mark(if term.is_subtracted { :minus } else { :plus }))
    spelled.append(operand(term.value, :product))
  }

  spelled
}

fn matrix_rows(rows: [expr.Exprs]) -> List<Token> {
  proved require rows.size > 0
  claim symbols(result) == spelling.bare(meaning.joined(',', rows.map(row => shape_of_row(row))))
  claim numbers_in(result) == expr.numbers_in_rows(rows)

  spec shapes = rows.map(row => shape_of_row(row))
  var spelled = List<Token>()
  for index, row in rows {
    invariant numbers_in(spelled) == expr.numbers_in_rows(rows[..index])
    invariant symbols(spelled) == spelling.separated(',', shapes[..index])

    if index > 0 { spelled.push(:mark(:comma)) }
    spelled.append(bracketed(row))
  }

  proof spelling.joined_is_separated(',', shapes)
  spelled
}
