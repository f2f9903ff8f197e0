// Writes a tree as a one-line formula.
import ./expr { Expr, Term }
import ./tokens { Token }

pub fn write(tree: Expr) -> Text { tokens.join(spell(tree)) }

// How tightly an expression holds together, loosest first.
type Binding = sum | negation | product | power | atom

fn binding(tree: Expr) -> Binding {
  match tree {
    :sum(_, _) => :sum
    :negation(_) => :negation
    :product(_) | :quotient(_, _) => :product
    :power(_, _) => :power
    :number(_) | :name(_) | :call(_, _) | :matrix(_) => :atom
  }
}

// Consoles disagree about a^b^c, and people about a/b*c, so neither is ever written.
pub fn spell(tree: Expr) -> List<Token> {
  match tree {
    :number(digits) => [:number(digits)]
    :name(name) => [:name(name)]
    :call(function, arguments) =>
      [Token.name(function)] + parenthesized(series(arguments, :comma, :sum))
    :matrix(rows) => [Token.name("matrix")] + parenthesized(matrix_rows(rows))
    :power(base, exponent) => operand(base, :atom) + [:mark(:caret)] + operand(exponent, :atom)
    :quotient(above, below) => operand(above, :power) + [:mark(:over)] + operand(below, :power)
    :product(factors) => series(factors, :times, :power)
    :negation(value) => [Token.mark(:minus)] + operand(value, :product)
    :sum(first, rest) => operand(first, :negation) + signed_terms(rest)
  }
}

pub fn parenthesized(inside: [Token]) -> List<Token> {
  [Token.mark(:open)] + inside + [:mark(:close)]
}

fn operand(tree: Expr, at_least: Binding) -> List<Token> {
  if Int(binding(tree)) < Int(at_least) { parenthesized(spell(tree)) } else { spell(tree) }
}

fn series(items: [Expr], separator: tokens.Mark, at_least: Binding) -> List<Token> {
  var spelled = List<Token>()
  for index, item in items {
    if index > 0 { spelled.push(:mark(separator)) }
    spelled.append(operand(item, at_least))
  }

  spelled
}

fn signed_terms(terms: [Term]) -> List<Token> {
  var spelled = List<Token>()
  for term in terms {
    spelled.push(:mark(if term.is_subtracted { :minus } else { :plus }))
    spelled.append(operand(term.value, :product))
  }

  spelled
}

fn matrix_rows(rows: [expr.Exprs]) -> List<Token> {
  var spelled = List<Token>()
  for index, row in rows {
    if index > 0 { spelled.push(:mark(:comma)) }
    spelled.append([Token.mark(:open_row)] + series(row, :comma, :sum) + [:mark(:close_row)])
  }

  spelled
}
