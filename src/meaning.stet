// What a one-line formula means, by the usual rules of precedence. It's the standard that the
// writer is proved against, so it mustn't share anything with formula, tokens or grammar.
import ./expr { Expr, Term }

// A word is a name or a number, with all of its characters.
pub spec type Symbol = word(List<u8>) | mark(u8)

// How a formula is grouped. A chain is a run of operands at one level, as in a + b - c. So that
// isn't the shape of (a + b) - c, whose first operand is a chain itself.
pub spec type Shape =
  | word(List<u8>)
  | subscripted(name: List<u8>, subscripts: Shape)
  | call(function: List<u8>, arguments: Shape)
  | row(Shape)
  | empty_row
  | factorial(Shape)
  | negation(Shape)
  | chain(first: Shape, rest: List<Link>)

pub spec data Link { operator: u8, operand: Shape }

// The levels, loosest first.
pub const list_level = 0
pub const equation_level = 1
pub const sum_level = 2
pub const negation_level = 3
pub const product_level = 4
pub const power_level = 5
pub const factorial_level = 6
pub const atom_level = 7

pub spec fn level_of(operator: u8) -> Int {
  match operator {
    ',' => list_level
    '=' => equation_level
    '+' | '-' => sum_level
    '*' | '/' => product_level
    '^' => power_level
    '!' => factorial_level
    else => -1
  }
}

// Returns none if the text isn't a formula.
pub spec fn of_text(text: [u8]) -> Shape? {
  found = try parse(symbols_in(text), equation_level)
  if found.rest.size == 0 { found.shape } else { none }
}

pub spec fn shape_of(tree: Expr) -> Shape {
  match tree {
    :number(numeral) => :word(numeral.bytes)
    :name(name) => :word(name.bytes)
    :subscripted(name, subscripts) =>
      :subscripted(name.bytes, joined(',', subscripts.map(subscript => shape_of(subscript))))
    :call(function, arguments) =>
      :call(function.bytes, joined(',', arguments.map(argument => shape_of(argument))))
    :list(items) => shape_of_row(items)
    :matrix(rows) => :call("matrix".bytes, joined(',', rows.map(row => shape_of_row(row))))
    :factorial(value) => :factorial(shape_of(value))
    :power(base, exponent) => joined('^', [shape_of(base), shape_of(exponent)])
    :quotient(above, below) => joined('/', [shape_of(above), shape_of(below)])
    :product(factors) => joined('*', factors.map(factor => shape_of(factor)))
    :negation(value) => :negation(shape_of(value))
    :sum(first, rest) => :chain(shape_of(first), rest.map(term => link_of(term)))
    :equation(left, right) => joined('=', [shape_of(left), shape_of(right)])
  }
}

pub spec fn shape_of_row(cells: [Expr]) -> Shape {
  if cells.size == 0 { :empty_row } else { :row(joined(',', cells.map(cell => shape_of(cell)))) }
}

pub spec fn link_of(term: Term) -> Link {
  Link { operator: if term.is_subtracted { '-' } else { '+' }, operand: shape_of(term.value) }
}

pub spec fn joined(operator: u8, operands: [Shape]) -> Shape {
  if operands.size == 0 { return :word([]) }
  chained(operands[0], operands[1..].map(operand => Link { operator, operand }))
}

pub spec fn chained(first: Shape, rest: [Link]) -> Shape {
  if rest.size == 0 { first } else { :chain(first, rest) }
}

// A blank only ends a word.
pub spec fn symbols_in(text: [u8]) -> [Symbol] {
  last = text.last() else return []
  before = symbols_in(text[..text.size - 1])
  if last == ' ' { return before }

  if text.size > 1 and text[text.size - 2] != ' ' and before.last() is some(:word(start)) {
    if is_in_word(last) or (last is '+' | '-' and awaits_sign(start)) {
      return before[..before.size - 1] + [Symbol.word(start + [last])]
    }
  }

  before + [if is_in_word(last) { Symbol.word([last]) } else { Symbol.mark(last) }]
}

pub spec fn is_in_word(byte: u8) -> Bool {
  byte is 'a'..='z' | 'A'..='Z' | '0'..='9' | '_' | '%' | '.'
}

// The sign in 9.5E-7 is part of the decimal.
pub spec fn awaits_sign(start: [u8]) -> Bool {
  start.has('.') and start.last() is some('e' | 'E' | 'b')
}

pub spec data Parsed { shape: Shape, rest: List<Symbol> }
pub spec data Links { links: List<Link>, rest: List<Symbol> }

// Reads as much as holds together at this level.
pub spec fn parse(symbols: [Symbol], level: Int) -> Parsed? {
  decreases (symbols.size, max(atom_level - level, 0) + 1)
  claim if result is some(found) { found.rest.size < symbols.size }
  claim if level > negation_level and starts_with(symbols, '-') { result is none }

  if level >= atom_level { return parse_atom(symbols) }
  if level == negation_level and starts_with(symbols, '-') {
    value = try parse(symbols[1..], product_level)
    return Parsed { shape: :negation(value.shape), rest: value.rest }
  }

  first = try parse(symbols, level + 1)
  if level == factorial_level {
    if not starts_with(first.rest, '!') { return first }
    return Parsed { shape: :factorial(first.shape), rest: first.rest[1..] }
  }

  more = try parse_links(first.rest, level)
  Parsed { shape: chained(first.shape, more.links), rest: more.rest }
}

pub spec fn parse_links(symbols: [Symbol], level: Int) -> Links? {
  decreases (symbols.size, 0)
  claim if result is some(found) { found.rest.size <= symbols.size }

  if symbols.first() is some(:mark(operator)) and level_of(operator) == level {
    next = try parse(symbols[1..], level + 1)
    more = try parse_links(next.rest, level)
    Links { links: [Link { operator, operand: next.shape }] + more.links, rest: more.rest }
  } else {
    Links { links: [], rest: symbols }
  }
}

pub spec fn parse_atom(symbols: [Symbol]) -> Parsed? {
  decreases (symbols.size, 0)
  claim if result is some(found) { found.rest.size < symbols.size }

  match try symbols.first() {
    :word(word) => {
      if starts_with(symbols[1..], '[') {
        subscripts = try closed_by(']', parse(symbols[2..], list_level))
        return Parsed { shape: :subscripted(word, subscripts.shape), rest: subscripts.rest }
      }

      if not starts_with(symbols[1..], '(') {
        return Parsed { shape: :word(word), rest: symbols[1..] }
      }

      inside = try closed_by(')', parse(symbols[2..], list_level))
      Parsed { shape: :call(word, inside.shape), rest: inside.rest }
    }
    :mark('[') => {
      if starts_with(symbols[1..], ']') { return Parsed { shape: :empty_row, rest: symbols[2..] } }

      inside = try closed_by(']', parse(symbols[1..], list_level))
      Parsed { shape: :row(inside.shape), rest: inside.rest }
    }
    :mark('(') => closed_by(')', parse(symbols[1..], equation_level))
    :mark(_) => none
  }
}

pub spec fn closed_by(mark: u8, parsed: Parsed?) -> Parsed? {
  inside = try parsed
  if starts_with(inside.rest, mark) {
    Parsed { shape: inside.shape, rest: inside.rest[1..] }
  } else {
    none
  }
}

pub spec fn starts_with(symbols: [Symbol], mark: u8) -> Bool {
  symbols.first() == Symbol.mark(mark)
}

// These pin the standard itself to what a person expects.
pub proof fn reads_as_usual() {
  spec a = Shape.word("a".bytes)
  spec square = joined('^', [a, :word("12".bytes)])
  claim of_text("-a^12".bytes) == Shape.negation(square)
  claim of_text("(-a)^a".bytes) == joined('^', [:negation(a), a])
  claim of_text("a + a*a".bytes) == joined('+', [a, joined('*', [a, a])])
  claim of_text("(a + a)/a".bytes) == joined('/', [joined('+', [a, a]), a])
  claim of_text("a = a + a".bytes) == joined('=', [a, joined('+', [a, a])])
  claim of_text("[[a], []]".bytes) == Shape.row(joined(',', [:row(a), :empty_row]))
  claim of_text("a[a]^a".bytes) == joined('^', [:subscripted("a".bytes, a), a])
  claim of_text("a^a!".bytes) == joined('^', [a, :factorial(a)])
  claim of_text("a!!".bytes) is none
  claim of_text("9.5E-7^a".bytes) == joined('^', [:word("9.5E-7".bytes), a])
  claim of_text("e-a".bytes) == joined('-', [:word("e".bytes), a])
  claim of_text("1 2".bytes) is none
}
