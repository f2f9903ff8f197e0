// The proof that a formula's parentheses are enough. `bare` writes a shape as the writer does, and
// the lemmas show that `meaning.parse` reads the same shape back.
import ./expr { Expr }
import ./meaning {
  Link, Links, Parsed, Shape, Symbol, atom_level, equation_level, level_of, list_level,
  negation_level, parse, parse_links, power_level, product_level, shape_of, sum_level,
}

// The tightest level at which a shape needs no parentheses.
pub spec fn tightness(shape: Shape) -> Int {
  match shape {
    :word(_) | :subscripted(_, _) | :call(_, _) | :row(_) | :empty_row => atom_level
    :factorial(_) => power_level
    :negation(_) => negation_level
    :chain(_, rest) => if rest.first() is some(link) { level_of(link.operator) } else { -1 }
  }
}

pub spec fn bare(shape: Shape) -> [Symbol] {
  match shape {
    :word(word) => [Symbol.word(word)]
    :subscripted(name, subscripts) => [Symbol.word(name)] + enclosed('[', bare(subscripts), ']')
    :call(function, arguments) => [Symbol.word(function)] + enclosed('(', bare(arguments), ')')
    :row(cells) => enclosed('[', bare(cells), ']')
    :empty_row => enclosed('[', [], ']')
    :factorial(value) => grouped(bare(value), value, atom_level) + [Symbol.mark('!')]
    :negation(value) => [Symbol.mark('-')] + grouped(bare(value), value, product_level)
    :chain(first, rest) => grouped(bare(first), first, tightness(shape) + 1)
      + rest.flat_map(link => linked(bare(link.operand), link))
  }
}

pub spec fn as_operand(shape: Shape, level: Int) -> [Symbol] { grouped(bare(shape), shape, level) }

pub spec fn bare_links(links: [Link]) -> [Symbol] {
  links.flat_map(link => linked(bare(link.operand), link))
}

spec fn grouped(symbols: [Symbol], shape: Shape, level: Int) -> [Symbol] {
  if tightness(shape) < level { enclosed('(', symbols, ')') } else { symbols }
}

spec fn linked(operand: [Symbol], link: Link) -> [Symbol] {
  [Symbol.mark(link.operator)] + grouped(operand, link.operand, level_after(link.operator))
}

// A minus never comes straight after another sign.
pub spec fn level_after(operator: u8) -> Int {
  if level_of(operator) == sum_level { product_level } else { level_of(operator) + 1 }
}

pub spec fn enclosed(open: u8, inside: [Symbol], close: u8) -> [Symbol] {
  [Symbol.mark(open)] + inside + [Symbol.mark(close)]
}

// The operands with an operator between them, as a loop writes them.
pub spec fn separated(operator: u8, operands: [Shape]) -> [Symbol] {
  last = operands.last() else return []
  written = as_operand(last, level_after(operator))
  if operands.size == 1 { return written }
  separated(operator, operands[..operands.size - 1]) + [Symbol.mark(operator)] + written
}

pub proof fn joined_is_separated(operator: u8, operands: [Shape]) {
  require operands.size > 1
    or (operands.size == 1 and tightness(operands[0]) >= level_after(operator))
  require operator == ',' or operator == '*'
  claim bare(meaning.joined(operator, operands)) == separated(operator, operands)

  separated_by_links(operator, operands)
}

proof fn separated_by_links(operator: u8, operands: [Shape]) {
  require operands.size > 0
  decreases operands.size
  claim separated(operator, operands)
    == as_operand(operands[0], level_after(operator))
      + bare_links(operands[1..].map(operand => Link { operator, operand }))

  if operands.size > 1 {
    earlier = operands[..operands.size - 1]
    separated_by_links(operator, earlier)
  }
}

// Whether what comes next can't continue a formula at this level.
spec fn stops(rest: [Symbol], level: Int) -> Bool {
  rest.size == 0 or (rest[0] is :mark(mark) and mark is not '(' | '[' and level_of(mark) < level)
}

spec data Next { symbols: List<Symbol> }  // An `every` over a bare List would limit its size.

// The shape reads back from its symbols, whatever comes after them.
spec fn reads_back(shape: Shape) -> Bool {
  opaque
  every next: Next {
    if stops(next.symbols, tightness(shape)) {
      parse(bare(shape) + next.symbols, tightness(shape)) == Parsed { shape, rest: next.symbols }
    }
  }
}

spec fn is_sound_operand(shape: Shape) -> Bool {
  reads_back(shape) and tightness(shape) >= equation_level
}

proof fn loosen(symbols: [Symbol], found: Parsed, tight: Int, loose: Int) {
  require list_level <= loose <= tight <= atom_level
  require parse(symbols, tight) == found and stops(found.rest, loose)
  decreases tight - loose
  claim parse(symbols, loose) == found

  if loose < tight { loosen(symbols, found, tight, loose + 1) }
}

proof fn bare_reads_back(shape: Shape, level: Int, rest: [Symbol]) {
  require reads_back(shape) and list_level <= level <= tightness(shape) and stops(rest, level)
  claim parse(bare(shape) + rest, level) == Parsed { shape, rest }

  loosen(bare(shape) + rest, Parsed { shape, rest }, tightness(shape), level)
}

proof fn operand_reads_back(shape: Shape, written_at: Int, level: Int, rest: [Symbol]) {
  require is_sound_operand(shape) and equation_level <= level <= written_at <= atom_level
  require stops(rest, level)
  claim parse(as_operand(shape, written_at) + rest, level) == Parsed { shape, rest }

  if tightness(shape) < written_at {
    symbols = as_operand(shape, written_at) + rest
    bare_reads_back(shape, equation_level, [Symbol.mark(')')] + rest)
    loosen(symbols, Parsed { shape, rest }, atom_level, level)
  } else {
    bare_reads_back(shape, level, rest)
  }
}

spec fn are_sound_links(links: [Link], level: Int) -> Bool {
  every link in links {
    level_of(link.operator) == level and is_sound_operand(link.operand)
  }
}

proof fn links_read_back(links: [Link], level: Int, rest: [Symbol]) {
  require list_level <= level <= power_level
    and are_sound_links(links, level)
    and stops(rest, level)
  decreases links.size
  claim parse_links(bare_links(links) + rest, level) == Links { links, rest }
  claim stops(bare_links(links) + rest, level + 1)

  if links.first() is some(link) {
    later = bare_links(links[1..]) + rest
    operand = as_operand(link.operand, level_after(link.operator))
    links_read_back(links[1..], level, rest)
    operand_reads_back(link.operand, level_after(link.operator), level + 1, later)
    prove bare_links(links) == [Symbol.mark(link.operator)] + operand + bare_links(links[1..])
  }
}

proof fn chain_reads_back(first: Shape, links: [Link], level: Int) {
  require list_level <= level <= power_level and links.size > 0
  require is_sound_operand(first) and are_sound_links(links, level)
  claim reads_back(:chain(first, links)) and tightness(:chain(first, links)) == level

  shape = Shape.chain(first, links)
  prove every next: Next {
    if stops(next.symbols, level) {
      parse(bare(shape) + next.symbols, level) == Parsed { shape, rest: next.symbols }
    }
  } by {
    links_read_back(links, level, next.symbols)
    operand_reads_back(first, level + 1, level + 1, bare_links(links) + next.symbols)
  }
}

proof fn joined_reads_back(operator: u8, operands: [Shape]) {
  require list_level <= level_of(operator) <= power_level and operands.size > 0
  require every operand in operands { is_sound_operand(operand) }
  claim reads_back(meaning.joined(operator, operands))
  claim tightness(meaning.joined(operator, operands)) >= min(level_of(operator), equation_level)

  links = operands[1..].map(operand => Link { operator, operand })
  if operands.size > 1 { chain_reads_back(operands[0], links, level_of(operator)) }
}

proof fn word_reads_back(word: [u8]) { claim reads_back(:word(word)) }

proof fn call_reads_back(function: [u8], arguments: Shape) {
  require reads_back(arguments) and tightness(arguments) >= list_level
  claim reads_back(:call(function, arguments))

  shape = Shape.call(function, arguments)
  prove every next: Next {
    parse(bare(shape) + next.symbols, atom_level) == Parsed { shape, rest: next.symbols }
  } by {
    bare_reads_back(arguments, list_level, [Symbol.mark(')')] + next.symbols)
  }
}

proof fn subscripted_reads_back(name: [u8], subscripts: Shape) {
  require reads_back(subscripts) and tightness(subscripts) >= list_level
  claim reads_back(:subscripted(name, subscripts))

  shape = Shape.subscripted(name, subscripts)
  prove every next: Next {
    parse(bare(shape) + next.symbols, atom_level) == Parsed { shape, rest: next.symbols }
  } by {
    bare_reads_back(subscripts, list_level, [Symbol.mark(']')] + next.symbols)
  }
}

proof fn row_reads_back(cells: Shape) {
  require reads_back(cells) and tightness(cells) >= list_level
  claim reads_back(:row(cells))

  shape = Shape.row(cells)
  prove every next: Next {
    parse(bare(shape) + next.symbols, atom_level) == Parsed { shape, rest: next.symbols }
  } by {
    bare_reads_back(cells, list_level, [Symbol.mark(']')] + next.symbols)
  }
}

proof fn items_read_back(items: [Expr]) {
  require every item in items { is_sound_operand(shape_of(item)) }
  claim is_sound_operand(meaning.shape_of_row(items))

  if items.size > 0 {
    joined_reads_back(',', items.map(item => shape_of(item)))
    row_reads_back(meaning.joined(',', items.map(item => shape_of(item))))
  }
}

proof fn factorial_reads_back(value: Shape) {
  require is_sound_operand(value)
  claim reads_back(:factorial(value))

  shape = Shape.factorial(value)
  prove every next: Next {
    if stops(next.symbols, power_level) {
      parse(bare(shape) + next.symbols, power_level) == Parsed { shape, rest: next.symbols }
    }
  } by {
    operand_reads_back(value, atom_level, atom_level, [Symbol.mark('!')] + next.symbols)
  }
}

proof fn negation_reads_back(value: Shape) {
  require is_sound_operand(value)
  claim reads_back(:negation(value))

  shape = Shape.negation(value)
  prove every next: Next {
    if stops(next.symbols, negation_level) {
      parse(bare(shape) + next.symbols, negation_level) == Parsed { shape, rest: next.symbols }
    }
  } by {
    operand_reads_back(value, product_level, product_level, next.symbols)
  }
}

pub proof fn tree_reads_back(tree: Expr) {
  claim is_sound_operand(shape_of(tree))

  match tree {
    :number(numeral) => word_reads_back(numeral.bytes)
    :name(name) => word_reads_back(name.bytes)
    :subscripted(name, items) => {
      prove every item in items { is_sound_operand(shape_of(item)) } by { tree_reads_back(item) }
      joined_reads_back(',', items.map(item => shape_of(item)))
      subscripted_reads_back(name.bytes, meaning.joined(',', items.map(item => shape_of(item))))
    }
    :call(function, arguments) => {
      prove every argument in arguments { is_sound_operand(shape_of(argument)) } by {
        tree_reads_back(argument)
      }

      joined_reads_back(',', arguments.map(argument => shape_of(argument)))
      call_reads_back(
        function.bytes,
        meaning.joined(',', arguments.map(argument => shape_of(argument))),
      )
    }
    :list(items) => {
      prove every item in items { is_sound_operand(shape_of(item)) } by { tree_reads_back(item) }
      items_read_back(items)
    }
    :matrix(rows) => {
      prove every row in rows { is_sound_operand(meaning.shape_of_row(row)) } by {
        prove every cell in row { is_sound_operand(shape_of(cell)) } by { tree_reads_back(cell) }
        items_read_back(row)  // A row is written as a list.
      }

      joined_reads_back(',', rows.map(row => meaning.shape_of_row(row)))
      call_reads_back(
        "matrix".bytes,
        meaning.joined(',', rows.map(row => meaning.shape_of_row(row))),
      )
    }
    :factorial(value) => {
      tree_reads_back(value)
      factorial_reads_back(shape_of(value))
    }
    :power(base, exponent) => {
      tree_reads_back(base)
      tree_reads_back(exponent)
      joined_reads_back('^', [shape_of(base), shape_of(exponent)])
    }
    :quotient(above, below) => {
      tree_reads_back(above)
      tree_reads_back(below)
      joined_reads_back('/', [shape_of(above), shape_of(below)])
    }
    :product(factors) => {
      prove every factor in factors { is_sound_operand(shape_of(factor)) } by {
        tree_reads_back(factor)
      }

      joined_reads_back('*', factors.map(factor => shape_of(factor)))
    }
    :negation(value) => {
      tree_reads_back(value)
      negation_reads_back(shape_of(value))
    }
    :sum(first, rest) => {
      tree_reads_back(first)
      prove every term in rest { is_sound_operand(shape_of(term.value)) } by {
        tree_reads_back(term.value)
      }

      chain_reads_back(shape_of(first), rest.map(term => meaning.link_of(term)), sum_level)
    }
    :equation(left, right) => {
      tree_reads_back(left)
      tree_reads_back(right)
      joined_reads_back('=', [shape_of(left), shape_of(right)])
    }
  }
}

pub proof fn whole_reads_back(tree: Expr) {
  claim parse(bare(shape_of(tree)), equation_level) == Parsed { shape: shape_of(tree), rest: [] }

  tree_reads_back(tree)
  bare_reads_back(shape_of(tree), equation_level, [])
}

// Two words in a row would run together in the text.
pub spec fn has_words_apart(symbols: [Symbol]) -> Bool {
  every i in 1..symbols.size { symbols[i - 1] is :mark(_) or symbols[i] is :mark(_) }
}

pub proof fn words_are_apart(shape: Shape) {
  claim has_words_apart(bare(shape))

  match shape {
    :word(_) | :empty_row => {}
    :subscripted(_, inside)
      | :call(_, inside)
      | :row(inside)
      | :factorial(inside)
      | :negation(inside) => words_are_apart(inside)
    :chain(first, rest) => {
      words_are_apart(first)
      prove every link in rest { has_words_apart(bare(link.operand)) } by {
        words_are_apart(link.operand)
      }

      links_keep_words_apart(rest)
    }
  }
}

proof fn links_keep_words_apart(links: [Link]) {
  require every link in links { has_words_apart(bare(link.operand)) }
  decreases links.size
  claim has_words_apart(bare_links(links))
  claim bare_links(links).first() is none | some(:mark(_))

  if links.first() is some(link) {
    links_keep_words_apart(links[1..])
    prove bare_links(links) == linked(bare(link.operand), link) + bare_links(links[1..])
  }
}

pub spec fn ends_in_word(text: [u8]) -> Bool {
  text.last() is some(last) and last != ' ' and meaning.symbols_in(text).last() is some(:word(_))
}

pub spec fn is_one_word(word: [u8]) -> Bool {
  word.size > 0 and every at in 0..word.size {
    meaning.is_in_word(word[at]) or (word[at] is '+' | '-' and meaning.awaits_sign(word[..at]))
  }
}

pub proof fn numeral_is_one_word(numeral: expr.Numeral) { claim is_one_word(numeral.bytes) }

pub proof fn add_word(text: [u8], word: [u8]) {
  require not ends_in_word(text) and is_one_word(word)
  decreases word.size
  claim meaning.symbols_in(text + word) == meaning.symbols_in(text) + [Symbol.word(word)]

  start = word[..word.size - 1]
  if word.size > 1 { add_word(text, start) }
}

// A mark may have a blank after it, or on both sides. A sign mustn't touch the word before it.
pub proof fn add_mark(text: [u8], mark: u8) {
  require mark != ' ' and not meaning.is_in_word(mark)

  spec symbols = meaning.symbols_in(text) + [Symbol.mark(mark)]
  claim if mark is not '+' | '-' or not ends_in_word(text) {
    meaning.symbols_in(text + [mark]) == symbols
      and meaning.symbols_in(text + [mark, ' ']) == symbols
  }

  claim meaning.symbols_in(text + [' ', mark, ' ']) == symbols
}
