// The words and marks that a one-line formula is made of.
import scan
import ./expr { Numeral, Name }
import ./meaning { Symbol }
import ./spelling

pub type Token = number(Numeral) | name(Name) | mark(Mark)

pub table Mark | text: Str {
  equals       | " = "
  plus         | " + "
  minus        | " - "
  times        | "*"
  over         | "/"
  caret        | "^"
  bang         | "!"
  comma        | ", "
  open         | "("
  close        | ")"
  open_row     | "["
  close_row    | "]"
}

pub spec fn numbers_in(tokens: [Token]) -> [Numeral] {
  tokens.flat_map(token => if token is :number(numeral) { [numeral] } else { [] })
}

pub spec fn symbols(tokens: [Token]) -> [Symbol] { tokens.map(token => symbol(token)) }

pub spec fn symbol(token: Token) -> Symbol {
  match token {
    :number(numeral) => :word(numeral.bytes)
    :name(name) => :word(name.bytes)
    :mark(mark) => :mark(character(mark))
  }
}

pub spec fn character(mark: Mark) -> u8 {
  match mark {
    :equals => '='
    :plus => '+'
    :minus => '-'
    :times => '*'
    :over => '/'
    :caret => '^'
    :bang => '!'
    :comma => ','
    :open => '('
    :close => ')'
    :open_row => '['
    :close_row => ']'
  }
}

pub fn Token.ends_operand(self) -> Bool {
  self is :number(_) | :name(_) | :mark(:close | :close_row | :bang)
}

pub fn join(tokens: [Token]) -> Text {
  proved require spelling.has_words_apart(symbols(tokens))
  claim meaning.symbols_in(result) == symbols(tokens)

  var text = "", follows_operand = false
  for index, token in tokens {
    invariant meaning.symbols_in(text) == symbols(tokens[..index])
    invariant if spelling.ends_in_word(text) { index > 0 and symbol(tokens[index - 1]) is :word(_) }

    proof if symbol(token) is :word(word) { spelling.add_word(text, word) }
    proof if symbol(token) is :mark(mark) { spelling.add_mark(text, mark) }

    match token {
      :number(numeral) => text.add(numeral)
      :name(name) => text.add(name)
      :mark(:minus) if not follows_operand => text.add("-")
      :mark(mark) => text.add(mark.text)
    }

    follows_operand = token.ends_operand()
  }

  text
}

pub data BadSyntax {}

// Returns none for a word such as 2x or 1e5, which is neither a number nor a name.
pub fn of_word(word: Str) -> Token? {
  if Numeral.of(word) is some(numeral) { return :number(numeral) }
  :name(try Name.of(word))
}

pub fn split(text: Str) -> List<Token> {
  var input = scan.new(text), found = List<Token>()
  while input.skip_to_token() is not none {
    word = input.eat_while(expr.name_chars)
    if word.is_empty() {
      mark = Mark.all.first_where(mark => input.rest.starts_with(mark.text.trim()))
        else fail BadSyntax {}
      _ = input.next()
      found.push(:mark(mark))
    } else {
      found.push(of_word(word) else fail BadSyntax {})
    }
  }

  found
}
