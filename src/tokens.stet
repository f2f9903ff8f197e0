// The words and marks that a one-line formula is made of.
import ./expr { Numeral, Name }
import ./meaning { Symbol }
import ./picture
import ./spelling

pub type Token = number(Numeral) | name(Name) | mark(Mark)

pub table Mark  | text: Str {
  equals        | " = "
  plus          | " + "
  minus         | " - "
  times         | "*"
  over          | "/"
  caret         | "^"
  bang          | "!"
  comma         | ", "
  open          | "("
  close         | ")"
  open_bracket  | "["
  close_bracket | "]"
}

pub spec fn numbers_in(tokens: [Token]) -> [Numeral] {
  tokens.flat_map(token => if token is :number(numeral) { [numeral] } else { [] })
}

pub spec fn symbols(tokens: [Token]) -> [Symbol] { tokens.map(token => symbol(token)) }

pub spec fn symbol(token: Token) -> Symbol {
  match token {
    :number(numeral) => :word(numeral.bytes)
    :name(name) => :word(name.bytes)
    :mark(mark) => :mark(character(mark))
  }
}

pub spec fn character(mark: Mark) -> u8 {
  match mark {
    :equals => '='
    :plus => '+'
    :minus => '-'
    :times => '*'
    :over => '/'
    :caret => '^'
    :bang => '!'
    :comma => ','
    :open => '('
    :close => ')'
    :open_bracket => '['
    :close_bracket => ']'
  }
}

pub fn Token.ends_operand(self) -> Bool {
  self is :number(_) | :name(_) | :mark(:close | :close_bracket | :bang)
}

pub fn join(tokens: [Token]) -> Text {
  proved require spelling.has_words_apart(symbols(tokens))
  claim meaning.symbols_in(result) == symbols(tokens)
  claim if expr.has_decimal(numbers_in(tokens)) { result.has('.') }

  var text = "", follows_operand = false
  for index, token in tokens {
    invariant meaning.symbols_in(text) == symbols(tokens[..index])
    invariant if spelling.ends_in_word(text) { index > 0 and symbol(tokens[index - 1]) is :word(_) }
    invariant if spelling.ends_in_word(text) { follows_operand }
    invariant if expr.has_decimal(numbers_in(tokens[..index])) { text.has('.') }

    proof if token is :number(numeral) { spelling.numeral_is_one_word(numeral) }
    proof if symbol(token) is :word(word) { spelling.add_word(text, word) }
    proof if symbol(token) is :mark(mark) { spelling.add_mark(text, mark) }

    match token {
      :number(numeral) => text.add(numeral)
      :name(name) => text.add(name)
      :mark(:minus) if not follows_operand => text.add("-")
      :mark(mark) => text.add(mark.text)
    }

    follows_operand = token.ends_operand()
  }

  text
}

pub data BadSyntax {}

// Returns none for a word such as 2x, 1e5 or .5, which is neither a number nor a name.
pub fn of_word(word: Str) -> Token? {
  if Numeral.of(word) is some(numeral) { return :number(numeral) }
  :name(try Name.of(word))
}

// A word is a run of letters, digits and points. It goes on through the sign in 9.5E-7.
pub fn is_in_word(line: [u8], at: Int) -> Bool {
  claim result == picture.is_in_word(line, at)

  byte = line.get(at) else return false
  if byte is not '+' | '-' { return byte == '.' or expr.name_chars.has(byte) }

  [.., 'e' | 'E' | 'b'] = line[..at] else return false
  line[..at - 1].trim_end_chars(expr.digit_chars).ends_with(".")
}

pub fn word_end(line: [u8], start: Int) -> Int {
  claim result == picture.word_end(line, start)

  var end = start
  while is_in_word(line, end) { end += 1 }
  end
}

pub fn split(text: Str) -> List<Token> {
  var found = List<Token>(), at = 0
  while at < text.size {
    end = word_end(text, at)
    if end > at {
      found.push(of_word(text[at..end]) else fail BadSyntax {})
    } else if not text[at].is_space() {
      mark = Mark.all.first_where(mark => mark.text.trim()[0] == text[at]) else fail BadSyntax {}
      found.push(:mark(mark))
    }

    at = max(end, at + 1)
  }

  found
}
