// The words and marks that a one-line formula is made of.
import ./expr { Digits, Name }

pub type Token = number(Digits) | name(Name) | mark(Mark)

pub table Mark | text: Str {
  plus         | " + "
  minus        | " - "
  times        | "*"
  over         | "/"
  caret        | "^"
  comma        | ", "
  open         | "("
  close        | ")"
  open_row     | "["
  close_row    | "]"
}

pub fn Token.ends_operand(self) -> Bool { self is :number(_) | :name(_) | :mark(:close) }

pub fn join(tokens: [Token]) -> Text {
  var text = "", follows_operand = false
  for token in tokens {
    match token {
      :number(digits) => text.add(digits)
      :name(name) => text.add(name)
      :mark(:minus) if not follows_operand => text.add("-")
      :mark(mark) => text.add(mark.text)
    }

    follows_operand = token.ends_operand()
  }

  text
}
