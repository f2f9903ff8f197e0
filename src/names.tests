test mentions {
  "%", "%"                 => true
  "2*%", "%"               => true
  "f(%, 1)", "%"           => true
  "%pi + %", "%"           => true
  "%pi + a% + %%", "%"     => false
  "%1 + x1% + %_", "%"     => false
  "1%", "%"                => true
  "e5% + 2e% + x2e5%", "%" => false
  "rows + ws", "ws"        => true
  "rows + ws2", "ws"       => false
  "w", "ws"                => false
  "xa a a", "a a"          => true
}

// A console splits a word into a number and then a name, either of which may be missing.
table Lead  | text: Str {
  nothing   | ""
  digit     | "2"
  integer   | "300"
  decimal   | "0.5"
  exponent  | "1.5e3"
  signed    | "9.5E-7"
  big_float | "2.5b30"
  bare      | "1E5"
}

table Word   | text: Str {
  no_name    | ""
  percent    | "%"
  ws         | "ws"
  line       | "d12"
  other_line | "%o3"
  constant   | "%pi"
  news       | "news"
  inner      | "x2ws"
  inner_last | "x2%"
  inner_line | "a1d1"
  longer     | "d1x"
  ws2        | "ws2"
}

table Sign | text: Str {
  plus     | " + "
  times    | "*"
  blank    | " "
  open     | "("
  comma    | ","
}

test "a name is found just where the console would read it, whatever number comes before it" (
  words: List<(Lead, Word, Sign)>,
) {
  var statement = "", names = List<Word>()
  for (lead, word, sign) in words {
    statement += "{lead.text}{word.text}{sign.text}"
    names.push(word)
  }

  expect mentions(statement, "%") == names.has(:percent)
  expect mentions(statement, "ws") == names.has(:ws)
  expect mentions_numbered_line(statement, Dialect { label: "(d#)" }) == names.has(:line)
  expect mentions_numbered_line(statement, Dialect { prompt: "%o#> " }) == names.has(:other_line)
}

test "only a name that ends in # numbers the lines" {
  expect mentions_numbered_line("1 + d12", Dialect {
    label: each("d#", "(d#)", "→d# =", "#d#", "a# d#"),
  })

  expect not mentions_numbered_line("1 + d12 + d12x + d[12]", Dialect {
    label: each("(#)", "d", "d[#]", "d#x", "d #", "ad#", "D#"),
  })

  expect mentions_numbered_line("%1", Dialect { label: "%# =" })
}
