// Finds where a problem names the last answer or a numbered line.
import ./dialect { Dialect }
import ./expr
import ./pattern { matched_size }

// Whether the text is in the statement, and not just as part of a longer name, as % is in %pi. A
// console may multiply without a sign, so it's in 300%.
pub fn mentions(statement: [u8], text: [u8]) -> Bool {
  claim result == any at in 0..=statement.size - text.size {
    statement[at..at + text.size] == text
      and is_word_so_far_empty_or_a_number(statement, at)
      and (at + text.size == statement.size or not expr.name_chars.has(statement[at + text.size]))
  }

  for at in 0..statement.size - text.size + 1 {
    if statement[at..at + text.size] == text and stands_alone(statement, at, at + text.size) {
      return true
    }
  }

  false
}

// Whether the statement has a name that the prompt or the label numbers, as d1 is for (d#).
pub fn mentions_numbered_line(statement: [u8], dialect: Dialect) -> Bool {
  for name in numbered_names("{dialect.prompt} {dialect.label else ""}") {
    for at in 0..statement.size {
      if matched_size(name, statement[at..]) is some(size)
          and stands_alone(statement, at, at + size) {
        return true
      }
    }
  }

  false
}

const number_chars = ascii_set("0123456789#")

// Returns the names in the pattern that end in #. A number alone isn't a name.
fn numbered_names(pattern: [u8]) -> List<List<u8>> {
  pattern
    .split_where(byte => byte != '#' and not expr.name_chars.has(byte))
    .map(word => copy word.trim_start_chars(number_chars))
    .filter(name => name.ends_with("#"))
}

fn stands_alone(statement: [u8], start: Int, end: Int) -> Bool {
  not is_in_name(statement, end) and may_begin_name(statement, start)
}

fn may_begin_name(statement: [u8], at: Int) -> Bool {
  require 0 <= at <= statement.size
  claim result == is_word_so_far_empty_or_a_number(statement, at)

  var before = statement[..at].trim_end_chars(expr.digit_chars)
  if before.size < at and before is [.., '0'..='9', 'e' | 'E' | 'b'] {
    before = before[..before.size - 1].trim_end_chars(expr.digit_chars)
  }

  not is_in_name(statement, before.size - 1)
}

// The number is digits, perhaps with an exponent. A point ends a word, so in 1.5e3 it's 5e3.
spec fn is_word_so_far_empty_or_a_number(statement: [u8], at: Int) -> Bool {
  any start in 0..=at {
    (start == 0 or not expr.name_chars.has(statement[start - 1]))
      and (has_only_digits(statement, start, at) or any letter in start + 1..at - 1 {
        statement[letter] is 'e' | 'E' | 'b'
          and has_only_digits(statement, start, letter)
          and has_only_digits(statement, letter + 1, at)
      })
  }
}

spec fn has_only_digits(statement: [u8], start: Int, end: Int) -> Bool {
  every at in start..end { statement[at] is '0'..='9' }
}

fn is_in_name(statement: [u8], at: Int) -> Bool {
  statement.get(at) is some(byte) and expr.name_chars.has(byte)
}
