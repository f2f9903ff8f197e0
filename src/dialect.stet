// The habits in which consoles differ. The defaults are the stand-in's.
import ./expr
import ./picture { Display, Picture }

// In `prompt` and `label`, a # stands for a number.
pub data Dialect {
  prompt: Text = "#: ",
  terminator: Text = ";",
  label: Text? = none,
  error_marks: List<Text> = ["*****"],
}

pub fn Dialect.is_prompt(self, line: [u8]) -> Bool { matched_size(@prompt, line) == line.size }

// An interrupt that comes at a prompt may bring another on the same line.
pub fn Dialect.is_one_or_two_prompts(self, line: [u8]) -> Bool {
  matched_size(@prompt, line) is some(size) and (size == line.size or @is_prompt(line[size..]))
}

pub fn Dialect.has_prompt(self, output: Str) -> Bool {
  output.lines().any(line => matched_size(@prompt, line) is not none)
}

// Returns the problem without its terminator, or none if it isn't one statement. A second one, or a
// key such as Enter or Ctrl-C, would bring an extra prompt, and answers would then come out of
// step.
pub fn Dialect.statement_in(self, problem: Str) -> Text? {
  claim if result is some(statement) { @is_one_statement(statement) }

  statement = problem.replace("\t", " ").trim().trim_suffix(@terminator)
  if statement.is_empty() or statement.bytes.any(byte => byte < 0x20 or byte == 0x7f) {
    return none
  }

  if @has_terminator(statement) { return none }
  statement
}

pub spec fn Dialect.is_one_statement(self, text: Str) -> Bool {
  text.size > 0
    and (every byte in text.bytes { byte >= 0x20 and byte != 0x7f })
    and (@terminator.is_empty() or not text.contains(@terminator))
}

// Macsyma and REDUCE end a statement at either a semicolon or a dollar sign.
fn Dialect.has_terminator(self, text: Str) -> Bool {
  match @terminator {
    "" => false
    ";" | "$" => text.has(';') or text.has('$')
    else => text.contains(@terminator)
  }
}

// Whether the text is in the statement, and not just as part of a longer name, as % is in %pi. A
// console may multiply without a sign, so it's in 300%.
pub fn mentions(statement: [u8], text: [u8]) -> Bool {
  claim result == any at in 0..=statement.size - text.size {
    statement[at..at + text.size] == text
      and is_past_a_number_at_most(statement, at)
      and (at + text.size == statement.size or not expr.name_chars.has(statement[at + text.size]))
  }

  for at in 0..statement.size - text.size + 1 {
    if statement[at..at + text.size] == text and stands_alone(statement, at, at + text.size) {
      return true
    }
  }

  false
}

// Whether the statement has a name that the prompt or the label numbers, as d1 is for (d#).
pub fn Dialect.names_a_line(self, statement: [u8]) -> Bool {
  for name in numbered_names("{@prompt} {@label else ""}") {
    for at in 0..statement.size {
      if matched_size(name, statement[at..]) is some(size)
          and stands_alone(statement, at, at + size) {
        return true
      }
    }
  }

  false
}

const number_chars = ascii_set("0123456789#")

// Returns the names in the pattern that end in #. A number alone isn't a name.
fn numbered_names(pattern: [u8]) -> List<List<u8>> {
  pattern
    .split_where(byte => byte != '#' and not expr.name_chars.has(byte))
    .map(word => copy word.trim_start_chars(number_chars))
    .filter(name => name.ends_with("#"))
}

fn stands_alone(statement: [u8], start: Int, end: Int) -> Bool {
  not is_in_name(statement, end) and may_begin_name(statement, start)
}

fn may_begin_name(statement: [u8], at: Int) -> Bool {
  require 0 <= at <= statement.size
  claim result == is_past_a_number_at_most(statement, at)

  var before = statement[..at].trim_end_chars(expr.digit_chars)
  if before.size < at and before is [.., '0'..='9', 'e' | 'E' | 'b'] {
    before = before[..before.size - 1].trim_end_chars(expr.digit_chars)
  }

  not is_in_name(statement, before.size - 1)
}

// The word so far is empty, or is digits, or is digits with an exponent, as in 1.5e3.
spec fn is_past_a_number_at_most(statement: [u8], at: Int) -> Bool {
  any start in 0..=at {
    (start == 0 or not expr.name_chars.has(statement[start - 1]))
      and (has_only_digits(statement, start, at) or any letter in start + 1..at - 1 {
        statement[letter] is 'e' | 'E' | 'b'
          and has_only_digits(statement, start, letter)
          and has_only_digits(statement, letter + 1, at)
      })
  }
}

spec fn has_only_digits(statement: [u8], start: Int, end: Int) -> Bool {
  every at in start..end { statement[at] is '0'..='9' }
}

fn is_in_name(statement: [u8], at: Int) -> Bool {
  statement.get(at) is some(byte) and expr.name_chars.has(byte)
}

// Returns the line that's typed for a statement, without its newline. The terminator is what tells
// its echo from an answer, so if there's none, blanks take its place.
pub fn Dialect.line_for(self, statement: Str) -> Text {
  statement + if @terminator.is_empty() { "   " } else { @terminator }
}

// Returns the picture in what the console printed between a statement and the next prompt.
pub fn Dialect.display_in(self, output: Str, statement: Str) -> Display {
  // No line goes beyond the reach, with its label and its indent. Only an echo is left out.
  claim every line in @without_echo(output, statement).lines() {
    line.trim_end().size <= result.reach
  }

  drawn = @without_echo(output, statement)
  Display {
    picture: Picture.of(drawn.lines().map(line => @without_label(line)).join("\n")),
    reach: picture.reach(drawn),
  }
}

// Returns the last line with ink in a statement's unfinished output, unless that's just an echo.
pub fn Dialect.last_line_in(self, output: Str, statement: Str) -> Text? {
  if is_unfinished_echo(@line_for(statement), output) { return none }
  copy (try @without_echo(output, statement).lines().last_where(line => not line.is_blank()))
}

pub fn Dialect.is_error(self, message: Picture) -> Bool {
  message.rows.any(row => @error_marks.any(mark => row.contains(mark)))
}

// The terminal's echo is off, but a console with a line editor may have its own.
fn Dialect.without_echo(self, output: Str, statement: Str) -> Str {
  typed = @line_for(statement)
  size = scrolled_echo_size(typed, output) else whole_echo_size(typed, output) else 0
  output[size..]
}

// GNU readline shows just the end of a long line, behind a <. Blanks may follow, where it erased.
fn scrolled_echo_size(typed: Str, output: Str) -> Int? {
  size = try output.find('\n')
  end = try output[..size].trim_end().strip_prefix("<")
  hidden = try typed.trim_end().strip_suffix(end)
  if not end.is_empty() and hidden.size > 1 { size + 1 } else { none }
}

// Other editors show all of it, but may break it at the window's edge.
fn whole_echo_size(typed: Str, output: Str) -> Int? {
  var unseen = typed, rest = output
  while not unseen.is_empty() {
    (line, later) = rest.cut('\n')
    if line.is_empty() { return none }
    unseen = try unseen.strip_prefix(line)
    rest = try later
  }

  output.size - rest.size
}

// Time may run out in the middle of either kind of echo.
fn is_unfinished_echo(typed: Str, output: Str) -> Bool {
  if output.trim_end_chars(" ").strip_prefix("<") is some(shown) and not shown.is_empty() {
    if typed.contains(shown) { return true }
  }

  not output.ends_with("\n") and typed.starts_with(output.replace("\n", ""))
}

// Blanks take the label's place, so that the row stays in line with the others.
fn Dialect.without_label(self, line: Str) -> Text {
  size = matched_size(@label else return line, line) else return line
  " ".repeat(size) + line[size..]
}

// Returns how much of the start of the line matches the pattern.
fn matched_size(pattern: [u8], line: [u8]) -> Int? {
  var at = 0
  for byte in pattern {
    next = try line.get(at)
    if byte == '#' and next.is_digit() {
      at = line.skip(at, expr.digit_chars)
    } else if byte == next {
      at += 1
    } else {
      return none
    }
  }

  at
}
