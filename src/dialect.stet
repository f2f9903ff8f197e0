// The habits in which consoles differ. The defaults are the stand-in's.
import ./echo
import ./pattern { matched_size }
import ./picture { Display, Picture }

// In `prompt` and `label`, a # stands for a number.
pub data Dialect {
  prompt: Text = "#: ",
  terminator: Text = ";",
  label: Text? = none,
  error_marks: List<Text> = ["*****"],
}

pub fn Dialect.is_prompt(self, line: [u8]) -> Bool { matched_size(@prompt, line) == line.size }

// An interrupt that comes at a prompt may bring another on the same line.
pub fn Dialect.is_one_or_two_prompts(self, line: [u8]) -> Bool {
  matched_size(@prompt, line) is some(size) and (size == line.size or @is_prompt(line[size..]))
}

pub fn Dialect.has_prompt(self, output: Str) -> Bool {
  output.lines().any(line => matched_size(@prompt, line) is not none)
}

// Returns the problem without its terminator, or none if it isn't one statement. A second one, or a
// key such as Enter or Ctrl-C, would bring an extra prompt, and answers would then come out of
// step.
pub fn Dialect.statement_in(self, problem: Str) -> Text? {
  claim if result is some(statement) { @is_one_statement(statement) }

  statement = problem.replace("\t", " ").trim().trim_suffix(@terminator)
  if statement.is_empty() or statement.bytes.any(byte => byte < 0x20 or byte == 0x7f) {
    return none
  }

  if @has_terminator(statement) { return none }
  statement
}

pub spec fn Dialect.is_one_statement(self, text: Str) -> Bool {
  text.size > 0
    and (every byte in text.bytes { byte >= 0x20 and byte != 0x7f })
    and (@terminator.is_empty() or not text.contains(@terminator))
}

// Macsyma and REDUCE end a statement at either a semicolon or a dollar sign.
fn Dialect.has_terminator(self, text: Str) -> Bool {
  match @terminator {
    "" => false
    ";" | "$" => text.has(';') or text.has('$')
    else => text.contains(@terminator)
  }
}

// Returns the line that's typed for a statement, without its newline. The terminator is what tells
// its echo from an answer, so if there's none, blanks take its place.
pub fn Dialect.line_for(self, statement: Str) -> Text {
  statement + if @terminator.is_empty() { "   " } else { @terminator }
}

// Returns the picture in what the console printed between a statement and the next prompt.
pub fn Dialect.display_in(self, output: Str, statement: Str) -> Display {
  // No line goes beyond the reach, with its label and its indent. Only an echo is left out.
  claim every line in echo.remove(@line_for(statement), output).lines() {
    line.trim_end().size <= result.reach
  }

  drawn = echo.remove(@line_for(statement), output)
  Display {
    picture: Picture.of(drawn.lines().map(line => @without_label(line)).join("\n")),
    reach: picture.reach(drawn),
  }
}

// Returns the last line with ink in a statement's unfinished output, unless that's just an echo.
pub fn Dialect.last_line_in(self, output: Str, statement: Str) -> Text? {
  typed = @line_for(statement)
  if echo.is_unfinished(typed, output) { return none }
  copy (try echo.remove(typed, output).lines().last_where(line => not line.is_blank()))
}

pub fn Dialect.is_error(self, message: Picture) -> Bool {
  message.rows.any(row => @error_marks.any(mark => row.contains(mark)))
}

// Blanks take the label's place, so that the row stays in line with the others.
fn Dialect.without_label(self, line: Str) -> Text {
  size = matched_size(@label else return line, line) else return line
  " ".repeat(size) + line[size..]
}
