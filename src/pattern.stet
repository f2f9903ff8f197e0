// Matches a prompt, a label or a line's name, in which a # stands for a number.
import ./expr

// Returns how much of the start of the line matches the pattern.
pub fn matched_size(pattern: [u8], line: [u8]) -> Int? {
  var at = 0
  for byte in pattern {
    next = try line.get(at)
    if byte == '#' and next.is_digit() {
      at = line.skip(at, expr.digit_chars)
    } else if byte == next {
      at += 1
    } else {
      return none
    }
  }

  at
}
