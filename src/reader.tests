import ./expr { Term }
import ./samples
import ./stand_in/drawing
import ./styles { Style }

// Reads a picture whose rows are separated by `|`.
fn formula_in(rows: Str) -> Text {
  match read_picture(Picture.of(rows.replace("|", "\n"))) {
    :unreadable => "unreadable"
    :clear(tree) => formula.write(tree)
    :ambiguous(one, other) => "{formula.write(one)} or {formula.write(other)}"
  }
}

fn picture_of(tree: Expr) -> Picture { Picture.of(drawing.draw(tree).text()) }

test "exponents and fractions keep their grouping" {
  expect formula_in(" n + 1|x      y") == "x^(n + 1)*y"
  expect formula_in("  c| b|a") == "a^(b^c)"
  expect formula_in("  b c|(a )") == "(a^b)^c"
  expect formula_in(" 1| -| 2|x") == "x^(1/2)"
  expect formula_in(" a 2|(-)| b") == "(a/b)^2"
  expect formula_in("a + b|-----| c d") == "(a + b)/(c*d)"
  expect formula_in("  a|- -|  b") == "-a/b"
  expect formula_in("- a|---| b") == "(-a)/b"
  expect formula_in("a - (b - c)") == "a - (b - c)"
  expect formula_in("(a + b) + c") == "(a + b) + c"
}

test "a gap or a star multiplies, and a name that touches its parenthesis is called" {
  expect formula_in("f(x + 1)") == "f(x + 1)"
  expect formula_in("f (x + 1)") == "f*(x + 1)"
  expect formula_in("   2|3*x *y") == "3*x^2*y"
}

test "the longer bar is the main one, and equal bars are ambiguous" {
  expect formula_in(" a| -| b|---| c") == "(a/b)/c"
  expect formula_in(" a|---| b| -| c") == "a/(b/c)"
  expect formula_in("a|-|b|-|c") == "a/(b/c) or (a/b)/c"
  expect formula_in(" a| -| b| -| c|x  + 1") == "x^(a/(b/c)) + 1 or x^((a/b)/c) + 1"
}

test "a neighbor shows which of two equal bars is the main one" {
  expect formula_in("a|- + 1|b|-|c") == "a/(b/c) + 1"
  expect formula_in("a|-|b|- + 1|c") == "(a/b)/c + 1"
}

test "a matrix is cut at its blank lines and wide gaps" {
  expect formula_in("[ a  - b ]") == "matrix([a, -b])"
  expect formula_in("[ a - b ]") == "matrix([a - b])"
  expect formula_in("[a b  c]|[      ]|[ 1   2]") == "matrix([a*b, c], [1, 2])"
  expect formula_in("[ [ a  b ]  c ]") == "matrix([matrix([a, b]), c])"
  expect formula_in("[  2 ]|[ x  ]- 1|[    ]|[ y  ]") == "matrix([x^2], [y])^(-1)"
  expect formula_in("[ a ]|[ - ]|[ b ]|[ - ]|[ c ]") == "matrix([a/(b/c)]) or matrix([(a/b)/c])"
}

test "a minus against a matrix is subtracted, unless it could as well be an exponent" {
  expect formula_in("[ a ]-1") == "matrix([a]) - 1"
  expect formula_in("[a]|[ ]-1|[b]") == "matrix([a], [b]) - 1"
  expect formula_in("[a]-1|[ ]|[b]") == "matrix([a], [b])^(-1)"
  expect formula_in("[ 2]-1|[a ]") == "matrix([a^2]) - 1 or matrix([a^2])^(-1)"
}

test "a minus just under the end of a matrix's exponent could as well begin a subscript" {
  expect formula_in("[ 2]n|[a ] -1|[  ]|[b ]")
    == "matrix([a^2], [b])^n - 1 or matrix([a^2], [b])^n[-1]"
  expect formula_in("[ 2]n|[a ]  - 1|[  ]|[b ]") == "matrix([a^2], [b])^n - 1"
  expect formula_in("[a]n|[ ] -1|[b]") == "matrix([a], [b])^n - 1"
}

test "a matrix with a missing cell or a broken bracket isn't read" {
  rows =
    each("[ ]", "[ a", "[ a  b ]|[      ]|[ c    ]", "[ a ]|[|[ b ]", "[ a ]|[ b ]", "  2|[ a ]")
  expect formula_in(rows) == "unreadable"
}

test "an equation has two sides, and its sign shows which bar is the main one" {
  expect formula_in("x + 1 = - 3") == "x + 1 = -3"
  expect formula_in("(x = - 3) 2") == "(x = -3)*2"
  expect formula_in("(a = b) = f(c = d)") == "(a = b) = f(c = d)"
  expect formula_in("a = b|-----|  c") == "(a = b)/c"
  expect formula_in("    a|    -|    b|y = -|    c") == "y = (a/b)/c"
  expect formula_in(each("a = b = c", "f(a = b = c)", "a =", "= a", "a == b", "a <= b"))
    == "unreadable"
}

test "a list has its brackets on the baseline, however tall its items" {
  expect formula_in("[[3, - 1], [], [[a], b]]") == "[[3, -1], [], [[a], b]]"
  expect formula_in("  2|[x ]") == "[x^2]"
  expect formula_in(" a|[-]| b| -| c") == "[a/(b/c)]"
  expect formula_in(" [ 1 ]|[[   ]]| [ 0 ]") == "[matrix([1], [0])]"
  expect formula_in("     2|a [b]  - [c] [d]") == "a*[b]^2 - [c]*[d]"
  expect formula_in(each("[a, b", "a]", "[a,]", "[a)", "a[i]", "[a][b]", "[ a, b ]", "a, b"))
    == "unreadable"
}

test "a matrix is only taken for a list if it's one line with one cell that touches both brackets" {
  expect formula_in("[a]") == "[a]"
  expect formula_in("[a]-1") == "[a] - 1"
  expect formula_in("[a b]") == "[a*b]"
  expect formula_in("[[ a  b ]]") == "[matrix([a, b])]"
  expect formula_in(each("[ a ]", "[a ]", "[ a]")) == "matrix([a])"
  expect formula_in("[a  b]") == "matrix([a, b])"
  expect formula_in("[[a]  [b, c]]") == "matrix([[a], [b, c]])"
  expect formula_in("[ 2]|[x ]") == "matrix([x^2])"
}

test "lists may be nested as deeply as parentheses, and deeper ones are given up quickly" {
  deepest = "[".repeat(999) + "x" + "]".repeat(999)
  expect formula_in("{deepest} + {deepest}") == "{deepest} + {deepest}"
  expect formula_in("[".repeat(30_000) + "]".repeat(each(0, 30_000))) == "unreadable"
}

test "subscripts hang from the column after their name" {
  expect formula_in("x| 1") == "x[1]"
  expect formula_in("a         b| 1, n + 1  j") == "a[1, n + 1]*b[j]"
  expect formula_in("a| k|  2") == "a[k[2]]"
  expect formula_in("x|  2| n") == "x[n^2]"
  expect formula_in(" a|  i|x") == "x^a[i]"
  expect formula_in("a| [i], j = 1") == "a[[i], j = 1]"
  expect formula_in("a| b| -| c| -| d") == "a[b/(c/d)] or a[(b/c)/d]"
  expect formula_in("a| b| -, 1| c| -| d") == "a[b/(c/d), 1]"
}

test "what follows subscripts and their exponent comes after the longer of the two" {
  expect formula_in(" n + 1|x      y| i") == "x[i]^(n + 1)*y"
  expect formula_in(" 2|a     - (b)| 1, 2") == "a[1, 2]^2 - b"
}

test "subscripts that don't hang from a name aren't read" {
  rows = each(
    "a|  i",
    "(a + b)|       i",
    "f(x)|    i",
    "[a]|   i",
    "         b|a      + -|         c|         -| i       d",
    "  2|a| i",
    "a + b| ijk",
    "a (x)| i",
    "a| i,",
    "a| i] + [j",
  )
  expect formula_in(rows) == "unreadable"
}

test "a factorial is of the operand that it touches, and may have an exponent" {
  expect formula_in("(n + 1)! k! - 1") == "(n + 1)!*k! - 1"
  expect formula_in("  2|n!") == "(n!)^2"
  expect formula_in(" n!|2") == "2^(n!)"
  expect formula_in("  n|(2 )!") == "(2^n)!"
  expect formula_in("(n!)!") == "(n!)!"
  expect formula_in("x|--|n!") == "x/n!"
  expect formula_in("a !| i") == "a[i]!"
  expect formula_in(each("n!!", " n|2 !", " n|2  !", " 2|a  !| ij", "!", "n!k", "n !", "a != b"))
    == "unreadable"
}

test "an exponent that fills the gap between a name and its parenthesis belongs to the call" {
  expect formula_in("   2|sec (x)") == "sec(x)^2"
  expect formula_in("   2|sec  (x)") == "sec^2*x"
  expect formula_in("   n + 1|- f     (x, (a + b) y) z") == "-f(x, (a + b)*y)^(n + 1)*z"
  expect formula_in(" 2  3|f (g (x) + h(y))") == "f(g(x)^3 + h(y))^2"
  expect formula_in(" 2   3|f (x)") == "(f(x)^2)^3"
  expect formula_in(" 2|f (x)!") == "(f(x)^2)!"
  expect formula_in(" 2 a|f (-)|   b|   -|   c") == "f(a/(b/c))^2"
  expect formula_in(
    each(" 2|3 (x)", " 2|f (x)| i", " 2|f (x", " 2|f ()", "    2|f(x) (y)", "  2|f (x)")
  ) == "unreadable"
}

test "a decimal comes out just as it's drawn" {
  decimal = each("0.50", "007.100", "0.{"142857".repeat(900)}00") + each("", "e5", "E-7", "b+020")
  expect formula_in(decimal) == decimal
  expect formula_in("{decimal}-1 {decimal}+x") == "{decimal} - 1*{decimal} + x"
}

test "a decimal's sign is its own, and any other is an operator" {
  expect formula_in("      2|9.5E-7") == "9.5E-7^2"
  expect formula_in("9.5E-7|------|  x") == "9.5E-7/x"
  expect formula_in("1.5 e-7") == "1.5*e - 7"
  expect formula_in("x1e-7") == "x1e - 7"
}

test "a decimal that's incomplete, or overhangs its bar, isn't read" {
  rows = each(".5", "5.", "1.e5", "1e-5", "1.5e", "1.5e-", "1.5e-x", "1.5e -7", "1.5d0", "1.5B3")
  expect formula_in(rows) == "unreadable"
  expect formula_in(each("1.2.3", "1.5e2.0", "1. 5", "x1.5", "a.b")) == "unreadable"
  expect formula_in("9.5E-7|{"-".repeat(each(1..6))}|x") == "unreadable"
}

test "no stray ink is passed over" {
  rows = each(
    "",
    "2| 1",
    "  2|x",
    " 2||x",
    "123|456",
    "a|-",
    "abc| -| d",
    "a -- b",
    "1e5",
    "x < 1",
    "(a",
    "π",
  )
  expect formula_in(rows) == "unreadable"
}

test "a long integer keeps every digit" {
  digits = "9081726354".repeat(700)
  expect formula_in("{digits}|{"-".repeat(7000)}|7") == "{digits}/7"
}

test "an integer that overhangs its bar isn't cut into a numerator and an exponent" {
  expect formula_in(each("12|-|3", "123|--|45", "xy|-|3")) == "unreadable"
}

test "a picture that's nested too deeply is unreadable" {
  expect formula_in("(".repeat(1001) + "x" + ")".repeat(1001)) == "unreadable"
}

test "a tall tower that ends in nonsense is given up quickly" {
  expect formula_in("a|-|".repeat(60) + "?") == "unreadable"
}

// Returns the trees that have each number of operators, up to `most`.
fn small_trees(most: Int) -> List<List<Expr>> {
  var by_size: List<List<Expr>> = [[:name("a")]]
  for size in 1..=most {
    var trees = List<Expr>()
    for inner in by_size[size - 1] {
      trees.append([
        :negation(inner),
        :call("a", [inner]),
        :list([inner]),
        :subscripted("a", [inner]),
        :factorial(inner),
      ])
    }

    for left_size in 0..size {
      for left in by_size[left_size] {
        for right in by_size[size - 1 - left_size] {
          trees.append([
            :power(left, right),
            :quotient(left, right),
            :product([left, right]),
            :equation(left, right),
            :sum(left, [Term { is_subtracted: true, value: right }]),
          ])
        }
      }
    }

    by_size.push(trees)
  }

  by_size
}

// Whether two rows have a run of dashes over just the same columns.
fn has_equal_bars(picture: Picture) -> Bool {
  var bars = Set<(Int, Int)>()
  for row in picture.rows {
    for start in 0..row.size {
      if row[start] != '-' or (start > 0 and row[start - 1] == '-') { continue }
      bar = (start, Int(row.skip(start, "-")))
      if bars.has(bar) { return true }
      bars.add(bar)
    }
  }

  false
}

// Whether a minus is just under the end of a name in a matrix's exponent, where a subscript begins.
fn has_minus_under_exponent(picture: Picture) -> Bool {
  for row in 1..picture.height() {
    for column, byte in picture.rows[row].bytes {
      if byte != ']' or picture.at(row - 1, column) != ']' { continue }
      minus = picture.rows[row].skip(column + 1, " ")
      if picture.at(row, minus) == '-' and expr.name_chars.has(picture.at(row - 1, minus - 1)) {
        return true
      }
    }
  }

  false
}

// What's on each row, whatever the spacing and the lengths of the bars.
fn skeleton(picture: Picture) -> List<List<u8>> {
  picture.rows.map(row => {
    var ink = row.bytes.filter(byte => byte != ' ')
    ink.dedup()
    ink
  })
}

fn ungrouped(tree: Expr) -> Text { formula.write(tree).replace("(", "").replace(")", "") }

// The stand-in never draws a bar longer than what's on it, but other consoles do. So a second
// reading may be one that the stand-in would draw with a shorter bar.
fn expect_read_or_flagged(tree: Expr) {
  picture = picture_of(tree)
  reading = read_picture(picture)
  if reading is :ambiguous(one, other) {
    expect one != other
    if has_minus_under_exponent(picture) {
      expect one == tree or other == tree or has_equal_bars(picture)
      return
    }

    expect has_equal_bars(picture)
    for offered in [one, other] {
      expect ungrouped(offered) == ungrouped(tree)

      // Consoles line up a matrix's cells in different ways, so a cell may sit higher or lower.
      if not picture.text().contains("[") {
        expect skeleton(picture_of(offered)) == skeleton(picture)
      }
    }
  } else {
    expect reading == :clear(tree)
  }
}

test "every small tree is read back, and is flagged if another is drawn the same way" {
  set_time_limit(120s)
  var drawn = Set<Text>()
  for trees in small_trees(4) {
    for tree in trees {
      expect_read_or_flagged(tree)
      picture = picture_of(tree)
      if drawn.has(picture.text()) { expect read_picture(picture) is :ambiguous(_, _) }
      drawn.add(picture.text())
    }
  }
}

test "a tree of any shape is read back or flagged" (steps: samples.Steps) {
  expect_read_or_flagged(samples.tree_of(steps))
}

fn expect_read_in(style: Style, tree: Expr) {
  picture = style.picture(tree)
  reading = read_picture(picture)
  if reading is :ambiguous(one, other) {
    expect one != other

    // A minus against a matrix's bracket may be a subtraction or begin an exponent.
    if picture.text().count("]-") == picture.text().count("]- ")
        and not has_minus_under_exponent(picture) {
      expect style.overhang == 0 and not style.nests_bars and has_equal_bars(picture)
      expect [one, other].all(offered => ungrouped(offered) == ungrouped(tree))
    }
  } else {
    expect reading == :clear(tree)
  }
}

test "a tree is read back in any console's style" (steps: samples.Steps, style: Style) {
  expect_read_in(style, samples.tree_of(steps))
}

test "every small tree is read back with long bars, stars and tight signs" {
  set_time_limit(120s)
  style = Style {
    overhang: each(0, 1),
    times: each(:blank, :star),
    signs: each(styles.Signs.all),
    has_tight_minus: true,
    raises_function: each(false, true),
  }

  for trees in small_trees(3) {
    for tree in trees { expect_read_in(style, tree) }
  }
}

fn letters_and_digits(text: Str) -> List<u8> {
  text.bytes.filter(byte => expr.name_chars.has(byte) or byte == '.').sorted()
}

table Smudge  | text: Str {
  blank       | " "
  dash        | "-"
  digit       | "7"
  open        | "["
  close       | "]"
  parenthesis | "("
  accent      | "é"
  point       | "."
  equals      | "="
  bang        | "!"
  comma       | ","
}

test "a reading of a smudged picture has just its letters and digits" (
  steps: samples.Steps,
  position: u16,
  smudge: Smudge,
) {
  drawn = picture_of(samples.tree_of(steps)).text()
  at = Int(position) % drawn.size
  smudged = "{drawn[..at]}{smudge.text}{drawn[at + 1..]}"
  if read_picture(Picture.of(smudged)) is :clear(tree) {
    expect letters_and_digits(formula.write(tree).replace("matrix(", ""))
      == letters_and_digits(smudged)
  }
}
