// Draws a tree as other consoles might. It shares nothing with the stand-in, so that the reader
// isn't only tried on that one's habits.
import ./expr { Expr, Exprs }
import ./picture { Picture }

pub type Width = Int where 0 <= it <= 2
pub type Alignment = left | center | right

pub table Times | text: Str {
  blank         | " "
  star          | "*"
  spaced_star   | " * "
}

// How a sum's signs are spaced: a - b, a -b or a-b.
pub type Signs = spaced | leading | tight

pub data Style {
  overhang: Width = 0,       // How far a bar goes beyond its contents, at each end.
  nests_bars: Bool = false,  // Whether a bar is always longer than the bars in its contents.
  alignment: Alignment = :center,
  times: Times = :blank,
  signs: Signs = :spaced,
  has_tight_minus: Bool = false,  // -a and not - a
  has_tight_comma: Bool = false,
  raises_above_base: Bool = false,  // Whether an exponent clears the top of a tall base.
  raises_function: Bool = false,    // Whether a call's exponent comes before its parenthesis.
  has_low_baseline: Bool = false,   // Which of a matrix's two middle rows is its baseline.
  padding: Width = 1,               // The blanks inside a matrix's brackets.
  extra_gap: Width = 0,             // Added to the two blanks between its columns.
}

pub fn Style.picture(self, tree: Expr) -> Picture {
  art = @draw(tree)
  var rows = List.filled(art.height(), List.filled(art.width, u8(' ')))
  for dot in art.dots { rows[dot.row - art.top()][dot.column] = dot.character }
  Picture.of(rows.map(row => row.utf8_lossy()).join("\n"))
}

// The baseline is row 0, and the rows above it are negative.
type Art { dots: List<Dot> = [], width: Int = 0 }
type Dot { row: Int, column: Int, character: u8 }

fn Art.top(self) -> Int { @dots.map(dot => dot.row).min() else 0 }
fn Art.bottom(self) -> Int { @dots.map(dot => dot.row).max() else 0 }
fn Art.height(self) -> Int { @bottom() - @top() + 1 }

fn Art.place(edit self, other: Art, row: Int, column: Int) {
  for dot in other.dots {
    @dots.push(Dot { ..dot, row: dot.row + row, column: dot.column + column })
  }

  @width = max(@width, column + other.width)
}

// A minus would merge with a bar that it touched, so a blank always parts them.
fn Art.append(edit self, other: Art) {
  touches = @has_dash_at(@width - 1) and other.has_dash_at(0)
  @place(other, 0, @width + if touches { 1 } else { 0 })
}

fn Art.has_dash_at(self, column: Int) -> Bool { @dots.has(Dot { row: 0, column, character: '-' }) }

fn text(characters: Str) -> Art {
  dots =
    List.filled_by(characters.size, column => Dot { row: 0, column, character: characters[column] })
  Art { dots, width: characters.size }
}

fn in_line(parts: [Art]) -> Art {
  var art = Art {}
  for part in parts { art.append(part) }
  art
}

fn Style.draw(self, tree: Expr) -> Art {
  match tree {
    :number(digits) => text(digits)
    :name(name) => text(name)
    :subscripted(name, subscripts) => {
      var art = text(name)
      lowered = @series(subscripts)
      art.place(lowered, 1 - lowered.top(), art.width)
      art
    }
    :call(function, arguments) => in_line([text("{function}("), @series(arguments), text(")")])
    :list(items) => in_line([text("["), @series(items), text("]")])
    :matrix(rows) => @matrix(rows)
    :factorial(value) => in_line([@base(value), text("!")])
    :power(:call(function, arguments), exponent) if @raises_function =>
      in_line([@draw(:power(:name(function), exponent)), text("("), @series(arguments), text(")")])
    :power(base, exponent) => {
      var art = if base is :factorial(_) { @draw(base) } else { @base(base) }
      raised = @draw(exponent)
      art.place(
        raised,
        (if @raises_above_base { art.top() } else { 0 }) - 1 - raised.bottom(),
        if base is :subscripted(name, _) { name.size } else { art.width },
      )
      art
    }
    :quotient(above, below) => @fraction(above, below)
    :product(factors) => {
      var art = Art {}
      for factor in factors {
        if art.width > 0 { art.append(text(@times.text)) }
        art.append(
          @grouped(factor, factor is :sum(_, _) | :negation(_) | :product(_) | :equation(_, _))
        )
      }

      art
    }
    :negation(value) => in_line([text(if @has_tight_minus { "-" } else { "- " }), @term(value)])
    :sum(first, rest) => {
      var art = @grouped(first, first is :sum(_, _) | :equation(_, _))
      for term in rest {
        (sign, value) = (if term.is_subtracted { "-" } else { "+" }, @term(term.value))
        art.append(text(match @signs {
          :tight if not value.has_dash_at(0) => "{sign}"
          :leading => " {sign}"
          :spaced | :tight => " {sign} "
        }))

        art.append(value)
      }

      art
    }
    :equation(left, right) =>
      in_line([@side(left), text(if @signs is :tight { "=" } else { " = " }), @side(right)])
  }
}

fn Style.series(self, trees: [Expr]) -> Art {
  var art = Art {}
  for tree in trees {
    if art.width > 0 {
      art.append(text(if @has_tight_comma { "," } else { ", " }))
    }

    art.append(@draw(tree))
  }

  art
}

fn Style.base(self, tree: Expr) -> Art {
  @grouped(
    tree,
    tree is not :number(_) | :name(_) | :subscripted(_, _) | :call(_, _) | :list(_) | :matrix(_),
  )
}

fn Style.side(self, tree: Expr) -> Art { @grouped(tree, tree is :equation(_, _)) }

fn Style.term(self, tree: Expr) -> Art {
  @grouped(tree, tree is :sum(_, _) | :negation(_) | :equation(_, _))
}

fn Style.grouped(self, tree: Expr, needs_parentheses: Bool) -> Art {
  if needs_parentheses { in_line([text("("), @draw(tree), text(")")]) } else { @draw(tree) }
}

fn Style.indent(self, art: Art, width: Int) -> Int {
  match @alignment {
    :left => 0
    :center => (width - art.width + 1) / 2
    :right => width - art.width
  }
}

fn Style.fraction(self, above: Expr, below: Expr) -> Art {
  is_tower = above is :quotient(_, _) or below is :quotient(_, _)
  overhang = if @nests_bars and is_tower { @overhang + 1 } else { @overhang }
  (upper, lower) = (@draw(above), @draw(below))
  width = max(upper.width, lower.width)

  var art = text("-".repeat(width + 2 * overhang))
  art.place(upper, -1 - upper.bottom(), overhang + @indent(upper, width))
  art.place(lower, 1 - lower.top(), overhang + @indent(lower, width))
  art
}

fn Style.matrix(self, entries: [Exprs]) -> Art {
  rows = entries.map(row => row.map(entry => @draw(entry)))
  var art = Art {}, height = -1
  for cells in rows {
    baseline = height + 1 - (cells.map(cell => cell.top()).min() else 0)
    var left = 1 + @padding
    for column, cell in cells {
      width = rows.map(row => row[column].width).max() else 0
      art.place(cell, baseline, left + @indent(cell, width))
      left += width + 2 + @extra_gap
    }

    height = art.bottom() + 1
  }

  right = art.width + @padding
  for row in 0..height {
    art.place(text("["), row, 0)
    art.place(text("]"), row, right)
  }

  var centered = Art {}
  centered.place(art, -(if @has_low_baseline { height } else { height - 1 }) / 2, 0)
  centered
}
