// Draws a tree as character art, the way that the old console does.
//
// It decides on parentheses by itself. If it shared that with the module that writes formulas,
// typing a formula back couldn't show up a mistake there.
import ../expr { Expr, Exprs }

// A rectangle of characters. Neighbors line up on their baselines.
pub type Block { rows: List<Text>, baseline: Int }

pub fn draw(tree: Expr) -> Block {
  match tree {
    :number(digits) => word(digits)
    :name(name) => word(name)
    :subscripted(name, subscripts) => beside([word(name), lowered(draw_series(subscripts))])
    :call(function, arguments) => beside([word(function), in_parentheses(draw_series(arguments))])
    :list(items) => beside([word("["), draw_series(items), word("]")])
    :matrix(rows) => grid(rows)
    :factorial(value) => beside([draw_base(value), word("!")])
    :power(:subscripted(name, subscripts), exponent) =>
      beside([word(name), scripts(draw(exponent), draw_series(subscripts))])
    :power(base, exponent) => raised(draw_base(base), draw(exponent))
    :quotient(above, below) => stacked(draw(above), draw(below))
    :product(factors) => separated(factors.map(draw_factor), " ")
    :negation(value) => beside([word("- "), draw_term(value)])
    :sum(first, rest) => {
      var parts: List<Block> = [if first is :negation(_) { draw(first) } else { draw_term(first) }]
      for term in rest {
        parts.push(word(if term.is_subtracted { " - " } else { " + " }))
        parts.push(draw_term(term.value))
      }

      beside(parts)
    }
    :equation(left, right) => beside([draw_side(left), word(" = "), draw_side(right)])
  }
}

pub fn Block.text(self) -> Text { @rows.map(row => row.trim_end()).join("\n") }

// Cuts a block that's too wide into strips. Each but the last ends its baseline with a backslash.
pub fn Block.wrapped(self, columns: Int) -> Text {
  require columns > 1

  var strips = List<Text>(), start = 0
  while @width() - start > columns {
    var strip = @slice(start, start + columns - 1)
    strip.rows[@baseline].add("\\")
    strips.push(strip.text())
    start += columns - 1
  }

  strips.push(@slice(start, @width()).text())
  strips.join("\n\n")
}

fn Block.slice(self, start: Int, end: Int) -> Block {
  Block { rows: @rows.map(row => copy row[start..end]), baseline: @baseline }
}

fn Block.width(self) -> Int { @rows[0].size }

fn draw_series(trees: [Expr]) -> Block { separated(trees.map(draw), ", ") }

fn draw_side(tree: Expr) -> Block {
  if tree is :equation(_, _) { in_parentheses(draw(tree)) } else { draw(tree) }
}

fn draw_term(tree: Expr) -> Block {
  if tree is :sum(_, _) | :negation(_) { in_parentheses(draw(tree)) } else { draw_side(tree) }
}

fn draw_factor(tree: Expr) -> Block {
  if tree is :product(_) { in_parentheses(draw(tree)) } else { draw_term(tree) }
}

fn draw_base(tree: Expr) -> Block {
  if tree is :factorial(_) | :power(_, _) | :quotient(_, _) {
    in_parentheses(draw(tree))
  } else {
    draw_factor(tree)
  }
}

fn word(text: Str) -> Block { Block { rows: [text], baseline: 0 } }

fn in_parentheses(take inside: Block) -> Block { beside([word("("), inside, word(")")]) }

fn beside(blocks: [Block]) -> Block {
  var baseline = 0, depth = 1
  for block in blocks {
    baseline = max(baseline, block.baseline)
    depth = max(depth, block.rows.size - block.baseline)
  }

  var rows: List<Text> = List.filled(baseline + depth, "")
  for block in blocks {
    blank = " ".repeat(block.width())
    for index in 0..rows.size {
      rows[index].add(block.rows.get(index - baseline + block.baseline) else blank)
    }
  }

  Block { rows, baseline }
}

fn separated(take blocks: List<Block>, separator: Str) -> Block {
  var parts = List<Block>()
  for block in take blocks {
    if not parts.is_empty() { parts.push(word(separator)) }
    parts.push(block)
  }

  beside(parts)
}

fn centered(take block: Block, width: Int) -> Block {
  spare = width - block.width()
  beside([word(" ".repeat(spare / 2)), block, word(" ".repeat(spare - spare / 2))])
}

// The exponent's bottom row is just above the baseline of its base.
fn raised(take base: Block, exponent: Block) -> Block {
  beside([base, Block { rows: exponent.rows, baseline: exponent.rows.size }])
}

fn lowered(subscripts: Block) -> Block { Block { rows: subscripts.rows, baseline: -1 } }

// An exponent starts in the same column as the subscripts under it.
fn scripts(exponent: Block, subscripts: Block) -> Block {
  width = max(exponent.width(), subscripts.width())
  rows = exponent.rows + [""] + subscripts.rows
  Block { rows: rows.map(row => row.pad_end(width)), baseline: exponent.rows.size }
}

// The bar is no longer than it has to be, so (a/b)/c and a/(b/c) look the same.
fn stacked(above: Block, below: Block) -> Block {
  width = max(above.width(), below.width())
  Block {
    rows: centered(above, width).rows + ["-".repeat(width)] + centered(below, width).rows,
    baseline: above.rows.size,
  }
}

fn grid(entries: [Exprs]) -> Block {
  cells = entries.map(row => row.map(draw))
  var widths: List<Int> = List.filled(cells[0].size, 0)
  for row in cells {
    for column, cell in row { widths[column] = max(widths[column], cell.width()) }
  }

  var rows = List<Text>()
  for row in cells {
    line =
      separated(List.filled_by(row.size, column => centered(row[column], widths[column])), "  ")
    if not rows.is_empty() { rows.push("[ {" ".repeat(line.width())} ]") }
    for text in line.rows { rows.push("[ {text} ]") }
  }

  Block { baseline: rows.size / 2, rows }
}
