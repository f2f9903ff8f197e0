// Whole runs on consoles that number their lines.
import ./fake_console { FakeConsole }
import ./formula
import ./main { verdicts_for }
import ./stand_in/calculator { Calculator }

const numbered_line =
  "skipped: checking changes the console's line numbers, and this problem uses one"

// In each, @ stands for the name that the console gives its lines, and # for a number.
table Usage   | text: Str         | names_a_line: Bool {
  alone       | "@#"              | true
  in_a_sum    | "% + @#*2"        | true
  argument    | "f(x, @#)"        | true
  saved       | "r: @#"           | true
  after_other | "a@# + @#x + @#"  | true
  longer      | "a@# + @#x + @#_" | false
  unnumbered  | "@ + #"           | false
  by_name     | "r: r + #"        | false
  last        | "% + #"           | false
}

type LineNumber = Int where 1 <= it <= 12
type Usages = List<(Usage, LineNumber)> where it.size <= 6

test "a problem that names a numbered line is skipped, and any other is answered as by hand" (
  usages: Usages,
) {
  name = each("d", "%o", "out_2")
  (prompt, label) = each(("(c#) ", "({name}#)"), ("{name}#> ", "="), ("#: ", "[#] {name}# ="))
  problems = usages.map(((usage, number)) => usage.text.replace("@", name).replace("#", "{number}"))

  var by_hand = Calculator()
  _ = by_hand.answer("r: 0")
  console = FakeConsole { calculator: by_hand, line_name: name }
  verdicts = verdicts_for(console, problems, prompt: prompt, label: label)
  for index, problem in problems {
    if usages[index].0.names_a_line {
      expect verdicts[index] == numbered_line
    } else {
      expect verdicts[index] == "verified: {formula.write(by_hand.answer(problem))}"
    }
  }
}
