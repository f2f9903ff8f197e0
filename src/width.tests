// Whole runs in which answers are wider than the window, or than the console will draw.
import server/scenarios { CommandResult, run_command }
import ./algebra { Algebra }
import ./fake_console { FakeConsole, Overflow }
import ./formula
import ./main { replying, verdicts_for, with_tool }
import ./ruler { Ruler }
import ./samples
import ./solver
import ./stand_in/calculator { Calculator }

test "a wrapped answer is recalled with one terminator, even if --again has its own"
    with scenarios {
  with_tool(() => {
    digits = "7".repeat(100)
    integer = "9".repeat(280)
    Exec.register("algebra", replying([digits[..80], digits, digits, digits, integer, digits]))
    expect run_command("solve --console algebra --again 'ws;'", input: "n")
      == CommandResult { stdout: "> n\nverified: {digits}\n  (window widened to 320 columns)\n" }
    expect Exec.stdin_of(0) == "n;\nws;\nws;\n{digits};\n{integer};\n{digits};\n"
  })
}

test "both pictures are shown if the wider window gets another answer" with scenarios {
  with_tool(() => {
    digits = "7".repeat(80)
    Exec.register("algebra", replying([digits, "%"]))
    expect run_command("solve --console algebra", input: "n") == CommandResult {
      exit_code: 1,
      stdout: "> n\nchanged: the wider window got a different answer (see --again)\n"
        + "  | {digits}\n  asked again, it drew:\n  | %\n  (window widened to 320 columns)\n",
    }
  })
}

type OwnWidth = Int where 9 <= it <= 200
type Indent = u8 where it <= 8
type Trees = List<samples.Steps> where it.size <= 4

test "part of an answer is never verified as the whole, wherever the console cuts it" (
  trees: Trees,
  own_width: OwnWidth,
  indent: Indent,
  overflow: Overflow,
) {
  problems = trees.map(steps => formula.write(samples.tree_of(steps))) + ["2^300", "2^1000"]
  var by_hand = Calculator()
  for index, line in verdicts_for(FakeConsole { own_width, indent, overflow }, problems) {
    if line.strip_prefix("verified: ") is some(text) {
      expect text == formula.write(by_hand.answer(problems[index]))
    }
  }
}

// A tree that's padded with a name of any size, so that it may need any of the first few windows.
type Padding = Int where 1 <= it <= 1500
type PaddedTrees = List<(samples.Steps, Padding)> where it.size <= 3

test "an answer is whole and needs no wider a window, whenever the console looks at its width" (
  trees: PaddedTrees,
  indent: Indent,
  overflow: Overflow,
) {
  var at_once = FakeConsole { indent, overflow }, ruler = Ruler()
  var late = FakeConsole { indent, overflow, looks_before_prompt: true }, late_ruler = Ruler()
  for (steps, padding) in trees {
    problem = "{"x".repeat(padding)} + {formula.write(samples.tree_of(steps))}"
    expected = with Algebra = edit at_once { solver.solve(problem, "%", edit ruler) }
    answer = with Algebra = edit late { solver.solve(problem, "%", edit late_ruler) }
    expect answer == expected
  }
}

test "a problem that's retyped is verified whole or flagged, whenever the width is looked at" {
  digits = "1234567890".repeat(33).first_bytes(each(80, 320) + each(-5..5))
  problem = each("{digits}", "{digits}/x", "x + {digits}")
  console = FakeConsole { overflow: each(Overflow.all), looks_before_prompt: true }
  verdict = verdicts_for(console, [problem], again: "")[0]
  expect verdict == "verified: {problem}" or verdict.starts_with("changed:")
}

test "the last answer is widened like any other, if it's the whole problem" {
  var calculator = Calculator()
  _ = calculator.answer("10^100")
  console = FakeConsole { calculator, overflow: each(Overflow.all), looks_before_prompt: true }
  expect verdicts_for(console, ["%"]) == ["verified: 1{"0".repeat(100)}"]
}

const clipped_line =
  "clipped: the console cuts its lines short, so this may be only part of the answer"

test "a picture is clipped just if it has ink in the last four columns that the console shows" {
  set_time_limit(120s)
  own_width = each(13, 60, 77, 78, 80, 81, 100, 318, 320, 700)
  indent: u8 = each(0, 5)
  var problems = List<Text>(), expected = List<Text>()
  for spare in each([5, 4, 3, 4, 0, -1, 4], [-9, 3, 4, 1]) {
    digits = "1".repeat(own_width - indent - spare)
    problems.push(digits)
    expected.push(if spare >= 4 { "verified: {digits}" } else { clipped_line })
  }

  console = FakeConsole { own_width, indent, overflow: :clips }
  expect verdicts_for(console, problems) == expected
}
