// Whole runs in which problems use the last answer. timeout.tests has more, after an interrupt.
import server/scenarios { run_command }
import ./fake_console { FakeConsole }
import ./formula
import ./main { lost_line, nines, replying, verdicts_for, with_tool }
import ./problem_pool { Problem, Problems }
import ./stand_in/calculator { Calculator }

test "a verified formula is what the student would get by hand, whatever came before" (
  drawn: Problems,
) {
  // With no messages, it's known exactly which problems are skipped.
  asked = drawn.filter(problem => not problem.is_message())
  var by_hand = problem_pool.calculator_with_names()
  verdicts = verdicts_for(FakeConsole { calculator: by_hand }, problem_pool.texts(asked))

  var is_lost = false, has_shown_any = false
  for index, problem in asked {
    line = verdicts[index]
    expect (line == lost_line) == (is_lost and problem.uses_last)

    (verdict, _) = line.cut(':')
    if problem is :late or (problem is :endless and not has_shown_any) { is_lost = true }
    if verdict is "skipped" | "error" | "timeout" { continue }
    has_shown_any = true
    answer = formula.write(by_hand.answer(problem.text))
    if verdict == "verified" { expect line == "verified: {answer}" }
    is_lost =
      verdict is "mismatch" | "changed" | "clipped" or (verdict == "verified" and answer.has('.'))
  }
}

// Whether the formula would now be worked out as something else, as 1 + z is after z: 1 + z.
fn is_stale(text: Str, take calculator: Calculator) -> Bool {
  (formula.write(calculator.answer(text)) catch _ { return true }) != text
}

test "% is the last real answer that was shown, or is skipped, whatever messages come between" (
  drawn: Problems,
) {
  // The console is measured first, since that would put an integer in the last answer's place.
  asked = [Problem.counted] + drawn + [Problem.called]
  var by_hand = problem_pool.calculator_with_names()
  verdicts = verdicts_for(FakeConsole { calculator: by_hand }, problem_pool.texts(asked))

  // A timeout straight after a message may cost a good last answer, as README.md says.
  var is_lost = false, follows_a_message = false, may_be_skipped = false
  for index, problem in asked {
    line = verdicts[index]
    if problem.uses_last {
      if is_lost { expect line == lost_line }
      if not is_lost and not may_be_skipped { expect line != lost_line }
    }

    if line == lost_line { continue }
    match problem {
      _ if problem.is_message() => follows_a_message = true
      :two => {}
      :endless => if follows_a_message { may_be_skipped = true }
      :late => is_lost = true
      else => {
        answer = formula.write(by_hand.answer(problem.text)) catch _ {
          expect line.starts_with("error")
          continue
        }

        if line.starts_with("verified") { expect line == "verified: {answer}" }
        is_typed_back = line.cut(':').0 is not "ambiguous" | "unreadable"
        is_lost = problem is :rounded | :stale
          or (is_typed_back and (answer.has('.') or is_stale(answer, by_hand)))
        (follows_a_message, may_be_skipped) = (false, false)
      }
    }
  }
}

test "a decimal loses the last answer, but not one that was given a name" {
  problems: List<Text> = ["0.50 + 2*3", "%*2", "r: 9.5E-7/x", "[r, 2.5b3]", "%[1]", "2 + 3", "%*2"]
  expect verdicts_for(FakeConsole {}, problems) == [
    "verified: 0.50 + 6",
    lost_line,
    "verified: 9.5E-7/x",
    "verified: [9.5E-7/x, 2.5b3]",
    lost_line,
    "verified: 5",
    "verified: 10",
  ]
}

test "a mismatch that's reported as wrapped loses the last answer too" {
  var calculator = Calculator()
  for statement in ["y: 1/{"x".repeat(40_000)} + z", "z: 2"] { _ = calculator.answer(statement) }
  verdicts = verdicts_for(FakeConsole { calculator }, ["y", "%*0"])
  expect verdicts[0].starts_with("wrapped:") and verdicts[1] == lost_line
}

test "the last answer goes by the name that --again gives it, less any terminator" {
  verdicts = verdicts_for(FakeConsole {}, ["10^100", "ws + 1", "rows"], again: each("ws", "ws;"))
  expect verdicts[0].starts_with("changed:") and verdicts[1..] == [lost_line, "verified: rows"]
}

test "no problem is skipped if the last answer has no name" {
  problems: List<Text> = ["y: x + 1", "x: 2", "y", "%*2", "y"]
  expect verdicts_for(FakeConsole {}, problems, again: "")[2..]
    == ["mismatch: x + 1", "verified: 6", "mismatch: x + 1"]
}

test "the last answer stays lost through a blank, and is back after an unreadable one"
    with scenarios {
  with_tool(() => {
    Exec.register("algebra", replying(["x", "y", nines, "y", "", "x < 1", "x < 1", "x < 2"]))
    ended = run_command("solve --console algebra", input: "a\nb\n% + 1\nc\n% + 2")
    expect ended.exit_code == 1 and ended.stdout.count(lost_line) == 1
    expect Exec.stdin_of(0) == "a;\nx;\n{nines};\nx;\nb;\nc;\n%;\n% + 2;\n"
  })
}
