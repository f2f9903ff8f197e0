// These tests run the real main on a simulated machine. test/ tries it on real pseudo-terminals.
import exec { Script, ScriptStep }
import system { FakeDisk, FakeStdin, FakeStdout }
import server/scenarios { CommandResult, run_command }
import ./fake_console { Excuse, FakeConsole, Overflow }
import ./formula
import ./problem_pool { Problem, Problems }
import ./samples
import ./stand_in/calculator { Calculator }
import ./timing

fn with_tool(scene: fn()) { scenarios.run(main, autostart: false, scene) }

test "the stand-in answers each statement, and carries on after a mistake" with scenarios {
  with_tool(() => {
    expect run_command("stand-in", input: "1/0;\nx\n(;\nx^(1 + 1);\n") == CommandResult {
      stdout: "Practice algebra console. End each statement with a semicolon.\n"
        + "\n1: \n***** division by zero\n"
        + "\n2: \n***** missing semicolon\n"
        + "\n3: \n***** syntax error\n"
        + "\n4: \n 2\nx\n"
        + "\n5: ",
    }
  })
}

// What a console draws when it's measured, after the first formula is typed back.
const nines: Text = "9".repeat(79)

// A console that gives these replies and then ends.
fn replying(replies: [Str]) -> Script {
  var steps: List<ScriptStep> = [:stdout("1: ")]
  for reply in replies { steps.append([:read_until("\n"), :stdout("{reply}\n1: ")]) }
  steps.append([:read_until("\n"), :stdout("out of memory\n")])
  Script { steps }
}

test "each verdict is reported, and a flagged picture is kept as drawn" with scenarios {
  with_tool(() => {
    Exec.register("algebra", replying([
      " 2\nx",
      " 2\nx",
      nines,
      " 2\nx",
      "x y",
      "y x",
      "a\n-\nb\n-\nc",
      "verified: x",
      "***** no",
      "",
    ]))
    problems = "# Homework\none;\n\ntwo\nthree\nfour\nfive\nsix\nseven; eight"
    ended = run_command("solve --console algebra", input: problems)
    expect ended.exit_code == 1
    expect ended.stdout == """
      > one;
      verified: x^2
      > two
      mismatch: x*y
        | x y
        typed back, it drew:
        | y x
      > three
      ambiguous: its readings include a/(b/c) and (a/b)/c
        | a
        | -
        | b
        | -
        | c
      > four
      unreadable: no formula fits this picture
        | verified: x
      > five
      error: the console complained
        | ***** no
      > six
      blank: the console drew nothing
      > seven; eight
      skipped: a problem has to be one statement, with no control characters

      """
  })
}

test "a picture with more than two readings isn't said to be one of just two" with scenarios {
  with_tool(() => {
    Exec.register("algebra", replying(["a\n-\nb\n-\nc\n-\nd"]))
    expect run_command("solve --console algebra", input: "(a/b)/(c/d)").stdout.lines()[1]
      == "ambiguous: its readings include a/(b/(c/d)) and a/((b/c)/d)"
  })
}

test "it exits with 0 if every answer is verified" with scenarios {
  with_tool(() => {
    Exec.register("algebra", replying([" 2\nx", " 2\nx", nines, " 2\nx"]))
    expect run_command("solve --console algebra --pictures", input: "x*x")
      == CommandResult { stdout: "> x*x\nverified: x^2\n  |  2\n  | x\n" }
  })
}

test "earlier answers are kept when the console ends" with scenarios {
  with_tool(() => {
    Exec.register("algebra", replying(["x", "x", nines, "x"]))
    expect run_command("solve --console algebra", input: "x\ny\nz") == CommandResult {
      exit_code: 3,
      stdout: "> x\nverified: x\n> y\n",
      stderr: "formulas: the console ended; its last line was: out of memory\n",
    }
  })
}

test "a wrapped answer is recalled with one terminator, even if --again has its own"
    with scenarios {
  with_tool(() => {
    digits = "7".repeat(100)
    integer = "9".repeat(280)
    Exec.register("algebra", replying([digits[..80], digits, digits, digits, integer, digits]))
    expect run_command("solve --console algebra --again 'ws;'", input: "n")
      == CommandResult { stdout: "> n\nverified: {digits}\n  (window widened to 320 columns)\n" }
    expect Exec.stdin_of(0) == "n;\nws;\nws;\n{digits};\n{integer};\n{digits};\n"
  })
}

test "both pictures are shown if the wider window gets another answer" with scenarios {
  with_tool(() => {
    digits = "7".repeat(80)
    Exec.register("algebra", replying([digits, "%"]))
    expect run_command("solve --console algebra", input: "n") == CommandResult {
      exit_code: 1,
      stdout: "> n\nchanged: the wider window got a different answer (see --again)\n"
        + "  | {digits}\n  asked again, it drew:\n  | %\n  (window widened to 320 columns)\n",
    }
  })
}

test "an answer that comes too late isn't given to the next problem" (pieces: timing.Pieces)
    with scenarios {
  with_tool(() => {
    output = "20\n3: "
    late = each(0..output.size)
    var steps: List<ScriptStep> = [:stdout("1: ")]
    for reply in ["10\n2: ", "10\n2: ", "{nines}\n2: ", "10\n2: ", output[..late]] {
      steps.append([ScriptStep.read_until("\n")] + timing.in_pieces(reply, pieces))
    }

    steps.append([:sleep(61s), :stdout(output[late..])])
    for reply in ["20", "30", "30"] { steps.append([:read_until("\n"), :stdout("{reply}\n4: ")]) }
    Exec.register("algebra", Script { steps: steps + [:read_to_end] })
    quoted = ["", "2", "20", "20", "3", "3:"][late]
    expect run_command("solve --console algebra", input: "a\nb\nc") == CommandResult {
      exit_code: 1,
      stdout: "> a\nverified: 10\n> b\n{timeout_line}\n"
        + (if quoted.is_empty() { "" } else { "  | {quoted}\n" })
        + "> c\nverified: 30\n",
    }
  })
}

test "a wrong command line or a missing file exits with 2" with scenarios {
  with_tool(() => {
    arguments = each(
      "solve missing",
      "solve --prompt ''",
      "solve --timeout 0s",
      "solve --arg x",
      "solve --again 'a; b'",
    )
    expect run_command(arguments).exit_code == 2
  })
}

// Solves the problems in one run, and returns the line that follows each heading.
fn verdicts_for(
  take console: FakeConsole,
  problems: [Text],
  again: Str = "%",
  prompt: Filled = "#: ",
  label: Filled? = none,
) -> List<Text> {
  with Algebra = take console,
      Stdin = FakeStdin.new(problems.join("\n")),
      Stdout = FakeStdout.new(),
      Fs, Disk, FileInfo, FileControl = FakeDisk.new() {
    _ = solve_each(io.stdin(), Options {
      console: none,
      arg: [],
      prompt,
      again,
      label,
      error: [],
      pictures: false,
    })

    Stdout.out.utf8_lossy()
      .lines()
      .filter(line => not line.starts_with("> ") and not line.starts_with(" "))
      .map(line => copy line)
  }
}

const lost_line = "skipped: the last answer was lost in checking it, and this problem uses it"

const clipped_line =
  "clipped: the console cuts its lines short, so this may be only part of the answer"

test "a verified formula is what the student would get by hand, whatever came before" (
  drawn: Problems,
) {
  // With no messages, it's known exactly which problems are skipped.
  asked = drawn.filter(problem => not problem.is_message())
  var by_hand = problem_pool.calculator_with_names()
  verdicts = verdicts_for(FakeConsole { calculator: by_hand }, problem_pool.texts(asked))

  var is_lost = false, has_shown_any = false
  for index, problem in asked {
    line = verdicts[index]
    expect (line == lost_line) == (is_lost and problem.uses_last)

    (verdict, _) = line.cut(':')
    if problem is :late or (problem is :endless and not has_shown_any) { is_lost = true }
    if verdict is "skipped" | "error" | "timeout" { continue }
    has_shown_any = true
    answer = formula.write(by_hand.answer(problem.text))
    if verdict == "verified" { expect line == "verified: {answer}" }
    is_lost =
      verdict is "mismatch" | "changed" | "clipped" or (verdict == "verified" and answer.has('.'))
  }
}

// Whether the formula would now be worked out as something else, as 1 + z is after z: 1 + z.
fn is_stale(text: Str, take calculator: Calculator) -> Bool {
  (formula.write(calculator.answer(text)) catch _ { return true }) != text
}

test "% is the last real answer that was shown, or is skipped, whatever messages come between" (
  drawn: Problems,
) {
  // The console is measured first, since that would put an integer in the last answer's place.
  asked = [Problem.counted] + drawn + [Problem.called]
  var by_hand = problem_pool.calculator_with_names()
  verdicts = verdicts_for(FakeConsole { calculator: by_hand }, problem_pool.texts(asked))

  // A timeout straight after a message may cost a good last answer, as README.md says.
  var is_lost = false, follows_a_message = false, may_be_skipped = false
  for index, problem in asked {
    line = verdicts[index]
    if problem.uses_last {
      if is_lost { expect line == lost_line }
      if not is_lost and not may_be_skipped { expect line != lost_line }
    }

    if line == lost_line { continue }
    match problem {
      _ if problem.is_message() => follows_a_message = true
      :two => {}
      :endless => if follows_a_message { may_be_skipped = true }
      :late => is_lost = true
      else => {
        answer = formula.write(by_hand.answer(problem.text)) catch _ {
          expect line.starts_with("error")
          continue
        }

        if line.starts_with("verified") { expect line == "verified: {answer}" }
        is_typed_back = line.cut(':').0 is not "ambiguous" | "unreadable"
        is_lost = problem is :rounded | :stale
          or (is_typed_back and (answer.has('.') or is_stale(answer, by_hand)))
        (follows_a_message, may_be_skipped) = (false, false)
      }
    }
  }
}

test "a decimal loses the last answer, but not one that was given a name" {
  problems: List<Text> = ["0.50 + 2*3", "%*2", "r: 9.5E-7/x", "[r, 2.5b3]", "%[1]", "2 + 3", "%*2"]
  expect verdicts_for(FakeConsole {}, problems) == [
    "verified: 0.50 + 6",
    lost_line,
    "verified: 9.5E-7/x",
    "verified: [9.5E-7/x, 2.5b3]",
    lost_line,
    "verified: 5",
    "verified: 10",
  ]
}

test "a mismatch that's reported as wrapped loses the last answer too" {
  var calculator = Calculator()
  for statement in ["y: 1/{"x".repeat(40_000)} + z", "z: 2"] { _ = calculator.answer(statement) }
  verdicts = verdicts_for(FakeConsole { calculator }, ["y", "%*0"])
  expect verdicts[0].starts_with("wrapped:") and verdicts[1] == lost_line
}

test "the last answer goes by the name that --again gives it, less any terminator" {
  verdicts = verdicts_for(FakeConsole {}, ["10^100", "ws + 1", "rows"], again: each("ws", "ws;"))
  expect verdicts[0].starts_with("changed:") and verdicts[1..] == [lost_line, "verified: rows"]
}

test "no problem is skipped if the last answer has no name" {
  problems: List<Text> = ["y: x + 1", "x: 2", "y", "%*2", "y"]
  expect verdicts_for(FakeConsole {}, problems, again: "")[2..]
    == ["mismatch: x + 1", "verified: 6", "mismatch: x + 1"]
}

test "the last answer stays lost through a blank, and is back after an unreadable one"
    with scenarios {
  with_tool(() => {
    Exec.register("algebra", replying(["x", "y", nines, "y", "", "x < 1", "x < 1", "x < 2"]))
    ended = run_command("solve --console algebra", input: "a\nb\n% + 1\nc\n% + 2")
    expect ended.exit_code == 1 and ended.stdout.count(lost_line) == 1
    expect Exec.stdin_of(0) == "a;\nx;\n{nines};\nx;\nb;\nc;\n%;\n% + 2;\n"
  })
}

type OwnWidth = Int where 9 <= it <= 200
type Indent = u8 where it <= 8
type Trees = List<samples.Steps> where it.size <= 4

test "part of an answer is never verified as the whole, wherever the console cuts it" (
  trees: Trees,
  own_width: OwnWidth,
  indent: Indent,
  overflow: Overflow,
) {
  problems = trees.map(steps => formula.write(samples.tree_of(steps))) + ["2^300", "2^1000"]
  var by_hand = Calculator()
  for index, line in verdicts_for(FakeConsole { own_width, indent, overflow }, problems) {
    if line.strip_prefix("verified: ") is some(text) {
      expect text == formula.write(by_hand.answer(problems[index]))
    }
  }
}

// A tree that's padded with a name of any size, so that it may need any of the first few windows.
type Padding = Int where 1 <= it <= 1500
type PaddedTrees = List<(samples.Steps, Padding)> where it.size <= 3

test "an answer is whole and needs no wider a window, whenever the console looks at its width" (
  trees: PaddedTrees,
  indent: Indent,
  overflow: Overflow,
) {
  var at_once = FakeConsole { indent, overflow }, ruler = Ruler()
  var late = FakeConsole { indent, overflow, looks_before_prompt: true }, late_ruler = Ruler()
  for (steps, padding) in trees {
    problem = "{"x".repeat(padding)} + {formula.write(samples.tree_of(steps))}"
    expected = with Algebra = edit at_once { solver.solve(problem, "%", edit ruler) }
    answer = with Algebra = edit late { solver.solve(problem, "%", edit late_ruler) }
    expect answer == expected
  }
}

test "a problem that's retyped is verified whole or flagged, whenever the width is looked at" {
  digits = "1234567890".repeat(33).first_bytes(each(80, 320) + each(-5..5))
  problem = each("{digits}", "{digits}/x", "x + {digits}")
  console = FakeConsole { overflow: each(Overflow.all), looks_before_prompt: true }
  verdict = verdicts_for(console, [problem], again: "")[0]
  expect verdict == "verified: {problem}" or verdict.starts_with("changed:")
}

test "the last answer is widened like any other, if it's the whole problem" {
  var calculator = Calculator()
  _ = calculator.answer("10^100")
  console = FakeConsole { calculator, overflow: each(Overflow.all), looks_before_prompt: true }
  expect verdicts_for(console, ["%"]) == ["verified: 1{"0".repeat(100)}"]
}

test "a picture is clipped just if it has ink in the last four columns that the console shows" {
  set_time_limit(120s)
  own_width = each(13, 60, 77, 78, 80, 81, 100, 318, 320, 700)
  indent: u8 = each(0, 5)
  var problems = List<Text>(), expected = List<Text>()
  for spare in each([5, 4, 3, 4, 0, -1, 4], [-9, 3, 4, 1]) {
    digits = "1".repeat(own_width - indent - spare)
    problems.push(digits)
    expected.push(if spare >= 4 { "verified: {digits}" } else { clipped_line })
  }

  console = FakeConsole { own_width, indent, overflow: :clips }
  expect verdicts_for(console, problems) == expected
}

const timeout_line = "timeout: the console took too long, and was interrupted"

test "the run goes on after a problem that's interrupted" with scenarios {
  with_tool(() => {
    opening: List<ScriptStep> = [
      :stdout("1: "),
      :read_until("\n"),
      :stdout("hard;\nthinking\n  Is a zero? "),
      :read_until("\u{3}"),
      :stdout("\nInterrupted\n"),
    ]
    Exec.register("algebra", Script {
      steps: opening + replying(["%", "x", "x", nines, "x"]).steps,
    })

    expect run_command("solve --console algebra", input: "hard\nx") == CommandResult {
      exit_code: 1,
      stdout: "> hard\n{timeout_line}\n  | Is a zero?\n> x\nverified: x\n",
    }

    expect Exec.stdin_of(0) == "hard;\n\u{3}%;\nx;\nx;\n{nines};\nx;\n"
  })
}

test "the run stops if the console ends or hangs after the interrupt" with scenarios {
  with_tool(() => {
    steps: List<ScriptStep> = [
      :stdout("1: "),
      :read_until("\n"),
      :stdout("thinking\n"),
      :read_until("\u{3}"),
      :stdout("Interrupted\n"),
      :sleep(each(0s, 1h)),
    ]
    Exec.register("algebra", Script { steps })
    expect run_command("solve --console algebra", input: "hard\nx") == CommandResult {
      exit_code: 3,
      stdout: "> hard\n",
      stderr: "formulas: no prompt came in time (see --timeout and --prompt); "
        + "its last line was: thinking\n",
    }
  })
}

test "a console isn't interrupted before its first prompt" with scenarios {
  with_tool(() => {
    Exec.register("algebra", Script { steps: [:read_to_end] })
    ended = run_command("solve --console algebra", input: "x")
    expect ended.exit_code == 3 and ended.stdout == "" and Exec.stdin_of(0) == ""
  })
}

test "an interrupt keeps the last answer, unless the console finished the problem anyway" {
  problems: List<Text> = ["2*3", "spin", "1/0", "%*7", "late", "1/0", "%*7", "%", "5", "%*2"]
  complaint = "error: the console complained"
  expect verdicts_for(FakeConsole {}, problems) == [
    "verified: 6",
    timeout_line,
    complaint,
    "verified: 42",
    timeout_line,
    complaint,
    lost_line,
    lost_line,
    "verified: 5",
    "verified: 10",
  ]
}

// Returns the verdicts for the problems, and last for n, which says how often `counted` was worked.
fn verdicts_and_count(asked: [Problem], excuse: Excuse?, again: Str) -> List<Text> {
  texts = problem_pool.assignments + problem_pool.texts(asked) + ["n"]
  copy verdicts_for(FakeConsole { excuse }, texts, again)[problem_pool.assignments.size..]
}

test "a Ctrl-C that the console keeps changes no verdict, and each problem is worked once" (
  asked: Problems,
  excuse: Excuse,
) {
  verdicts = verdicts_and_count(asked, excuse, "%")
  expect verdicts == verdicts_and_count(asked, none, "%")
  expect verdicts[asked.size] == "verified: {1 + asked.count(problem => problem is :counted)}"
}

test "with no --again, a timeout changes no later verdict if the console didn't finish" (
  asked: Problems,
  excuse: Excuse?,
) {
  finished = asked.filter(problem => problem is not :endless | :late)
  verdicts = verdicts_and_count(asked.filter(problem => problem is not :late), excuse, "")
  expect verdicts.filter(line => line != timeout_line) == verdicts_and_count(finished, none, "")
}

test "a late answer doesn't pass for the last one by looking like an earlier one" {
  expect verdicts_for(FakeConsole {}, ["unseen", "set(1)", "late", "f(%)"])[3] == lost_line
}

test "an interrupt doesn't bring back a last answer that was lost" {
  expect verdicts_for(FakeConsole {}, ["0.5", "spin", "%*2"])[1..] == [timeout_line, lost_line]
}

const numbered_line =
  "skipped: checking changes the console's line numbers, and this problem uses one"

// In each, @ stands for the name that the console gives its lines, and # for a number.
table Usage   | text: Str         | names_a_line: Bool {
  alone       | "@#"              | true
  in_a_sum    | "% + @#*2"        | true
  argument    | "f(x, @#)"        | true
  saved       | "r: @#"           | true
  after_other | "a@# + @#x + @#"  | true
  longer      | "a@# + @#x + @#_" | false
  unnumbered  | "@ + #"           | false
  by_name     | "r: r + #"        | false
  last        | "% + #"           | false
}

type LineNumber = Int where 1 <= it <= 12
type Usages = List<(Usage, LineNumber)> where it.size <= 6

test "a problem that names a numbered line is skipped, and any other is answered as by hand" (
  usages: Usages,
) {
  name = each("d", "%o", "out_2")
  (prompt, label) = each(("(c#) ", "({name}#)"), ("{name}#> ", "="), ("#: ", "[#] {name}# ="))
  problems = usages.map(((usage, number)) => usage.text.replace("@", name).replace("#", "{number}"))

  var by_hand = Calculator()
  _ = by_hand.answer("r: 0")
  console = FakeConsole { calculator: by_hand, line_name: name }
  verdicts = verdicts_for(console, problems, prompt: prompt, label: label)
  for index, problem in problems {
    if usages[index].0.names_a_line {
      expect verdicts[index] == numbered_line
    } else {
      expect verdicts[index] == "verified: {formula.write(by_hand.answer(problem))}"
    }
  }
}
