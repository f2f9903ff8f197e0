// Whole runs in which a problem takes too long.
import exec { Script, ScriptStep }
import server/scenarios { CommandResult, run_command }
import ./fake_console { Excuse, FakeConsole }
import ./main { lost_line, nines, replying, timeout_line, verdicts_for, with_tool }
import ./problem_pool { Problem, Problems }
import ./timing

test "the run goes on after a problem that's interrupted" with scenarios {
  with_tool(() => {
    opening: List<ScriptStep> = [
      :stdout("1: "),
      :read_until("\n"),
      :stdout("hard;\nthinking\n  Is a zero? "),
      :read_until("\u{3}"),
      :stdout("\nInterrupted\n"),
    ]
    Exec.register("algebra", Script {
      steps: opening + replying(["%", "x", "x", nines, "x"]).steps,
    })

    expect run_command("solve --console algebra", input: "hard\nx") == CommandResult {
      exit_code: 1,
      stdout: "> hard\n{timeout_line}\n  | Is a zero?\n> x\nverified: x\n",
    }

    expect Exec.stdin_of(0) == "hard;\n\u{3}%;\nx;\nx;\n{nines};\nx;\n"
  })
}

test "the run stops if the console ends or hangs after the interrupt" with scenarios {
  with_tool(() => {
    steps: List<ScriptStep> = [
      :stdout("1: "),
      :read_until("\n"),
      :stdout("thinking\n"),
      :read_until("\u{3}"),
      :stdout("Interrupted\n"),
      :sleep(each(0s, 1h)),
    ]
    Exec.register("algebra", Script { steps })
    expect run_command("solve --console algebra", input: "hard\nx") == CommandResult {
      exit_code: 3,
      stdout: "> hard\n",
      stderr: "formulas: no prompt came in time (see --timeout and --prompt); "
        + "its last line was: thinking\n",
    }
  })
}

test "a console isn't interrupted before its first prompt" with scenarios {
  with_tool(() => {
    Exec.register("algebra", Script { steps: [:read_to_end] })
    ended = run_command("solve --console algebra", input: "x")
    expect ended.exit_code == 3 and ended.stdout == "" and Exec.stdin_of(0) == ""
  })
}

test "an answer that comes too late isn't given to the next problem" (pieces: timing.Pieces)
    with scenarios {
  with_tool(() => {
    output = "20\n3: "
    late = each(0..output.size)
    var steps: List<ScriptStep> = [:stdout("1: ")]
    for reply in ["10\n2: ", "10\n2: ", "{nines}\n2: ", "10\n2: ", output[..late]] {
      steps.append([ScriptStep.read_until("\n")] + timing.in_pieces(reply, pieces))
    }

    steps.append([:sleep(61s), :stdout(output[late..])])
    for reply in ["20", "30", "30"] { steps.append([:read_until("\n"), :stdout("{reply}\n4: ")]) }
    Exec.register("algebra", Script { steps: steps + [:read_to_end] })
    quoted = ["", "2", "20", "20", "3", "3:"][late]
    expect run_command("solve --console algebra", input: "a\nb\nc") == CommandResult {
      exit_code: 1,
      stdout: "> a\nverified: 10\n> b\n{timeout_line}\n"
        + (if quoted.is_empty() { "" } else { "  | {quoted}\n" })
        + "> c\nverified: 30\n",
    }
  })
}

test "an interrupt keeps the last answer, unless the console finished the problem anyway" {
  problems: List<Text> = ["2*3", "spin", "1/0", "%*7", "late", "1/0", "%*7", "%", "5", "%*2"]
  error_line = "error: the console complained"
  expect verdicts_for(FakeConsole {}, problems) == [
    "verified: 6",
    timeout_line,
    error_line,
    "verified: 42",
    timeout_line,
    error_line,
    lost_line,
    lost_line,
    "verified: 5",
    "verified: 10",
  ]
}

test "a late answer doesn't pass for the last one by looking like an earlier one" {
  expect verdicts_for(FakeConsole {}, ["unseen", "set(1)", "late", "f(%)"])[3] == lost_line
}

test "an interrupt doesn't bring back a last answer that was lost" {
  expect verdicts_for(FakeConsole {}, ["0.5", "spin", "%*2"])[1..] == [timeout_line, lost_line]
}

// Returns the verdicts for the problems, and last for n, which says how often `counted` was worked.
fn verdicts_and_count(asked: [Problem], excuse: Excuse?, again: Str) -> List<Text> {
  texts = problem_pool.assignments + problem_pool.texts(asked) + ["n"]
  copy verdicts_for(FakeConsole { excuse }, texts, again)[problem_pool.assignments.size..]
}

test "a Ctrl-C that the console keeps changes no verdict, and each problem is worked once" (
  asked: Problems,
  excuse: Excuse,
) {
  verdicts = verdicts_and_count(asked, excuse, "%")
  expect verdicts == verdicts_and_count(asked, none, "%")
  expect verdicts[asked.size] == "verified: {1 + asked.count(problem => problem is :counted)}"
}

test "with no --again, a timeout changes no later verdict if the console didn't finish" (
  asked: Problems,
  excuse: Excuse?,
) {
  finished = asked.filter(problem => problem is not :endless | :late)
  verdicts = verdicts_and_count(asked.filter(problem => problem is not :late), excuse, "")
  expect verdicts.filter(line => line != timeout_line) == verdicts_and_count(finished, none, "")
}
