// These tests run the real main on a simulated machine. test/ tries it on real pseudo-terminals.
// last_answer.tests, numbered_lines.tests, timeout.tests and width.tests have whole runs on those
// subjects, and use the helpers that come first here.
import exec { Script, ScriptStep }
import system { FakeDisk, FakeStdin, FakeStdout }
import server/scenarios { CommandResult, run_command }
import ./fake_console { FakeConsole }

pub fn with_tool(scene: fn()) { scenarios.run(main, autostart: false, scene) }

// Solves the problems in one run, and returns the line that follows each heading.
pub fn verdicts_for(
  take console: FakeConsole,
  problems: [Text],
  again: Str = "%",
  prompt: Filled = "#: ",
  label: Filled? = none,
) -> List<Text> {
  with Algebra = take console,
      Stdin = FakeStdin.new(problems.join("\n")),
      Stdout = FakeStdout.new(),
      Fs, Disk, FileInfo, FileControl = FakeDisk.new() {
    _ = solve_each(io.stdin(), Options {
      console: none,
      arg: [],
      prompt,
      again,
      label,
      error: [],
      pictures: false,
    })

    Stdout.out.utf8_lossy()
      .lines()
      .filter(line => not line.starts_with("> ") and not line.starts_with(" "))
      .map(line => copy line)
  }
}

// What a console draws when it's measured, after the first formula is typed back.
pub const nines: Text = "9".repeat(79)

// A console that gives these replies and then ends.
pub fn replying(replies: [Str]) -> Script {
  var steps: List<ScriptStep> = [:stdout("1: ")]
  for reply in replies { steps.append([:read_until("\n"), :stdout("{reply}\n1: ")]) }
  steps.append([:read_until("\n"), :stdout("out of memory\n")])
  Script { steps }
}

pub const lost_line = "skipped: the last answer was lost in checking it, and this problem uses it"

pub const timeout_line = "timeout: the console took too long, and was interrupted"

test "the stand-in answers each statement, and carries on after a mistake" with scenarios {
  with_tool(() => {
    expect run_command("stand-in", input: "1/0;\nx\n(;\nx^(1 + 1);\n") == CommandResult {
      stdout: "Practice algebra console. End each statement with a semicolon.\n"
        + "\n1: \n***** division by zero\n"
        + "\n2: \n***** missing semicolon\n"
        + "\n3: \n***** syntax error\n"
        + "\n4: \n 2\nx\n"
        + "\n5: ",
    }
  })
}

test "each verdict is reported, and a flagged picture is kept as drawn" with scenarios {
  with_tool(() => {
    Exec.register("algebra", replying([
      " 2\nx",
      " 2\nx",
      nines,
      " 2\nx",
      "x y",
      "y x",
      "a\n-\nb\n-\nc",
      "verified: x",
      "***** no",
      "",
    ]))
    problems = "# Homework\none;\n\ntwo\nthree\nfour\nfive\nsix\nseven; eight"
    ended = run_command("solve --console algebra", input: problems)
    expect ended.exit_code == 1
    expect ended.stdout == """
      > one;
      verified: x^2
      > two
      mismatch: x*y
        | x y
        typed back, it drew:
        | y x
      > three
      ambiguous: its readings include a/(b/c) and (a/b)/c
        | a
        | -
        | b
        | -
        | c
      > four
      unreadable: no formula fits this picture
        | verified: x
      > five
      error: the console complained
        | ***** no
      > six
      blank: the console drew nothing
      > seven; eight
      skipped: a problem has to be one statement, with no control characters

      """
  })
}

test "a picture with more than two readings isn't said to be one of just two" with scenarios {
  with_tool(() => {
    Exec.register("algebra", replying(["a\n-\nb\n-\nc\n-\nd"]))
    expect run_command("solve --console algebra", input: "(a/b)/(c/d)").stdout.lines()[1]
      == "ambiguous: its readings include a/(b/(c/d)) and a/((b/c)/d)"
  })
}

test "it exits with 0 if every answer is verified" with scenarios {
  with_tool(() => {
    Exec.register("algebra", replying([" 2\nx", " 2\nx", nines, " 2\nx"]))
    expect run_command("solve --console algebra --pictures", input: "x*x")
      == CommandResult { stdout: "> x*x\nverified: x^2\n  |  2\n  | x\n" }
  })
}

test "earlier answers are kept when the console ends" with scenarios {
  with_tool(() => {
    Exec.register("algebra", replying(["x", "x", nines, "x"]))
    expect run_command("solve --console algebra", input: "x\ny\nz") == CommandResult {
      exit_code: 3,
      stdout: "> x\nverified: x\n> y\n",
      stderr: "formulas: the console ended; its last line was: out of memory\n",
    }
  })
}

test "a wrong command line or a missing file exits with 2" with scenarios {
  with_tool(() => {
    arguments = each(
      "solve missing",
      "solve --prompt ''",
      "solve --timeout 0s",
      "solve --arg x",
      "solve --again 'a; b'",
    )
    expect run_command(arguments).exit_code == 2
  })
}
