import exec { FakeExec, FakeStreams, Script, ScriptStep, Scripts }
import ./picture { Display, Picture }

with Exec, Scripts = FakeExec.new(), Net = FakeStreams.new()

// Starts a console that plays these steps once its first statement has been typed.
fn console(steps: [ScriptStep]) -> Session {
  opening: List<ScriptStep> = [:stdout("Welcome\r\n1: "), :read_until(";\n")]
  Exec.register("algebra", Script { steps: opening + steps })
  var started = Session.start("algebra", Dialect {}, 10s)
  started.wait_until_ready()
  started
}

test "an answer lasts until the next prompt, however slowly it comes" {
  with Algebra = console([
    :stdout(" 2\r\n"),
    :sleep(4s),
    :stdout("x\r\n2"),
    :sleep(4s),
    :stdout(": "),
    :read_to_end,
  ]) {
    expect Algebra.enter("x^2") == :drew(Display.of(" 2\nx"))
  }

  expect Exec.stdin_of(0) == "x^2;\n"
}

test "an error is told from a picture" {
  with Algebra = console([:stdout("***** no\r\n2: "), :read_to_end]) {
    expect Algebra.enter("x") == :complained(Picture.of("***** no"))
  }
}

test "half an answer from a console that ends isn't an answer" {
  with Algebra = console([:stdout("123")]) { expect Algebra.enter("x") == :lost(:ended) }
}

test "a console that hangs is given up" {
  with Algebra = console([:stdout("123\r\n"), :sleep(1h)]) {
    expect Algebra.enter("x") == :lost(:no_prompt)
  }
}

test "two answers to one statement are noticed" {
  with Algebra = console([:stdout("a\r\n2: b\r\n3: "), :read_to_end]) {
    expect Algebra.enter("a$ b") == :lost(:out_of_step)
  }
}

test "a second answer isn't taken for the next statement's" {
  with Algebra = console([:stdout("a\r\n2: "), :sleep(1s), :stdout("b\r\n3: "), :read_to_end]) {
    _ = Algebra.enter("a$ b")
    _ = tasks.sleep(2s)
    expect Algebra.enter("c") == :lost(:out_of_step)
  }
}
