import exec { FakeExec, FakeStreams, Script, ScriptStep, Scripts }
import ./picture { Display, Picture }
import ./timing

with Exec, Scripts = FakeExec.new(), Net = FakeStreams.new()

// Starts a console that plays these steps once its first statement has been typed.
fn console(steps: [ScriptStep]) -> Session {
  opening: List<ScriptStep> = [:stdout("Welcome\r\n1: "), :read_until(";\n")]
  Exec.register("algebra", Script { steps: opening + steps })
  var started = Session.start("algebra", Dialect {}, 10s)
  started.wait_until_ready()
  started
}

test "an answer lasts until the next prompt, however slowly it comes" {
  with Algebra = console([
    :stdout(" 2\r\n"),
    :sleep(4s),
    :stdout("x\r\n2"),
    :sleep(4s),
    :stdout(": "),
    :read_to_end,
  ]) {
    expect Algebra.enter("x^2") == :drew(Display.of(" 2\nx"))
  }

  expect Exec.stdin_of(0) == "x^2;\n"
}

test "an error is told from a picture" {
  with Algebra = console([:stdout("***** no\r\n2: "), :read_to_end]) {
    expect Algebra.enter("x") == :complained(Picture.of("***** no"))
  }
}

test "half an answer from a console that ends isn't an answer" {
  with Algebra = console([:stdout("123")]) { expect Algebra.enter("x") == :broke_down(:ended) }
}

test "a console that hangs is given up" {
  with Algebra = console([:stdout("123\r\n"), :sleep(1h)]) {
    expect Algebra.enter("x") == :broke_down(:no_prompt)
  }
}

test "two answers to one statement are noticed" {
  with Algebra = console([:stdout("a\r\n2: b\r\n3: "), :read_to_end]) {
    expect Algebra.enter("a$ b") == :broke_down(:out_of_step)
  }
}

test "a second answer isn't taken for the next statement's" {
  with Algebra = console([:stdout("a\r\n2: "), :sleep(1s), :stdout("b\r\n3: "), :read_to_end]) {
    _ = Algebra.enter("a$ b")
    _ = tasks.sleep(2s)
    expect Algebra.enter("c") == :broke_down(:out_of_step)
  }
}

test "a second answer isn't taken for the one in a wider window" {
  with Algebra = console([:stdout("a\r\n2: "), :sleep(1s), :stdout("b\r\n3: "), :read_to_end]) {
    _ = Algebra.enter("a$ b")
    _ = tasks.sleep(2s)
    expect Algebra.resize(320) fails Breakdown.out_of_step
  }
}

type Kind = number | power | error | nothing

// How a console answers one statement, and how long it's left idle afterward.
data Turn { kind: Kind, echoes: Bool, has_color: Bool, pieces: timing.Pieces, is_left_idle: Bool }
type Turns = List<Turn> where 1 <= it.size <= 6

// No two turns draw the same picture, unless they draw none.
fn Turn.drawing(self, number: Int) -> Text {
  match @kind {
    :number => "    {number}00\n"
    :power => " {number}\nx\n"
    :error => "***** error {number}\n"
    :nothing => ""
  }
}

fn Turn.output(self, number: Int) -> Text {
  echo = if @echoes { "p{number};\n" } else { "" }
  prompt = if @has_color { "\u{1b}[1m{number + 1}: \u{1b}[0m" } else { "{number + 1}: " }
  (echo + @drawing(number) + prompt).replace("\n", "\r\n")
}

fn Turn.reply(self, number: Int) -> Algebra.enter {
  display = Display.of(@drawing(number))
  if @kind is :error { :complained(display.picture) } else { :drew(display) }
}

test "each statement gets its own answer, however the output is split and delayed" (turns: Turns) {
  var steps = List<ScriptStep>()
  for index, turn in turns {
    steps.append(timing.in_pieces(turn.output(index + 1), turn.pieces) + [:read_until(";\n")])
  }

  with Algebra = console(steps) {
    for index, turn in turns {
      expect Algebra.enter("p{index + 1}") == turn.reply(index + 1)
      if turn.is_left_idle { _ = tasks.sleep(1500ms) }
    }
  }
}

test "the end of a colored prompt isn't the start of the next answer" {
  output = "a\r\n\u{1b}[1m2: \u{1b}[0m"
  later: List<ScriptStep> = [:read_until(";\n"), :stdout("b\r\n3: "), :read_to_end]
  with Algebra = console(timing.cut_at(output, each(1..output.size)) + later) {
    expect Algebra.enter("a") == :drew(Display.of("a"))
    expect Algebra.enter("b") == :drew(Display.of("b"))
  }
}

test "a second answer stops the run if it comes before the next statement" (
  first: Turn,
  second: Turn,
) {
  extra = Turn { ..second, echoes: false, has_color: false }.output(2)
  steps = timing.in_pieces(first.output(1), first.pieces) + timing.in_pieces(extra, second.pieces)
  with Algebra = console(steps + [:read_to_end]) {
    reply = Algebra.enter("p1")
    if reply is :broke_down(breakdown) {
      // Two prompts on one line aren't a prompt.
      expect breakdown == if second.kind is :nothing { :no_prompt } else { :out_of_step }
    } else {
      expect reply == first.reply(1)
      _ = tasks.sleep(10s)
      expect Algebra.enter("p2") == :broke_down(:out_of_step)
    }
  }

  expect Exec.stdin_of(0) == "p1;\n"
}

test "a prompt that's redrawn for a wider window isn't the end of the answer" (
  turn: Turn,
  has_numbers: Bool,
) {
  redraw = each("\r", "\r   \r", "\r\u{1b}[K", "\r\n", "") + "2: "
  if turn.kind is :nothing { return }
  output = if has_numbers { turn.output(2) } else { turn.output(2).replace("3: ", "2: ") }
  opening: List<ScriptStep> = [:stdout("a\r\n2: "), :read_until(";\n")]
  with Algebra =
      console(opening + timing.in_pieces(redraw + output, turn.pieces) + [:read_to_end]) {
    _ = Algebra.enter("p1")
    Algebra.resize(320)
    expect Algebra.enter("p2") == turn.reply(2)
  }
}

test "a prompt that's redrawn before the next statement is typed isn't out of turn" {
  with Algebra = console([
    :stdout("a\r\n2: "),
    :sleep(1s),
    :stdout("\r\n2: "),
    :read_until(";\n"),
    :stdout("a\r\n3: "),
    :read_to_end,
  ]) {
    _ = Algebra.enter("a")
    Algebra.resize(320)
    _ = tasks.sleep(2s)
    expect Algebra.enter("%") == :drew(Display.of("a"))
  }
}

test "it doesn't matter how much of a redrawn prompt comes before the next statement" (turn: Turn) {
  redraw = each("\r", "\r   \r", "\r\u{1b}[K", "\r\n", "") + "2: "
  early = each(0..=redraw.size)
  if turn.kind is :nothing { return }
  opening: List<ScriptStep> = [
    :stdout("a\r\n2: "),
    :sleep(1s),
    :stdout(redraw[..early]),
    :read_until(";\n"),
  ]
  rest = timing.in_pieces(redraw[early..] + turn.output(2), turn.pieces)
  with Algebra = console(opening + rest + [:read_to_end]) {
    _ = Algebra.enter("p1")
    Algebra.resize(320)
    _ = tasks.sleep(2s)
    expect Algebra.enter("p2") == turn.reply(2)
  }
}

test "a prompt that's redrawn one statement late isn't a blank answer" {
  with Algebra = console([
    :stdout("a\r\n2: "),
    :read_until(";\n"),
    :stdout("a\r\n3: "),
    :read_until(";\n"),
    :stdout("\r\u{1b}[K3: "),
    :sleep(1s),
    :stdout("b\r\n4: "),
    :read_to_end,
  ]) {
    _ = Algebra.enter("a")
    Algebra.resize(320)
    _ = Algebra.enter("%")
    expect Algebra.enter("b") == :drew(Display.of("b"))
  }
}

// The redraw comes in two parts, and the next statement is typed before, between or after them.
test "a prompt that's redrawn in place changes no answer, whenever it comes" (turn: Turn) {
  redraw = each("\r", "\r      \r", "\r\u{1b}[K") + "2: "
  early = each(0..=redraw.size)
  var steps: List<ScriptStep> = if each(true, false) {
    [:stdout("a\r\n2: " + redraw[..early])]
  } else {
    timing.cut_at("a\r\n2: " + redraw[..early], 6)
  }

  steps.append([ScriptStep.sleep(3s)] + timing.in_pieces(redraw[early..], []))
  steps.append([ScriptStep.read_until(";\n")] + timing.in_pieces(turn.output(2), turn.pieces))
  with Algebra = console(steps + [:read_to_end]) {
    expect Algebra.enter("p1") == :drew(Display.of("a"))
    _ = tasks.sleep(each(0s, 2s, 5s))
    expect Algebra.enter("p2") == turn.reply(2)
  }
}

test "only the first answer after a resize can't be blank" {
  var steps = List<ScriptStep>()
  for reply in ["a\r\n1: ", "a\r\n1: ", "1: "] {
    steps.append([:stdout(reply), :read_until(";\n")])
  }

  with Algebra = console(steps) {
    _ = Algebra.enter("a")
    Algebra.resize(320)
    _ = Algebra.enter("%")
    expect Algebra.enter("b") == :drew(Display.of(""))
  }
}

// Starts a console that prints this much of an answer in time, and plays the steps after Ctrl-C.
fn overdue_console(printed: Str, steps: [ScriptStep]) -> Session {
  opening: List<ScriptStep> = [:stdout(printed), :read_until(ctrl_c)]
  var started = console(opening + steps)
  expect started.enter("slow") == :broke_down(:no_prompt)
  started
}

fn answering(output: Str) -> List<ScriptStep> {
  [:read_until(";\n"), :stdout(output), :read_to_end]
}

test "an interrupt brings the prompt back, and the next statement gets its own answer" (
  pieces: timing.Pieces,
) {
  (printed, quoted) = each(
    ("", ""),
    ("slow;\r\n", ""),
    ("slow;\r\nIs a zero? ", "Is a zero?"),
    ("one\r\n   two\r\n\r\n", "two"),
  )
  message = each("", "\r\nInterrupted\r\n", "\r\u{1b}[K", "\r\n***** break\r\n")
  steps = timing.in_pieces(message + each("1: ", "2: "), pieces) + answering("b\r\n3: ")
  with Algebra = overdue_console(printed, steps) {
    expect Algebra.interrupt("slow") == :stopped(Picture.of(quoted))
    expect Algebra.enter("b") == :drew(Display.of("b"))
  }

  expect Exec.stdin_of(0) == "slow;\n{ctrl_c}b;\n"
}

test "a prompt that had begun when time ran out still counts" {
  output = "a\r\n\u{1b}[1m12: "
  cut = each(0..output.size)
  rest = [ScriptStep.stdout(output[cut..])] + answering("b\r\n13: ")
  with Algebra = overdue_console(output[..cut], rest) {
    expect Algebra.interrupt("slow") is :stopped(_)
    expect Algebra.enter("b") == :drew(Display.of("b"))
  }
}

test "the wait after an interrupt ends, and what the console said about it is dropped" {
  var steps = List<ScriptStep>()
  for _ in 0..each(1, 100) { steps.append([:stdout("Interrupted\r\n"), :sleep(1s)]) }
  var session = overdue_console("working\r\n", steps)
  start = Clock.monotonic()
  expect session.interrupt("slow") == :no_prompt
  expect Clock.monotonic() - start <= 10s
  expect session.last_line() == "working"
  expect Exec.stdin_of(0) == "slow;\n{ctrl_c}"
}

test "a late answer and the interrupt may each bring a prompt" (pieces: timing.Pieces) {
  second = each("\r\nInterrupted\r\n3: ", "3: ", "\r\n2: ", "\r\u{1b}[K2: ")
  var steps: List<ScriptStep> = [
    :sleep(each(0s, 4s)),
    :stdout("late\r\n2: "),
    :sleep(each(0s, 900ms)),
    :stdout(second[..1]),
  ]
  steps.append(timing.in_pieces(second[1..], pieces) + answering("b\r\n4: "))
  with Algebra = overdue_console("", steps) {
    expect Algebra.interrupt("slow") == :stopped(Picture.of(""))
    expect Algebra.enter("b") == :drew(Display.of("b"))
  }
}

test "a second prompt is caught even if the first only just came in time" {
  steps: List<ScriptStep> = [:sleep(9900ms), :stdout("2: "), :sleep(500ms), :stdout("\r\n3: ")]
  with Algebra = overdue_console("", steps + answering("b\r\n4: ")) {
    expect Algebra.interrupt("slow") is :stopped(_)
    expect Algebra.enter("b") == :drew(Display.of("b"))
  }
}

test "a console that goes on after its prompt, and then ends or hangs, isn't back" {
  steps: List<ScriptStep> = [:stdout("2: "), :sleep(500ms), :stdout("oops"), :sleep(each(0s, 1h))]
  with Algebra = overdue_console("", steps) {
    start = Clock.monotonic()
    expect Algebra.interrupt("slow") == :no_prompt and Clock.monotonic() - start <= 10s
  }
}

test "the wait for quiet ends, even if prompts keep coming" {
  var steps = List<ScriptStep>()
  for _ in 0..100 { steps.append([:stdout("\r\n2: "), :sleep(700ms)]) }
  with Algebra = overdue_console("", steps) {
    start = Clock.monotonic()
    expect Algebra.interrupt("slow") is :stopped(_) and Clock.monotonic() - start <= 11s
    _ = tasks.sleep(1s)
    expect Algebra.enter("b") == :broke_down(:out_of_step)
  }
}
