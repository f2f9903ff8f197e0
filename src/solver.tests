import ./fake_console { FakeConsole, Overflow }
import ./samples
import ./stand_in/calculator { Calculator }

with Algebra = FakeConsole {}

// Solves a problem with nothing measured yet.
fn solve_alone(statement: Str, again: Str? = "%") -> Answer {
  var ruler = Ruler()
  solve(statement, again, edit ruler)
}

fn typed() -> List<Text> { Algebra.enter.calls.map(call => call.args.statement) }

test "a formula is typed back before it's verified" {
  expect solve_alone("1/2 + 1/3")
    == Answer { picture: Picture.of("5\n-\n6"), verdict: :verified("5/6") }
  expect typed() == ["1/2 + 1/3", "5/6", "9".repeat(79), "5/6"]
}

test "a formula that draws another picture isn't verified" {
  _ = solve_alone("y: x + 1")
  _ = solve_alone("x: 2")
  expect solve_alone("y").verdict == :mismatch("x + 1", Picture.of("3"))
}

test "an ambiguous picture is kept, and nothing is typed back" {
  expect solve_alone("a/b/c")
    == Answer { picture: Picture.of("a\n-\nb\n-\nc"), verdict: :ambiguous("a/(b/c)", "(a/b)/c") }
  expect typed() == ["a/b/c"]
}

test "an ambiguous picture is flagged once it has been drawn whole" {
  name = "a".repeat(100)
  answer = solve_alone("{name}/b/c")
  expect answer.verdict == :ambiguous("{name}/(b/c)", "({name}/b)/c") and answer.columns == 320
  expect typed() == ["{name}/b/c", "%", "%"]
}

test "a minus that merges with a bar doesn't get a formula verified" {
  Algebra.enter.answer_next(:drew(Display.of(" a\n--\n b")))
  expect solve_alone("-a/b").verdict == :mismatch("a/b", Picture.of("a\n-\nb"))
}

test "a formula that the console rejects isn't verified" {
  Algebra.enter.answer_next(:drew(Display.of("x")))
  Algebra.enter.answer_next(:complained(Picture.of("x")))
  expect solve_alone("x").verdict == :mismatch("x", Picture.of("x"))
}

test "a complaint isn't read as a product of its words" {
  expect solve_alone("1/0") == Answer { picture: Picture.of("no good"), verdict: :error }
}

test "blank and strange pictures are reported" {
  Algebra.enter.answer_next(:drew(Display.of("")))
  expect solve_alone("x").verdict == :blank
  Algebra.enter.answer_next(:drew(Display.of("x < 1")))
  expect solve_alone("x").verdict == :unreadable
}

test "nothing is verified by a console that's gone" {
  Algebra.enter.answer_next(:drew(Display.of("x")))
  Algebra.enter.answer_next(each(:broke_down(:ended), :timed_out, :malformed))
  expect solve_alone("x") fails Breakdown(_)
}

type Indent = u8 where it <= 40

test "whatever the stand-in draws is verified as its own answer, or flagged" (
  steps: samples.Steps,
  indent: Indent,
  overflow: Overflow,
) {
  (Algebra.indent, Algebra.overflow) = (indent, overflow)
  problem = formula.write(samples.tree_of(steps))
  var reference = Calculator()
  expected = reference.answer(problem) catch _ { return }
  verdict = solve_alone(problem).verdict
  expect verdict is :ambiguous(_, _) or verdict == :verified(formula.write(expected))
}

test "a wrapped answer is recalled in a wider window, so an assignment isn't made twice" {
  _ = solve_alone("n: 1")
  answer = solve_alone("n: n*10^400")
  expect answer.verdict == :verified("1" + "0".repeat(400)) and answer.columns == 1280
  expect typed()[4..9] == ["n: n*10^400", "%", "%", "%", "%"]
}

test "every digit is kept, on either side of a window's edge" {
  digits = "1234567890".repeat(33).first_bytes(each(80, 320) + each(-5..5))
  problem = each("{digits}", "{digits}/x", "x^{digits}", "{digits} - x", "matrix([{digits}, x])")
  expect solve_alone(problem).verdict == :verified(problem)
}

test "an answer is whole, wherever a console clips it" {
  (Algebra.indent, Algebra.overflow) = (each(0, 4), each(:clips, :clips_early))
  name = "x".repeat(each(68..82))
  problem = each("{name} + y", "{name}*y^2", "1/{name} - y", "matrix([{name}, y])")
  expect solve_alone(problem).verdict == :verified(problem)
}

test "another answer isn't taken for the one that wrapped" {
  answer = solve_alone("10^100", again: each("ws", "1/0", "10^101"))
  expect answer.verdict is :changed(_) and answer.picture.text().count("0") == 100
}

test "a retyped problem's second answer isn't taken for the rest of its first" {
  _ = solve_alone("10^75")
  answer = solve_alone("%*10", again: none)
  expect answer.verdict is :changed(_) and answer.picture.text() == "1" + "0".repeat(76)
}

test "a formula is the problem's own answer, even if asking again would change that" {
  set_time_limit(120s)
  Algebra.overflow = each(Overflow.all)
  step = each("-n", "10*n", "n + 9", "1/n", "n*n", "n/10", "n")
  start =
    "n: {each("10^k + 3", "10^k/7")}".replace("k", "{each(74, 75, 76, 77, 78, 79, 80, 318, 319)}")
  problem = "n: {step}"
  var reference = Calculator()
  _ = reference.answer(start)
  _ = Algebra.calculator.answer(start)

  is_retyped = each(true, false)
  verdict = solve_alone(problem, again: if is_retyped { none } else { "%" }).verdict
  if verdict is :changed(_) {
    expect is_retyped and step != "n"
  } else {
    expect verdict == :verified(formula.write(reference.answer(problem)))
  }
}

test "the widest window is used nearly to its edge, and what overflows it is kept as drawn" {
  expect solve_alone("1/" + "x".repeat(65_531)).verdict is :verified(_)
  expect solve_alone("1/" + "x".repeat(65_532)).verdict == :wrapped
  answer = solve_alone("1/" + "x".repeat(65_536))
  expect answer.verdict == :wrapped and answer.picture.text().count("x") == 65_536
}

test "a tall picture that fills most of the widest window gets a formula only if it's verified" {
  name = "x".repeat(40_000)
  _ = solve_alone("y: 1/{name} + z")
  _ = solve_alone("z: 2")
  answer = solve_alone(each("y", "{name}/b/c"))
  expect answer.verdict == :wrapped and answer.picture.text().contains(name)
}

test "an answer that even the widest window clips at a blank gets no formula" {
  Algebra.overflow = :clips
  expect solve_alone("1/" + "x".repeat(65_534) + " + y").verdict == :wrapped
}

test "a console that ignores its window's size gets no formula" {
  wrapped = Display.of("1".repeat(80) + "\n234")
  for _ in 0..3 { Algebra.enter.answer_next(:drew(wrapped)) }
  expect solve_alone("x")
    == Answer { picture: wrapped.picture, verdict: :unreadable, columns: 320, was_widened: true }
}

// A console that prints a stray answer just after one statement is typed. Nothing shows that it's
// out of turn, so each reply from then on belongs to the statement before.
type LateConsole { console: FakeConsole, statements_in_step: Int, owed: Algebra.enter }

LateConsole is Algebra {
  fn enter(edit self, statement: Str) -> Algebra.enter {
    reply = @console.enter(statement)
    @statements_in_step -= 1
    if @statements_in_step >= 0 { reply } else { replace(edit @owed, reply) }
  }

  fn interrupt(self, _statement: Str) -> Algebra.interrupt { :no_prompt }
  fn columns(self) -> Columns { @console.width }
  fn resize(edit self, columns: Columns) { @console.width = columns }
}

table Problem | text: Str {
  name        | "x"
  fraction    | "1/2"
  wide        | "10^100"
  other_wide  | "10^101"
  tower       | "a/b/c"
  mistake     | "1/0"
}

type Problems = List<Problem> where it.size <= 8
type Count = Int where 0 <= it <= 6

test "a console that's one answer behind never gets another problem's formula verified" (
  problems: Problems,
  statements_in_step: Count,
  stray: Problem,
) {
  var source = FakeConsole {}, ruler = Ruler()
  owed = source.enter(stray.text)
  with Algebra = LateConsole { console: FakeConsole {}, statements_in_step, owed } {
    for problem in problems {
      if solve(problem.text, "%", edit ruler).verdict is :verified(text) {
        var reference = Calculator()
        expect text == formula.write(reference.answer(problem.text))
      }
    }
  }
}

test "a complaint about the first recall isn't passed over, since it may be the problem's own" {
  var source = FakeConsole {}
  owed = source.enter("1/0")
  with Algebra = LateConsole { console: FakeConsole {}, statements_in_step: 0, owed } {
    var ruler = Ruler()
    _ = solve("10^100", "%", edit ruler)
    expect solve("1/0", "%", edit ruler).verdict is :changed(_)
  }
}

test "a console that wraps at the window's edge and cuts before it is caught" {
  (Algebra.own_width, Algebra.indent) = (60, 8)
  expect solve_alone("10^47").verdict is :verified(_)
  expect solve_alone("10^48").verdict == :clipped
}

test "a mismatch that may be cut is clipped, and a picture with no formula is left as it was" {
  for statement in ["y: alpha + x + gamma", "x: 2"] { _ = Algebra.calculator.answer(statement) }
  Algebra.own_width = 9
  expect solve_alone("y")
    == Answer { picture: Picture.of("alpha + x"), verdict: :clipped, is_lost: true }
  for problem in ["1/abcdefghi/c", "f(abcdefghi)"] {
    answer = solve_alone(problem)
    expect answer.verdict is :ambiguous(_, _) | :unreadable and not answer.is_lost
    expect typed().last() == problem
  }
}

test "a console that cuts only at the window's edge is used up to its last four columns" {
  (Algebra.indent, Algebra.overflow) = (each(0, 4), each(Overflow.all))
  var ruler = Ruler()
  for columns in [80, 320, 1280] {
    digits = "1".repeat(columns - 4 - Algebra.indent)
    answer = solve(digits, "%", edit ruler)
    expect answer.verdict == :verified(digits) and answer.columns == columns
  }
}

test "a console that refuses a long integer isn't taken to cut its lines" {
  Algebra.enter.answer_next(:drew(Display.of("x")))
  Algebra.enter.answer_next(:drew(Display.of("x")))
  Algebra.enter.answer_next(:complained(Picture.of("999 is the most")))
  expect solve_alone("x") == Answer { picture: Picture.of("x"), verdict: :verified("x") }
}

test "an answer is lost if its formula doesn't bring it back after measuring" {
  expect solve_alone("%")
    == Answer { picture: Picture.of("%"), verdict: :verified("%"), is_lost: true }
}

test "an answer is lost once a decimal is typed back, and not if it's only drawn" {
  for problem in ["0.5", "[x, f(y^a[1.0e+20])]", "0.{"3".repeat(100)}"] {
    answer = solve_alone(problem)
    expect answer.verdict == :verified(problem) and answer.is_lost
  }

  answer = solve_alone("0.5/abc/def")
  expect answer.verdict is :ambiguous(_, _) and not answer.is_lost
}

test "a cut is measured again once the console draws past it, or its window has grown" {
  var ruler = Ruler()
  Algebra.own_width = 40
  expect solve("10^39", "%", edit ruler).verdict == :clipped
  Algebra.own_width = 78
  expect solve("10^50", "%", edit ruler).verdict is :verified(_)
  expect solve("10^75", "%", edit ruler).verdict == :clipped
  Algebra.own_width = 318
  expect solve("10^76", "%", edit ruler).verdict is :verified(_)
}

test "a long run is measured only a few times, however its answers grow" {
  Algebra.own_width = each(none, 13, 200)
  var ruler = Ruler()
  for size in 1..400 { _ = solve("x".repeat(size), "%", edit ruler) }
  expect typed().count(statement => statement.starts_with("9")) <= 4
}

test "a problem that takes too long is interrupted once, and isn't tried again" {
  Algebra.interrupt.answer_next(:stopped(Picture.of("Is a zero?")))
  expect solve_alone("spin") == Answer { picture: Picture.of("Is a zero?"), verdict: :timeout }
  expect typed() == ["spin"] and Algebra.interrupt.calls.size == 1
}

test "the run stops if the interrupt doesn't bring its prompt back" {
  Algebra.interrupt.answer_next(each(:no_prompt, :timed_out, :malformed))
  expect solve_alone("spin") fails Breakdown.no_prompt
  expect Algebra.interrupt.calls.size == 1
}

test "time that runs out in asking again, typing back or measuring brings no interrupt" {
  digits = "7".repeat(100)
  replies = [digits[..80], digits, digits, digits, "9".repeat(280)]
  for reply in replies.first_items(each(1..=replies.size)) {
    Algebra.enter.answer_next(:drew(Display.of(reply)))
  }

  Algebra.enter.answer_next(:broke_down(:no_prompt))
  expect solve_alone("n", again: each(none, "%")) fails Breakdown.no_prompt
  expect Algebra.interrupt never called
}

test "a spare statement that takes too long is interrupted too, and another takes its place" {
  Algebra.excuse = each(none, :message)
  use_up_interrupt("spin")
  expect typed() == ["spin", "0"] and Algebra.interrupt.calls.size == 1
  expect solve_alone("2 + 3").verdict == :verified("5")
}

test "the run stops if no spare statement gets its prompt" {
  for _ in 0..2 { Algebra.enter.answer_next(:broke_down(:no_prompt)) }
  expect use_up_interrupt("%") fails Breakdown.no_prompt
  expect Algebra.interrupt.calls.size == 1
}
