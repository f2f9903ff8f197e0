// The problems that generated runs are made of, for a FakeConsole.
import ./stand_in/calculator { Calculator }

pub table Problem | text: Str     | uses_last: Bool {
  counted         | "n: n + 1"    | false
  rounded         | "0.5"         | false
  stale           | "y"           | false  // Its formula is x + 1, which is now worked out as 3.
  recalled        | "z"           | false
  constant        | "%pi"         | false
  wide            | "10^100"      | false
  tower           | "n/b/c"       | false
  strange         | "set(n)"      | false
  mistake         | "1/0"         | false
  two             | "a; b"        | false
  help            | "help"        | false
  menu            | "menu"        | false
  unknown         | "what"        | false
  endless         | "spin"        | false
  late            | "late"        | false
  called          | "f(%)"        | true
  doubled         | "%*2"         | true
  saved           | "z: 1 + %"    | true
  decimal         | "z: [0.5, %]" | true
  item            | "%[1]"        | true
}

// These aren't answered, and leave the last answer alone.
pub fn Problem.is_message(self) -> Bool { self is :help | :menu | :unknown }

pub type Problems = List<Problem> where it.size <= 20

pub fn texts(problems: [Problem]) -> List<Text> { problems.map(problem => copy problem.text) }

// These set the names that the problems use.
pub const assignments: List<Text> = ["y: x + 1", "x: 2", "n: 1"]

pub fn calculator_with_names() -> Calculator {
  var calculator = Calculator()
  for statement in assignments { _ = calculator.answer(statement) }
  calculator
}
