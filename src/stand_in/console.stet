// A small stand-in for the old algebra console, for practice.
import io
import ../tokens { BadSyntax }
import ./calculator { Calculator, NoSuchItem }
import ./drawing
import ./ratio

pub fn run() {
  var calculator = Calculator(), input = io.stdin(), count = 1
  io.write_stdout("Practice algebra console. End each statement with a semicolon.\n")
  loop {
    io.write_stdout("\n{count}: ")
    line = input.read_line() else return
    io.write_stdout("\n{respond(edit calculator, line.utf8_lossy())}\n")
    count += 1
  }
}

fn respond(edit calculator: Calculator, line: Str) -> Text {
  statement = line.trim().strip_suffix(";") else return "***** missing semicolon"
  answer = calculator.answer(statement) catch e {
    return match e {
      BadSyntax(_) => "***** syntax error"
      TooDeep(_) => "***** nested too deeply"
      NoSuchItem(_) => "***** no such item"
      ratio.Undefined(reason) => "***** {reason.message}"
    }
  }

  drawing.draw(answer).wrapped(window_columns())
}

fn window_columns() -> Int {
  if Terminal.size(:output) is :ok(columns, _) and columns > 1 { columns } else { 80 }
}
