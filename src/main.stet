import cli
import io
import ./stand_in/console

// Reads an algebra console's pictures back into one-line formulas.
type Action =
  | stand_in  // run the practice console

Action is cli.Cli

fn main() -> u8 {
  action = cli.read<Action>("formulas") catch e { return cli.report(e) }
  match action {
    :stand_in => console.run() catch e { return io.report(2, "formulas: {e}") }
  }

  0
}
