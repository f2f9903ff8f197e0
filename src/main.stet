import cli
import exec
import io
import system
import ./algebra { Algebra, Loss }
import ./dialect { Dialect }
import ./picture { Picture }
import ./report
import ./ruler { Ruler }
import ./session { NotStarted, Session }
import ./solver
import ./stand_in/console

// Reads an algebra console's pictures back into one-line formulas.
type Action =
  // submit the problems in a file or standard input, one on each line
  | solve(file: cli.File?, Options)
  | stand_in  // run the practice console

data Options {
  console: cli.Setting?,  // the algebra program, in place of the practice console
  arg: List<Text>,  // an argument for that program
  prompt: Filled = "#: ",  // its prompt, with # for a number
  terminator: Text = ";",  // what ends a statement
  again: Text = "%",  // the statement that redraws the last answer, or "" to retype the problem
  label: Filled?,  // what it writes to the left of an answer, with # for a number
  error: List<Filled>,  // text that marks its error messages, in place of *****
  timeout: Timeout = 1m,  // how long to wait for each prompt, before interrupting a problem
  pictures: Bool,  // show the pictures of verified formulas too
}
  where console is not none or arg.is_empty(), "--arg needs --console",
    again.is_empty() or Dialect { terminator }.statement_in(again) is not none,
    "--again has to be one statement"

type Filled = Text where not it.is_empty(), "can't be empty"
type Timeout = Duration where it > 0s, "must be more than 0s"

Action is cli.Cli
Options is cli.Cli { console as "--console PROGRAM" }

fn Options.command(self) -> Command {
  program = @console else return "/proc/self/exe stand-in"
  exec.any_program(program.setting(), @arg)
}

fn Options.dialect(self) -> Dialect {
  var chosen = Dialect { prompt: @prompt, terminator: @terminator, label: @label }
  if not @error.is_empty() { chosen.error_marks = @error }
  chosen
}

const exit_flagged: u8 = 1
const exit_input_or_output: u8 = 2
const exit_console: u8 = 3

// Each answer is written as soon as it's known. Returns whether they were all verified.
fn solve_each(take problems: io.Reader, options: Options) -> Bool {
  // An answer is reported under the problem that it was solved for.
  claim before report.describe(answer, _) {
    last solver.solve(statement) returned solved
      and solved == answer
      and last report.heading(problem) returned _
      and options.dialect().statement_in(problem) == statement
  }

  // Neither a problem nor its repeat can bring a second prompt by holding a second statement.
  claim before solver.solve(statement, again) {
    options.dialect().is_one_statement(statement)
      and if again is some(text) { options.dialect().is_one_statement(text) }
  }

  // A problem that names a numbered line is never typed.
  claim before solver.solve(statement, _) { not options.dialect().names_a_line(statement) }

  // What's drawn may only be a message. So once an answer is lost or a problem is interrupted, the
  // last answer isn't used until the console has redrawn it.
  claim before solver.solve(statement, _) {
    if options.dialect().statement_in(options.again) is some(name)
        and dialect.mentions(statement, name) {
      is_past_each_doubt()
    }
  }

  // A Ctrl-C that the console kept can't meet a problem, or the check of the last answer.
  claim before solver.solve(_, _) { has_used_up_interrupts() }
  claim before solver.still_recalls(_, _) { has_used_up_interrupts() }

  // It's only used up after a timeout, and by the statement that redraws the last answer, if any.
  claim before solver.use_up_interrupt(typed) {
    was_just_interrupted()
      and if options.dialect().statement_in(options.again) is some(name) { typed == name }
  }

  // An interrupt only comes from solving a problem, or from using up the one before it.
  claim never uses Algebra.interrupt except [solver.solve, solver.use_up_interrupt]

  // The last answer is asked for by one statement, and compared with ones that were reported.
  claim before solver.still_recalls(again, compared) {
    options.dialect().is_one_statement(again)
      and every picture in compared { is_still_good(picture) }
  }

  recall = options.dialect().statement_in(options.again)
  var all_verified = true, ruler = Ruler()

  // Checking may replace the last answer, and so may a problem that's finished in spite of an
  // interrupt. It's then in doubt until the console redraws one of the pictures in `shown`. There
  // may be several, since a message looks like an answer and leaves the last one alone.
  var shown = List<Picture>(), is_in_doubt = false

  // With no `recall`, `spare` is the statement that's likeliest to leave the last answer as it is.
  var may_hold_ctrl_c = false, spare: Text = solver.harmless
  while problems.read_line() is some(line) {
    invariant is_in_doubt or is_past_each_doubt()
    invariant if may_hold_ctrl_c { was_just_interrupted() } else { has_used_up_interrupts() }
    invariant every picture in shown { is_still_good(picture) }

    problem = line.trim().utf8_lossy()
    if problem.is_empty() or problem.starts_with("#") { continue }

    io.write_stdout(report.heading(problem))
    statement = options.dialect().statement_in(problem) else {
      io.write_stdout("skipped: a problem has to be one statement, with no control characters\n")
      all_verified = false
      continue
    }

    if options.dialect().names_a_line(statement) {
      io.write_stdout(
        "skipped: checking changes the console's line numbers, and this problem uses one\n"
      )
      all_verified = false
      continue
    }

    if may_hold_ctrl_c { solver.use_up_interrupt(recall else spare) }
    may_hold_ctrl_c = false

    if is_in_doubt and recall is some(name) and dialect.mentions(statement, name) {
      is_in_doubt = not solver.still_recalls(name, shown)
      if is_in_doubt {
        shown.clear()
        io.write_stdout(
          "skipped: the last answer was lost in checking it, and this problem uses it\n"
        )
        all_verified = false
        continue
      }
    }

    answer = solver.solve(statement, recall, edit ruler)
    io.write_stdout(report.describe(answer, always_draw: options.pictures))
    if answer.verdict is not :verified(_) { all_verified = false }
    match answer.verdict {
      :complaint => {}
      :interrupted => may_hold_ctrl_c = true
      :verified(formula) => spare = formula
      else => spare = "%"
    }

    match answer.verdict {
      :complaint | :silence => {}
      // Its late answer could look like an earlier one.
      :interrupted => (shown, is_in_doubt) = (copy shown.last_items(1), true)
      _ if answer.is_lost => (shown, is_in_doubt) = ([], true)
      _ if is_in_doubt => shown.push(answer.picture)
      else => shown = [answer.picture]
    }
  }

  all_verified
}

// Whether the picture was reported as an answer that wasn't lost, and none has been lost since.
spec fn is_still_good(picture: Picture) -> Bool {
  was_shown(picture) and after solver.solve returned answer {
    if answer.is_lost { was_shown(picture) }
  }
}

spec fn was_shown(picture: Picture) -> Bool {
  any solver.solve returned answer {
    has_drawn(answer) and not answer.is_lost and answer.picture == picture
  }
}

spec fn is_past_each_doubt() -> Bool {
  after solver.solve returned answer {
    if answer.is_lost or answer.verdict is :interrupted { solver.still_recalls returned true }
  }
}

spec fn has_used_up_interrupts() -> Bool {
  after solver.solve returned answer {
    if answer.verdict is :interrupted { solver.use_up_interrupt returned _ }
  }
}

spec fn was_just_interrupted() -> Bool {
  last solver.solve returned answer and answer.verdict is :interrupted
}

spec fn has_drawn(answer: solver.Answer) -> Bool {
  answer.verdict is not :complaint | :silence | :interrupted
}

fn solve_file(file: Path?, options: Options) -> u8 {
  problems = io.reader_or_stdin(file)
  var running = Session.start(options.command(), options.dialect(), options.timeout)
  all_verified = {
    running.wait_until_ready()
    with Algebra = edit running { solve_each(problems, options) }
  } catch Loss(loss) {
    ending = running.last_line().map(line => "; its last line was: {line.last_bytes(200)}") else ""
    return complain(exit_console, loss.message + ending)
  }

  running.finish()
  if all_verified { 0 } else { exit_flagged }
}

fn complain(exit_code: u8, message: Str) -> u8 {
  io.report(exit_code, "formulas: {system.unquoted_line(message)}")
}

fn run(action: Action) -> u8 {
  match action {
    :solve(file, options) => solve_file(file?.path(), options)
    :stand_in => {
      console.run()
      0
    }
  }
}

fn main() -> u8 {
  action = cli.read<Action>("formulas") catch e { return cli.report(e) }
  run(action) catch e {
    match e {
      io.Error(failure) => complain(exit_input_or_output, "{failure}")
      NotStarted(failure) => complain(exit_console, "the console didn't start: {failure.reason}")
    }
  }
}
