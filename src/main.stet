import cli
import exec
import io
import system
import ./algebra { Algebra, Breakdown }
import ./console_state { ConsoleState }
import ./dialect { Dialect }
import ./names
import ./picture { Picture }
import ./report { Skip }
import ./ruler { Ruler }
import ./session { NotStarted, Session }
import ./solver
import ./stand_in/console

// Reads an algebra console's pictures back into one-line formulas.
type Action =
  // submit the problems in a file or standard input, one on each line
  | solve(file: cli.File?, Options)
  | stand_in  // run the practice console

data Options {
  console: cli.Setting?,  // the algebra program, in place of the practice console
  arg: List<Text>,  // an argument for that program
  prompt: Filled = "#: ",  // its prompt, with # for a number
  terminator: Text = ";",  // what ends a statement
  again: Text = "%",  // the statement that redraws the last answer, or "" to retype the problem
  label: Filled?,  // what it writes to the left of an answer, with # for a number
  error: List<Filled>,  // text that marks its error messages, in place of *****
  timeout: Timeout = 1m,  // how long to wait for each prompt, before interrupting a problem
  pictures: Bool,  // show the pictures of verified formulas too
}
  where console is not none or arg.is_empty(), "--arg needs --console",
    again.is_empty() or Dialect { terminator }.statement_in(again) is not none,
    "--again has to be one statement"

type Filled = Text where not it.is_empty(), "can't be empty"
type Timeout = Duration where it > 0s, "must be more than 0s"

Action is cli.Cli
Options is cli.Cli { console as "--console PROGRAM" }

fn Options.command(self) -> Command {
  program = @console else return "/proc/self/exe stand-in"
  exec.any_program(program.setting(), @arg)
}

fn Options.dialect(self) -> Dialect {
  var chosen = Dialect { prompt: @prompt, terminator: @terminator, label: @label }
  if not @error.is_empty() { chosen.error_marks = @error }
  chosen
}

// The statement that redraws the last answer, which is also how a problem refers to that answer.
fn Options.again_statement(self) -> Text? { @dialect().statement_in(@again) }

const exit_flagged: u8 = 1
const exit_input_or_output: u8 = 2
const exit_console: u8 = 3

// Each answer is written as soon as it's known. Returns whether they were all verified.
fn solve_each(take problems: io.Reader, options: Options) -> Bool {
  // An answer is reported under the problem that it was solved for.
  claim before report.describe(answer, _) {
    last solver.solve(statement) returned solved
      and solved == answer
      and last report.heading(problem) returned _
      and options.dialect().statement_in(problem) == statement
  }

  // Neither a problem nor its repeat can bring a second prompt by holding a second statement.
  claim before solver.solve(statement, again) {
    options.dialect().is_one_statement(statement)
      and if again is some(text) { options.dialect().is_one_statement(text) }
  }

  // A problem that names a numbered line is never typed.
  claim before solver.solve(statement, _) {
    not names.mentions_numbered_line(statement, options.dialect())
  }

  // What's drawn may only be a message. So once an answer is lost or a problem is interrupted, the
  // last answer isn't used until the console has redrawn it.
  claim before solver.solve(statement, _) {
    if options.dialect().statement_in(options.again) is some(again)
        and names.mentions(statement, again) {
      is_past_each_doubt()
    }
  }

  // A Ctrl-C that the console kept can't meet a problem, or the check of the last answer.
  claim before solver.solve(_, _) { has_used_up_interrupts() }
  claim before solver.still_recalls(_, _) { has_used_up_interrupts() }

  // It's only used up after a timeout, and by the statement that redraws the last answer, if any.
  claim before solver.use_up_interrupt(typed) {
    has_just_timed_out()
      and if options.dialect().statement_in(options.again) is some(again) { typed == again }
  }

  // An interrupt only comes from solving a problem, or from using up the one before it.
  claim never uses Algebra.interrupt except [solver.solve, solver.use_up_interrupt]

  // The last answer is asked for by one statement, and compared with ones that were reported.
  claim before solver.still_recalls(again, compared) {
    options.dialect().is_one_statement(again)
      and every picture in compared { is_still_good(picture) }
  }

  var all_verified = true, ruler = Ruler(), state = ConsoleState()
  again = options.again_statement()
  while problems.read_line() is some(line) {
    invariant state.is_in_doubt or is_past_each_doubt()
    invariant every picture in state.shown { is_still_good(picture) }
    invariant if state.may_hold_ctrl_c { has_just_timed_out() } else { has_used_up_interrupts() }

    problem = line.trim().utf8_lossy()
    if problem.is_empty() or problem.starts_with("#") { continue }

    io.write_stdout(report.heading(problem))
    statement = prepare(problem, options.dialect(), again, edit state) catch Skip(skip) {
      io.write_stdout(report.skipped(skip))
      all_verified = false
      continue
    }

    answer = solver.solve(statement, again, edit ruler)
    io.write_stdout(report.describe(answer, always_draw: options.pictures))
    if answer.verdict is not :verified(_) { all_verified = false }
    state.record(answer)
  }

  all_verified
}

// Readies the console for a problem, and returns the statement to type. Fails with a Skip if the
// problem mustn't be typed.
fn prepare(problem: Str, dialect: Dialect, again: Str?, edit state: ConsoleState) -> Text {
  statement = dialect.statement_in(problem) else fail Skip.not_one_statement
  if names.mentions_numbered_line(statement, dialect) { fail Skip.numbered_line }

  state.use_up_ctrl_c(again)
  if again is some(text) and names.mentions(statement, text) {
    if not state.confirm_last_answer(text) { fail Skip.lost_last_answer }
  }

  statement
}

// Whether the picture was reported as an answer that wasn't lost, and none has been lost since.
spec fn is_still_good(picture: Picture) -> Bool {
  was_shown(picture) and after solver.solve returned answer {
    if answer.is_lost { was_shown(picture) }
  }
}

spec fn was_shown(picture: Picture) -> Bool {
  any solver.solve returned answer {
    has_drawn(answer) and not answer.is_lost and answer.picture == picture
  }
}

spec fn is_past_each_doubt() -> Bool {
  after solver.solve returned answer {
    if answer.is_lost or answer.verdict is :timeout { solver.still_recalls returned true }
  }
}

spec fn has_used_up_interrupts() -> Bool {
  after solver.solve returned answer {
    if answer.verdict is :timeout { solver.use_up_interrupt returned _ }
  }
}

spec fn has_just_timed_out() -> Bool {
  last solver.solve returned answer and answer.verdict is :timeout
}

spec fn has_drawn(answer: solver.Answer) -> Bool {
  answer.verdict is not :error | :blank | :timeout
}

fn solve_file(file: Path?, options: Options) -> u8 {
  problems = io.reader_or_stdin(file)
  var running = Session.start(options.command(), options.dialect(), options.timeout)
  all_verified = {
    running.wait_until_ready()
    with Algebra = edit running { solve_each(problems, options) }
  } catch Breakdown(breakdown) {
    ending = running.last_line().map(line => "; its last line was: {line.last_bytes(200)}") else ""
    return complain(exit_console, breakdown.message + ending)
  }

  running.finish()
  if all_verified { 0 } else { exit_flagged }
}

fn complain(exit_code: u8, message: Str) -> u8 {
  io.report(exit_code, "formulas: {system.unquoted_line(message)}")
}

fn run(action: Action) -> u8 {
  match action {
    :solve(file, options) => solve_file(file?.path(), options)
    :stand_in => {
      console.run()
      0
    }
  }
}

fn main() -> u8 {
  action = cli.read<Action>("formulas") catch e { return cli.report(e) }
  run(action) catch e {
    match e {
      io.Error(failure) => complain(exit_input_or_output, "{failure}")
      NotStarted(failure) => complain(exit_console, "the console didn't start: {failure.reason}")
    }
  }
}
