// An algebra console that's running on a pseudo-terminal.
import exec
import net
import tasks
import ./algebra { Algebra, Breakdown }
import ./dialect { Dialect }
import ./picture { Picture }
import ./screen { Screen }
import ./window { Columns }

// Dropping a Session kills the console, and all that it started.
pub type Session {
  child: exec.Child,
  terminal: net.ConnId,
  dialect: Dialect,
  timeout: Duration,
  screen: Screen = Screen(),
  width: Columns = window.first_columns,
  // A console may then print its prompt again, before its next answer.
  is_just_resized: Bool = false,
}

pub data NotStarted { reason: Text }

const rows = 0x7fff  // A console that pages its output shouldn't ever need to.
const read_bytes = 1 << 16
const ctrl_c = "\u{3}"
const second_prompt_wait = 1s

pub fn Session.start(command: Command, dialect: Dialect, timeout: Duration) -> Session {
  options = exec.Start {
    input: :terminal,
    output: :terminal,
    error: :terminal,
    group: :tree(0s),
    rows,
    columns: window.first_columns,
    terminal_modes: for_typing(exec.TerminalModes {}),
    // A console may trust these variables over the size of its window.
    settings: [
      exec.EnvVar { name: "TERM", value: "dumb" },
      exec.unset("COLUMNS"),
      exec.unset("LINES"),
    ],
    input_permit: exec.any_input(),
  }

  child = match exec.start(command, options) {
    :started(started) => started
    :not_runnable => fail NotStarted { reason: "it isn't a program" }
    :failed(cause) => fail NotStarted { reason: "{cause}" }
  }

  terminal = Exec.stream(child, :input) else panic("the input is a terminal")
  Session { child, terminal, dialect, timeout }
}

pub fn Session.wait_until_ready(edit self) {
  tasks.limit_waits(@timeout, () => @read_to_prompt())
  @screen.clear()
}

// Returns the last thing on the screen, which often explains why a console broke down.
pub fn Session.last_line(self) -> Text? {
  text = @screen.text()
  copy (try text.lines().last_where(line => not line.is_blank()))
}

// Hangs up, and gives the console a moment to leave by itself.
pub fn Session.finish(take self) {
  Net.close(@terminal)
  _ = tasks.limit_waits(1s, () => exec.wait_for_end(@child))
}

pub Session is Algebra {
  fn enter(edit self, statement: Str) -> Algebra.enter {
    output = tasks.limit_waits(@timeout, () => @exchange(statement)) catch breakdown {
      return :broke_down(breakdown)
    }

    display = @dialect.display_in(output, statement)
    if @dialect.is_error(display.picture) { :complained(display.picture) } else { :drew(display) }
  }

  fn interrupt(edit self, statement: Str) -> Algebra.interrupt {
    // The prompt did come, from a console that then left the rest of a long line unread.
    if @dialect.is_prompt(@screen.before_cursor()) { return :no_prompt }

    // What the console says about being interrupted is never shown, even if it breaks down.
    overdue = replace(edit @screen, @screen.afresh())
    @press_ctrl_c(unfinished: overdue.before_cursor()) catch _ {
      @screen = overdue
      return :no_prompt
    }

    :stopped(Picture.of(@dialect.last_line_in(overdue.text(), statement) else ""))
  }

  fn columns(self) -> Columns { @width }

  // The kernel tells the console, by SIGWINCH.
  fn resize(edit self, columns: Columns) {
    @check_still_at_prompt()
    :done = Exec.resize(@terminal, rows, columns) else fail Breakdown.broken
    @width = columns
    @is_just_resized = true
  }
}

fn Session.exchange(edit self, statement: Str) -> Text {
  // After a resize, a redrawn prompt may come at any moment, so it's read along with the answer.
  if not @is_just_resized { @check_still_at_prompt() }
  @restore_modes()

  // A console that echoes a long line would block, unless it's read while the line is typed.
  terminal = @terminal
  line = "{@dialect.line_for(statement)}\n"
  _ = tasks.all(() => @read_answer(statement), () => type_keys(terminal, line))

  output = @output()
  if @dialect.has_prompt(output) { fail Breakdown.out_of_step }
  @screen.clear()
  @is_just_resized = false
  output
}

// What's asked for after a resize has been drawn before, so it can't be blank. If the same prompt
// comes back with nothing above it, it was only redrawn.
fn Session.read_answer(edit self, statement: Str) {
  @read_to_prompt()
  while @is_just_resized
      and @screen.before_cursor() == @screen.prompt
      and @dialect.display_in(@output(), statement).picture.height() == 0 {
    @read_more()
    @read_to_prompt()
  }
}

// Returns the finished lines, without a redrawn prompt at their start.
fn Session.output(self) -> Text {
  lines = @screen.finished_lines()
  if not @is_just_resized { return lines }
  lines.trim_start_chars("\n").strip_prefix(@screen.prompt.utf8_lossy()) else lines
}

// The kernel makes a SIGINT of the key, for the job in the foreground, and drops unread input. A
// console that has turned that off reads the key itself.
fn Session.press_ctrl_c(edit self, unfinished: [u8]) {
  @restore_modes()
  terminal = @terminal
  deadline = Clock.monotonic() + @timeout
  tasks.limit_waits(@timeout, () => {
    _ = tasks.all(() => @read_to_prompt_after(unfinished), () => type_keys(terminal, ctrl_c))
  })

  // That may have been a late answer's prompt, with the interrupt's own still to come. It would be
  // taken for the end of the next problem's answer.
  @screen.clear()
  quiet = min(@timeout, second_prompt_wait)
  tasks.limit_waits(time_until(deadline + quiet), () => @read_until_quiet_for(quiet))
  if @screen.is_clear() { return }

  tasks.limit_waits(time_until(deadline), () => @read_to_prompt())
  @screen.clear()
}

fn time_until(deadline: MonotonicTime) -> Duration { max(deadline - Clock.monotonic(), 0s) }

fn Session.read_until_quiet_for(edit self, quiet: Duration) {
  loop {
    tasks.limit_waits(quiet, () => @read_more()) catch :no_prompt { return }
  }
}

// The line that was unfinished when time ran out may have been the start of a prompt.
fn Session.read_to_prompt_after(edit self, unfinished: [u8]) {
  while not @dialect.is_one_or_two_prompts(@screen.before_cursor()) {
    if not @screen.has_finished_a_line()
        and @dialect.is_one_or_two_prompts(concat([unfinished, @screen.before_cursor()])) {
      return
    }

    @read_more()
  }
}

// If time runs out partway through a write, the terminal takes no more, not even Ctrl-C. So only
// a single key is ever waited for.
fn type_keys(terminal: net.ConnId, keys: [u8]) {
  var rest = keys
  while not rest.is_empty() {
    match Net.write_some(terminal, rest) {
      :sent(0) => {
        type_key(terminal, rest[0])
        rest = rest[1..]
      }
      :sent(count) => rest = rest[count..]
      :closed => fail Breakdown.ended
      :secured => panic("a terminal has no TLS")
    }
  }
}

fn type_key(terminal: net.ConnId, key: u8) {
  match Net.write(terminal, [key]) {
    :sent => {}
    :closed => fail Breakdown.ended
    :timed_out | :canceled => fail Breakdown.no_prompt
    :malformed => fail Breakdown.broken
  }
}

fn Session.read_to_prompt(edit self) {
  while not @dialect.is_prompt(@screen.before_cursor()) { @read_more() }
}

fn Session.read_more(edit self) {
  var chunk = List<u8>()
  match Net.read(@terminal, edit chunk, read_bytes) {
    :ok(_) => @screen.write(chunk)
    :closed => fail Breakdown.ended
    :timed_out | :canceled => fail Breakdown.no_prompt
    :malformed => fail Breakdown.broken
  }
}

// Whatever came after the prompt would be taken for the next statement's answer.
fn Session.check_still_at_prompt(edit self) {
  var chunk = List<u8>()
  match Net.read_some(@terminal, edit chunk, read_bytes) {
    :ok(_) => @screen.write(chunk)
    :closed => fail Breakdown.ended
    :broken => fail Breakdown.broken
  }

  if not @screen.is_clear() { fail Breakdown.out_of_step }
}

// The console may have reset its terminal, as `stty sane` does.
fn Session.restore_modes(self) {
  :ok(modes) = Exec.modes(@terminal) else fail Breakdown.broken
  :done = Exec.set_modes(@terminal, for_typing(modes)) else fail Breakdown.broken
}

// In canonical mode, Linux silently drops all of a line after its first 4,095 bytes.
fn for_typing(take modes: exec.TerminalModes) -> exec.TerminalModes {
  modes.set([:icanon, :echo], false)
  modes
}
