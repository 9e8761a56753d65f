// One running copy of the program, on a pseudo-terminal of its own. Dropping it kills the copy and
// everything that it started.
import error
import exec
import net
import system
import tasks
import extra/tui
import ./launch { Launch }
import ./outcomes { Ending }
import ./processes

const chunk_bytes = 4096

// A program that floods its terminal is read this much at a time, so that it can still time out.
const max_chunks = 16

// A crash report is looked for in at least this much of the latest output.
const recent_bytes = 1 << 18

// - `unsent`: input that the terminal has had no room for yet.
// - `recent_output`: what was printed since the last key.
// - `bytes_printed`, `reply_bytes`: totals of its output, and of the answers to its queries.
pub type Terminal {
  child: exec.Child,
  master: net.ConnId,
  number: Int?,
  unsent: List<u8> = [],
  pub readonly pid: Int,
  pub readonly screen: tui.Pane,
  pub readonly recent_output: List<u8> = [],
  pub readonly bytes_printed: Int = 0,
  pub readonly reply_bytes: Int = 0,
}

fn start_options(launch: Launch, scratch: Path) -> exec.Start {
  exec.Start {
    input: :terminal,
    output: :terminal,
    error: :terminal,
    rows: launch.rows,
    columns: launch.columns,
    folder: scratch,
    group: :tree(0s),
    limits: [exec.ResourceLimit { resource: :core, soft: 0, hard: 0 }],
    env: [
      exec.Variable { name: "HOME", value: "{scratch}" },
      exec.Variable { name: "TMPDIR", value: "{scratch}" },
    ],
    settings: [
      exec.EnvVar { name: "TERM", value: "xterm-256color" },
      exec.EnvVar { name: "ESCDELAY", value: "25" },  // ncurses would wait a second after Esc.
      exec.unset("XDG_*"),
      exec.unset("TMUX*"),
      exec.unset("LINES"),
      exec.unset("COLUMNS"),
    ],
  }
}

pub fn Terminal.start(launch: Launch, scratch: Path) -> Terminal {
  command = exec.any_program(launch.program, launch.arguments)
  child = match exec.start(command, start_options(launch, scratch)) {
    :started(started) => started
    :not_runnable => fail error.other("{launch.program} isn't a program")
    :failed(reason) => fail error.other("can't start {launch.program}: {reason}")
  }

  master = Exec.stream(child, :input) else panic("its input is a terminal")
  pid = Exec.pid(child)
  screen = tui.Pane.new(launch.columns, launch.rows, 0)
  Terminal { child, master, number: processes.terminal_number(pid), pid, screen }
}

// Returns the terminal's settings, as the program has left them.
pub fn Terminal.modes(self) -> exec.TerminalModes {
  match Exec.modes(@master) {
    :ok(modes) => modes
    :failed(reason) => fail error.other("can't read a terminal's modes: {reason}")
  }
}

// Sends one key's bytes. They go in one write, unless they're more than the terminal holds.
pub fn Terminal.send(edit self, bytes: [u8]) {
  @recent_output.clear()
  @unsent.extend(bytes)
  @write_unsent()
}

fn Terminal.write_unsent(edit self) {
  if @unsent.is_empty() { return }

  // If the terminal is closed, the bytes stay here and count as unread.
  if Net.write_some(@master, @unsent) is :sent(count) { @unsent.remove_range(0, count) }
}

fn Terminal.show(edit self, output: [u8]) {
  replies = @screen.push(output)
  @unsent.extend(replies)
  @reply_bytes += replies.size
  @bytes_printed += output.size
  @recent_output.extend(output)
  if @recent_output.size > 2 * recent_bytes { @recent_output.remove_range(0, recent_bytes) }
}

// Shows the output that has arrived, and sends the input that's waiting. It doesn't wait.
pub fn Terminal.exchange(edit self) {
  for _ in 0..max_chunks {
    var output = List<u8>()
    _ = Net.read_some(@master, edit output, chunk_bytes)
    if output.is_empty() { break }
    @show(output)
  }

  @write_unsent()
}

// Waits for up to `limit`, and less if there's output.
pub fn Terminal.wait_for_output(edit self, limit: Duration) {
  var output = List<u8>()
  match tasks.limit_waits(limit, () => Net.read(@master, edit output, chunk_bytes)) {
    :ok(_) => @show(output)
    :closed | :malformed => _ = tasks.sleep(limit)
    :timed_out | :canceled => {}
  }
}

// Returns how much input the program hasn't read. There's no call that just asks, so this reads it
// from the program's side and sends it again. A program that's in the middle of a key might miss
// the rest meanwhile, so call it only when the program has had time to finish.
pub fn Terminal.count_unread(edit self) -> Size {
  number = @number else return 0
  side = match Exec.open_stream(system.any_path("/dev/pts/{number}"), :reads) {
    :ok(opened) => opened
    :failed(reason) => fail error.other("can't look at a terminal's input: {reason}")
  }

  var unread = List<u8>()
  while Net.read_some(side, edit unread, chunk_bytes) is :ok(count) and count > 0 {}
  @unsent = unread + @unsent
  unread_size = @unsent.size
  @write_unsent()
  unread_size
}

// Continues a program that has suspended itself, as a user would with `fg`.
pub fn Terminal.resume(self) {
  // It fails only if the program has gone, which `ending` will say.
  _ = Exec.signal(@child, :cont, true)
}

// Returns none while the program is running.
pub fn Terminal.ending(edit self) -> Ending? {
  if not Exec.has_ended(@child) { return none }
  @exchange()
  match exec.wait_for_end(@child) {
    :exited(code) => :exited(code)
    :killed(signal) => :killed(signal)
    :gone | :timed_out => fail error.other("can't tell how the program ended")
  }
}

// Kills the copy, and waits until it's gone, so that it can't write to a folder that's being
// removed.
pub fn Terminal.kill(self) { _ = exec.stop(@child, :kill, 0s) }
