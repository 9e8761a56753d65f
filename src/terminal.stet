// One running copy of the program, on a pseudo-terminal of its own. Dropping it kills the copy and
// everything that it started.
import error
import exec
import file_details
import net
import system { FileTime }
import tasks
import unix
import extra/tui
import ./discipline
import ./job { Job, Order }
import ./keys { Key }
import ./launch { Launch }
import ./outcomes { Ending }
import ./processes
import ./reading { Reading, Sent }
import ./variables
import ./watch { Sample, Totals }

const chunk_bytes = 4096

// A program that floods its terminal is read this much at a time, so that it can still time out.
const max_chunks = 16

// A terminal's access time is set to this, and any read by the program then changes it. Nothing
// else tells a key that was read from one that was thrown away, as /proc counts reads of all files.
const unread_mark = FileTime.from_seconds(0)

// - `unsent`: input that the terminal has had no room for yet.
// - `late_replies`: the answers to its queries that were sent after the last key.
// - `shows_reads`: whether its access time can be relied on.
// - `bytes_read`, `bytes_printed`, `reply_bytes`: as in `Totals`.
pub type Terminal {
  pub readonly job: Job,
  master: net.ConnId,
  device: Path?,
  shows_reads: Bool,
  unsent: List<u8> = [],
  late_replies: List<u8> = [],
  pub readonly screen: tui.Pane,
  pub readonly reading: Reading,
  bytes_read: Int = 0,
  pub readonly bytes_printed: Int = 0,
  reply_bytes: Int = 0,
}

// What became of a key that was sent. `to_read` is how many bytes the program should get.
pub data Delivery { to_read: Size, is_line_mode: Bool }

fn start_options(launch: Launch, scratch: Path) -> exec.Start {
  exec.Start {
    input: :terminal,
    output: :terminal,
    error: :terminal,
    rows: launch.rows,
    columns: launch.columns,
    folder: scratch,
    group: :tree(0s),
    limits: [exec.ResourceLimit { resource: :core, soft: 0, hard: 0 }],

    // These hold back only the user's own variables, and none that the copy is given.
    settings: [
      exec.unset("XDG_*"),
      exec.unset("TMUX*"),
      exec.unset("LINES"),
      exec.unset("COLUMNS"),
    ],
  }
}

pub fn Terminal.start(launch: Launch, scratch: Path, home: Str) -> Terminal {
  // A copy is started with each of its launch's variables.
  claim before Job.start(order, _) {
    every name, value in launch.given_variables() {
      order.env.get(name) is some(actual) and variables.stands_for(actual, name, value, home)
    }
  }

  env = variables.for_copy(launch.given_variables(), home)
  order = Order { program: launch.program, arguments: launch.arguments, env }
  started = Job.start(order, start_options(launch, scratch))
  master = started.terminal() else panic("its input is a terminal")
  screen = tui.Pane.new(launch.columns, launch.rows, 0)
  device =
    processes.terminal_number(started.pid).map(number => system.any_path("/dev/pts/{number}"))
  shows_reads = Process.uname(:release) is :ok(release) and stamps_every_read(release)
  Terminal {
    job: started,
    master,
    device,
    shows_reads,
    screen,
    reading: Reading.new(launch.patience()),
  }
}

// Before Linux 6.5, a read through /dev/tty left the terminal's own access time as it was.
fn stamps_every_read(release: Str) -> Bool {
  [major, minor, ..] =
    release.split_in(ascii_set(".-")).filter_map(part => part.to_int()) else return false
  (major, minor) >= (6, 5)
}

// Returns the terminal's settings, as the program has left them.
fn Terminal.modes(self) -> exec.TerminalModes {
  match Exec.modes(@master) {
    :ok(modes) => modes
    :failed(reason) => fail error.other("can't read a terminal's modes: {reason}")
  }
}

pub fn Terminal.is_line_mode(self) -> Bool { @modes().has(:icanon) }

// Returns whether it will show if the program reads these bytes.
pub fn Terminal.shows_read_of(self, bytes: [u8]) -> Bool {
  not discipline.may_act_unread(bytes, @modes()) and @shows_reads
}

// Sends the bytes of the key at this position, or returns none if it's held back. They go in one
// write, unless they're more than the terminal holds. A key that isn't tracked counts as read.
pub fn Terminal.send(
  edit self,
  key: Key,
  bytes: [u8],
  position: Size,
  is_tracked: Bool,
) -> Delivery? {
  modes = @modes()
  if discipline.stops_output(key, modes) {
    @reading.note_lost()
    return none
  }

  is_line_mode = modes.has(:icanon)
  is_consumed = discipline.is_consumed(bytes, modes)
  is_worth_a_peek =
    @reading.expects_read() and not is_consumed and not @reading.is_in_open_line(is_line_mode)
  sent = Sent {
    position,
    bytes,
    is_paste: key is :paste(_),
    is_line_mode,
    is_consumed,
    has_input_ahead: is_worth_a_peek and @peek_for_input(),
  }

  if not @reading.transcript.has_unread_key() { @mark_unread() }
  @reading.note_sent(sent, Clock.monotonic())
  @late_replies.clear()
  @unsent.extend(bytes)
  @write_unsent()
  if not is_tracked { @reading.assume_read() }
  Delivery { to_read: discipline.bytes_passed_on(bytes, modes), is_line_mode }
}

fn Terminal.mark_unread(self) {
  if @device is some(device) { file_details.set_times(device, unread_mark, unread_mark) }
}

// Looks at the terminal's access time, to see whether the program has read its keys yet.
fn Terminal.check_reading(edit self) {
  if not @reading.expects_read() { return }
  device = @device else return
  details = file_details.metadata(device, false) else fail error.other("a terminal has vanished")
  if details.accessed != unread_mark {
    @reading.note_read(Clock.monotonic())
    if @reading.has_backlog { @mark_unread() }
  }

  @reading.note_look(Clock.monotonic())
}

pub fn Terminal.totals(self) -> Totals {
  Totals {
    bytes_read: @bytes_read,
    bytes_printed: @bytes_printed,
    reply_bytes: @reply_bytes,
    reads_seen: @reading.reads_seen,
  }
}

// Catches up with the program's output and its reads, and returns what it's doing.
pub fn Terminal.sample(edit self) -> Sample {
  @exchange()
  activity = processes.sample(@job.pid)
  @bytes_read = activity.bytes_read
  @check_reading()
  @reading.note_count(activity.bytes_read)
  is_at_rest = not activity.is_busy and not activity.is_suspended and @is_unchanged(activity)
  Sample { activity, is_at_rest, totals: @totals() }
}

// One thread may have woken another as they were looked at, so this looks again.
fn Terminal.is_unchanged(edit self, activity: processes.Activity) -> Bool {
  printed = @bytes_printed
  @exchange()
  @bytes_printed == printed and processes.sample(@job.pid) == activity
}

pub fn Terminal.note_asleep(edit self) { @reading.note_asleep() }

fn Terminal.write_unsent(edit self) {
  if @unsent.is_empty() { return }

  // If the terminal is closed, the bytes stay here and count as unread.
  if Net.write_some(@master, @unsent) is :sent(count) { @unsent.remove_range(0, count) }
}

fn Terminal.show(edit self, output: [u8]) {
  replies = @screen.push(output)
  @reading.note_output(output, Clock.monotonic())
  @bytes_printed += output.size
  if replies.is_empty() { return }
  @check_not_lost()
  @unsent.extend(replies)
  @late_replies.extend(replies)
  @reply_bytes += replies.size
  @reading.note_reply()
}

// If the key has been thrown away, reading the answer to a query would pass for reading it.
fn Terminal.check_not_lost(edit self) {
  if @reading.receipt.fate is not :waiting or @is_line_mode() or @peek_for_input() { return }
  @check_reading()
  if @reading.receipt.fate is :waiting { @reading.note_lost() }
}

// Shows the output that has arrived, and sends the input that's waiting. It doesn't wait.
fn Terminal.exchange(edit self) {
  for _ in 0..max_chunks {
    var output = List<u8>()
    _ = Net.read_some(@master, edit output, chunk_bytes)
    if output.is_empty() { break }
    @show(output)
  }

  @write_unsent()
}

// Waits for up to `limit`, and less if there's output.
pub fn Terminal.wait_for_output(edit self, limit: Duration) {
  var output = List<u8>()
  match tasks.limit_waits(limit, () => Net.read(@master, edit output, chunk_bytes)) {
    :ok(_) => @show(output)
    :closed | :malformed => _ = tasks.sleep(limit)
    :timed_out | :canceled => {}
  }
}

// The next four functions ask what the program has left to read, from the gentlest to the roughest.
// A peek changes nothing. A drain takes the input out and sends it again, so a program that's in
// the middle of a key might miss the rest meanwhile.

// Returns whether the program has anything to read, which an unended line isn't.
fn Terminal.peek_for_input(self) -> Bool {
  side = open_input(@device else return false)
  not @unsent.is_empty() or Net.peek(side) is :has_input
}

// Returns whether the program has any of its keys left to read. It only drains if keys have to be
// told from the answers to its queries.
pub fn Terminal.peek_or_drain_for_keys(edit self) -> Bool {
  if @is_line_mode() or not @late_replies.is_empty() { return @drain_and_count_keys() > 0 }
  @check_reading()
  @peek_for_input()
}

// Returns how much the program has left to read, up to the end of its last key. Call it only when
// the program has had time to finish. In line mode it only peeks, and gives 1 for any number of
// lines.
pub fn Terminal.drain_and_count_keys(edit self) -> Size {
  side = open_input(@device else return 0)
  @check_reading()
  if @is_line_mode() { @peek_at_lines(side) } else { @read_and_resend(side) }
}

// Returns whether the program read the key that was sent last. It may change the terminal's modes
// and drain it, so call it only once the program is gone.
pub fn Terminal.end_line_mode_and_confirm_last_key(edit self) -> Bool {
  if @reading.receipt.fate is :assumed { return true }
  if not @reading.receipt.seems_read() { return false }

  // Out of line mode, an unended line shows too.
  var modes = @modes()
  modes.set([:icanon], false)
  if Exec.set_modes(@master, modes) is :failed(reason) {
    fail error.other("can't set a terminal's modes: {reason}")
  }

  @drain_and_count_keys() == 0
}

fn open_input(device: Path) -> net.Conn {
  match Exec.open_stream(device, :reads) {
    :ok(opened) => opened
    :failed(reason) => fail error.other("can't look at a terminal's input: {reason}")
  }
}

// Lines can't be sent again. They'd land behind the one that's being typed, and lose any Ctrl-D.
fn Terminal.peek_at_lines(edit self, side: net.Conn) -> Size {
  // Answers that were waiting when line mode began count as a line.
  if not @late_replies.is_empty() and not @reading.transcript.has_unread_key() { return 0 }
  if Net.peek(side) is not :has_input { return 0 }

  // With no count, only its reads can show that it's getting through them.
  @reading.note_backlog()
  @mark_unread()
  1
}

// There's no call that asks for a count, so this takes the input from the program's side.
fn Terminal.read_and_resend(edit self, side: net.Conn) -> Size {
  var unread = List<u8>()
  while Net.read_some(side, edit unread, chunk_bytes) is :ok(count) and count > 0 {}

  // That read mustn't be taken for the program's.
  if not unread.is_empty() { @mark_unread() }
  @unsent = unread + @unsent
  unread_size = size_before(@late_replies, @unsent)
  @write_unsent()
  unread_size
}

// Returns how much of the input comes before these replies. The first of them may have been read.
fn size_before(replies: [u8], input: [u8]) -> Size {
  if replies.ends_with(input) { 0 } else { (input.strip_suffix(replies) else input).size }
}

// Returns none while the program is running.
pub fn Terminal.ending(edit self) -> Ending? {
  if not @job.has_ended() { return none }
  @exchange()
  @check_reading()
  end = @job.wait_for_end()
  @reading.note_last_count(end.bytes_read)
  end.ending
}
