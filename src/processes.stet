// Reads from /proc what a process and its descendants are doing. That's how a run knows when the
// program has dealt with a key, with no fixed delay to guess.
import error
import io
import system
import unix

// - `is_busy`: some thread is running, or a process came or went as it was looked at.
// - `is_suspended`: something in the program's own process group is stopped. A shell's stopped job
//   or a debugger's subject is only asleep.
// - `has_stop_due`: a thread is about to take a SIGTSTP, which a SIGCONT would throw away.
// - `switches`: how often the threads have left the processor. If two samples agree on this and
//   neither is busy, all the threads were asleep at once.
// - `bytes_read`: from any file, and not just the terminal.
pub data Activity {
  is_busy: Bool = false,
  is_suspended: Bool = false,
  has_stop_due: Bool = false,
  is_reading_terminal: Bool = false,
  switches: Size = 0,
  bytes_read: Size = 0,
}

// Fails on a kernel that was built without the files that `sample` reads.
pub fn check_available() {
  pid = Process.pid()
  if not (io.exists("/proc/{pid}/io") and io.exists("/proc/{pid}/task/{pid}/children")) {
    fail error.other("this needs Linux's /proc, with its io and children files")
  }
}

pub fn sample(pid: Int) -> Activity {
  var activity = Activity {}, waiting: List<Int> = [pid]
  while waiting.pop() is some(next) {
    is_alive = activity.add_process(next, pid, edit waiting) catch io.Error(e) {
      // Reading about a process that has just gone fails with ESRCH, which has no reason here.
      if e.reason is not :missing | :other { fail e }
      activity.is_busy = true
      continue
    }

    // The run is about to end.
    if next == pid and not is_alive { activity.is_busy = true }
  }

  activity
}

// Returns false if the process has exited, and is only waiting for its parent.
fn Activity.add_process(edit self, pid: Int, program: Int, edit children: List<Int>) -> Bool {
  var is_alive = false
  for thread in io.list_names("/proc/{pid}/task") {
    folder: Path = "/proc/{pid}/task/{thread}"
    status = io.read("{folder}/status")
    add_count(edit @switches, count_in(status, "voluntary_ctxt_switches"))
    add_count(edit @switches, count_in(status, "nonvoluntary_ctxt_switches"))
    match field(status, "State").first() {
      'Z' | 'X' => continue
      'T' => if process_group(pid) == process_group(program) { @is_suspended = true }
      't' => {}
      'S' => if is_terminal_read(io.read("{folder}/wchan")) { @is_reading_terminal = true }
      'R' => {
        @is_busy = true
        if has_stop(status, "ShdPnd") and not has_stop(status, "SigBlk") { @has_stop_due = true }
      }
      else => @is_busy = true
    }

    is_alive = true
    children.extend(io.read_text("{folder}/children").words().filter_map(word => word.to_int()))
  }

  // A set-id program hides its counts. Its keys then only seem to be read more slowly.
  if bytes_read_by(pid) is some(count) { add_count(edit @bytes_read, count) }
  is_alive
}

// Returns how much a process and the children that it has reaped have read, or none if that's
// hidden. Once it has exited, only root can see it.
pub fn bytes_read_by(pid: Int) -> Size? {
  counts = io.read("/proc/{pid}/io") catch io.Error { reason: :denied, .. } { return none }
  count_in(counts, "rchar")
}

// Returns whether a thread that sleeps in this kernel function may be reading a terminal.
fn is_terminal_read(function: [u8]) -> Bool { function == "wait_woken" or function == "n_tty_read" }

// Returns the value from a line such as "State:\tS (sleeping)".
fn field(file: [u8], name: Str) -> [u8] {
  for line in file.split('\n') {
    if line.cut(':') is (key, some(value)) and key == name { return value.trim() }
  }

  // Linux always writes it, but a /proc that a container emulates may not.
  fail error.other("a file in /proc has no {name}")
}

// Returns whether SIGTSTP is in a set of signals, which is in hex with a bit for each.
fn has_stop(status: [u8], name: Str) -> Bool {
  signals = field(status, name).last_items(8).parse_digits(16)
    else fail error.other("{name} in /proc isn't a set of signals")
  ((signals >> (unix.SignalKind.tstp.number - 1)) & 1) == 1
}

fn count_in(file: [u8], name: Str) -> Size {
  count = field(file, name).parse_digits(10) else fail error.other("{name} in /proc isn't a count")
  Size.of(count) else fail error.other("{name} in /proc is too large")
}

fn add_count(edit total: Size, count: Size) {
  total = Size.of(total + count) else fail error.other("the counts in /proc are too large")
}

// Returns the number of the pseudo-terminal that controls a process, as in /dev/pts/7. Returns none
// if the process has none, as when it has exited.
pub fn terminal_number(pid: Int) -> Int? {
  device = try stat_field(pid, 4)
  if device == 0 { none } else { (device & 0xff) | ((device >> 12) & 0xf_ff00) }
}

fn process_group(pid: Int) -> Int? { stat_field(pid, 2) }

// Returns none if the process has gone.
fn stat_field(pid: Int, index: Size) -> Int? {
  stat = io.read("/proc/{pid}/stat") catch io.Error { reason: :missing | :other, .. } {
    return none
  }

  // The fields follow the program's name, which is in parentheses and may have any bytes in it.
  (try (try stat.cut_last(')').1).words().get(index)).to_int()
}
