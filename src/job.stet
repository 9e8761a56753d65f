// Runs a program as a shell runs a job: in the foreground, in a process group of its own, below the
// leader of its terminal's session. If it were that leader, Linux wouldn't let SIGTSTP stop it.
//
// That takes two more runs of this tool. The leader starts the other in a new group, and gives it
// the terminal. Only then does that one become the program, so it doesn't start in the background.
import error
import exec
import json { Json }
import net
import sockets
import streams
import system
import unix
import ./outcomes { Ending }
import ./processes
import ./variables { Variables }

// Only the program gets `env`, since it might upset this tool.
pub data Order { program: Text, arguments: List<Text>, env: Variables }

Order is Json

claim every order: Order { json.try_decode<Order>(json.encode(order)) == order }

// `bytes_read` is the last of the counts that `processes.sample` would have given, if it's known.
pub data End { ending: Ending, bytes_read: Size? = none }

// What the leader says, one to a line.
type News = running(pid: Int) | refused(reason: Text) | ended(End)

News is Json

// Dropping it kills the program and everything that it started.
pub type Job {
  leader: exec.Child,
  channel: net.Conn,
  lines: streams.LineReader = streams.LineReader.new(Size.largest()),
  pub readonly pid: Int = 0,
}

// Each of those runs has its role as its only argument, and a socket to its parent as this file.
const leader_role = "--as-job-leader"
const program_role = "--as-job"
const channel_number = "3"

// `options` are the leader's, and the program inherits what they set up.
pub fn Job.start(order: Order, options: exec.Start) -> Job {
  (leader, channel) = start_self(leader_role, options)
  send_all(channel, json.encode(order))
  var job = Job { leader, channel }
  job.pid = match job.next_news() {
    some(:running(pid)) => pid
    some(:refused(reason)) => fail error.other("{system.unquoted_line(reason)}")
    else => fail error.other("can't start {order.program}: its session's leader failed")
  }

  job
}

fn Job.next_news(edit self) -> News? {
  if @channel.next_line(edit @lines) { json.decode<News>(@lines.line()) } else { none }
}

// Returns this side of the terminal that its options asked for.
pub fn Job.terminal(self) -> net.ConnId? { Exec.stream(@leader, :input) }

pub fn Job.has_ended(self) -> Bool { Exec.has_ended(@leader) }

pub fn Job.wait_for_end(edit self) -> End {
  match (exec.wait_for_end(@leader), @next_news()) {
    (_, some(:ended(end))) => end

    // Whatever kills the leader takes the program with it.
    (:killed(signal), _) => End { ending: :killed(signal) }
    else => fail error.other("can't tell how the program ended")
  }
}

// Continues a program that has suspended itself, as a user would with `fg`.
pub fn Job.resume(self) {
  // It fails only if the program has gone, which `has_ended` will say.
  _ = ProcessControl.signal_group(@pid, :cont)
}

// Returns once the program and everything that it started are gone.
pub fn Job.kill(self) { _ = exec.stop(@leader, :kill, 0s) }

// Returns false at once, unless this run of the tool was started for a job.
pub fn play_role() -> Bool {
  [role] = Env.args() else return false
  if role != leader_role and role != program_role { return false }
  :ok(parent) = Exec.inherited(channel_number) else return false
  if role == leader_role {
    // A program may signal its parent, which mustn't end the run.
    signals = unix.SignalKind.all.filter(signal => signal.can_be_received)
    sockets.receive_signals(signals, _ => lead(parent))
  } else {
    send_all(parent, become_program(json.decode<Order>(receive_all(parent))))
  }

  true
}

fn lead(parent: net.Conn) {
  options = exec.Start { input: :inherit, output: :inherit, error: :inherit, group: :new_group }
  (child, channel) = start_self(program_role, options)
  :ok(terminal) = Exec.standard_stream(:input) else fail error.other("it has no terminal")
  :done =
    Exec.set_foreground(terminal, child) else fail error.other("it can't hand on its terminal")
  pid = Exec.pid(child)
  Exec.defer_reaping(child, true)  // Its counts go when it's reaped.
  send_all(channel, receive_all(parent))

  // The socket closes as the program starts.
  refusal = receive_all(channel)
  if not refusal.is_empty() { return tell(parent, :refused(refusal.utf8_lossy())) }
  tell(parent, :running(pid))
  ending = wait_in_foreground(child, terminal)
  tell(parent, :ended(End { ending, bytes_read: processes.bytes_read_by(pid) }))
}

fn wait_in_foreground(child: exec.Child, terminal: net.Conn) -> Ending {
  loop {
    match Exec.wait(child) {
      :exited(code) => return :exited(code)
      :killed(signal) => return :killed(signal)

      // SIGTTIN and SIGTTOU stop a program that has lost its terminal, which `fg` would give back.
      :stopped(21 | 22) => _ = Exec.set_foreground(terminal, child)
      :stopped(_) => {}
      else => fail error.other("it can't wait for the program")
    }
  }
}

// Returns only if it can't, with the reason.
fn become_program(order: Order) -> Text {
  claim before exec.replace(_, options) {
    every name, value in order.env {
      any variable in options.env { variable.name == name and variable.value == value }
    }
  }

  env = order.env.map((name, value) => exec.Variable { name: system.any_setting(name), value })
  match exec.replace(exec.any_program(order.program, order.arguments), exec.Start { env }) {
    :invalid => "{error.other("{order.program} isn't a program")}"
    reason => "{error.other("can't start {order.program}: {reason}")}"
  }
}

// Returns the run, and a socket to it.
fn start_self(role: Str, options: exec.Start) -> (exec.Child, net.Conn) {
  :ok(ours, theirs) = Sockets.pair() else fail error.other("can't make a pair of sockets")
  command = exec.any_program("/proc/self/exe", [role])
  match exec.start(command, exec.Start { ..options, extra_fds: [theirs.id()] }) {
    :started(child) => (child, ours)
    :not_runnable => fail error.other("can't start a copy")
    :failed(reason) => fail error.other("can't start a copy: {reason}")
  }
}

fn tell(parent: net.Conn, news: News) { parent.add("{json.encode(news)}\n") }

fn send_all(channel: net.Conn, message: [u8]) {
  channel.add(message)
  Net.shutdown(channel)
}

fn receive_all(channel: net.Conn) -> List<u8> {
  var message = List<u8>()
  while channel.next() is some(more) { message.extend(more) }
  message
}
