import system { FakeDisk }

with Fs, Disk, FileInfo, FileControl = FakeDisk.new()

fn put(path: Str, text: Str) { Fs.files[path] = copy text.bytes }

// Adds a thread that has been switched out 3 times, to a process that has read 100 bytes.
fn add_thread(
  pid: Int,
  thread: Int,
  state: Str,
  children: Str = "",
  wchan: Str = "do_wait",
  signals: Str = "ShdPnd:\t0\nSigBlk:\t0",
) {
  folder = "/proc/{pid}/task/{thread}"
  put(
    "{folder}/status",
    "Name:\tapp\nState:\t{state}\n{signals}\n"
      + "voluntary_ctxt_switches:\t2\nnonvoluntary_ctxt_switches:\t1\n",
  )
  put("{folder}/children", children)
  put("{folder}/wchan", wchan)
  put("/proc/{pid}/io", "rchar: 100\nwchar: 7\n")
}

test "a wrapper script and its program are added up" {
  add_thread(10, 10, "S (sleeping)", children: "11 ")
  add_thread(11, 11, "S (sleeping)", wchan: "wait_woken")
  expect sample(10) == Activity { is_reading_terminal: true, switches: 6, bytes_read: 200 }

  add_thread(11, 12, "R (running)")
  expect sample(10).is_busy
}

test "a child that has exited is at rest, but a program that has is about to end" {
  add_thread(10, 10, "S (sleeping)", children: "11 ")
  add_thread(11, 11, "Z (zombie)")
  expect not sample(10).is_busy
  expect sample(11).is_busy
}

test "a process that has vanished isn't taken for one at rest" {
  add_thread(10, 10, "S (sleeping)", children: "11 ")
  expect sample(10).is_busy and sample(99).is_busy
}

test "a suspended program is noticed" {
  add_thread(10, 10, "T (stopped)")
  expect sample(10).is_suspended
}

test "a SIGTSTP is due only if it's waiting for a running thread that hasn't blocked it" {
  // After a vfork, a parent is in state D for as long as its child is stopped.
  state = each("R", "D", "T")
  stop = "0000000000080000"
  others = "fffffffffff7ffff"
  waiting = each(stop, others)
  blocked = each(stop, others)
  add_thread(10, 10, state, signals: "ShdPnd:\t{waiting}\nSigBlk:\t{blocked}")
  expect sample(10).has_stop_due == (state == "R" and waiting == stop and blocked == others)
}

test "a child keeps the program from rest only if it's working, or is about to be continued" {
  state = each("R", "D", "S", "T", "t", "Z", "X")
  group = each(10, 11)
  add_thread(10, 10, "S (sleeping)", children: "11 ")
  add_thread(11, 11, state)
  put("/proc/10/stat", "10 (app) S 9 10 10 34823 10 4194304")
  put("/proc/11/stat", "11 (job) {state} 10 {group} 10 34823 10 4194304")
  expect sample(10).is_busy == (state is "R" | "D")
  expect sample(10).is_suspended == (state == "T" and group == 10)
}

test "a status that lacks its counts is an error" {
  add_thread(10, 10, "S (sleeping)")
  put(
    "/proc/10/task/10/status",
    each("", "voluntary_ctxt_switches:\tmany\n", "voluntary_ctxt_switches:\t9223372036854775807\n"),
  )
  expect sample(10) fails error.Error { .. }
}

test "a terminal's number is found, whatever the program is called" {
  put("/proc/10/stat", "10 (a) 1 (b) S 9 10 10 34823 10 4194304")
  put("/proc/11/stat", "11 (app) S 9 11 11 1083436 11 4194304")
  put("/proc/12/stat", "12 (app) Z 9 12 12 0 -1 4194304")
  expect [10, 11, 12, 13].map(pid => terminal_number(pid)) == [7, 300, none, none]
}
