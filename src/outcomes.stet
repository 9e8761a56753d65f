// How a run of the program ended, and which endings are failures.
import json { Json }
import unix

pub type ErrorCode = Int where 1 <= it <= 255

// Two failures are of the same kind when they're equal. `site` is from the crash report, if the
// program printed one.
pub type Failure = signal(Crash) | exit(Crash) | spinning | stuck
pub data Crash { number: Int, site: Text? = none }

pub Failure is Json { tag = :member("kind") }

// `survived` means that it was still taking keys when they ran out. `interrupted` means that this
// program was told to stop, so the run shows nothing.
pub type Outcome = survived | quit | failed(Failure) | interrupted

// How the system says that a process ended.
pub type Ending = exited(code: Int) | killed(signal: Int)

// SIGHUP, SIGINT, SIGQUIT and SIGTERM ask a program to stop. Ctrl-C and Ctrl-\ send two of them.
fn is_request_to_stop(signal: Int) -> Bool { signal is 1 | 2 | 3 | 15 }

// These are SIGILL, SIGTRAP, SIGABRT, SIGBUS, SIGFPE, SIGSEGV and SIGSYS.
fn is_fault(signal: Int) -> Bool { signal is 4..=8 | 11 | 31 }

// The exit codes by which a shell reports those.
spec fn is_shell_fault(code: Int) -> Bool { code is 132..=136 | 139 | 159 }

// Tells a crash from a quit. The user names the exit codes that are crashes, and that are quits.
pub fn judge(
  ending: Ending,
  site: Text?,
  crash_codes: [ErrorCode],
  quit_codes: [ErrorCode],
) -> Outcome {
  claim result is :quit | :failed(:signal(_)) | :failed(:exit(_))

  // Quitting normally never counts as a crash, whatever the program printed.
  claim if ending is :exited(0) | :killed(1 | 2 | 3 | 15) { result is :quit }
  claim if ending is :exited(code) and quit_codes.any(named => named == code) { result is :quit }

  // Nor does giving up with an error code, unless something else says that it crashed.
  claim if ending is :exited(code) and not is_shell_fault(code) {
    if site is none and not crash_codes.any(named => named == code) { result is :quit }
  }

  // No crash is taken for a quit, unless the user named its exit code as one.
  claim if ending is :killed(signal) and signal is not 1 | 2 | 3 | 15 {
    result == :failed(:signal(Crash { number: signal, site }))
  }

  claim if ending is :exited(code)
      and is_shell_fault(code)
      and quit_codes.all(named => named != code) {
    result is :failed(:signal(crash)) and crash.number == code - 128 and crash.site == site
  }

  claim if ending is :exited(code) and code != 0 and not is_shell_fault(code) {
    if (site is not none or crash_codes.any(named => named == code))
        and quit_codes.all(named => named != code) {
      result == :failed(:exit(Crash { number: code, site }))
    }
  }

  match ending {
    :killed(signal) if is_request_to_stop(signal) => :quit
    :killed(signal) => :failed(:signal(Crash { number: signal, site }))
    :exited(0) => :quit
    :exited(code) if quit_codes.any(named => named == code) => :quit

    // A wrapper script exits with 128 plus the signal that killed the real program.
    :exited(code) if code > 128 and is_fault(code - 128) =>
      :failed(:signal(Crash { number: code - 128, site }))
    :exited(code) if site is not none or crash_codes.any(named => named == code) =>
      :failed(:exit(Crash { number: code, site }))
    :exited(_) => :quit
  }
}

// Returns a short name for the failure, which is safe in a file's name.
pub fn Failure.name(self) -> Text {
  match self {
    :signal(crash) => if unix.SignalKind.of_number(crash.number) is some(kind) {
      "SIG{kind.name.upper_ascii()}"
    } else {
      "signal-{crash.number}"
    }
    :exit(crash) => "exit-{crash.number}"
    :spinning => "freeze-spinning"
    :stuck => "freeze-stuck"
  }
}

pub fn Failure.site(self) -> Text? {
  match self {
    :signal(crash) | :exit(crash) => crash.site
    :spinning | :stuck => none
  }
}

pub fn Failure.describe(self) -> Text {
  if @site() is some(site) { "{@name()} ({site})" } else { @name() }
}

pub fn Outcome.describe(self) -> Text {
  match self {
    :survived => "still running"
    :quit => "quit normally"
    :failed(failure) => failure.describe()
    :interrupted => "interrupted"
  }
}
