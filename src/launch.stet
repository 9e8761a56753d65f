// All that decides how a copy of the program is started and watched. A case keeps one, so that a
// replay runs as the hunt did.
import json { Json }
import ./outcomes { ErrorCode }
import ./variables { Variables }

// A screen takes 20 bytes for each cell, in each copy that's running.
pub type Side = Int where 1 <= it <= 1000

// This is up to an hour.
pub type Milliseconds = Int where 0 <= it <= 3_600_000
pub type Patience = Milliseconds where it > 0
pub type Linger = Milliseconds where it >= 40

// `program` is a name in PATH or an absolute path, since a copy doesn't start in the user's folder.
// `files` is the absolute path of a folder whose contents each copy starts with.
// `env` is none if no variable was given, so that such a case has the JSON and the file name that
// it had before there was an `env`.
pub data Launch {
  program: Text,
  arguments: List<Text> = [],
  env: Variables? = none,
  files: Text? = none,
  columns: Side = 80,
  rows: Side = 24,
  patience_ms: Patience = 2000,
  pause_ms: Milliseconds = 0,
  linger_ms: Linger = 40,
  crash_codes: List<ErrorCode> = [],
  quit_codes: List<ErrorCode> = [],
}

pub Launch is Json

pub fn Launch.given_variables(self) -> Variables { @env else Map() }

pub fn Launch.patience(self) -> Duration { Duration.from_ms(@patience_ms) }

pub fn Launch.pause(self) -> Duration { Duration.from_ms(@pause_ms) }

pub fn Launch.linger(self) -> Duration { Duration.from_ms(@linger_ms) }

// Returns an exit code that's named as both a crash and a quit. A launch that has one is refused.
pub fn Launch.clashing_code(self) -> ErrorCode? {
  @crash_codes.first_where(code => @quit_codes.has(code))
}
