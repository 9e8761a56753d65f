// All that decides how a copy of the program is started and watched. A case keeps one, so that a
// replay runs as the hunt did.
import json { Json }
import ./outcomes { ErrorCode }
import ./settings { LingerMs, Milliseconds, PatienceMs, Side }
import ./variables { Variables }

// `program` is a name in PATH or an absolute path, since a copy doesn't start in the user's folder.
// `files` is the absolute path of a folder whose contents each copy starts with.
// `env` is none if no variable was given, so that such a case has the JSON and the file name that
// it had before there was an `env`.
pub data Launch {
  program: Text,
  arguments: List<Text> = [],
  env: Variables? = none,
  files: Text? = none,
  columns: Side = settings.default_columns,
  rows: Side = settings.default_rows,
  patience_ms: PatienceMs = settings.default_patience.ms(),
  pause_ms: Milliseconds = settings.default_pause.ms(),
  linger_ms: LingerMs = settings.default_linger.ms(),
  crash_codes: List<ErrorCode> = [],
  quit_codes: List<ErrorCode> = [],
}

pub Launch is Json

pub fn Launch.given_variables(self) -> Variables { @env else Map() }

pub fn Launch.patience(self) -> Duration { Duration.from_ms(@patience_ms) }

pub fn Launch.pause(self) -> Duration { Duration.from_ms(@pause_ms) }

pub fn Launch.linger(self) -> Duration { Duration.from_ms(@linger_ms) }

// Returns an exit code that's named as both a crash and a quit. A launch that has one is refused.
pub fn Launch.clashing_code(self) -> ErrorCode? {
  @crash_codes.first_where(code => @quit_codes.has(code))
}
