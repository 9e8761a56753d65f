// The range and the default of each setting that an option or a saved case can give. A case that
// leaves a setting out gets its default too, so changing one changes how such cases run.
import unix

// The command line gives a time as a Duration, and a case keeps it in whole milliseconds. A case's
// bounds are plain numbers, since only then does a refusal name them.
const max_ms = 3_600_000
const max_time = Duration.from_ms(max_ms)
pub type Milliseconds = Int where 0 <= it <= max_ms

pub type Patience = Duration where 1ms <= it <= max_time, "has to be from 1ms to 1h"
pub type PatienceMs = Milliseconds where it > 0
pub const default_patience = 2s

pub type Pause = Duration where 0s <= it <= max_time, "has to be from 0s to 1h"
pub const default_pause = 0s

// A program that works on a timer, as many draw their frames, may fail a moment after its last key.
const min_linger_ms = 40
pub const min_linger = Duration.from_ms(min_linger_ms)
pub type Linger = Duration where min_linger <= it <= max_time, "has to be from 40ms to 1h"
pub type LingerMs = Milliseconds where it >= min_linger_ms
pub const default_linger = min_linger

// A screen takes 20 bytes for each cell, in each copy that's running.
pub type Side = Int where 1 <= it <= 1000
pub const default_columns = 80
pub const default_rows = 24

pub type Positive = Int where 1 <= it <= 1_000_000_000
pub const default_runs = 1000
pub const default_max_keys = 100

pub const default_folder = "crashes"

pub type Repeats = Int where 2 <= it <= 100
pub const default_repeats = 3

pub type Jobs = Int where 1 <= it <= 256

fn default_jobs() -> Jobs { min(2 * Process.cpu_count(), 64) }

// `repeats` is how many runs have to agree, and `jobs` is how many copies run at once.
pub data Trials { repeats: Repeats, jobs: Jobs }

pub fn trials(repeats: Repeats, jobs: Jobs?) -> Trials {
  Trials { repeats, jobs: jobs else default_jobs() }
}
