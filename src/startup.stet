// The time that a program has to start, which is to leave line mode or read a key. Keys may be sent
// before that, since a banner looks like a prompt.

// A program has this many times the patience to start.
const start_factor = 5

pub type Startup {
  patience: Duration,
  pub readonly deadline: MonotonicTime,
  pub readonly has_started: Bool = false,
}

pub fn Startup.new(from: MonotonicTime, patience: Duration) -> Startup {
  Startup { patience, deadline: from + patience * start_factor }
}

pub fn Startup.note_look(edit self, is_line_mode: Bool, has_read_key: Bool) {
  if not is_line_mode or has_read_key { @has_started = true }
}

// Returns the moment before which no wait's patience begins, or none once the program has started.
// A wait still gets its whole patience after that, so this stops one patience short of the
// deadline.
pub fn Startup.delays_patience_to(self, now: MonotonicTime) -> MonotonicTime? {
  if @has_started { none } else { min(now, @deadline - @patience) }
}
