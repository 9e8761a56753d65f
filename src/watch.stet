// Sums up the samples that are taken over one patience, in the terms that pacing.stet judges by. It
// takes no sample itself.
import ./pacing { Awaited, Look, Overdue }
import ./processes { Activity }

// - `sent`: the bytes that were sent, and `to_read`: how many of them the program should get.
// - `pause`: the least time to wait, which the patience is added to.
pub data Wait { awaited: Awaited, sent: Size = 0, to_read: Size = 0, pause: Duration = 0s }

// What a copy has done since it began.
// - `bytes_read`: /proc's latest count, which covers all files.
// - `reply_bytes`: the size of the answers to its queries.
// - `reads_seen`: how many looks have found that it had read more of its keys.
pub data Totals {
  bytes_read: Int = 0,
  bytes_printed: Int = 0,
  reply_bytes: Int = 0,
  reads_seen: Int = 0,
}

// `is_at_rest` means that all of its threads are asleep, and all that they printed has been shown.
pub data Sample { activity: Activity, is_at_rest: Bool, totals: Totals }

// How the program has spent the wait.
data Tally { looks: Int = 0, busy_looks: Int = 0, output_at: MonotonicTime, rest_at: MonotonicTime }

fn Tally.add(edit self, sample: Sample, has_new_output: Bool, now: MonotonicTime) {
  if has_new_output { @output_at = now }
  if sample.is_at_rest { @rest_at = now }

  // A program that floods its terminal is mostly asleep, waiting for room to write.
  @looks += 1
  if sample.activity.is_busy or has_new_output { @busy_looks += 1 }
}

// - `latest`: the totals at the last sample.
// - `read_goal`: what /proc's count will be once the program has read its input.
// - `has_checked_input`: the terminal's input has been looked at, which is done at most once.
pub type Watch {
  wait: Wait,
  patience: Duration,
  started: MonotonicTime,
  patience_from: MonotonicTime,
  reads_before: Int,
  latest: Totals,
  read_goal: Int,
  has_checked_input: Bool = false,
  tally: Tally,
}

pub fn Watch.new(wait: Wait, patience: Duration, totals: Totals, now: MonotonicTime) -> Watch {
  Watch {
    wait,
    patience,
    started: now,
    patience_from: now + wait.pause,
    reads_before: totals.reads_seen,
    latest: totals,
    read_goal: totals.bytes_read + wait.to_read,
    tally: Tally { output_at: now, rest_at: now },
  }
}

// Takes in a sample, and returns how the wait looks with it.
pub fn Watch.add(edit self, sample: Sample, is_line_mode: Bool, now: MonotonicTime) -> Look {
  totals = sample.totals
  @tally.add(sample, has_new_output: totals.bytes_printed > @latest.bytes_printed, now: now)

  // The answers to its queries are input too.
  if not is_line_mode { @read_goal += totals.reply_bytes - @latest.reply_bytes }
  @latest = totals
  Look {
    waited: now - @started,
    quiet_for: now - @tally.output_at,
    has_printed: totals.bytes_printed > 0,
    is_line_mode,
    is_at_rest: sample.is_at_rest,
    is_reading_terminal: sample.activity.is_reading_terminal,
    has_read_enough: totals.bytes_read >= @read_goal,
  }
}

pub fn Watch.delay_patience(edit self, to: MonotonicTime) {
  @patience_from = max(@patience_from, to)
}

pub fn Watch.should_check_input(self, look: Look) -> Bool {
  pacing.may_have_dropped_key(look) and not @has_checked_input
}

// With no keys left, the program threw the rest away, and its count will never reach the goal.
pub fn Watch.note_input(edit self, has_keys: Bool) {
  @has_checked_input = true
  if not has_keys { @read_goal = 0 }
}

fn Watch.has_rested(self, now: MonotonicTime) -> Bool { now - @tally.rest_at < @patience }

// Work that began partway through the wait gets a whole patience too.
pub fn Watch.is_overdue(self, look: Look, now: MonotonicTime) -> Bool {
  now - @patience_from >= @patience and (look.is_at_rest or not @has_rested(now))
}

// `unread` and `reads_seen` are from after the last sample, when the terminal's input was counted.
pub fn Watch.overdue(self, unread: Size, reads_seen: Int, now: MonotonicTime) -> Overdue {
  Overdue {
    sent: @wait.sent,
    unread,
    has_read_some: reads_seen > @reads_before,
    was_busy: @tally.busy_looks * 2 > @tally.looks,
    is_drawing: now - @tally.output_at < @patience / 2,
    has_rested: @has_rested(now),
  }
}
