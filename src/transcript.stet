// What a program has printed since it last read a key, with when it came and after which keys. A
// crash report in it still counts, since only reading another key shows that a program recovered.
import ./reports

// Once there's this much output, it's searched for a report and dropped, except for a tail in which
// one may have begun. The tail is searched twice, so it's a small part.
const max_bytes = 1 << 21
const tail_bytes = 1 << 18

// - `keys_sent`: how many keys had been sent when the report was printed.
// - `keys_ignored`: how many of the last of those the program had slept through.
pub data Report { site: Text, printed_at: MonotonicTime, keys_sent: Size, keys_ignored: Size }

// The part of the output from `start` to `end`, which arrived at once.
data Piece { start: Size, end: Size, at: MonotonicTime, keys_sent: Size, keys_ignored: Size }

// - `overflow`: a report that was found as the output grew too long to keep.
// - `unread_at`: the program's next read of a key is known to come after this.
pub type Transcript {
  patience: Duration,
  output: List<u8> = [],
  pieces: List<Piece> = [],
  overflow: Report? = none,
  pub readonly keys_sent: Size = 0,
  keys_read: Size = 0,
  keys_ignored: Size = 0,
  sent_at: MonotonicTime = MonotonicTime.distant_past(),
  unread_at: MonotonicTime = MonotonicTime.distant_past(),
}
  // The pieces make up the whole output, and are in the order that they came.
  claim @output.size == (@pieces.last()?.end else 0)
  claim every index, piece in @pieces {
    piece.start <= piece.end <= @output.size
      and piece.start == if index == 0 { 0 } else { @pieces[index - 1].end }
  }
  claim every later in 0..@pieces.size {
    every earlier in 0..later {
      @pieces[earlier].at <= @pieces[later].at and @pieces[earlier].end <= @pieces[later].start
    }
  }

spec fn Transcript.holds_the_same(self, other: Transcript) -> Bool {
  @output == other.output and @pieces == other.pieces and @overflow == other.overflow
}

spec fn Transcript.has_the_same_times(self, other: Transcript) -> Bool {
  @patience == other.patience and @sent_at == other.sent_at and @unread_at == other.unread_at
}

spec fn Transcript.holds_only_after(self, moment: MonotonicTime) -> Bool {
  (every piece in @pieces { piece.at > moment })
    and if @overflow is some(report) { report.printed_at > moment } else { true }
}

pub fn Transcript.new(patience: Duration) -> Transcript { Transcript { patience } }

pub fn Transcript.has_unread_key(self) -> Bool { @keys_read < @keys_sent }

// `position` counts from 1, and includes any keys of the sequence that were skipped.
pub fn Transcript.note_sent(edit self, position: Size, now: MonotonicTime) {
  // Sending a key doesn't throw a report away.
  claim @holds_the_same(old self)
  claim @sent_at == now and @unread_at == now and @keys_sent == position

  @keys_sent = position
  @keys_ignored = 0
  @sent_at = now
  @unread_at = now
}

pub fn Transcript.note_unread(edit self, now: MonotonicTime) {
  claim identical(self, Transcript { ..old self, unread_at: now })

  @unread_at = now
}

// The program is asleep, so any keys that it hasn't read didn't bring on what it prints next.
pub fn Transcript.note_asleep(edit self) {
  claim identical(self, Transcript { ..old self, keys_ignored: @keys_ignored })

  @keys_ignored = @keys_sent - @keys_read
}

// The program has read its keys, so it has recovered from all that it printed while they waited.
pub fn Transcript.note_read(edit self) {
  // Nothing that it has recovered from is left to make a quit look like a crash.
  claim @holds_only_after(old @unread_at)

  // All that it may have printed after the read is kept, with its time and its keys.
  claim every index, piece in old @pieces {
    if piece.at > old @unread_at {
      @pieces.get(index - (old @pieces.size - @pieces.size)) is some(kept)
        and kept.at == piece.at
        and kept.keys_sent == piece.keys_sent
        and @output[kept.start..] == (old @output)[piece.start..]
    }
  }

  claim if old @overflow is some(report) and report.printed_at > old @unread_at {
    @overflow == Report { ..report, keys_ignored: 0 }
  }

  claim @has_the_same_times(old self)

  @keys_read = @keys_sent
  @keys_ignored = 0
  @drop_pieces(@pieces.count(piece => piece.at <= @unread_at))
  for edit piece in @pieces { piece.keys_ignored = 0 }
  if @overflow is some(report) {
    @overflow = if report.printed_at > @unread_at {
      Report { ..report, keys_ignored: 0 }
    } else {
      none
    }
  }
}

pub fn Transcript.note_output(edit self, output: [u8], now: MonotonicTime) {
  require (@pieces.last()?.at else now) <= now  // A monotonic clock doesn't go back.

  // Short of a flood, it adds to what's held and drops nothing.
  claim if old @output.size + output.size <= max_bytes {
    @output == old @output + output
      and @overflow == old @overflow
      and @pieces.last() is some(added)
      and added.at == now
      and added.keys_sent == @keys_sent
      and @pieces == old @pieces + [added]
  }

  // What it has recovered from doesn't come back.
  claim every moment: MonotonicTime {
    if (old self).holds_only_after(moment) and now > moment { @holds_only_after(moment) }
  }

  claim @has_the_same_times(old self)

  start = @output.size
  @output.extend(output)
  @pieces.push(Piece {
    start,
    end: @output.size,
    at: now,
    keys_sent: @keys_sent,
    keys_ignored: @keys_ignored,
  })

  if @output.size > max_bytes {
    @overflow = @report_to_keep(now)
    @drop_pieces(@pieces.count(piece => piece.end <= max_bytes - tail_bytes))
  }
}

// A report that's past the patience may still go with the program's end. In a steady flood no piece
// is that old, so there's no second search.
fn Transcript.report_to_keep(self, now: MonotonicTime) -> Report? {
  if @recent_report(now) is some(report) { return report }
  if @pieces.any(piece => piece.at < now - @patience) { @final_report(now) } else { @overflow }
}

fn Transcript.drop_pieces(edit self, count: Size) {
  dropped = @pieces[..count].last()?.end else return
  @output.remove_range(0, dropped)
  @pieces.remove_range(0, count)
  for edit piece in @pieces {
    piece.start -= dropped
    piece.end -= dropped
  }
}

// Whether this report is in the output that's held, with the time and keys of its last piece.
spec fn Transcript.holds(self, report: Report) -> Bool {
  @overflow == report or any last in @pieces {
    last.at == report.printed_at and last.keys_sent == report.keys_sent and any first in @pieces {
      first.start <= last.end and reports.find_site(@output[first.start..last.end]) == report.site
    }
  }
}

// Whether there's a report in what's held of the output from this moment on.
spec fn Transcript.has_report_since(self, since: MonotonicTime) -> Bool {
  (@overflow is some(report) and report.printed_at >= since)
    or (@pieces.first_where(piece => piece.at >= since) is some(first)
      and reports.find_site(@output[first.start..]) is not none)
}

// Returns a report that the program may yet die of, since the patience hasn't run out on it.
pub fn Transcript.recent_report(self, now: MonotonicTime) -> Report? {
  claim if @has_report_since(now - @patience) { result is not none }
  claim if result is some(report) { @holds(report) and report.printed_at >= now - @patience }

  @report_since(now - @patience)
}

// Returns the report that goes with the program's end. One that's older than the patience counts
// only if no key has been sent since.
pub fn Transcript.final_report(self, ended_at: MonotonicTime) -> Report? {
  claim if @has_report_since(min(ended_at - @patience, @sent_at)) { result is not none }

  // Older output can't hide a report that came within the patience.
  claim if @has_report_since(ended_at - @patience) { result is not none }

  claim if result is some(report) {
    @holds(report) and (report.printed_at >= ended_at - @patience or report.printed_at >= @sent_at)
  }

  if @sent_at < ended_at - @patience and @report_since(@sent_at) is some(report) { return report }
  @recent_report(ended_at)
}

fn Transcript.report_since(self, since: MonotonicTime) -> Report? {
  claim if @has_report_since(since) { result is not none }
  claim if result is some(report) { @holds(report) and report.printed_at >= since }

  first = @pieces.find_where(piece => piece.at >= since) else @pieces.size
  if @find_from(first) is some(report) { return report }

  // It may have begun earlier, or have been pushed out by what followed.
  if first > 0 and @find_from(0) is some(report) and report.printed_at >= since { return report }
  if @overflow is some(report) and report.printed_at >= since { report } else { none }
}

// Looks in the pieces from `first` on. A report is dated by the piece that completes it.
fn Transcript.find_from(self, first: Size) -> Report? {
  pieces = @pieces[first..]
  start = (try pieces.first()).start
  site = try reports.find_site(@output[start..])
  last =
    pieces[pieces.partition_point(piece => reports.find_site(@output[start..piece.end]) != site)]
  Report { site, printed_at: last.at, keys_sent: last.keys_sent, keys_ignored: last.keys_ignored }
}
