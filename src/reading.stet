// All that a run knows about the program's reading of its keys.
//
// There's one piece of evidence: the terminal shows that it has been read from since it was last
// marked. `Terminal` looks for that, and tells this type, which keeps three answers in step.
// - Has the program recovered from a crash report? The `Transcript` says. Any read shows that, so
//   it takes one read to cover every key that was sent.
// - Did it get all of its last key? The `Receipt` says. That decides whether a case is fixed, so
//   it's stricter: a key that was lost stays lost, and the bytes have to add up.
// - Is it still getting through its keys? `reads_seen` and `read_at` say, for the linger, the start
//   and freezes. They have only the reads that were seen, and none that was assumed.
import ./receipts { Receipt }
import ./transcript { Transcript }

// - `has_backlog`: keys may be waiting even after a read, as those of a paste may. The transcript
//   would call them read, so this keeps the terminal looking.
// - `has_open_line`: the last key was sent in line mode, and didn't end its line. A peek doesn't
//   show such keys, so this tells the receipt that they come first.
// - `reads_seen`: how many looks have found that it had read more of its keys.
// - `read_at`: when the last of those looks was.
pub type Reading {
  pub readonly transcript: Transcript,
  pub readonly receipt: Receipt = Receipt.new(),
  pub readonly has_backlog: Bool = false,
  has_open_line: Bool = false,
  pub readonly reads_seen: Int = 0,
  pub readonly read_at: MonotonicTime = MonotonicTime.distant_past(),
}

// A key that's being sent.
// - `position`: its place in the sequence, from 1.
// - `is_consumed`: the terminal takes it for itself.
// - `has_input_ahead`: a peek found earlier keys in the terminal.
pub data Sent {
  position: Size,
  bytes: [u8],
  is_paste: Bool = false,
  is_line_mode: Bool = false,
  is_consumed: Bool = false,
  has_input_ahead: Bool = false,
}

pub fn Reading.new(patience: Duration) -> Reading {
  Reading { transcript: Transcript.new(patience) }
}

// Returns whether keys may be in the terminal, so that it's worth looking for a read.
pub fn Reading.expects_read(self) -> Bool { @transcript.has_unread_key() or @has_backlog }

pub fn Reading.is_in_open_line(self, is_line_mode: Bool) -> Bool { is_line_mode and @has_open_line }

pub fn Reading.note_sent(edit self, key: Sent, now: MonotonicTime) {
  if key.is_consumed {
    @receipt.note_lost()
  } else {
    is_behind = key.has_input_ahead or @is_in_open_line(key.is_line_mode)
    @receipt.note_sent(key.bytes.size, is_behind, key.is_line_mode)
  }

  @has_open_line = key.is_line_mode and key.bytes.last() is not some('\r' | '\n')
  if key.is_paste or @transcript.has_unread_key() { @has_backlog = true }
  @transcript.note_sent(key.position, now)
}

// The last key was held back or thrown away. That's no recovery, so the transcript isn't told.
pub fn Reading.note_lost(edit self) { @receipt.note_lost() }

// Takes the key that was just sent as read, since a read of it wouldn't show.
pub fn Reading.assume_read(edit self) {
  @transcript.note_read()
  @receipt.note_assumed()
}

pub fn Reading.note_read(edit self, now: MonotonicTime) {
  @transcript.note_read()
  @receipt.note_read()
  @reads_seen += 1
  @read_at = now
}

// Every read up to now has been noted.
pub fn Reading.note_look(edit self, now: MonotonicTime) { @transcript.note_unread(now) }

pub fn Reading.note_backlog(edit self) { @has_backlog = true }

// Reading the answer to a query would look like reading on, so the backlog is no longer followed.
pub fn Reading.note_reply(edit self) { @has_backlog = false }

pub fn Reading.note_asleep(edit self) { @transcript.note_asleep() }

pub fn Reading.note_output(edit self, output: [u8], now: MonotonicTime) {
  @transcript.note_output(output, now)
}

// These take /proc's count of the bytes that the program has read, as it runs and as it ends.
pub fn Reading.note_count(edit self, bytes_read: Size) { @receipt.note_count(bytes_read) }

pub fn Reading.note_last_count(edit self, bytes_read: Size?) {
  @receipt.note_last_count(bytes_read)
}
