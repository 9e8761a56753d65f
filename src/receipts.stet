// Works out whether the program has read the key that was sent last.
//
// A terminal shows that it was read from, but not how much. So a read may only have been of earlier
// keys, or of the start of this one, before the rest was thrown away. A count from /proc tells
// those apart. It covers all files, so it can only show that too little was read.

// This is the most that a terminal keeps of a line, with its end.
const max_line_bytes = 4096

// - `waiting`: no read has been seen since the key was sent.
// - `lost`: it was thrown away or never got to the program, so no later read is of it.
// - `assumed`: it counts as read, since a read of it wouldn't show.
pub type Fate = waiting | seen | lost | assumed

// - `owed`: how many more bytes the program has to read, to get to the end of the key.
// - `bytes_read`: the highest count so far. A count falls if a process drops out of it.
// - `is_paying`: a read has been seen since those bytes began to wait.
// - `has_paid`: the count has risen since then. It doesn't if the reader is hidden, as tmux's is.
pub type Receipt {
  pub readonly fate: Fate = :lost,
  owed: Size = 0,
  bytes_read: Size = 0,
  is_paying: Bool = false,
  has_paid: Bool = false,
}

pub fn Receipt.new() -> Receipt { Receipt {} }

// `is_behind` means that earlier keys are still in the terminal.
pub fn Receipt.note_sent(edit self, size: Size, is_behind: Bool, is_line_mode: Bool) {
  claim @fate is :waiting

  if not is_behind or @owed == 0 { self = Receipt { bytes_read: @bytes_read } }
  @fate = :waiting
  @owed += size
  if is_line_mode { @owed = min(@owed, max_line_bytes) }
}

pub fn Receipt.note_lost(edit self) { self = Receipt { fate: :lost, bytes_read: @bytes_read } }

pub fn Receipt.note_assumed(edit self) {
  self = Receipt { fate: :assumed, bytes_read: @bytes_read }
}

pub fn Receipt.note_read(edit self) {
  claim @fate == if old @fate is :waiting { :seen } else { old @fate }

  if @fate is :waiting { @fate = :seen }
  @is_paying = true
}

// Any read that the count includes has to have been noted first.
pub fn Receipt.note_count(edit self, bytes_read: Size) {
  claim @fate == old @fate

  if bytes_read <= @bytes_read { return }
  if @is_paying {
    @owed = max(@owed - (bytes_read - @bytes_read), 0)
    @has_paid = true
  }

  @bytes_read = bytes_read
}

// With none, the earlier counts show nothing, since it may have read on as it ended.
pub fn Receipt.note_last_count(edit self, bytes_read: Size?) {
  claim @fate == old @fate

  if bytes_read is some(count) { @note_count(count) } else { @has_paid = false }
}

// Some of the key may yet be in the terminal, even if this returns true.
pub fn Receipt.seems_read(self) -> Bool {
  claim if result { @fate is :seen | :assumed }

  @fate is :assumed or (@fate is :seen and (@owed == 0 or not @has_paid))
}
