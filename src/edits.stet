// The ways to make a sequence shorter or simpler. They work on whole keys. Only the text inside a
// paste is ever cut, and a paste is wrapped in its escape sequences afresh each time it's sent.
import ./keys { Key, Pasted, Printable }

// What a key becomes if it doesn't matter which one it is.
pub const plainest: Printable = 'a'

// Up to this many keys, every stretch is tried, since keys such as Down and Up only go as a pair.
const max_exhaustive_keys = 12

// A paste of up to this many characters is easier to read as typing.
const max_typed_paste = 8

// `from` and `to` count keys in `remove`, and a paste's characters in `cut_paste`.
pub type Edit =
  | remove(from: Size, to: Size)
  | make_plain(at: Size)
  | type_paste(at: Size)
  | join_paste(at: Size)
  | cut_paste(at: Size, from: Size, to: Size)
  | make_paste_plain(at: Size, from: Size, to: Size)

// Returns the edits to try, with the boldest first.
pub fn all_for(sequence: [Key]) -> List<Edit> {
  var edits: List<Edit> = stretches(sequence.size).map(((from, to)) => :remove(from, to))
  for at, key in sequence {
    edits.push(:make_plain(at))
    :paste(text) = key else continue
    size = text.char_count()
    if size <= max_typed_paste { edits.push(:type_paste(at)) }
    edits.push(:join_paste(at))

    // A long paste is cut in at most some 64 places at each width, or there'd be a run for each
    // of its characters.
    for (from, to) in stretches(size).filter(((from, to)) => from < 64 * (to - from)) {
      edits.push(:make_paste_plain(at, from, to))
      edits.push(:cut_paste(at, from, to))
    }
  }

  edits
}

// Returns the whole of 0..size, then its halves, its quarters and so on, down to single items.
fn stretches(size: Size) -> List<(Size, Size)> {
  var found = List<(Size, Size)>(), width = size
  while width > 0 {
    is_exhaustive = size <= max_exhaustive_keys
    var from = 0
    while from + width <= size {
      found.push((from, from + width))
      from += if is_exhaustive { 1 } else { width }
    }

    width = if is_exhaustive { width - 1 } else { width / 2 }
  }

  found
}

// Such a key has no escape sequence of its own, so it can't be a piece of a special key.
pub spec fn is_plain(key: Key) -> Bool { key is :char(_) | :paste(_) | :special(:enter) }

// Returns none if the edit doesn't apply, as when it would leave a paste empty.
pub fn apply(sequence: [Key], change: Edit) -> List<Key>? {
  claim if result is some(edited) {
    every key in edited { sequence.has(key) or is_plain(key) }
  }

  match change {
    :remove(from, to) => sequence[..from] + sequence[to..]
    :make_plain(at) => replaced(sequence, at, [:char(plainest)])
    :type_paste(at) => replaced(sequence, at, try keys.typing(try pasted_text(sequence[at])))
    :join_paste(at) => with_text_joined(sequence, at)
    :cut_paste(at, from, to) => with_paste_changed(sequence, at, from, to, "")
    :make_paste_plain(at, from, to) =>
      with_paste_changed(sequence, at, from, to, "{plainest}".repeat(to - from))
  }
}

fn replaced(sequence: [Key], at: Size, replacement: [Key]) -> List<Key> {
  sequence[..at] + replacement + sequence[at + 1..]
}

fn pasted_text(key: Key) -> Text? {
  if key is :paste(text) { text } else { none }
}

// Makes one paste of the key at `at` and all the typing and pastes on either side of it.
fn with_text_joined(sequence: [Key], at: Size) -> List<Key>? {
  var from = at, to = at + 1, joined = ""
  while from > 0 and sequence[from - 1] is :char(_) | :paste(_) { from -= 1 }
  while to < sequence.size and sequence[to] is :char(_) | :paste(_) { to += 1 }
  for key in sequence[from..to] {
    if key is :char(c) { joined.push_char(c) } else { joined.add(try pasted_text(key)) }
  }

  sequence[..from] + [:paste(try Pasted.of(joined))] + sequence[to..]
}

fn with_paste_changed(sequence: [Key], at: Size, from: Size, to: Size, middle: Str) -> List<Key>? {
  var changed = ""
  for index, c in (try pasted_text(sequence[at])).char_list() {
    if index == from { changed.add(middle) }
    if index < from or index >= to { changed.push_char(c) }
  }

  replaced(sequence, at, [:paste(try Pasted.of(changed))])
}
