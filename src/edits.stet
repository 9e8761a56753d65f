// The ways to make a sequence shorter or simpler. They work on whole keys. Only the text inside a
// paste is ever cut, and a paste is wrapped in its escape sequences afresh each time it's sent.
import ./keys { Key, Pasted, Printable, presses, text_in }

// What a key becomes if it doesn't matter which one it is.
pub const plainest: Printable = 'a'

// Up to this many keys, every stretch is tried, since keys such as Down and Up only go as a pair.
const max_exhaustive_keys = 12

// A paste of up to this many characters is easier to read as typing.
const max_typed_paste = 8

// `from` and `to` count keys in `remove`, and a paste's characters in `cut_paste`.
pub type Edit =
  | remove(from: Size, to: Size)
  | make_plain(at: Size)
  | type_paste(at: Size)
  | join_paste(at: Size)
  | cut_paste(at: Size, from: Size, to: Size)
  | make_paste_plain(at: Size, from: Size, to: Size)

// Returns the edits to try, with the boldest first.
pub fn all_for(sequence: [Key]) -> List<Edit> {
  // Each key gets a chance to be left out.
  claim every at in 0..sequence.size { result.has(:remove(at, at + 1)) }

  var edits: List<Edit> = stretches(sequence.size).map(((from, to)) => :remove(from, to))
  for at, key in sequence {
    edits.push(:make_plain(at))
    :paste(text) = key else continue
    size = text.char_count()
    if size <= max_typed_paste { edits.push(:type_paste(at)) }
    edits.push(:join_paste(at))

    // A long paste is cut in at most some 64 places at each width, or there'd be a run for each
    // of its characters.
    for (from, to) in stretches(size).filter(((from, to)) => from < 64 * (to - from)) {
      edits.push(:make_paste_plain(at, from, to))
      edits.push(:cut_paste(at, from, to))
    }
  }

  edits
}

// Returns the whole of 0..size, then its halves, its quarters and so on, down to single items.
fn stretches(size: Size) -> List<(Size, Size)> {
  claim every at in 0..size { result.has((at, at + 1)) }

  var found = List<(Size, Size)>(), width = size
  while width > 0 {
    invariant width > 0 or every at in 0..size { found.has((at, at + 1)) }

    is_exhaustive = size <= max_exhaustive_keys
    var from = 0
    while from + width <= size {
      found.push((from, from + width))
      from += if is_exhaustive { 1 } else { width }
    }

    width = if is_exhaustive { width - 1 } else { width / 2 }
  }

  found
}

// Whether this character is `plainest`, or is typed or pasted somewhere in the sequence.
pub spec fn may_type(sequence: [Key], c: Char) -> Bool {
  c == 'a' or any key in sequence { text_in(key).has(c) }
}

// Whether a key is one of the sequence's, whole, or is made of its text. So it isn't made of the
// bytes of a special key.
pub spec fn comes_from(key: Key, sequence: [Key]) -> Bool {
  sequence.has(key) or match key {
    :char(_) | :paste(_) => every c in text_in(key) { may_type(sequence, c) }
    :special(:enter) => may_type(sequence, '\n')
    else => false
  }
}

// Whether `edited` is no longer than `sequence`, and has nothing new in it.
pub spec fn is_reduction(edited: [Key], sequence: [Key]) -> Bool {
  presses(edited) <= presses(sequence) and every key in edited { comes_from(key, sequence) }
}

// Returns none if the edit doesn't apply, as when it would leave a paste empty.
pub fn apply(sequence: [Key], change: Edit) -> List<Key>? {
  claim if result is some(edited) { is_reduction(edited, sequence) }
  claim if change is :remove(from, to) { result == sequence[..from] + sequence[to..] }

  match change {
    :remove(from, to) => replaced(sequence, from, to, [])
    :make_plain(at) => replaced(sequence, at, at + 1, [:char(plainest)])
    :type_paste(at) => with_paste_typed(sequence, at)
    :join_paste(at) => with_text_joined(sequence, at)
    :cut_paste(at, from, to) => with_paste_changed(sequence, at, from, to, fills: false)
    :make_paste_plain(at, from, to) => with_paste_changed(sequence, at, from, to, fills: true)
  }
}

fn replaced(sequence: [Key], from: Size, to: Size, replacement: [Key]) -> List<Key> {
  require from <= to <= sequence.size
  claim if is_reduction(replacement, sequence[from..to]) { is_reduction(result, sequence) }

  sequence[..from] + replacement + sequence[to..]
}

fn with_paste_typed(sequence: [Key], at: Size) -> List<Key>? {
  claim if result is some(edited) { is_reduction(edited, sequence) }

  :paste(text) = sequence[at] else return none
  replaced(sequence, at, at + 1, try keys.typing(text))
}

// Makes one paste of the key at `at` and all the typing and pastes on either side of it.
fn with_text_joined(sequence: [Key], at: Size) -> List<Key>? {
  claim if result is some(edited) { is_reduction(edited, sequence) }

  var from = at, to = at + 1, joined = List<Char>()
  while from > 0 and sequence[from - 1] is :char(_) | :paste(_) { from -= 1 }
  while to < sequence.size and sequence[to] is :char(_) | :paste(_) { to += 1 }
  stretch = sequence[from..to]
  for index, key in stretch {
    invariant joined.size <= presses(stretch[..index])
    invariant every c in joined { may_type(stretch, c) }

    match key {
      :char(c) => joined.push(c)
      :paste(text) => joined.append(text.char_list())
      else => return none
    }
  }

  replaced(sequence, from, to, [try paste_of(joined)])
}

// Takes some characters out of a paste. With `fills`, it puts as many plain ones in their place.
fn with_paste_changed(sequence: [Key], at: Size, from: Size, to: Size, fills: Bool) -> List<Key>? {
  require from <= to
  claim if result is some(edited) { is_reduction(edited, sequence) }

  :paste(text) = sequence[at] else return none
  chars = text.char_list()
  filling = List<Char>.filled(if fills { to - from } else { 0 }, plainest)
  replaced(sequence, at, at + 1, [try paste_of(chars[..from] + filling + chars[to..])])
}

fn paste_of(chars: [Char]) -> Key? {
  claim if result is some(key) {
    key is :paste(_) and text_in(key) == chars and chars.size > 0
  }

  var text = ""
  for at, c in chars {
    invariant text.chars.remaining() == chars[..at]

    text.push_char(c)
  }

  :paste(try Pasted.of(text))
}
