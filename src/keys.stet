// Keystrokes. A sequence is a list of whole keys everywhere in this program. A key only becomes
// bytes as it's sent, so nothing that edits a sequence can cut an escape sequence in half.
import json { Json }
import extra/tui

pub type Printable = Char where not is_control(it), "can't be a control character"
pub type Letter = Char where it is 'a'..='z', "has to be a letter from a to z"

// It has no escape character, so no part of a paste can be a part of a special key.
pub type Pasted = Text where is_pasteable(it), "needs text with no control character but newline"

pub table Special | label: Str   | key: tui.Key | mods: tui.Mods = :plain {
  enter           | "Enter"      | :enter
  tab             | "Tab"        | :tab
  shift_tab       | "Shift+Tab"  | :tab         | :shift
  backspace       | "Backspace"  | :backspace
  escape          | "Esc"        | :escape
  up              | "Up"         | :up
  down            | "Down"       | :down
  left            | "Left"       | :left
  right           | "Right"      | :right
  ctrl_left       | "Ctrl+Left"  | :left        | :ctrl
  ctrl_right      | "Ctrl+Right" | :right       | :ctrl
  home            | "Home"       | :home
  end             | "End"        | :end
  page_up         | "PageUp"     | :page_up
  page_down       | "PageDown"   | :page_down
  insert          | "Insert"     | :insert
  delete          | "Delete"     | :delete
  f1              | "F1"         | :function(1)
  f2              | "F2"         | :function(2)
  f3              | "F3"         | :function(3)
  f4              | "F4"         | :function(4)
  f5              | "F5"         | :function(5)
  f6              | "F6"         | :function(6)
  f7              | "F7"         | :function(7)
  f8              | "F8"         | :function(8)
  f9              | "F9"         | :function(9)
  f10             | "F10"        | :function(10)
  f11             | "F11"        | :function(11)
  f12             | "F12"        | :function(12)
}

pub type Key = char(Printable) | special(Special) | ctrl(Letter) | alt(Letter) | paste(Pasted)

pub Key is Json

fn is_control(c: Char) -> Bool { Int(c) < 0x20 or 0x7f <= Int(c) < 0xa0 }

fn is_pasteable(text: Str) -> Bool {
  not text.is_empty() and text.bytes.all(byte => byte == '\n' or (byte >= 0x20 and byte != 0x7f))
}

// The characters that a key types or pastes. A special key has none.
pub spec fn text_in(key: Key) -> [Char] {
  match key {
    :char(c) => [c]
    :paste(text) => text.chars.remaining()
    else => []
  }
}

// How many keys it would take to enter a sequence by hand, with no pasting.
pub spec fn presses(sequence: [Key]) -> Int { sequence.sum(key => max(text_in(key).size, 1)) }

spec fn types_out(keys: [Key], chars: [Char]) -> Bool {
  keys.size == chars.size and every at, c in chars {
    if c == '\n' { keys[at] is :special(:enter) } else { keys[at] is :char(same) and same == c }
  }
}

// Returns the keys that type this text. Returns none if it has a control character other than a
// newline, which is typed as Enter.
pub fn typing(text: Str) -> List<Key>? {
  claim if result is some(typed) { types_out(typed, text.chars.remaining()) }

  var keys = List<Key>()
  for c in text.char_list() {
    keys.push(if c == '\n' { :special(:enter) } else { :char(try Printable.of(c)) })
  }

  keys
}

// Returns what a terminal would send. That depends on the modes that the program has set on its
// screen, such as application cursor keys and bracketed paste.
pub fn Key.encode(self, screen: tui.Pane) -> List<u8> {
  event: tui.Event = match self {
    :char(c) => :key(:char(c), :plain)
    :special(special) => :key(special.key, special.mods)
    :ctrl(letter) => :key(:char(letter), :ctrl)
    :alt(letter) => :key(:char(letter), :alt)
    :paste(text) => :paste(text)
  }

  screen.encode_event(event, 0, 0)
}

// Returns the key's name, as a person would write it in a bug report.
pub fn Key.label(self) -> Text {
  match self {
    :char(c) => if c == ' ' { "Space" } else { "{c}" }
    :special(special) => special.label
    :ctrl(letter) => "Ctrl+{letter}"
    :alt(letter) => "Alt+{letter}"
    :paste(text) => "Paste({describe_paste(text)})"
  }
}

fn describe_paste(text: Str) -> Text {
  chars = text.char_list()
  if chars.size > 3 and chars.all(c => c == chars[0]) {
    "{json.quote("{chars[0]}")}×{chars.size}"
  } else {
    json.quote(text)
  }
}

// Returns a sequence as one line, such as `Down×3 Enter x`.
pub fn describe(keys: [Key]) -> Text {
  if keys.is_empty() { return "(no keys)" }
  var words = List<Text>()
  for same in keys.chunks_by(key => key.label()) {
    label = same[0].label()
    words.push(if same.size == 1 { label } else { "{label}×{same.size}" })
  }

  words.join(" ")
}

// Returns how long a sequence is, counting each character of a paste.
pub fn length(keys: [Key]) -> Int {
  keys.sum(key => if key is :paste(text) { text.char_count() } else { 1 })
}
