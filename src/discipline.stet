// What a terminal does with a key before the program can read it. Linux calls that its line
// discipline, and it depends on the modes that the program has set.
//
// A run asks four questions about a key. They treat the same characters a little differently, since
// a wrong answer to each does a different harm, and each one says why.
import exec { ControlCharacter, TerminalModes }
import ./keys { Key }

// Unless a program changes them, these are Ctrl-C, Ctrl-\ and Ctrl-Z.
const signals: List<ControlCharacter> = [:intr, :quit, :susp]

// These are Backspace and Ctrl-U, and with `iexten` also Ctrl-W, Ctrl-V and Ctrl-R.
const edits: List<ControlCharacter> = [:erase, :kill]
const extended_edits: List<ControlCharacter> = [:werase, :lnext, :rprnt]

fn is_one_of(characters: [ControlCharacter], byte: u8, modes: TerminalModes) -> Bool {
  characters.any(which => modes.character(which) == byte)
}

// This is Ctrl-Q, while there's flow control.
fn resumes_output(byte: u8, modes: TerminalModes) -> Bool {
  modes.has(:ixon) and byte == modes.character(:start)
}

// Returns whether the key may act without being read, as a signal does, or Ctrl-D in line mode.
//
// A wrong no could cut a crash short, so this errs toward yes, and looks at every byte. It ignores
// `isig`, which a program that's on its way out may turn back on before the key arrives.
pub fn may_act_unread(bytes: [u8], modes: TerminalModes) -> Bool {
  (modes.has(:icanon) and bytes.has(modes.character(:eof)))
    or signals.any(which => bytes.has(modes.character(which)))
}

// Returns whether the key mustn't be sent. The terminal would hold back all output, which looks
// like a freeze but isn't the program's.
//
// Ctrl-S is the only key that's ever left out of a sequence, so this goes by the key, and not by
// which character the modes have for `stop`.
pub fn stops_output(key: Key, modes: TerminalModes) -> Bool {
  key is :ctrl('s') and modes.has(:ixon)
}

// Returns whether the terminal takes the key for itself, to edit a line or to let output go on.
//
// Such a key is never read. A signal is taken too, but it's left out here since it counts as read.
// The rest of a longer key would still get through, so only a single byte is taken.
pub fn is_consumed(bytes: [u8], modes: TerminalModes) -> Bool {
  [byte] = bytes else return false
  is_edit =
    is_one_of(edits, byte, modes) or (modes.has(:iexten) and is_one_of(extended_edits, byte, modes))
  (modes.has(:icanon) and is_edit) or resumes_output(byte, modes)
}

// Returns how many of the key's bytes to wait for the program to read. In line mode that's 1 for
// any number of lines, since edits change how long they are.
//
// Too many would cost a patience, and too few would send the next key early. So this does go by
// `isig`, without which a signal's character is read like any other.
pub fn bytes_passed_on(bytes: [u8], modes: TerminalModes) -> Size {
  if modes.has(:icanon) {
    return if bytes.has('\r') or bytes.has('\n') { 1 } else { 0 }
  }

  [byte] = bytes else return bytes.size
  is_signal = modes.has(:isig) and is_one_of(signals, byte, modes)
  if is_signal or resumes_output(byte, modes) { 0 } else { 1 }
}
