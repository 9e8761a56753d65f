// Turns what a program printed to its terminal into plain text.

type Scanning = text | after_escape | in_sequence

// Drops colors, cursor movements and control characters, and keeps newlines and tabs. `openings`
// are the words that a crash report may begin with.
pub fn strip(output: [u8], openings: [Text]) -> List<u8> {
  var plain = List<u8>(), state = Scanning.text
  for at, byte in output {
    if state is not :text and cuts_sequence_short(output[at..], openings) { state = :text }
    match state {
      :text => if byte == 0x1b {
        state = :after_escape
      } else if byte is '\n' | '\t' or (byte >= 0x20 and byte != 0x7f) {
        plain.push(byte)
      }
      :after_escape => state = if byte is '[' | '(' | ')' { :in_sequence } else { :text }
      :in_sequence => if byte >= 0x40 { state = :text }
    }
  }

  plain
}

// A program may crash partway through a sequence, as when it has echoed Esc. The first letter of
// its report would then pass for the sequence's last.
fn cuts_sequence_short(rest: [u8], openings: [Text]) -> Bool {
  if rest[0] < 0x40 { return rest[0] is '\n' | 0x1b }
  openings.any(opening => rest.starts_with(opening))
}
