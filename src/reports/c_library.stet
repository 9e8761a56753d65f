// Reads the C library's assertions, and what it or the C++ library prints before an abort.
import ./stacks { after }

const abort_messages: List<Text> = [
  "stack smashing detected",
  "buffer overflow detected",
  "double free or corruption",
  "free(): ",
  "malloc(): ",
  "realloc(): ",
  "terminate called ",
]

pub const openings: List<Text> = abort_messages

pub fn site(lines: [Str]) -> Text? {
  // This is written as "program: file:line: function: Assertion `condition' failed."
  if lines.first_where(line => line.contains(": Assertion `")) is some(line) {
    place = try line.cut_text(": Assertion `").0.split_text(": ").list().last_items(2).first()
    return "assertion at {place}"
  }

  for message in abort_messages {
    if after(lines, message) is some((rest, _)) { return "{message}{rest.cut('*').0}".trim() }
  }

  none
}
