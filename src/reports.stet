// Finds a crash report in what a program printed as it ended, and boils it down to one line that
// names the place. That line leaves out what differs from run to run, such as addresses and the
// values in a message, since failures are compared by it.

// Returns none if the output has no report that's known here.
pub fn find_site(output: [u8]) -> Text? {
  text = without_escapes(output).utf8_lossy()
  lines = text.lines()
  sanitizer(lines)
    else python(lines)
    else rust(lines)
    else go(lines)
    else java(lines)
    else node(lines)
    else c_library(lines)
}

type Scanning = text | after_escape | in_sequence

// Drops colors, cursor movements and control characters, and keeps newlines and tabs.
fn without_escapes(output: [u8]) -> List<u8> {
  var plain = List<u8>(), state = Scanning.text
  for byte in output {
    match state {
      :text => if byte == 0x1b {
        state = :after_escape
      } else if byte is '\n' | '\t' or (byte >= 0x20 and byte != 0x7f) {
        plain.push(byte)
      }
      :after_escape => state = if byte is '[' | '(' | ')' { :in_sequence } else { :text }
      :in_sequence => if byte >= 0x40 { state = :text }
    }
  }

  plain
}

// Returns what follows `marker` in the first line that has it, and the lines below that one. A
// marker needn't begin its line, because a full-screen program crashes with its cursor anywhere.
fn after(lines: [Str], marker: Str) -> (Str, [Str])? {
  at = try lines.find_where(line => line.contains(marker))
  (try lines[at].cut_text(marker).1, lines[at + 1..])
}

fn sanitizer(lines: [Str]) -> Text? {
  (summary, _) = try after(lines, "SUMMARY: ")

  // Leaks are reported when a program quits normally.
  if summary.contains("Sanitizer: ") and not summary.contains(" leaked in ") {
    summary.trim()
  } else {
    none
  }
}

fn python(lines: [Str]) -> Text? {
  // With chained exceptions, the last one is what ended the program.
  start = try lines.find_last_where(line => line.contains("Traceback (most recent call last):"))
  below = lines[start + 1..]
  end = try below.find_where(line => not line.starts_with(" "))
  exception = below[end].cut(':').0.trim()
  if exception == "KeyboardInterrupt" { return none }
  frame = try below[..end].last_where(line => line.starts_with("  File \""))
  (file, place) = frame.trim_prefix("  File \"").cut_text("\", line ")
  "{exception} at {file}:{(try place).cut(',').0}"
}

fn rust(lines: [Str]) -> Text? {
  (rest, _) = try after(lines, " panicked at ")

  // Before Rust 1.73, the message came first.
  place = try rest.words().last()
  if place.contains(".rs:") { "panic at {place.trim_suffix(":")}" } else { none }
}

fn go(lines: [Str]) -> Text? {
  (_, below) = try (after(lines, "panic: ") else after(lines, "fatal error: "))
  (_, frames) = try after(below, "goroutine ")
  frame = try frames.first_where(line => line.contains(".go:") and not line.contains("runtime/"))
  "panic at {try frame.words().first()}"
}

fn java(lines: [Str]) -> Text? {
  (rest, below) = try after(lines, "Exception in thread \"")
  exception = (try rest.cut_text("\" ").1).cut(':').0
  "{exception.trim()} {try first_frame(below)}"
}

fn node(lines: [Str]) -> Text? {
  end = try lines.find_where(line => line.starts_with("Node.js v"))
  "uncaught error {try first_frame(lines[..end])}"
}

fn first_frame(lines: [Str]) -> Str? {
  (try lines.first_where(line => line.trim_start().starts_with("at "))).trim()
}

const abort_messages: List<Text> = [
  "stack smashing detected",
  "buffer overflow detected",
  "double free or corruption",
  "free(): ",
  "malloc(): ",
  "realloc(): ",
  "terminate called ",
]

fn c_library(lines: [Str]) -> Text? {
  // This is written as "program: file:line: function: Assertion `condition' failed."
  if lines.first_where(line => line.contains(": Assertion `")) is some(line) {
    place = try line.cut_text(": Assertion `").0.split_text(": ").list().last_items(2).first()
    return "assertion at {place}"
  }

  for message in abort_messages {
    if after(lines, message) is some((rest, _)) { return "{message}{rest.cut('*').0}".trim() }
  }

  none
}
