// Reads Node's uncaught errors.
import ./stacks { frames_at, is_frame, place_of }

// Node's version ends its report, but a program may print that too, so it isn't enough.
pub fn site(lines: [Str]) -> Text? {
  above = lines[..try lines.find_last_where(line => line.starts_with("Node.js v"))]

  // A report begins with its place, the source line, and a caret if that line is short enough.
  caret = above.find_last_where(line => line.has('^') and line.replace("^", "").is_blank())
  start =
    caret else above.find_last_where(line => not is_frame(line) and thrown_at(line) is not none)
  report = above[(start else 0)..]
  stack = frames_at(report, is_in_node)
  is_overflow = report.any(line => line.contains("Maximum call stack size exceeded"))
  if place_of(stack, is_overflow) is some(place) {
    return "uncaught error at {with_url_decoded(place)}"
  }

  // Only an Error has frames.
  places = above[..(caret else above.size)].filter_map(line => thrown_at(line))
  is_sure = caret is not none or above.any(line => line.contains(" --trace-uncaught "))
  thrown = try places.last_where(place => is_sure or place.contains("js:"))
  "uncaught error at {with_url_decoded(thrown)}"
}

// A module goes by a URL, in which a copy's folder wouldn't be recognized.
fn with_url_decoded(place: Str) -> Text {
  (before, some(encoded)) = place.cut_text("file://") else return place
  path = encoded.percent_decode() else return place
  if path.chars.any(c => c.is_unsafe_to_print()) { place } else { "{before}file://{path}" }
}

fn is_in_node(place: Str) -> Bool { place.contains("node:") or place.contains("(<anonymous>)") }

// Returns the "/app/ui.js:3" that ends this line, without what was on the screen before it.
fn thrown_at(line: Str) -> Text? {
  word = try line.words().last()
  if (try word.cut_last(':').1).parse_digits(10) is none { return none }

  // The last word is only a part of it if the file's name has a space.
  for text in [word, line] {
    for start in ["node:", "file://", "[eval]", "/"] {
      if text.cut_text(start).1 is some(rest) { return "{start}{rest}" }
    }
  }

  none
}
