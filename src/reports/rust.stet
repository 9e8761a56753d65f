// Reads Rust's panics.

pub fn site(lines: [Str]) -> Text? {
  var is_in_message = false
  for line in lines {
    // Before Rust 1.73, the message came first, in quotes, and could take several lines.
    if line.cut_text(" panicked at ").1 is some(rest) {
      is_in_message = rest.starts_with("'")
    } else if not (is_in_message and line.contains("', ")) {
      continue
    }

    place = line.words().last() else continue
    if place.contains(".rs:") { return "panic at {place.trim_suffix(":")}" }
  }

  none
}
