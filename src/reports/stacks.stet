// What the runtimes' readers share: finding a report's lines, and choosing a place from its stack.

// Returns what follows `marker` in the first line that has it, and the lines below that one. A
// marker needn't begin its line, because a full-screen program crashes with its cursor anywhere.
pub fn after(lines: [Str], marker: Str) -> (Str, [Str])? {
  at = try lines.find_where(line => line.contains(marker))
  (try lines[at].cut_text(marker).1, lines[at + 1..])
}

// `is_library` means the language's runtime or its standard library.
pub data Frame { place: Text, is_library: Bool }

// Returns the place of a stack whose innermost frame is first. Many different bugs end on the same
// line of a library, so the program's call is a part of such a place.
pub fn place_of(stack: [Frame], is_overflow: Bool = false) -> Text? {
  if is_overflow and recursion_in(stack) is some(place) { return place }
  "{(try stack.first()).place}{called_from(stack)}"
}

// Where a stack runs out is a matter of chance, so this picks among the calls that repeat, by name.
pub fn recursion_in(stack: [Frame]) -> Text? {
  var counts = Map<Text, Int>()
  for frame in stack { counts.increment(frame.place) }
  from = try stack.find_min_by(frame => -counts[frame.place])
  to = stack.find_last_where(frame => frame.place == stack[from].place) else panic("it's at `from`")
  repeated = stack[from..to].filter(frame => counts[frame.place] > 1)
  chosen = try repeated.min_by(frame => (frame.is_library, frame.place[..]))
  if chosen.is_library { "{chosen.place}{called_from(stack)}" } else { chosen.place }
}

pub fn called_from(stack: [Frame]) -> Text {
  at = stack.find_where(frame => not frame.is_library) else return ""
  if at == 0 { "" } else { " from {stack[at].place}" }
}

pub fn exception_name(line: Str) -> Str { line.cut(':').0.trim() }

// Returns Java's or Node's frames, which are written as "at PLACE".
pub fn frames_at(lines: [Str], is_library: fn(Str) -> Bool) -> List<Frame> {
  lines.filter(line => is_frame(line)).map(line => {
    place = line.trim().trim_prefix("at ")
    Frame { place, is_library: is_library(place) }
  })
}

// A frame is indented, which tells it from a message such as "at least 7".
pub fn is_frame(line: Str) -> Bool {
  line.trim_start().starts_with("at ") and not line.starts_with("at ")
}
