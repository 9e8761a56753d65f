// Finds a crash report in what a program printed as it ended, and boils it down to one line that
// names the place. That line leaves out what differs from run to run, such as addresses and the
// values in a message, since failures are compared by it.
import ./reports/escapes
import ./reports/stacks {
  Frame, after, called_from, exception_name, frames_at, is_frame, place_of, recursion_in,
}

// Returns none if the output has no report that's known here.
pub fn find_site(output: [u8]) -> Text? {
  text = escapes.strip(output, openings).utf8_lossy()
  lines = without_leaks(text.lines())
  sanitizer(lines)
    else python(lines)
    else rust(lines)
    else go(lines)
    else java(lines)
    else node(lines)
    else c_library(lines)
    else undefined_behavior(lines, output)
    else python_syntax(lines)
}

const openings: List<Text> =
  ["Traceback (", "Exception ", "panic: ", "fatal error: ", "SIG"] + abort_messages

// A sanitizer reports leaks when a program quits normally. Such a report runs from its heading to
// its summary.
fn without_leaks(lines: [Str]) -> List<Str> {
  var kept = List<Str>(), heading: Size? = none
  for line in lines {
    (before, some(finding)) = line.cut_text("Sanitizer: ") else {
      kept.push(line)
      continue
    }

    if not is_leak(finding) {
      heading = none
      kept.push(line)
    } else if before.contains("SUMMARY: ") {
      if heading.take() is some(start) { kept.truncate(start) }
    } else {
      heading = kept.size
    }
  }

  kept
}

// This goes by the first words, since a file's name may follow them.
fn is_leak(finding: Str) -> Bool {
  finding.starts_with("thread leak")
    or finding.starts_with("detected memory leaks")
    or (finding.cut(' ').1 else "").starts_with("byte(s) leaked in ")
}

fn sanitizer(lines: [Str]) -> Text? {
  at = try lines.find_where(line => line.contains("SUMMARY: ") and line.contains("Sanitizer: "))
  summary = try lines[at].cut_text("SUMMARY: ").1
  stack = lines[..at].filter_map(line => sanitizer_frame(line))
  if summary.cut_text(" stack-overflow ") is (tool, some(_))
      and recursion_in(stack) is some(place) {
    return "{tool} stack-overflow at {place}"
  }

  "{summary.trim()}{called_from(stack)}"
}

const c_libraries: List<Text> = [
  "/libsanitizer/", "/compiler-rt/", "__interceptor_", "__asan_", "san.so", "/libc.so", "/sysdeps/",
  "/include/c++/",
]

// This is written as "#1 0x55c4 in pick ui.c:7", and the address differs from run to run.
fn sanitizer_frame(line: Str) -> Frame? {
  from_address = try (try line.trim().strip_prefix("#")).cut(' ').1
  place = (try (try from_address.strip_prefix("0x")).cut(' ').1).trim_prefix("in ").trim()
  Frame { place, is_library: c_libraries.any(library => place.contains(library)) }
}

const c_extensions: List<Text> = ["c", "cc", "cpp", "cxx", "h", "hh", "hpp", "hxx"]

// GCC's sanitizer prints only "file:line:column: runtime error: what", with no summary.
fn undefined_behavior(lines: [Str], output: [u8]) -> Text? {
  for line in lines {
    (before, some(_)) = line.cut_text(": runtime error: ") else continue
    place = before.words().last() else continue
    if c_extensions.any(extension => place.contains(".{extension}:")) {
      return "undefined behavior at {bold_end(place, output) else place}"
    }
  }

  none
}

// That place runs on from whatever was on the screen, and only its style shows where it begins.
fn bold_end(place: Str, output: [u8]) -> Str? {
  end = try output.find_bytes(":\u{1b}[1m\u{1b}[31m runtime error: ")
  bold = try (try output[..end].cut_last(0x1b).1).strip_prefix("[1m")
  if place.bytes.ends_with(bold) { place.last_bytes(bold.size) } else { none }
}

const traceback_heading = "Traceback (most recent call last):"

// A Python exception's name, and the innermost frame of its traceback.
data Raised { exception: Text, place: Text? }

fn Raised.site(self) -> Text {
  if @place is some(place) { "{@exception} at {place}" } else { @exception }
}

// Other threads often fail because the main one has, so theirs count only if it has no traceback.
fn python(lines: [Str]) -> Text? {
  last_raised(without_last(lines, above => is_ignored(above) or is_in_thread(above)))
    else last_raised(without_last(lines, is_ignored))
}

// With chained exceptions, the last one is what ended the program. That may be a group.
fn last_raised(lines: [Str]) -> Text? {
  group = lines.find_last_where(line => line.starts_with("  +-+---------------- 1 "))
  raised = last_traceback(lines[(group else 0)..]) else return exception_group(lines, try group)
  if raised.exception == "KeyboardInterrupt" { none } else { raised.site() }
}

// Python only mentions some tracebacks, such as a destructor's or a forgotten task's. They have no
// part in how the program ends.
fn is_ignored(above: [Str]) -> Bool {
  (above.last() else "").contains("Exception ignored ")
    or above.any(lead => lead.ends_with(" exception was never retrieved"))
}

fn is_in_thread(above: [Str]) -> Bool { (above.last() else "").contains("Exception in thread ") }

// Leaves off the tracebacks at the end that `is_unwanted` picks by the two lines above each.
fn without_last(lines: [Str], is_unwanted: fn([Str]) -> Bool) -> [Str] {
  var end = lines.size
  for at, line in lines {
    if not line.contains(traceback_heading) or behind_margin(line) is not none { continue }
    above = lines[..at].last_items(2)
    is_chained = above.any(lead => lead.contains(" above exception"))
    if is_chained { continue }
    end = if is_unwanted(above) { min(end, at) } else { lines.size }
  }

  lines[..end]
}

// This passes over the tracebacks in a group, whose frames are behind a margin.
fn last_traceback(lines: [Str]) -> Raised? {
  for at, heading in reverse lines {
    if not heading.contains(traceback_heading) { continue }
    below = lines[at + 1..]
    if behind_margin(try below.first()) is not none { continue }
    end = try below.find_where(line => not line.starts_with(" "))
    exception = exception_name(below[end])
    place = try python_place(below[..end], is_overflow: exception == "RecursionError")
    return Raised { exception, place }
  }

  none
}

fn python_place(lines: [Str], is_overflow: Bool = false) -> Text? {
  place_of(lines.filter_map(line => python_frame(line)).reversed(), is_overflow)
}

fn python_frame(line: Str) -> Frame? {
  (file, rest) = (try line.strip_prefix("  File \"")).cut_text("\", line ")
  is_library =
    file.starts_with("<frozen ") or (file.contains("/python3") and not file.contains("-packages/"))
  Frame { place: "{file}:{(try rest).cut(',').0}", is_library }
}

// A group goes by its first error, since its own frame is the same for every asyncio.TaskGroup.
// Its members begin at `start`, each below a line of dashes.
fn exception_group(lines: [Str], start: Size) -> Text? {
  var group_place = python_place(without_margins(lines[..start]))
  for member in lines[start..].split_where(line => line.trim_start().starts_with("+-")) {
    text = without_margins(member)
    first = text.first() else continue
    if member.any(line => line.contains(" sub-exception")) {
      group_place = python_place(text) else group_place
      continue
    }

    // One that was put in the group without being raised has no traceback.
    raised = last_traceback(text)
      else Raised { exception: exception_name(first), place: group_place }
    if raised.exception != "KeyboardInterrupt" and raised.exception != "SystemExit" {
      return raised.site()
    }
  }

  none
}

fn without_margins(lines: [Str]) -> List<Str> { lines.filter_map(line => behind_margin(line)) }

fn behind_margin(line: Str) -> Str? { line.trim_start().strip_prefix("| ") }

const syntax_errors: List<Text> = ["SyntaxError: ", "IndentationError: ", "TabError: "]

// A main file that doesn't compile gets no heading: only its place, a source line and a caret. A
// place such as <stdin> is what the user typed at Python's prompt.
fn python_syntax(lines: [Str]) -> Text? {
  end = try lines.find_last_where(line => syntax_errors.any(name => line.starts_with(name)))
  place = try python_place(lines[..end].last_items(3))
  if place.starts_with("<") { return none }
  Raised { exception: exception_name(lines[end]), place }.site()
}

fn rust(lines: [Str]) -> Text? {
  var is_in_message = false
  for line in lines {
    // Before Rust 1.73, the message came first, in quotes, and could take several lines.
    if line.cut_text(" panicked at ").1 is some(rest) {
      is_in_message = rest.starts_with("'")
    } else if not (is_in_message and line.contains("', ")) {
      continue
    }

    place = line.words().last() else continue
    if place.contains(".rs:") { return "panic at {place.trim_suffix(":")}" }
  }

  none
}

// Go catches these signals, even in C code, and exits with a report that has no panic in it.
const go_faults: List<Text> = ["ILL", "TRAP", "ABRT", "BUS", "FPE", "SEGV", "SYS"]

fn is_go_heading(line: Str) -> Bool {
  line.contains("panic: ")
    or line.contains("fatal error: ")
    or (line.contains("SIG") and go_faults.any(name => line.contains("SIG{name}: ")))
}

fn go(lines: [Str]) -> Text? {
  heading = try lines.find_where(line => is_go_heading(line))
  (_, goroutines) = try after(lines[heading + 1..], "goroutine ")
  is_overflow = lines[heading].ends_with("fatal error: stack overflow")
  for goroutine in goroutines.split_where(line => line.is_blank()) {
    // The frames above a panic only ran because of it, as when it's caught and raised again.
    first_panic = goroutine.find_last_where(line => line.starts_with("panic(")) else 0
    stack = go_frames(goroutine[first_panic..]).filter(frame => not is_go_runtime(frame))
    if place_of(stack, is_overflow) is some(place) { return "panic at {place}" }
  }

  "panic at {(try go_frames(goroutines).first()).place}"
}

fn is_go_runtime(frame: Frame) -> Bool {
  (frame.is_library and frame.place.contains("runtime/"))
    or frame.place.contains("_cgo_gotypes.go:")
}

// The parts of Go's library where a program's mistake tends to end, as their functions begin.
const go_libraries: List<Text> = [
  "bufio", "bytes", "container", "context", "encoding", "fmt", "internal", "io", "log", "maps",
  "math", "net", "os", "panic", "reflect", "regexp", "runtime", "slices", "sort", "strconv",
  "strings", "sync", "syscall", "text", "time", "unicode",
]

// A frame is a line with its function, and a line with its place.
fn go_frames(lines: [Str]) -> List<Frame> {
  var frames = List<Frame>()
  for at, line in lines {
    (file, some(rest)) = line.cut_text(".go:") else continue
    function = (lines[..at].last() else "").trim_prefix("created by ").cut('(').0
    root = function.cut(if function.has('/') { '/' } else { '.' }).0
    place = "{file.trim()}.go:{rest.cut(' ').0}"
    frames.push(Frame { place, is_library: go_libraries.any(library => library == root) })
  }

  frames
}

fn java(lines: [Str]) -> Text? {
  (rest, below) = try after(lines, "Exception in thread \"")
  exception = exception_name(try rest.cut_text("\" ").1)

  // An OutOfMemoryError may have no frames.
  stack = frames_at(below, is_in_java)
  is_overflow = exception == "java.lang.StackOverflowError"
  if place_of(stack, is_overflow) is some(place) { "{exception} at {place}" } else { exception }
}

fn is_in_java(place: Str) -> Bool {
  ["java.", "javax.", "jdk.", "sun."].any(name => place.starts_with(name))
}

// Node's version ends its report, but a program may print that too, so it isn't enough.
fn node(lines: [Str]) -> Text? {
  above = lines[..try lines.find_last_where(line => line.starts_with("Node.js v"))]

  // A report begins with its place, the source line, and a caret if that line is short enough.
  caret = above.find_last_where(line => line.has('^') and line.replace("^", "").is_blank())
  start =
    caret else above.find_last_where(line => not is_frame(line) and thrown_at(line) is not none)
  report = above[(start else 0)..]
  stack = frames_at(report, is_in_node)
  is_overflow = report.any(line => line.contains("Maximum call stack size exceeded"))
  if place_of(stack, is_overflow) is some(place) {
    return "uncaught error at {with_url_decoded(place)}"
  }

  // Only an Error has frames.
  places = above[..(caret else above.size)].filter_map(line => thrown_at(line))
  is_sure = caret is not none or above.any(line => line.contains(" --trace-uncaught "))
  thrown = try places.last_where(place => is_sure or place.contains("js:"))
  "uncaught error at {with_url_decoded(thrown)}"
}

// A module goes by a URL, in which a copy's folder wouldn't be recognized.
fn with_url_decoded(place: Str) -> Text {
  (before, some(encoded)) = place.cut_text("file://") else return place
  path = encoded.percent_decode() else return place
  if path.chars.any(c => c.is_unsafe_to_print()) { place } else { "{before}file://{path}" }
}

fn is_in_node(place: Str) -> Bool { place.contains("node:") or place.contains("(<anonymous>)") }

// Returns the "/app/ui.js:3" that ends this line, without what was on the screen before it.
fn thrown_at(line: Str) -> Text? {
  word = try line.words().last()
  if (try word.cut_last(':').1).parse_digits(10) is none { return none }

  // The last word is only a part of it if the file's name has a space.
  for text in [word, line] {
    for start in ["node:", "file://", "[eval]", "/"] {
      if text.cut_text(start).1 is some(rest) { return "{start}{rest}" }
    }
  }

  none
}

const abort_messages: List<Text> = [
  "stack smashing detected",
  "buffer overflow detected",
  "double free or corruption",
  "free(): ",
  "malloc(): ",
  "realloc(): ",
  "terminate called ",
]

fn c_library(lines: [Str]) -> Text? {
  // This is written as "program: file:line: function: Assertion `condition' failed."
  if lines.first_where(line => line.contains(": Assertion `")) is some(line) {
    place = try line.cut_text(": Assertion `").0.split_text(": ").list().last_items(2).first()
    return "assertion at {place}"
  }

  for message in abort_messages {
    if after(lines, message) is some((rest, _)) { return "{message}{rest.cut('*').0}".trim() }
  }

  none
}
