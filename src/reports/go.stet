// Reads Go's panics and fatal errors.
import ./stacks { Frame, after, place_of }

const headings: List<Text> = ["panic: ", "fatal error: "]
const signal_opening = "SIG"

pub const openings: List<Text> = headings + [signal_opening]

// Go catches these signals, even in C code, and exits with a report that has no panic in it.
const faults: List<Text> = ["ILL", "TRAP", "ABRT", "BUS", "FPE", "SEGV", "SYS"]

fn is_heading(line: Str) -> Bool {
  headings.any(heading => line.contains(heading))
    or (line.contains(signal_opening)
      and faults.any(name => line.contains("{signal_opening}{name}: ")))
}

pub fn site(lines: [Str]) -> Text? {
  heading = try lines.find_where(line => is_heading(line))
  (_, goroutines) = try after(lines[heading + 1..], "goroutine ")
  is_overflow = lines[heading].ends_with("fatal error: stack overflow")
  for goroutine in goroutines.split_where(line => line.is_blank()) {
    // The frames above a panic only ran because of it, as when it's caught and raised again.
    first_panic = goroutine.find_last_where(line => line.starts_with("panic(")) else 0
    stack = frames_in(goroutine[first_panic..]).filter(frame => not is_runtime(frame))
    if place_of(stack, is_overflow) is some(place) { return "panic at {place}" }
  }

  "panic at {(try frames_in(goroutines).first()).place}"
}

fn is_runtime(frame: Frame) -> Bool {
  (frame.is_library and frame.place.contains("runtime/"))
    or frame.place.contains("_cgo_gotypes.go:")
}

// The parts of Go's library where a program's mistake tends to end, as their functions begin.
const libraries: List<Text> = [
  "bufio", "bytes", "container", "context", "encoding", "fmt", "internal", "io", "log", "maps",
  "math", "net", "os", "panic", "reflect", "regexp", "runtime", "slices", "sort", "strconv",
  "strings", "sync", "syscall", "text", "time", "unicode",
]

// A frame is a line with its function, and a line with its place.
fn frames_in(lines: [Str]) -> List<Frame> {
  var frames = List<Frame>()
  for at, line in lines {
    (file, some(rest)) = line.cut_text(".go:") else continue
    function = (lines[..at].last() else "").trim_prefix("created by ").cut('(').0
    root = function.cut(if function.has('/') { '/' } else { '.' }).0
    place = "{file.trim()}.go:{rest.cut(' ').0}"
    frames.push(Frame { place, is_library: libraries.any(library => library == root) })
  }

  frames
}
