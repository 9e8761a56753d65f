// Reads the reports of AddressSanitizer and the other sanitizers for C and C++.
import ./stacks { Frame, called_from, recursion_in }

// A sanitizer reports leaks when a program quits normally. Such a report runs from its heading to
// its summary.
pub fn without_leaks(lines: [Str]) -> List<Str> {
  var kept = List<Str>(), heading: Size? = none
  for line in lines {
    (before, some(finding)) = line.cut_text("Sanitizer: ") else {
      kept.push(line)
      continue
    }

    if not is_leak(finding) {
      heading = none
      kept.push(line)
    } else if before.contains("SUMMARY: ") {
      if heading.take() is some(start) { kept.truncate(start) }
    } else {
      heading = kept.size
    }
  }

  kept
}

// This goes by the first words, since a file's name may follow them.
fn is_leak(finding: Str) -> Bool {
  finding.starts_with("thread leak")
    or finding.starts_with("detected memory leaks")
    or (finding.cut(' ').1 else "").starts_with("byte(s) leaked in ")
}

pub fn site(lines: [Str]) -> Text? {
  at = try lines.find_where(line => line.contains("SUMMARY: ") and line.contains("Sanitizer: "))
  summary = try lines[at].cut_text("SUMMARY: ").1
  stack = lines[..at].filter_map(line => frame_in(line))
  if summary.cut_text(" stack-overflow ") is (tool, some(_))
      and recursion_in(stack) is some(place) {
    return "{tool} stack-overflow at {place}"
  }

  "{summary.trim()}{called_from(stack)}"
}

const c_libraries: List<Text> = [
  "/libsanitizer/", "/compiler-rt/", "__interceptor_", "__asan_", "san.so", "/libc.so", "/sysdeps/",
  "/include/c++/",
]

// This is written as "#1 0x55c4 in pick ui.c:7", and the address differs from run to run.
fn frame_in(line: Str) -> Frame? {
  from_address = try (try line.trim().strip_prefix("#")).cut(' ').1
  place = (try (try from_address.strip_prefix("0x")).cut(' ').1).trim_prefix("in ").trim()
  Frame { place, is_library: c_libraries.any(library => place.contains(library)) }
}

const c_extensions: List<Text> = ["c", "cc", "cpp", "cxx", "h", "hh", "hpp", "hxx"]

// GCC's sanitizer prints only "file:line:column: runtime error: what", with no summary.
pub fn undefined_behavior_site(lines: [Str], output: [u8]) -> Text? {
  for line in lines {
    (before, some(_)) = line.cut_text(": runtime error: ") else continue
    place = before.words().last() else continue
    if c_extensions.any(extension => place.contains(".{extension}:")) {
      return "undefined behavior at {bold_end(place, output) else place}"
    }
  }

  none
}

// That place runs on from whatever was on the screen, and only its style shows where it begins.
fn bold_end(place: Str, output: [u8]) -> Str? {
  end = try output.find_bytes(":\u{1b}[1m\u{1b}[31m runtime error: ")
  bold = try (try output[..end].cut_last(0x1b).1).strip_prefix("[1m")
  if place.bytes.ends_with(bold) { place.last_bytes(bold.size) } else { none }
}
