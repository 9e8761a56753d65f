// Reads Python's tracebacks, exception groups and syntax errors.
import ./stacks { Frame, exception_name, place_of }

const traceback_opening = "Traceback ("
const traceback_heading = "{traceback_opening}most recent call last):"

// This begins the line above a traceback that was ignored, or that's a thread's.
const remark_opening = "Exception "

const ignored_remark = "{remark_opening}ignored "
const thread_remark = "{remark_opening}in thread "

pub const openings: List<Text> = [traceback_opening, remark_opening]

// A Python exception's name, and the innermost frame of its traceback.
data Raised { exception: Text, place: Text? }

fn Raised.site(self) -> Text {
  if @place is some(place) { "{@exception} at {place}" } else { @exception }
}

// Other threads often fail because the main one has, so theirs count only if it has no traceback.
pub fn site(lines: [Str]) -> Text? {
  last_raised(without_last(lines, above => is_ignored(above) or is_in_thread(above)))
    else last_raised(without_last(lines, is_ignored))
}

// With chained exceptions, the last one is what ended the program. That may be a group.
fn last_raised(lines: [Str]) -> Text? {
  group = lines.find_last_where(line => line.starts_with("  +-+---------------- 1 "))
  raised = last_traceback(lines[(group else 0)..]) else return exception_group(lines, try group)
  if raised.exception == "KeyboardInterrupt" { none } else { raised.site() }
}

// Python only mentions some tracebacks, such as a destructor's or a forgotten task's. They have no
// part in how the program ends.
fn is_ignored(above: [Str]) -> Bool {
  (above.last() else "").contains(ignored_remark)
    or above.any(lead => lead.ends_with(" exception was never retrieved"))
}

fn is_in_thread(above: [Str]) -> Bool { (above.last() else "").contains(thread_remark) }

// Leaves off the tracebacks at the end that `is_unwanted` picks by the two lines above each.
fn without_last(lines: [Str], is_unwanted: fn([Str]) -> Bool) -> [Str] {
  var end = lines.size
  for at, line in lines {
    if not line.contains(traceback_heading) or behind_margin(line) is not none { continue }
    above = lines[..at].last_items(2)
    is_chained = above.any(lead => lead.contains(" above exception"))
    if is_chained { continue }
    end = if is_unwanted(above) { min(end, at) } else { lines.size }
  }

  lines[..end]
}

// This passes over the tracebacks in a group, whose frames are behind a margin.
fn last_traceback(lines: [Str]) -> Raised? {
  for at, heading in reverse lines {
    if not heading.contains(traceback_heading) { continue }
    below = lines[at + 1..]
    if behind_margin(try below.first()) is not none { continue }
    end = try below.find_where(line => not line.starts_with(" "))
    exception = exception_name(below[end])
    place = try place_in(below[..end], is_overflow: exception == "RecursionError")
    return Raised { exception, place }
  }

  none
}

fn place_in(lines: [Str], is_overflow: Bool = false) -> Text? {
  place_of(lines.filter_map(line => frame_in(line)).reversed(), is_overflow)
}

fn frame_in(line: Str) -> Frame? {
  (file, rest) = (try line.strip_prefix("  File \"")).cut_text("\", line ")
  is_library =
    file.starts_with("<frozen ") or (file.contains("/python3") and not file.contains("-packages/"))
  Frame { place: "{file}:{(try rest).cut(',').0}", is_library }
}

// A group goes by its first error, since its own frame is the same for every asyncio.TaskGroup.
// Its members begin at `start`, each below a line of dashes.
fn exception_group(lines: [Str], start: Size) -> Text? {
  var group_place = place_in(without_margins(lines[..start]))
  for member in lines[start..].split_where(line => line.trim_start().starts_with("+-")) {
    text = without_margins(member)
    first = text.first() else continue
    if member.any(line => line.contains(" sub-exception")) {
      group_place = place_in(text) else group_place
      continue
    }

    // One that was put in the group without being raised has no traceback.
    raised = last_traceback(text)
      else Raised { exception: exception_name(first), place: group_place }
    if raised.exception != "KeyboardInterrupt" and raised.exception != "SystemExit" {
      return raised.site()
    }
  }

  none
}

fn without_margins(lines: [Str]) -> List<Str> { lines.filter_map(line => behind_margin(line)) }

fn behind_margin(line: Str) -> Str? { line.trim_start().strip_prefix("| ") }

const syntax_errors: List<Text> = ["SyntaxError: ", "IndentationError: ", "TabError: "]

// A main file that doesn't compile gets no heading: only its place, a source line and a caret. A
// place such as <stdin> is what the user typed at Python's prompt.
pub fn syntax_error_site(lines: [Str]) -> Text? {
  end = try lines.find_last_where(line => syntax_errors.any(name => line.starts_with(name)))
  place = try place_in(lines[..end].last_items(3))
  if place.starts_with("<") { return none }
  Raised { exception: exception_name(lines[end]), place }.site()
}
