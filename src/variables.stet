// The environment variables that a hunt or a case gives to each copy.
import error
import system

pub type Variables = Map<Text, Text>

// Linux's limit on NAME=VALUE, without the NUL that ends it.
const max_bytes = 131_071

table Problem   | reason: LogLine {
  bad_name      | "a name has only ASCII letters, digits and _, and doesn't begin with a digit"
  has_nul       | "its value has a NUL in it"
  too_long      | "it's 128 KiB or longer"
  shared_folder | "each copy has to start fresh, so it needs a relative path with no .. in it"
}

// Returns the variables that are set for a copy whose scratch folder is `home`.
pub fn for_copy(given: Variables, home: Str) -> Variables {
  claim every name, value in given { result.get(name) == some(value) }

  // Those that aren't named are as they always were.
  claim every name: Text {
    if not given.has(name) {
      result.get(name) == match name {
        "HOME" | "TMPDIR" => some(home)
        "TERM" => some("xterm-256color")
        "ESCDELAY" => some("25")
        else => none
      }
    }
  }

  var all: Variables = Map.of_pairs([
    ("HOME", home),
    ("TMPDIR", home),
    ("TERM", "xterm-256color"),
    ("ESCDELAY", "25"),  // ncurses would wait a second after Esc.
  ])

  for name, value in given { all[name] = value }
  all
}

fn is_name(name: Str) -> Bool {
  not name.is_empty()
    and not name[0].is_digit()
    and name.bytes.all(byte => byte.is_letter() or byte.is_digit() or byte == '_')
}

// Returns whether a copy would keep its files outside its scratch folder, for the next to find.
fn shares_folder(name: Str, value: Str) -> Bool {
  leads_out = value.starts_with("/") or value.split('/').has("..")
  match name {
    "HOME" | "TMPDIR" => leads_out or value.is_empty()
    "XDG_DATA_HOME" | "XDG_STATE_HOME" | "XDG_CACHE_HOME" => leads_out  // Empty means under HOME.
    else => false
  }
}

fn problem_with(name: Str, value: Str) -> Problem? {
  if not is_name(name) { return :bad_name }
  if value.has(0) { return :has_nul }
  if system.raw_name_bytes("{name}={value}").size > max_bytes { return :too_long }
  if shares_folder(name, value) { :shared_folder } else { none }
}

// Fails if one of them can't be given. The message leaves out its value, which may be a secret.
pub fn check(given: Variables) {
  for name, value in given {
    if problem_with(name, value) is some(problem) {
      fail error.other("the variable {name} can't be given: {problem.reason}")
    }
  }
}
