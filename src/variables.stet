// The environment variables that a hunt or a case gives to each copy.
import error
import system

pub type Variables = Map<Text, Text>

// Linux's limit on NAME=VALUE, without the NUL that ends it.
const max_bytes = 131_071

table Problem   | reason: LogLine {
  bad_name      | "a name has only ASCII letters, digits and _, and doesn't begin with a digit"
  has_nul       | "its value has a NUL in it"
  too_long      | "it's 128 KiB or longer"
  shared_folder | "each copy has to start fresh, so it needs a relative path with no .. in it"
}

// Returns whether a program keeps its files in the folder that this variable names.
fn is_own_folder(name: Str) -> Bool {
  name is "HOME" | "TMPDIR"
    or name is "XDG_CONFIG_HOME" | "XDG_DATA_HOME" | "XDG_STATE_HOME" | "XDG_CACHE_HOME"
}

// Whether a copy may get `actual` for a variable that was given as `value`.
pub spec fn stands_for(actual: Str, name: Str, value: Str, home: Str) -> Bool {
  if is_own_folder(name) and not value.is_empty() {
    actual.starts_with(home)
  } else {
    actual == value
  }
}

// Returns the variables that are set for a copy whose scratch folder is `home`.
pub fn for_copy(given: Variables, home: Str) -> Variables {
  claim every name, value in given {
    result.get(name) is some(actual) and stands_for(actual, name, value, home)
  }

  // Those that aren't named are as they always were.
  claim every name: Text {
    if not given.has(name) {
      result.get(name) == match name {
        "HOME" | "TMPDIR" => some(home)
        "TERM" => some("xterm-256color")
        "ESCDELAY" => some("25")
        else => none
      }
    }
  }

  var all: Variables = Map.of_pairs([
    ("HOME", home),
    ("TMPDIR", home),
    ("TERM", "xterm-256color"),
    ("ESCDELAY", "25"),  // ncurses would wait a second after Esc.
  ])

  for name, value in given {
    all[name] = if is_own_folder(name) and not value.is_empty() {
      inside(home, value)
    } else {
      value
    }
  }

  all
}

// Returns a path that leads to the same place even if the program changes its working folder.
fn inside(home: Str, relative: Str) -> Text {
  claim result.starts_with(home)

  var path: Text = home
  for name in relative.split('/') {
    if name is not "" | "." { path.add("/{name}") }
  }

  path
}

fn is_name(name: Str) -> Bool {
  not name.is_empty()
    and not name[0].is_digit()
    and name.bytes.all(byte => byte.is_letter() or byte.is_digit() or byte == '_')
}

// Returns whether a copy would keep its files outside its scratch folder, for the next to find.
fn shares_folder(name: Str, value: Str) -> Bool {
  if not is_own_folder(name) { return false }
  if value.is_empty() { return name is "HOME" | "TMPDIR" }  // An empty XDG folder is under HOME.
  value.starts_with("/") or value.split('/').has("..")
}

fn problem_with(name: Str, value: Str) -> Problem? {
  if not is_name(name) { return :bad_name }
  if value.has(0) { return :has_nul }
  if system.raw_name_bytes("{name}={value}").size > max_bytes { return :too_long }
  if shares_folder(name, value) { :shared_folder } else { none }
}

// Fails if one of them can't be given. The message leaves out its value, which may be a secret.
pub fn check(given: Variables) {
  for name, value in given {
    if problem_with(name, value) is some(problem) {
      fail error.other("the variable {name} can't be given: {problem.reason}")
    }
  }
}
