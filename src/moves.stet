// Moves the paths in a case from the checkout that it was saved in to another.
import ./launch { Launch }
import ./outcomes { Crash, Failure }
import ./variables { Variables }

// `from` has the names on the way to the old folder. `to` has no final slash, so the root is "".
pub type Move { from: List<Text>, to: Text }

// Both folders are given by absolute paths.
pub fn Move.new(from: Str, to: Str) -> Move {
  var names = List<Text>()
  for name in from.split('/') { follow(edit names, name) }
  Move { from: names, to: to.trim_suffix("/") }
}

// The old folder may be gone, so this goes by spelling alone.
fn follow(edit names: List<Text>, name: Str) {
  match name {
    "" | "." => {}
    ".." => _ = names.pop()
    else => names.push(name)
  }
}

// Returns where the old folder ends in a path that's that folder or lies under it.
fn Move.end_in(self, path: Str) -> Int? {
  if not path.starts_with("/") { return none }
  var names = List<Text>(), at = 0, end: Int? = none
  for name in path.split('/') {
    follow(edit names, name)
    end = if names.first_items(@from.size) == @from { end else (at + name.size) } else { none }
    at += name.size + 1
  }

  end
}

fn Move.path(self, path: Str) -> Text {
  end = @end_in(path) else return path
  moved = "{@to}{path[end..]}"
  if moved.is_empty() { "/" } else { moved }
}

fn Move.variables(self, given: Variables) -> Variables {
  var moved = Variables()
  for name, value in given { moved[name] = @path(value) }
  moved
}

pub fn Move.launch(self, launch: Launch) -> Launch {
  Launch {
    ..launch,
    program: @path(launch.program),
    arguments: launch.arguments.map(argument => @path(argument)),
    env: launch.env.map(given => @variables(given)),
    files: launch.files.map(folder => @path(folder)),
  }
}

// A place may have several paths, as in "pick (/app/ui.js:2:9) from file:///app/main.mjs:7:1".
fn Move.site(self, site: Str) -> Text {
  var moved = "", start = 0
  for at, byte in site.bytes {
    if byte == '/' and [" ", "(", "file://"].any(lead => site[..at].ends_with(lead)) {
      moved.add(@path_with_line(site[start..at]))
      start = at
    }
  }

  moved + @path_with_line(site[start..])
}

fn Move.path_with_line(self, text: Str) -> Text {
  last_name = text.find_last('/') else return text
  end = last_name + text[last_name..].find_or_end(':')
  "{@path(text[..end])}{text[end..]}"
}

fn Move.failure(self, failure: Failure) -> Failure {
  site = failure.site().map(site => @site(site))
  match failure {
    :signal(crash) => :signal(Crash { ..crash, site })
    :exit(crash) => :exit(Crash { ..crash, site })
    :spinning | :stuck => failure
  }
}

// Returns whether a run in the new checkout failed as a case did in the old one. A program that
// hasn't been built again may still name the old place.
pub fn Move.is_same_kind(self, saved: Failure, found: Failure) -> Bool {
  expected = @failure(saved)
  found == expected or @failure(found) == expected
}
