fn moved(path: Str, from: Str = "/old/app", to: Str = "/new") -> Text { Move(from, to).path(path) }

test "the old folder and what's under it are moved" {
  from = each("/old/app", "/old/app/", "/old/x/../app")
  expect moved("/old/app", from) == "/new"
  expect moved("/old/app/", from) == "/new/"
  expect moved("/old/app/bin/old/app", from) == "/new/bin/old/app"
  expect moved("/old/app/test/../run", from) == "/new/test/../run"
  expect moved("/old/hunts/../app/run", from) == "/new/run"
}

test "nothing else is moved" {
  path =
    each("/old/apple", "--config=/old/app/x", "old/app", "/x/old/app", "/old", "/old/app/../x", "")
  expect moved(path) == path
}

test "either folder may be the root" {
  expect moved("/bin/app", from: "/") == "/new/bin/app" and moved("sh", from: "/") == "sh"
  expect moved("/old/app/run", to: "/") == "/run" and moved("/old/app", to: "/") == "/"
}

test "a launch's program, files and arguments are moved, and its settings are kept" {
  launch = Launch {
    program: "/old/app",
    arguments: ["-f", "/old/app/é"],
    files: "/old/app/data",
    rows: 9,
  }

  expect Move("/old/app", "/new").launch(launch)
    == Launch { program: "/new", arguments: ["-f", "/new/é"], files: "/new/data", rows: 9 }
}

test "a variable's value is moved as an argument is" {
  value = each("/old/app", "/old/app/x", "/old/apple", "-I/old/app", "/old/app/a:/old/app/b", "")
  launch = Launch { program: "sh", arguments: [value], env: Map.of_pairs([("A", value)]) }
  after = Move("/old/app", "/new").launch(launch)
  expect after.given_variables() == Map.of_pairs([("A", after.arguments[0])])
}

// Each * is a checkout.
const sites: List<Text> = [
  "ValueError at */ui.py:7",
  "ValueError at *:7",
  "IndexError at */env/lib/python3/random.py:373 from */ui.py:12",
  "IndexError at /usr/old/app/random.py:373 from */é.py:12",
  "uncaught error at pick (*/ui.js:2:9)",
  "uncaught error at file://*/ui.mjs:1",
  "AddressSanitizer: SEGV (*/ui+0x1f) in pick from main */ui.c:7",
  "ValueError at /old/apple/ui.py:7 from /old/app copy/ui.py:7",
  "ValueError at ./old/app/ui.py:7",
  "free(): invalid pointer",
]

test "each path in a place is moved" {
  site = each(sites)
  from = each("/old/app", "/my app (2)/12:30/x")
  expect Move(from, "/new").site(site.replace("*", from)) == site.replace("*", "/new")
}

test "a place with no path under the old folder is kept" (site: Text) {
  if not site.contains("old") { expect Move("/old", "/new").site(site) == site }
}

fn raised_at(place: Str) -> Failure { :exit(Crash { number: 1, site: "ValueError at {place}" }) }

test "a failure is the same in either checkout, even if one is inside the other" {
  (from, to) = each(("/old", "/new"), ("/app", "/app/fix"), ("/app/old", "/app"))
  saved = raised_at("{from}/ui.py:7")
  expect Move(from, to).is_same_kind(saved, each(saved, raised_at("{to}/ui.py:7")))
  expect not Move(from, to).is_same_kind(saved, raised_at("{to}/ui.py:8"))
}
