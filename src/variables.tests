test "a name has ASCII letters, digits and _, and doesn't begin with a digit" {
  expect problem_with(each("A", "app_mode", "_", "_2", "LC_ALL"), each("", "a=b c")) is none
  expect problem_with(each("", "9LIVES", "APP-MODE", "A=b", "A B", "É", "XDG_*", "A\u{0}"), "x")
    is :bad_name
}

test "a value can have any byte but NUL" {
  expect problem_with("A", each("$TERM *", "\n\u{1b}", "é", system.decode_file_name([255]))) is none
  expect problem_with("A", "a\u{0}b") is :has_nul
}

test "a variable's length goes by the bytes that a copy gets" {
  byte = each("x", system.decode_file_name([255]))
  expect problem_with("A", byte.repeat(131_069)) is none
  expect problem_with("A", byte.repeat(131_070)) is :too_long
}

const folder_names: List<Text> = [
  "HOME", "TMPDIR", "XDG_CONFIG_HOME", "XDG_DATA_HOME", "XDG_STATE_HOME", "XDG_CACHE_HOME",
]

test "the folders that a program keeps its files in stay in its scratch folder" {
  name = each(folder_names)
  expect problem_with(name, each("/", "/tmp", "..", "a/../../b")) is :shared_folder
  expect problem_with(name, each(".", "home", "./a/..b")) is none
  expect (problem_with(name, "") is none) == name.starts_with("XDG_")
}

// Returns the names on the way to the place that a path leads to, for a program in `folder`.
fn place_of(path: Str, folder: Str) -> List<Text> {
  whole = if path.starts_with("/") { "{path}" } else { "{folder}/{path}" }
  var names = List<Text>()
  for name in whole.split('/') {
    if name == ".." { _ = names.pop() } else if name != "" and name != "." { names.push(name) }
  }

  names
}

table Step | text: Str {
  slash    | "/"
  dot      | "."
  up       | ".."
  name     | "a"
  tilde    | "~"
}

test "a folder that's accepted is that place in the scratch folder, wherever the program goes" (
  steps: List<Step>,
) {
  name = each(folder_names)
  value = steps.first_items(6).map(step => step.text).join("")
  if problem_with(name, value) is not none { return }
  given = for_copy(Map.of_pairs([(name, value)]), "/tmp/copy")[name]
  if value.is_empty() {
    expect given == "" and name.starts_with("XDG_")
  } else {
    place = place_of(given, each("/tmp/copy", "/", "/app"))
    expect place == place_of(value, "/tmp/copy") and place.first_items(2) == ["tmp", "copy"]
  }
}

test "any other variable can name any folder" {
  expect problem_with(each("XDG_CONFIG_DIRS", "APP_HOME", "home"), each("/tmp", "..", "")) is none
}

test "a refusal has the variable's name, and not its value" {
  check(Map.of_pairs([("A", "secret")]))
  message = {
    check(Map.of_pairs([("A", "x"), ("9LIVES", "secret")]))
    ""
  } catch e {
    "{e}"
  }

  expect message.contains("9LIVES") and not message.contains("secret")
}
