// Returns a screen on which a program has printed `setup`.
fn screen_after(setup: Str) -> tui.Pane {
  var screen = tui.Pane.new(80, 24, 0)
  _ = screen.push(setup)
  screen
}

const application_modes = "\u{1b}[?1h\u{1b}[?2004h"

test "keys are sent as xterm sends them" {
  plain = screen_after("")
  expect Key.char('é').encode(plain) == "é".bytes
  expect Key.special(:enter).encode(plain) == "\r".bytes
  expect Key.special(:up).encode(plain) == "\u{1b}[A".bytes
  expect Key.special(:f5).encode(plain) == "\u{1b}[15~".bytes
  expect Key.ctrl('c').encode(plain) == [3]
  expect Key.alt('x').encode(plain) == "\u{1b}x".bytes
  expect Key.paste("a\nb").encode(plain) == "a\rb".bytes
}

test "keys follow the modes that the program has set" {
  screen = screen_after(application_modes)
  expect Key.special(:up).encode(screen) == "\u{1b}OA".bytes
  expect Key.paste("ab").encode(screen) == "\u{1b}[200~ab\u{1b}[201~".bytes
}

test "each special key's bytes read back as that one key" {
  special = each(Special.all)
  var parser = tui.InputParser.new(64)
  parser.push(Key.special(special).encode(screen_after(each("", application_modes))))
  parser.flush()
  expect parser.next() == :key(special.key, special.mods)
  expect parser.next() is none
}

test "typing and pasting can't make an escape sequence" (c: Printable) {
  expect not Key.char(c).encode(screen_after("")).has(0x1b)
  expect Pasted.of("a\u{1b}[A") is none
  expect typing("a\u{1b}[A") is none
}

expect typing("a\n") == [:char('a'), :special(:enter)]
expect describe([]) == "(no keys)"
expect describe([:special(:down), :special(:down), :char(' '), :ctrl('w')]) == "Down×2 Space Ctrl+w"
expect describe([:paste("aaaaa"), :paste("a\nb")]) == `Paste("a"×5) Paste("a\nb")`
expect length([:special(:up), :paste("héllo")]) == 6
