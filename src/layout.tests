fn shapes_after(output: Str) -> List<Shape> {
  var screen = tui.Pane.new(40, 5, 0)
  _ = screen.push(output)
  shapes(screen.frame(0))
}

fn is_unfamiliar(output: Str, known: Str) -> Bool {
  not Set.of(shapes_after(known)).has_all(Set.of(shapes_after(output)))
}

test "other words in the same places are familiar" {
  expect not is_unfamiliar("Name: bo$b!\r\n12:01", known: "Name: alice\r\n11:59")
}

test "a new row, column, highlight, border or cursor position isn't" {
  menu = "open\r\nsave"
  expect is_unfamiliar("open\r\nsave\r\nSure?", known: menu)
  expect is_unfamiliar("open        ^O\r\nsave", known: menu)
  expect is_unfamiliar("\u{1b}[7mopen\u{1b}[0m\r\nsave", known: menu)
  expect is_unfamiliar("┌──┐\r\nsave", known: menu)
  expect is_unfamiliar("open\r\nsave\u{1b}[A", known: menu)
}

test "typing a long line makes only a few shapes" {
  var seen = Set<Shape>()
  for size in 0..40 { seen.extend(shapes_after("x".repeat(size))) }
  expect seen.size <= 20
}

test "a new mix of familiar blocks is familiar" {
  known = shapes_after("one\r\ntwo") + shapes_after("          six\r\ntwo")
  expect Set.of(known).has_all(Set.of(shapes_after("one       six\r\ntwo")))
}
