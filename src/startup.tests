test "a wait's own patience is the last of the five that a program has to start" {
  from = Clock.monotonic()
  startup = Startup(from, 2s)
  expect startup.deadline == from + 10s
  expect startup.delays_patience_to(from + 3s) == from + 3s
  expect startup.delays_patience_to(from + each(8s, 9s, 1h)) == from + 8s
}

test "a program has started for good once it leaves line mode or reads a key" {
  from = Clock.monotonic()
  var startup = Startup(from, 2s)
  startup.note_look(is_line_mode: true, has_read_key: false)
  expect not startup.has_started

  has_read_key = each(true, false)
  startup.note_look(is_line_mode: has_read_key, has_read_key: has_read_key)
  startup.note_look(is_line_mode: true, has_read_key: false)
  expect startup.has_started and startup.delays_patience_to(from) is none
}
