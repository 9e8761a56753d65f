const for_arrow = Wait { awaited: :key, sent: 3, to_read: 3 }

fn asleep(totals: Totals = Totals {}) -> Sample {
  Sample { activity: Activity {}, is_at_rest: true, totals }
}

const running = Sample {
  activity: Activity { is_busy: true },
  is_at_rest: false,
  totals: Totals {},
}

test "a program has to read its key, and outside line mode the answers to its queries" {
  now = Clock.monotonic()
  is_line_mode = each(true, false)
  var watch = Watch(for_arrow, 2s, Totals { bytes_read: 100, reply_bytes: 6 }, now)
  goal = if is_line_mode { 103 } else { 109 }
  for bytes_read in 100..=110 {
    look = watch.add(asleep(Totals { bytes_read, reply_bytes: 12 }), is_line_mode, now)
    expect look.has_read_enough == (bytes_read >= goal)
  }
}

test "the input is checked once, and a key that's gone isn't waited for" {
  start = Clock.monotonic()
  has_keys = each(true, false)
  asking = Sample { ..asleep(), activity: Activity { is_reading_terminal: true } }
  var watch = Watch(for_arrow, 2s, Totals {}, start)
  first = watch.add(asking, false, start + 1s)
  expect watch.should_check_input(first)
  watch.note_input(has_keys)
  second = watch.add(asking, false, start + 1.1s)
  expect second.has_read_enough != has_keys and not watch.should_check_input(second)
}

test "the patience begins after the pause, or later if it's delayed" {
  start = Clock.monotonic()
  (delay, due) = each((0s, 3s), (5s, 7s))
  var watch = Watch(Wait { ..for_arrow, pause: 1s }, 2s, Totals {}, start)
  watch.delay_patience(start + delay)
  for waited in [due - 1ms, due] {
    look = watch.add(asleep(), false, start + waited)
    expect watch.is_overdue(look, start + waited) == (waited == due)
  }
}

test "work that begins partway through a wait gets a whole patience" {
  start = Clock.monotonic()
  var watch = Watch(for_arrow, 2s, Totals {}, start)
  _ = watch.add(asleep(), false, start + 1s)
  for waited in [2s, 2.999s, 3s] {
    look = watch.add(running, false, start + waited)
    expect watch.is_overdue(look, start + waited) == (waited == 3s)
  }

  expect watch.overdue(3, 0, start + 3s)
    == Overdue { sent: 3, unread: 3, was_busy: true, is_drawing: false, has_rested: false }
}

test "a program that floods its terminal is busy and drawing, even if it's asleep" {
  start = Clock.monotonic()
  var watch = Watch(for_arrow, 2s, Totals { reads_seen: 4 }, start)
  for second in 1..=2 {
    _ = watch.add(asleep(Totals { bytes_printed: second }), false, start + 1s * second)
  }

  reads_seen = each(4, 5)
  overdue = watch.overdue(0, reads_seen, start + 2s)
  expect overdue.was_busy and overdue.is_drawing and overdue.has_read_some == (reads_seen == 5)
}
