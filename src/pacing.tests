test "the next key waits until this one is read and the program is asleep" {
  expect is_ready(:key, :rests, Look {})
  expect not is_ready(:key, :rests, Look { waited: 1s, has_read_enough: false })
  expect not is_ready(:key, :rests, Look { waited: 1s, is_at_rest: false })
}

test "a program that asks for another key may have thrown this one away" {
  asking = Look { has_read_enough: false, is_reading_terminal: true }
  expect not may_have_dropped_key(asking)
  expect may_have_dropped_key(Look { ..asking, quiet_for: glance })

  // A thread that waits on a socket looks the same, so that alone doesn't make it ready.
  expect not is_ready(:key, :rests, Look { ..asking, waited: 1s, quiet_for: 1s })
}

test "a program that never rests only has to read the key" {
  expect is_ready(:key, :never_rests, Look { waited: glance, is_at_rest: false })
}

test "a program that naps before it sets up its screen isn't sent keys yet" {
  napping = Look { is_line_mode: true, waited: 1s, quiet_for: 1s, has_printed: false }
  expect not is_ready(:start, :unknown, napping)
  expect is_ready(:start, :unknown, Look { ..napping, is_reading_terminal: true })
  expect is_ready(:start, :unknown, Look { ..napping, has_printed: true })
}

test "an unread key is a freeze, unless it's being read slowly" {
  ignored = Overdue { sent: 3, unread: 3, was_busy: false, is_drawing: false, has_rested: true }
  expect freeze(:rests, ignored) == :stuck
  expect freeze(:never_rests, Overdue { ..ignored, was_busy: true, is_drawing: true }) == :spinning
  expect freeze(:rests, Overdue { ..ignored, unread: 2 }) is none
}

test "silent spinning is a freeze only in a program that used to rest" {
  spinning = Overdue { sent: 1, unread: 0, was_busy: true, is_drawing: false, has_rested: false }
  expect freeze(:rests, spinning) == :spinning
  expect freeze(each(Habit.unknown, Habit.never_rests), spinning) is none
}
