// Returns what's known once a program has printed a crash report, and has then been sent this key.
fn after_report(key: Sent, now: MonotonicTime) -> Reading {
  var reading = Reading.new(2s)
  reading.note_output("thread 'main' panicked at ui.rs:4:5:\r\n", now - 1ms)
  reading.note_sent(key, now)
  reading
}

const letter = Sent { position: 1, bytes: "a" }

test "a read that's seen ends a report, settles the last key and is timed" {
  now = Clock.monotonic()
  var reading = after_report(letter, now)
  expect reading.transcript.recent_report(now) is not none and not reading.receipt.seems_read()
  reading.note_read(now)
  expect reading.transcript.recent_report(now) is none and reading.receipt.seems_read()
  expect reading.reads_seen == 1 and reading.read_at == now
}

test "a read that's assumed does the same, but isn't timed" {
  now = Clock.monotonic()
  var reading = after_report(letter, now)
  reading.assume_read()
  expect reading.transcript.recent_report(now) is none and reading.receipt.seems_read()
  expect reading.reads_seen == 0 and reading.read_at < now
}

test "a lost key ends no report, and a later read ends one without being of that key" {
  now = Clock.monotonic()
  is_consumed = each(true, false)
  var reading = after_report(Sent { ..letter, is_consumed }, now)
  if not is_consumed { reading.note_lost() }
  expect reading.transcript.recent_report(now) is not none
  reading.note_read(now)
  expect reading.transcript.recent_report(now) is none and not reading.receipt.seems_read()
}

test "more reads are expected after a paste or a queue of keys, until a query is answered" {
  now = Clock.monotonic()
  (is_paste, is_queued) = each((false, false), (true, false), (false, true))
  var reading = after_report(Sent { ..letter, is_paste }, now)
  if is_queued { reading.note_sent(Sent { ..letter, position: 2 }, now) }
  reading.note_read(now)
  expect reading.expects_read() == (is_paste or is_queued)
  reading.note_reply()
  expect not reading.expects_read()
}

test "the keys of an unended line have to be read before the last one is" {
  now = Clock.monotonic()
  var reading = after_report(Sent { ..letter, is_line_mode: true }, now)
  reading.note_sent(Sent { position: 2, bytes: "\r", is_line_mode: true }, now)
  reading.note_read(now)
  reading.note_count(1)
  expect not reading.receipt.seems_read()
  reading.note_count(2)
  expect reading.receipt.seems_read()
}
