const patience = 2s

fn panic_at(line: Int) -> Text { "thread 'main' panicked at ui.rs:{line}:1:\r\n" }

// Returns a transcript in which one key has been sent and read.
fn after_one_key(start: MonotonicTime) -> Transcript {
  var transcript = Transcript.new(patience)
  transcript.note_sent(1, start)
  transcript.note_read()
  transcript
}

type Event = send | look | read | print_text | print_report | wait

// A report that the model holds, and whether it came before a look that found a key unread.
data Printed { report: Report, is_before_look: Bool = false }

// Each report has a place of its own, and the earliest that counts is the one that's found.
test "a report counts until a key is read, or another is sent and the patience is over" (
  events: List<Event>,
) {
  var now = Clock.monotonic(), transcript = Transcript.new(patience), printed = List<Printed>()
  var sent = 0, unread = 0
  for line, event in events.first_items(40) {
    now = now + if event is :wait { 900ms } else { 1ms }
    match event {
      :send => {
        sent += 1
        transcript.note_sent(sent, now)
        unread += 1
      }
      :look => if unread > 0 { transcript.note_unread(now) }
      :read => if unread > 0 {
        transcript.note_read()
        unread = 0
        printed.retain(earlier => not earlier.is_before_look)
      }
      :print_text => transcript.note_output("hello\r\n", now)
      :print_report => {
        transcript.note_output(panic_at(line), now)
        site = "panic at ui.rs:{line}:1"
        printed.push(Printed {
          report: Report { site, printed_at: now, keys_sent: sent, keys_ignored: 0 },
        })
      }
      :wait => {}
    }

    if event is :send | :look and unread > 0 {
      for edit earlier in printed { earlier.is_before_look = true }
    }

    held = printed.map(earlier => earlier.report)
    expect transcript.recent_report(now)
      == held.first_where(report => now - report.printed_at <= patience)
    expect transcript.final_report(now)
      == held.first_where(report => now - report.printed_at <= patience or report.keys_sent == sent)
  }
}

test "a report that comes in parts is dated by its last" {
  start = Clock.monotonic()
  var transcript = after_one_key(start)
  transcript.note_output("Traceback (most recent call last):\r\n", start + 1ms)
  transcript.note_sent(2, start + 2ms)
  transcript.note_asleep()
  transcript.note_output("  File \"app.py\", line 7\r\nValueError\r\n", start + 1s)
  transcript.note_output("closing\r\n", start + 2s)
  transcript.note_sent(3, start + 2.5s)
  expect transcript.final_report(start + 3s) == Report {
    site: "ValueError at app.py:7",
    printed_at: start + 1s,
    keys_sent: 2,
    keys_ignored: 1,
  }

  expect transcript.final_report(start + 3.001s) is none
}

test "a key that's read after a sleep wasn't ignored" {
  start = Clock.monotonic()
  var transcript = after_one_key(start)
  transcript.note_sent(2, start + 1ms)
  transcript.note_asleep()
  transcript.note_output(panic_at(4), start + 1s)
  transcript.note_read()
  expect transcript.final_report(start + 1s) is some(Report { keys_sent: 2, keys_ignored: 0, .. })
}

test "a report outlasts a flood, but not the next key that's read" {
  start = Clock.monotonic()
  var transcript = after_one_key(start)
  transcript.note_output(panic_at(4), start + 1ms)
  transcript.note_sent(2, start + 2ms)
  for _ in 0..40 {
    transcript.note_output("flood\r\n".repeat(10_000), start + 1s)
  }

  expect transcript.output.size <= max_bytes
  expect transcript.final_report(start + 2s)
    == Report { site: "panic at ui.rs:4:1", printed_at: start + 1ms, keys_sent: 1, keys_ignored: 0 }
  transcript.note_read()
  expect transcript.final_report(start + 2s) is none
}

test "a flood after the patience doesn't end a report, or hide a newer one" {
  start = Clock.monotonic()
  var transcript = after_one_key(start)
  transcript.note_output(panic_at(4), start + 1ms)
  for _ in 0..70 { transcript.note_output("flood".repeat(14_000), start + 3s) }
  expect transcript.recent_report(start + 3s) is none
  expect transcript.final_report(start + 3s)?.site == "panic at ui.rs:4:1"

  transcript.note_output(panic_at(5), start + 4s)
  for _ in 0..40 { transcript.note_output("flood".repeat(14_000), start + 4s) }
  expect transcript.recent_report(start + 4s)?.site == "panic at ui.rs:5:1"
}

test "output from before the patience doesn't hide a report within it" {
  start = Clock.monotonic()
  var transcript = after_one_key(start)
  transcript.note_output("\u{1b}[", start + 1ms)  // This would swallow the T below.
  transcript.note_output(
    "Traceback (most recent call last):\n  File \"a.py\", line 7\nOSError\n",
    start + 3s,
  )
  expect transcript.final_report(start + 3s)?.site == "OSError at a.py:7"
}
