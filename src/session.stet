// Runs one sequence of keys on a fresh copy of the program, and judges how it ended. The waits in
// between are in waits.stet.
part waits

import io
import tasks
import ./fixture { Fixture }
import ./keys { Key }
import ./launch { Launch }
import ./layout { Shape }
import ./outcomes { Outcome }
import ./pacing { Awaited, Habit, Overdue }
import ./processes { Activity }
import ./settings { min_linger }
import ./startup { Startup }
import ./terminal { Terminal }
import ./transcript { Report, Transcript }
import ./watch { Wait, Watch }

// A program waits a moment after Esc, to see whether it begins a longer key.
const escape_pause = 60ms

// The kernel passes input on in the background, so the effect of a key that needn't be read, such
// as Ctrl-C, may take a moment to show.
const delivery_pause = 2ms

// - `keys_sent`: fewer than were given, if the run ended early. If it ended with a crash report,
//   those that were sent after the report are left out.
// - `keys_ignored`: how many of the last of those only passed the time until a late report.
// - `has_read_last_key`: of the whole sequence, so it's false if that's empty or wasn't all sent.
// - `sightings`: each shape that was on the screen, and after how many keys it first was.
pub data Run {
  outcome: Outcome,
  keys_sent: Size = 0,
  keys_ignored: Size = 0,
  has_read_last_key: Bool = false,
  sightings: Map<Shape, Size> = Map(),
  last_screen: Text = "",
}

// Returns how many keys it took to end the run.
pub fn Run.keys_taken(self) -> Int { @keys_sent - @keys_ignored }

pub fn Run.describe_count(self) -> Text { @keys_taken().with_noun("key", "keys") }

// What a run does if its last key is in an unended line, and the program is still starting.
// - `quick`: it doesn't wait, as a hunt's many runs can't.
// - `thorough`: it gives the program the rest of its time to start.
pub type Pace = quick | thorough

// - `alive_at`: when the program was last known to be running.
// - `final_report`: the crash report that it ended with.
type Session {
  launch: read Launch,
  scratch_path: Text,
  scratch_name: Text,
  terminal: Terminal,
  habit: Habit = :unknown,
  startup: Startup,
  alive_at: MonotonicTime,
  final_report: Report? = none,
  sightings: Map<Shape, Size> = Map(),
}

// The shortest linger passes before any keys that are left are counted.
const after_last_key = Wait { awaited: :nothing, pause: min_linger }

// Whether this is the verdict on how the program ended, if it has been found to have ended.
spec fn keeps_verdict(outcome: Outcome?) -> Bool {
  every outcomes.judge returned judged {
    outcome == some(judged) and judged is :quit | :failed(:signal(_) | :exit(_))
  }
}

// Whether it's also no quit, crash or freeze that the rules didn't give, and no early survival.
spec fn follows_rules(outcome: Outcome?) -> Bool {
  keeps_verdict(outcome) and match outcome {
    some(:quit | :failed(:signal(_) | :exit(_))) => any outcomes.judge returned judged {
      outcome == some(judged)
    }
    some(:failed(failure)) => any pacing.freeze returned some(judged) { judged == failure }
    some(:survived) => false
    else => true
  }
}

// Whether the program was found to be running this long after it was last seen to read a key.
spec fn Session.has_outlasted(self, linger: Duration) -> Bool {
  @alive_at >= @terminal.reading.read_at + linger
}

pub fn run(launch: Launch, files: Fixture, sequence: [Key], pace: Pace) -> Run {
  // A quit or a crash is always `judge`'s verdict, and anything else has waited for a slow exit.
  claim if succeeds and result.outcome is :quit | :failed(:signal(_) | :exit(_)) {
    any outcomes.judge returned judged { judged == result.outcome }
  }

  claim if succeeds and result.outcome is :survived | :failed(:spinning | :stuck) {
    Session.wait_for_exit_after_report returned none
  }

  // Only a program that has outlasted its linger is said to be still running.
  claim if succeeds and result.outcome is :survived {
    any Session.play(session, _, _) returned _ { session.has_outlasted(launch.linger()) }
  }

  // Once the program has ended, nothing takes the place of that verdict, unless the hunt is
  // stopped.
  claim if succeeds and result.outcome is not :interrupted { keeps_verdict(result.outcome) }

  // A freeze is always `pacing.freeze`'s verdict, so its claims cover every run.
  claim if succeeds and result.outcome is :failed(failure) and failure is :spinning | :stuck {
    any pacing.freeze returned some(judged) { judged == failure }
  }

  // The last key is said to have been read only if the terminal found that it was.
  claim if succeeds and result.has_read_last_key {
    last Terminal.end_line_mode_and_confirm_last_key returned true
  }

  claim never uses outcomes.judge except [Session.verdict]
  claim before Terminal.start(started, _, _) { started.env == launch.env }

  files.with_copy(scratch => {
    // A program sees its folder by its real path, which $TMPDIR may not be.
    scratch_path = io.real_path(scratch)
    scratch_name = scratch_path.cut_last('/').1 else panic("a real path is absolute")
    terminal = Terminal.start(launch, scratch, home: scratch_path)
    now = Clock.monotonic()
    startup = Startup(now + launch.pause(), launch.patience())
    var session = Session { launch, scratch_path, scratch_name, terminal, startup, alive_at: now }

    (seeming, keys_sent) = session.play(sequence, pace)
    outcome = session.confirm(seeming)

    // It mustn't write to a folder that's being removed.
    session.terminal.job.kill()
    last_screen = session.terminal.screen.frame(0).text()
    has_read_last_key =
      keys_sent == sequence.size and session.terminal.end_line_mode_and_confirm_last_key()
    var ran = Run {
      outcome,
      keys_sent,
      has_read_last_key,
      sightings: take session.sightings,
      last_screen,
    }

    if session.final_report is some(report) { ran.end_at(report) }
    ran
  }) catch e {
    if not tasks.is_canceled() { fail e }
    Run { outcome: :interrupted }
  }
}

// Makes the run what it would have been if the program had ended as soon as it printed its report.
fn Run.end_at(edit self, report: Report) {
  @keys_sent = report.keys_sent
  @keys_ignored = report.keys_ignored
  @sightings.retain((_, seen_after) => seen_after < report.keys_sent)
}

// Returns how the run ended, and after how many keys.
fn Session.play(edit self, sequence: [Key], pace: Pace) -> (Outcome, Size) {
  claim if succeeds {
    if result.0 is :survived {
      keeps_verdict(result.0) and @has_outlasted((old self).launch.linger())
    } else {
      follows_rules(result.0)
    }
  }

  if @wait_until_ready(Wait { awaited: :start, pause: @launch.pause() }) is some(end) {
    return (end, 0)
  }

  @note_layout(0)
  for index, key in sequence {
    printed = @terminal.bytes_printed
    if @press(key, index + 1) is some(end) { return (end, @terminal.reading.transcript.keys_sent) }
    if @terminal.bytes_printed > printed { @note_layout(index + 1) }
  }

  waits_for_start = pace is :thorough and not sequence.is_empty()
  end = @wait_until_ready(after_last_key)
    else @wait_until_all_read()
    else (if waits_for_start { @wait_until_started() } else { none })
    else @linger()
  (end else :survived, sequence.size)
}

// A program that seems to be running or frozen may be on its way out after a crash report.
fn Session.confirm(edit self, seeming: Outcome) -> Outcome {
  claim if succeeds and result is :survived | :failed(:spinning | :stuck) {
    Session.wait_for_exit_after_report returned none
  }

  claim if succeeds {
    keeps_verdict(result) and (result == seeming or follows_rules(result))
  }

  claim if succeeds and seeming is :quit | :failed(:signal(_) | :exit(_)) { result == seeming }

  if seeming is :survived | :failed(:spinning | :stuck) {
    @wait_for_exit_after_report() else seeming
  } else {
    seeming
  }
}

fn Session.note_layout(edit self, keys_sent: Size) {
  for shape in layout.shapes(@terminal.screen.frame(0)) {
    _ = @sightings.get_or_insert(shape, keys_sent)
  }
}

// Returns none if the program is ready for another key.
fn Session.press(edit self, key: Key, position: Size) -> Outcome? {
  claim if succeeds { follows_rules(result) }

  bytes = key.encode(@terminal.screen)

  // A key that can't be seen to be read has to count as read, and might cut a crash short.
  is_tracked = @terminal.shows_read_of(bytes)
  if not is_tracked and @wait_for_exit_after_report() is some(end) { return end }
  delivery = @terminal.send(key, bytes, position, is_tracked) else return none

  to_read = delivery.to_read
  var pause = @launch.pause()
  if to_read == 0 { pause = max(pause, delivery_pause) }
  if key is :special(:escape) { pause = max(pause, escape_pause) }
  awaited: Awaited = if delivery.is_line_mode and to_read == 0 { :nothing } else { :key }
  @wait_until_ready(Wait { awaited, sent: bytes.size, to_read, pause })
}

// Returns none while the program is running.
fn Session.verdict(edit self) -> Outcome? {
  // It's judged by how it really ended, and by the report that the transcript says still counts.
  claim before outcomes.judge(judged, site, crash_codes, quit_codes) {
    crash_codes == (old self).launch.crash_codes
      and quit_codes == (old self).launch.quit_codes
      and last Terminal.ending returned some(ending)
      and ending == judged
      and last Transcript.final_report returned report
      and match report {
        some(counted) => site == counted.site
          .replace((old self).scratch_path, ".")
          .replace((old self).scratch_name, ".")
        none => site is none
      }
  }

  claim if succeeds { follows_rules(result) }
  claim if succeeds {
    if result is some(outcome) {
      last outcomes.judge returned judged and judged == outcome
    } else {
      last Terminal.ending returned none
    }
  }

  // An exit with a code that the user named as a quit never counts as a crash.
  claim if succeeds and last Terminal.ending returned some(:exited(code)) {
    if (old self).launch.quit_codes.any(named => named == code) { result is :quit }
  }

  now = Clock.monotonic()
  ending = @terminal.ending() else {
    @alive_at = now
    return none
  }

  @final_report = @terminal.reading.transcript.final_report(@alive_at)

  // Each copy has its own folder, which mustn't make its failure one of a kind. If its path has a
  // space in it, the report's place may have only the end of that path.
  site =
    @final_report.map(report => report.site.replace(@scratch_path, ".").replace(@scratch_name, "."))
  outcomes.judge(ending, site, @launch.crash_codes, @launch.quit_codes)
}
