// The ways that a run waits. Each returns how the run ended, or none if it goes on.
//
// A `wait_until_…` expects the program to get somewhere, and may find it frozen. A `wait_for_exit…`
// only gives it time to end, and never does. The linger takes turns at both.
part of session

// The shortest and longest times between two looks at the program.
const min_nap = 100us
const max_nap = 5ms

// Waits until the program is ready for a key. One that's slow but not frozen gets another patience
// for as long as it has keys left.
fn Session.wait_until_ready(edit self, first: Wait) -> Outcome? {
  claim if succeeds { follows_rules(result) }

  var wait = first
  loop {
    overdue = match @watch_one_patience(wait) {
      :ready => return none
      :ended(outcome) => return outcome
      :overdue(overdue) => overdue
    }

    if pacing.freeze(@habit, overdue) is some(failure) { return :failed(failure) }
    if overdue.unread == 0 {
      if overdue.stayed_busy() { @habit = :never_rests }
      return none
    }

    wait = Wait { awaited: :key, sent: overdue.unread, to_read: overdue.unread }
  }
}

type Watched = ready | ended(Outcome) | overdue(Overdue)

// Samples the program until it's ready, it ends or its patience runs out.
fn Session.watch_one_patience(edit self, wait: Wait) -> Watched {
  claim if succeeds {
    follows_rules(if result is :ended(outcome) { outcome } else { none })
  }

  var watch = Watch(wait, @launch.patience(), @terminal.totals(), Clock.monotonic()), nap = min_nap
  loop {
    if @nap(nap) is some(end) { return :ended(end) }
    nap = min(nap * 2, max_nap)
    sample = @terminal.sample()
    @resume_if_suspended(sample.activity)
    now = Clock.monotonic()
    look = watch.add(sample, @terminal.is_line_mode(), now)

    @note_start(look.is_line_mode)
    if @startup.delays_patience_to(now) is some(moment) { watch.delay_patience(moment) }
    if look.is_at_rest and look.waited >= pacing.glance { @terminal.note_asleep() }
    if watch.should_check_input(look) { watch.note_input(@terminal.peek_or_drain_for_keys()) }

    if look.waited >= wait.pause and pacing.is_ready(wait.awaited, @habit, look) {
      if look.is_at_rest { @habit = :rests }
      return :ready
    }

    if watch.is_overdue(look, now) {
      unread = @terminal.drain_and_count_keys()
      return :overdue(watch.overdue(unread, @terminal.reading.reads_seen, now))
    }
  }
}

// A program that keeps reading some file seems to take each key, so at the end, look.
fn Session.wait_until_all_read(edit self) -> Outcome? {
  claim if succeeds { follows_rules(result) }

  var unread = @terminal.drain_and_count_keys()
  if unread == 0 { return none }
  while unread > 0 {
    // No count from /proc can reach this, so the wait lasts for all of the patience.
    whole_patience = Wait { awaited: :key, sent: unread, to_read: Size.largest() }
    if @wait_until_ready(whole_patience) is some(end) { return end }
    unread = @terminal.drain_and_count_keys()
  }

  @wait_until_ready(after_last_key)
}

// While the last key is unread, waits for the program to start, and then for it to read its keys.
fn Session.wait_until_started(edit self) -> Outcome? {
  claim if succeeds { follows_rules(result) }

  if @startup.has_started or @terminal.reading.receipt.seems_read() { return none }
  while not @startup.has_started {
    if @alive_at > @startup.deadline { return none }
    if @wait_for_exit(@alive_at) is some(end) { return end }
    @note_start(@terminal.is_line_mode())
  }

  @wait_until_ready(after_last_key) else @wait_until_all_read()
}

fn Session.note_start(edit self, is_line_mode: Bool) {
  @startup.note_look(is_line_mode, has_read_key: @terminal.reading.reads_seen > 0)
}

// Watches for what's left of the linger, once the terminal has no keys for the program to read.
fn Session.linger(edit self) -> Outcome? {
  claim if succeeds { follows_rules(result) }
  claim if succeeds and result is none { @has_outlasted((old self).launch.linger()) }

  // Not every read shows, so a linger that `after_last_key` hasn't covered counts from now.
  linger = @launch.linger()
  start = if linger > min_linger { Clock.monotonic() } else { MonotonicTime.distant_past() }
  loop {
    // A line that wasn't ended can still be read, if the program leaves line mode.
    deadline = max(start, @terminal.reading.read_at) + linger
    if @alive_at >= deadline { return none }
    if @wait_for_exit(deadline) is some(end) { return end }
    if @wait_until_ready(Wait { awaited: :nothing }) is some(end) { return end }
  }
}

// Gives the program the rest of its patience to die of a crash report, and of any that it prints in
// the next patience. Returns none if it's still running, which is at once if there's no report.
fn Session.wait_for_exit_after_report(edit self) -> Outcome? {
  claim if succeeds { follows_rules(result) }

  patience = @launch.patience()
  latest = Clock.monotonic() + patience
  while @terminal.reading.transcript.recent_report(@alive_at) is some(report)
      and report.printed_at <= latest {
    if @wait_for_exit(report.printed_at + patience) is some(end) { return end }
  }

  none
}

// Waits for the program to end. Returns none once it's found to be running after the deadline.
fn Session.wait_for_exit(edit self, deadline: MonotonicTime) -> Outcome? {
  claim if succeeds { follows_rules(result) }

  while @alive_at <= deadline {
    if @nap(max_nap) is some(end) { return end }
    @resume_if_suspended(@terminal.sample().activity)
  }

  none
}

// Waits for up to `limit`, and less if there's output. Returns none if the run goes on.
fn Session.nap(edit self, limit: Duration) -> Outcome? {
  claim if succeeds { follows_rules(result) }

  @terminal.wait_for_output(limit)
  if tasks.is_canceled() { :interrupted } else { @verdict() }
}

fn Session.resume_if_suspended(self, activity: Activity) {
  if activity.is_suspended and not activity.has_stop_due { @terminal.job.resume() }
}
