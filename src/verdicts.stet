// What a case's runs show about its bug, and how a check says so.
import ./cases { Case }
import ./outcomes { Failure, Outcome }

// How one run ended, and after how many keys, as `replay` counts them.
pub data Attempt { outcome: Outcome, keys_taken: Int, has_read_last_key: Bool }

pub type Verdict =
  | error(reason: Text)
  | still_fails(Failure)
  | changed(was: Failure, now: Failure)
  | flaky(failed: Size, runs: Size)
  | quit_early
  | keys_unread
  | never_repeated
  | fixed

// Whether the program read the case's last key, and came through it.
pub spec fn is_pass(attempt: Attempt, case: Case) -> Bool {
  (attempt.has_read_last_key or case.keys.is_empty())
    and (attempt.outcome is :survived
      or (attempt.outcome is :quit
        and attempt.keys_taken >= case.keys.size
        and attempt.keys_taken >= 1))
}

spec fn all_fail_with(attempts: [Attempt], failure: Failure) -> Bool {
  every attempt in attempts { attempt.outcome == :failed(failure) }
}

// Returns none if a run was interrupted.
pub fn judge(case: Case, attempts: [Attempt]) -> Verdict? {
  require not attempts.is_empty()

  claim (result is none) == any attempt in attempts { attempt.outcome is :interrupted }
  claim result is not some(:error(_))

  // A case is called fixed just if every run passed, and its failure used to repeat.
  claim (result is some(:fixed))
    == (case.status is not :unrepeatable and every attempt in attempts { is_pass(attempt, case) })

  // A run that failed is never passed over, and no failure is made up.
  claim if result is some(verdict) {
    (verdict is :still_fails(_) | :changed(_, _) | :flaky(_, _))
      == any attempt in attempts { attempt.outcome is :failed(_) }
  }

  claim (result == some(:still_fails(case.failure))) == all_fail_with(attempts, case.failure)
  claim if result is some(:changed(was, now)) {
    was == case.failure and now != was and all_fail_with(attempts, now)
  }

  if attempts.any(attempt => attempt.outcome is :interrupted) { return none }
  if attempts[0].outcome is :failed(failure)
      and attempts.all(attempt => attempt.outcome == :failed(failure)) {
    return if failure == case.failure {
      :still_fails(failure)
    } else {
      :changed(case.failure, failure)
    }
  }

  failed = attempts.count(attempt => attempt.outcome is :failed(_))
  if failed > 0 { return :flaky(failed, attempts.size) }
  if attempts.any(
    attempt => attempt.outcome is :quit and attempt.keys_taken < max(case.keys.size, 1)
  ) {
    return :quit_early
  }

  if not case.keys.is_empty() and attempts.any(attempt => not attempt.has_read_last_key) {
    return :keys_unread
  }

  if case.status is :unrepeatable { :never_repeated } else { :fixed }
}

// What a verdict means for the check as a whole.
pub type Standing = failing | in_doubt | passing

// The word that a verdict's line begins with, in the order of the last line's counts.
table Heading | word: Str | standing: Standing {
  error       | "error"   | :in_doubt
  still_fails | "fails"   | :failing
  changed     | "changed" | :failing
  flaky       | "flaky"   | :failing
  unsure      | "unsure"  | :in_doubt
  fixed       | "fixed"   | :passing
}

fn Verdict.heading(self) -> Heading {
  match self {
    :error(_) => :error
    :still_fails(_) => :still_fails
    :changed(_, _) => :changed
    :flaky(_, _) => :flaky
    :quit_early | :keys_unread | :never_repeated => :unsure
    :fixed => :fixed
  }
}

pub fn Verdict.standing(self) -> Standing { @heading().standing }

pub fn Verdict.line(self, path: Str) -> Text {
  start = "{@heading().word} {path}"
  match self {
    :error(_) | :fixed => start
    :still_fails(failure) => "{start}: {failure.describe()}"
    :changed(was, now) => "{start}: was {was.describe()}, now {now.describe()}"
    :flaky(failed, runs) => "{start}: {failed} of {runs} runs failed"
    :quit_early => "{start}: quit early"
    :keys_unread => "{start}: keys unread"
    :never_repeated => "{start}: never repeated"
  }
}

// Returns a line such as "4 cases: 2 fails, 1 unsure, 1 fixed".
pub fn summarize(verdicts: [Verdict]) -> Text {
  if verdicts.is_empty() { return "0 cases" }
  var counts = List<Text>()
  for heading in Heading.all {
    count = verdicts.count(verdict => verdict.heading() == heading)
    if count > 0 { counts.push("{count} {heading.word}") }
  }

  noun = if verdicts.size == 1 { "case" } else { "cases" }
  "{verdicts.size} {noun}: {counts.join(", ")}"
}
