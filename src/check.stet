// Runs saved cases again, and prints a line on what has become of each.
import semaphore
import system
import tasks
import ./cases { Case }
import ./fixture { Fixture }
import ./keys { Key }
import ./launch { Launch }
import ./output { print }
import ./overrides { Overrides }
import ./session { Run }
import ./settings { Trials }
import ./verdicts { Attempt, Verdict }

pub data Plan { trials: Trials, overrides: Overrides = Overrides {} }

// Each copy that's running holds a permit, whichever case it's for.
shared port Copies = semaphore.Semaphore

shared port Results = InOrder { add }

// `verdict` is none if the case's runs weren't all finished.
data Checked { path: Text, verdict: Verdict? }

// Holds each result until those before it have come.
type InOrder { waiting: Map<Int, Checked> = Map(), next: Int = 0 }

// Returns the results whose turn has now come.
fn InOrder.add(edit self, index: Int, take checked: Checked) -> List<Checked> {
  @waiting[index] = checked
  var due = List<Checked>()
  while @waiting.swap_remove(@next) is some(first) {
    due.push(first)
    @next += 1
  }

  due
}

// `run` runs a sequence once, on a fresh copy. If it's canceled, this returns the verdicts on the
// cases that were finished.
pub fn check<E: Shown>(
  files: [Path],
  plan: Plan,
  run: concurrent fn(Launch, Fixture, [Key]) -> Run fails E,
) -> List<Verdict> {
  // Each case that's under way holds its files in memory, so few more are begun than fill the jobs.
  max_cases = plan.trials.jobs.ceil_div(plan.trials.repeats) + 1
  with Copies = semaphore.Semaphore.new(plan.trials.jobs), Results = InOrder {} {
    results = tasks.map_index(files.size, max_tasks: max_cases, index => {
      verdict = check_file(files[index], plan, run)
      for due in Results.add(index, Checked { path: files[index].display(), verdict }) {
        due.show()
      }

      verdict
    })

    results.filter_map(verdict => verdict)
  }
}

fn Checked.show(self) {
  verdict = @verdict else return
  print(verdict.line(@path))
  if verdict is :error(reason) { Log.line("crashkeys: {system.unquoted_line(reason)}") }
}

// Returns none if it's canceled before all of the case's runs are finished.
fn check_file<E: Shown>(
  file: Path,
  plan: Plan,
  run: concurrent fn(Launch, Fixture, [Key]) -> Run fails E,
) -> Verdict? {
  // A case is called fixed only if all of its runs were made, and each read its last key and
  // neither failed nor quit early.
  claim if result is some(:fixed) {
    any cases.load(loaded) returned case {
      loaded == file and any run_repeatedly(tried, _) returned attempts {
        tried == case
          and attempts.size == plan.trials.repeats
          and every attempt in attempts { verdicts.is_pass(attempt, case) }
      }
    }
  }

  if tasks.is_canceled() { return none }
  case = cases.load(file) catch e { return trouble("{e}") }
  attempts = run_repeatedly(case, plan, run) catch e { return trouble("{file}: {e}") }
  verdicts.judge(case, attempts)
}

// What fails once the check is being stopped says nothing about the case.
fn trouble(reason: Str) -> Verdict? {
  if tasks.is_canceled() { none } else { :error(reason) }
}

fn run_repeatedly<E>(
  case: Case,
  plan: Plan,
  run: concurrent fn(Launch, Fixture, [Key]) -> Run fails E,
) -> List<Attempt> {
  claim if succeeds { result.size == plan.trials.repeats }

  // Unless they're moved, a case is run with the variables that it was saved with.
  claim before run_in_turn(launch, _, _, _) {
    plan.overrides.move is not none or launch.env == case.launch.env
  }

  launch = plan.overrides.prepare(case.launch)
  files = Fixture.load(launch.files)
  tasks.map_index(plan.trials.repeats, _ => {
    ran = run_in_turn(launch, files, case.keys, run)
    outcome = plan.overrides.as_saved(ran.outcome, case.failure)
    Attempt { outcome, keys_taken: ran.keys_taken(), has_read_last_key: ran.has_read_last_key }
  })
}

fn run_in_turn<E>(
  launch: Launch,
  files: Fixture,
  sequence: [Key],
  run: concurrent fn(Launch, Fixture, [Key]) -> Run fails E,
) -> Run {
  semaphore.with_permit(Copies, () => run(launch, files, sequence))
}
