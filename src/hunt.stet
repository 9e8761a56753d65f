// The search: it runs rounds of sequences, learns from their screens, and shrinks and saves what
// fails.
import error
import random
import system
import tasks
import ./cases { Case, SavedCase }
import ./corpus { Corpus }
import ./findings { Findings }
import ./generate { Recipe }
import ./keys { Key }
import ./launch { Launch }
import ./outcomes { Failure }
import ./output { print }
import ./session { Run }
import ./settings { Trials }
import ./shrink

// A round's sequences are chosen before any of them runs, and their results are taken in order. So
// neither the number of jobs nor which run finishes first changes what a seed tries.
const round_size = 48

const progress_interval = 10s

pub data Plan {
  launch: Launch,
  folder: Path,
  seed: Int,
  recipe: Recipe,
  trials: Trials,
  max_runs: Size,
  max_time: Duration = forever,
}

// `runs` and `hits` leave out the runs that shrinking made.
pub data Report { runs: Int, shapes: Size, hits: Int, saved: List<SavedCase> }

type Hunt {
  plan: read Plan,
  corpus: Corpus = Corpus.new(),
  findings: Findings = Findings.new(),
  runs: Int = 0,
  saved: List<SavedCase> = [],
}

// `run` runs a sequence once, on a fresh copy. If it's canceled, this returns what it has so far.
pub fn hunt<E>(plan: Plan, run: concurrent fn([Key]) -> Run fails E) -> Report {
  // What's saved is what the shrinker gave for that very failure, with the hunt's own command.
  claim before cases.save(_, case) {
    case.launch == plan.launch and any shrink.shrink(_, failure, trials, _) returned shrunk {
      failure == case.failure
        and trials == plan.trials
        and shrunk.keys == case.keys
        and shrunk.status == case.status
    }
  }

  // So a case that's called shrunk has keys that failed in its way on every one of the repeats.
  claim before cases.save(_, case) {
    if case.status is :shrunk {
      shrink.is_confirmed(case.keys, case.failure, plan.trials.repeats)
    }
  }

  var state = Hunt { plan }
  first = run([])
  if first.outcome is :quit {
    output.print_screen(first.last_screen)
    fail error.other("the program quit before it was sent any key")
  }

  state.learn([], first, run)
  if first.outcome is :survived { state.explore(run) }
  Report {
    runs: state.runs,
    shapes: state.corpus.shape_count(),
    hits: state.findings.hit_count(),
    saved: state.saved,
  }
}

fn Hunt.explore<E>(edit self, run: concurrent fn([Key]) -> Run fails E) {
  started = Clock.monotonic()
  var rng = random.new(@plan.seed), last_progress = started
  while @runs < @plan.max_runs and not tasks.is_canceled() {
    now = Clock.monotonic()
    if now - started >= @plan.max_time { break }
    if now - last_progress >= progress_interval {
      Log.line("{@runs} runs and {@corpus.shape_count()} layout shapes so far")
      last_progress = now
    }

    round = @corpus.propose(edit rng, @plan.recipe, min(round_size, @plan.max_runs - @runs))
    results = tasks.map(round, max_tasks: @plan.trials.jobs, sequence => run(sequence))
    for index, result in results { @learn(round[index][..result.keys_sent], result, run) }
  }
}

fn Hunt.learn<E>(edit self, sent: [Key], ran: Run, run: concurrent fn([Key]) -> Run fails E) {
  // What's shrunk is this run's keys, for this run's failure.
  claim before shrink.shrink(original, failure, _, _) {
    original == sent and ran.outcome == :failed(failure)
  }

  // The first failure of each kind is always saved.
  claim if succeeds and ran.outcome is :failed(failure) and not (old @findings).has_seen(failure) {
    any cases.save(_, case) returned _ { case.failure == failure }
  }

  if ran.outcome is :interrupted { return }
  @runs += 1
  @corpus.record(sent, ran.sightings)
  :failed(failure) = ran.outcome else return

  // It froze before the key that it didn't read, and each visit there would cost the patience.
  if failure is :stuck and not sent.is_empty() { @corpus.retire(sent[..sent.size - 1]) }
  if not @findings.note_hit(failure, sent) { return }
  print("Run {@runs}: {failure.describe()} after {ran.describe_count()}")
  @investigate(failure, sent, run)
}

fn Hunt.investigate<E>(
  edit self,
  failure: Failure,
  sent: [Key],
  run: concurrent fn([Key]) -> Run fails E,
) {
  shrunk = shrink.shrink(sent, failure, @plan.trials, sequence => run(sequence).outcome)
  print("  {keys.describe(shrunk.keys)}{shrunk.status.remark}")
  if not @findings.note_shrunk(failure, sent, shrunk) { return }
  case = Case { failure, status: shrunk.status, launch: @plan.launch, keys: shrunk.keys }
  path = as_cleanup(() => cases.save(@plan.folder, case))
  @saved.push(SavedCase { path, case })
}
