// Shrinks a failing sequence, for as long as some edit of it still fails in the same way.
import tasks
import ./cases { Status }
import ./edits
import ./keys { Key }
import ./outcomes { Failure, Outcome }

pub type Repeats = Int where 2 <= it <= 100
pub type Jobs = Int where 1 <= it <= 256

// `repeats` is how many runs have to agree, and `jobs` is how many of them go at once.
pub data Trials { repeats: Repeats, jobs: Jobs }

pub data Shrunk { keys: List<Key>, status: Status }

// Whether this very sequence has been run that many times, and failed in that way every time.
spec fn is_confirmed(sequence: [Key], failure: Failure, repeats: Int) -> Bool {
  any run_repeatedly(sequence: tried) returned outcomes {
    tried == sequence
      and outcomes.size == repeats
      and every outcome in outcomes { outcome == :failed(failure) }
  }
}

// `run` runs a sequence once, on a fresh copy.
pub fn shrink<E>(
  original: [Key],
  failure: Failure,
  trials: Trials,
  run: concurrent fn([Key]) -> Outcome fails E,
) -> Shrunk {
  // Another sequence is accepted only if it fails in the same way on repeated runs.
  claim if succeeds {
    if result.keys != original or result.status is :shrunk {
      is_confirmed(result.keys, failure, trials.repeats)
    }
  }

  // It's no longer than the original, and no special key has been cut up or made up.
  claim if succeeds { edits.is_reduction(result.keys, original) }

  match agreement(run_repeatedly(original, trials, run), failure) {
    :same => {}
    :different => return Shrunk { keys: original, status: :unrepeatable }
    :interrupted => return Shrunk { keys: original, status: :unfinished }
  }

  // After a success it carries on from the same place in the new list of edits, which is about as
  // bold. It ends once it has been all the way round with no success.
  var best = copy original, to_try = edits.all_for(original), next = 0, tried_since_success = 0
  var seen = Set<List<Key>>()
  seen.add(original)
  while tried_since_success < to_try.size {
    invariant edits.is_reduction(best, original)

    if next >= to_try.size { next = 0 }
    if edits.apply(best, to_try[next]) is some(candidate) and seen.add(candidate) {
      match agreement(run_repeatedly(candidate, trials, run), failure) {
        :same => {
          best = candidate
          to_try = edits.all_for(best)
          tried_since_success = 0
          continue
        }
        :different => {}
        :interrupted => return Shrunk { keys: best, status: :unfinished }
      }
    }

    next += 1
    tried_since_success += 1
  }

  Shrunk { keys: best, status: :shrunk }
}

fn run_repeatedly<E>(
  sequence: [Key],
  trials: Trials,
  run: concurrent fn([Key]) -> Outcome fails E,
) -> List<Outcome> {
  claim if succeeds { result.size == trials.repeats }

  tasks.map_index(trials.repeats, max_tasks: trials.jobs, _ => run(sequence))
}

type Agreement = same | different | interrupted

fn agreement(outcomes: [Outcome], failure: Failure) -> Agreement {
  if outcomes.has(:interrupted) { return :interrupted }
  if outcomes.all(outcome => outcome == :failed(failure)) { :same } else { :different }
}
