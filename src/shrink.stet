// Shrinks a failing sequence, for as long as some edit of it still fails in the same way.
import tasks
import ./cases { Status }
import ./edits
import ./keys { Key, presses }
import ./outcomes { Failure, Outcome }
import ./settings { Trials }

pub data Shrunk { keys: List<Key>, status: Status }

// Whether this very sequence has been run that many times, and failed in that way every time.
pub spec fn is_confirmed(sequence: [Key], failure: Failure, repeats: Int) -> Bool {
  any run_repeatedly(sequence: tried) returned outcomes {
    tried == sequence
      and outcomes.size == repeats
      and every outcome in outcomes { outcome == :failed(failure) }
  }
}

// Whether this very sequence has been run, and some run that finished didn't fail in that way.
spec fn is_refuted(sequence: [Key], failure: Failure) -> Bool {
  any run_repeatedly(sequence: tried) returned outcomes {
    tried == sequence
      and any outcome in outcomes { outcome != :failed(failure) and outcome is not :interrupted }
  }
}

// Whether `index` is one of the `count` places before `next`, going round a list of this size.
spec fn is_behind(index: Int, next: Int, count: Int, size: Int) -> Bool {
  next - count <= index < next or index >= next - count + size
}

// `run` runs a sequence once, on a fresh copy.
pub fn shrink<E>(
  original: [Key],
  failure: Failure,
  trials: Trials,
  run: concurrent fn([Key]) -> Outcome fails E,
) -> Shrunk {
  // Another sequence is accepted only if it fails in the same way on repeated runs.
  claim if succeeds {
    if result.keys != original or result.status is :shrunk {
      is_confirmed(result.keys, failure, trials.repeats)
    }
  }

  // It's no longer than the original, and no special key has been cut up or made up.
  claim if succeeds { edits.is_reduction(result.keys, original) }

  // It's only called shrunk once each key has been left out in turn, and was found to be needed.
  claim if succeeds and result.status is :shrunk {
    every at in 0..result.keys.size {
      is_refuted(result.keys[..at] + result.keys[at + 1..], failure)
    }
  }

  // It gives up only for the reason that it states.
  claim if succeeds and result.status is :unrepeatable {
    result.keys == original and is_refuted(original, failure)
  }

  claim if succeeds and result.status is :unfinished {
    any run_repeatedly returned outcomes { outcomes.has(:interrupted) }
  }

  match agreement(run_repeatedly(original, trials, run), failure) {
    :same => {}
    :different => return Shrunk { keys: original, status: :unrepeatable }
    :interrupted => return Shrunk { keys: original, status: :unfinished }
  }

  // After a success it carries on from the same place in the new list of edits, which is about as
  // bold. It ends once it has been all the way round with no success.
  var best = copy original, to_try = edits.all_for(original), next = 0, tried_since_success = 0
  var seen = Set<List<Key>>()
  seen.add(original)
  while tried_since_success < to_try.size {
    invariant edits.is_reduction(best, original)
    invariant next >= 0 and (tried_since_success == 0 or next <= to_try.size)
    invariant every at in 0..best.size { to_try.has(:remove(at, at + 1)) }
    invariant every tried in seen {
      is_refuted(tried, failure) or presses(tried) >= presses(best)
    }

    invariant every index, change in to_try {
      if change is :remove(from, to)
          and from < to <= best.size
          and is_behind(index, next, tried_since_success, to_try.size) {
        is_refuted(best[..from] + best[to..], failure)
      }
    }

    if next >= to_try.size { next = 0 }
    if edits.apply(best, to_try[next]) is some(candidate) and seen.add(candidate) {
      match agreement(run_repeatedly(candidate, trials, run), failure) {
        :same => {
          best = candidate
          to_try = edits.all_for(best)
          tried_since_success = 0
          continue
        }
        :different => {}
        :interrupted => return Shrunk { keys: best, status: :unfinished }
      }
    }

    next += 1
    tried_since_success += 1
  }

  Shrunk { keys: best, status: :shrunk }
}

fn run_repeatedly<E>(
  sequence: [Key],
  trials: Trials,
  run: concurrent fn([Key]) -> Outcome fails E,
) -> List<Outcome> {
  claim if succeeds { result.size == trials.repeats }

  tasks.map_index(trials.repeats, max_tasks: trials.jobs, _ => run(sequence))
}

type Agreement = same | different | interrupted

fn agreement(outcomes: [Outcome], failure: Failure) -> Agreement {
  if outcomes.has(:interrupted) { return :interrupted }
  if outcomes.all(outcome => outcome == :failed(failure)) { :same } else { :different }
}
