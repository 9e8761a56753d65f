import io
import system { FakeDisk }
import ./layout { Shape }
import ./outcomes { Crash }

with Fs, Disk, FileInfo, FileControl = FakeDisk.new()

fn plan_for(seed: Int, jobs: settings.Jobs = 4, max_runs: Size = 3000) -> Plan {
  Plan {
    launch: Launch { program: "lock" },
    folder: "out",
    seed,
    recipe: Recipe { max_keys: 60 },
    trials: Trials { repeats: 2, jobs },
    max_runs,
  }
}

const combination: List<Key> = [
  :special(:tab),
  :special(:enter),
  :char('k'),
  :special(:left),
  :special(:enter),
  :special(:delete),
]

// A program that crashes once it has been given the whole combination. A wrong key makes it quit,
// so only a search that builds on each step can get there. Its runs take different times.
fn lock(sequence: [Key], shows_progress: Bool = true) -> Run {
  if tasks.sleep(Duration.from_ms(sequence.size)) is not :woke {
    return Run { outcome: :interrupted }
  }

  var run = Run { outcome: :survived, sightings: Map.of_pairs([(Shape(0), 0)]) }
  for index, key in sequence {
    run.keys_sent += 1
    if key != combination[index] { return Run { ..run, outcome: :quit } }
    if run.keys_sent == combination.size {
      return Run { ..run, outcome: :failed(:signal(Crash { number: 11 })) }
    }

    if shows_progress { run.sightings[Shape(u64(run.keys_sent))] = run.keys_sent }
  }

  run
}

test "new screens lead the search to a crash that blind typing misses" {
  seed = each(1..=3)
  expect hunt(plan_for(seed), sequence => lock(sequence, shows_progress: false)).saved.is_empty()
  report = hunt(plan_for(seed), sequence => lock(sequence))
  expect report.runs == 3000 and report.saved.map(saved => saved.case.keys) == [combination]
  expect cases.load_all("out") == report.saved
}

shared port Tried = Sequences { add, take_all }

type Sequences { all: List<List<Key>> = [] }

fn Sequences.add(edit self, sequence: [Key]) { @all.push(sequence) }

fn Sequences.take_all(edit self) -> List<List<Key>> { replace(edit @all, []) }

fn tried_by(plan: Plan) -> Set<List<Key>> {
  _ = hunt(plan, sequence => {
    Tried.add(sequence)
    lock(sequence)
  })

  Set.of(Tried.take_all())
}

test "a seed tries the same keys however many copies run at once" with Tried = Sequences {} {
  alone = tried_by(plan_for(5, jobs: 1, max_runs: 300))
  expect tried_by(plan_for(5, jobs: 16, max_runs: 300)) == alone
  expect tried_by(plan_for(6, jobs: 1, max_runs: 300)) != alone
}

test "a hunt stops when its time is up" {
  report = hunt(Plan { ..plan_for(1), max_time: 1s }, sequence => lock(sequence))
  expect 1 < report.runs < 1000
}

test "a program that fails before any key is one case with no keys" {
  report = hunt(plan_for(1), _ => Run { outcome: :failed(:spinning) })
  expect report.runs == 1 and report.saved.map(saved => saved.case.keys.size) == [0]
}

test "a program that quits before any key can't be explored" {
  expect hunt(plan_for(1), _ => Run { outcome: :quit }) fails error.Error { .. }
}

const segfault = Failure.signal(Crash { number: 11 })

// A program in which Enter is a fault once there's been a Tab, and otherwise a freeze. So leaving
// out a key turns one failure into the other.
fn two_bugs(sequence: [Key]) -> Run {
  at = sequence.find(:special(:enter))
    else return Run { outcome: :survived, keys_sent: sequence.size }
  failure: Failure = if sequence[..at].has(:special(:tab)) { segfault } else { :spinning }
  Run { outcome: :failed(failure), keys_sent: at + 1 }
}

test "each kind of failure is saved with its own keys" {
  plan = plan_for(each(1..=3), max_runs: 200)
  _ = hunt(plan, sequence => two_bugs(sequence))
  expect cases.load_all("out").map(saved => saved.case) == [
    Case {
      failure: segfault,
      status: :shrunk,
      launch: plan.launch,
      keys: [:special(:tab), :special(:enter)],
    },
    Case { failure: :spinning, status: :shrunk, launch: plan.launch, keys: [:special(:enter)] },
  ]
}

test "a saved case's keys were really run as often as the plan says" with Tried = Sequences {} {
  plan = Plan { ..plan_for(1, max_runs: 100), trials: Trials { repeats: 20, jobs: 4 } }
  report = hunt(plan, sequence => {
    Tried.add(sequence)
    two_bugs(sequence)
  })

  tried = Tried.take_all()
  expect report.saved.size == 2
  for saved in report.saved {
    expect tried.count(sequence => sequence == saved.case.keys) >= 20
  }
}

test "a case that can't be saved fails the hunt" {
  Fs.files["out"] = []
  expect hunt(plan_for(1), sequence => two_bugs(sequence)) fails io.Error { .. }
}
