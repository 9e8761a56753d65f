import error
import json
import system { FakeDisk }
import ./outcomes { Crash, Failure }

with Fs, Disk, FileInfo, FileControl = FakeDisk.new()

const segfault = Failure.signal(Crash { number: 11 })

// Saves a case for each of these programs, as 0.json, 1.json and so on.
fn cases_for(programs: [Str]) -> List<Path> {
  var files = List<Path>()
  for index, program in programs {
    case = Case {
      failure: segfault,
      status: :shrunk,
      launch: Launch { program },
      keys: [:char('x')],
    }

    Fs.files["cases/{index}.json"] = json.encode(case).into_bytes()
    files.push("cases/{index}.json")
  }

  files
}

shared port Running = Counts { start, end, totals }

type Counts { now: Int = 0, most: Int = 0, started: Int = 0 }

fn Counts.start(edit self) {
  @now += 1
  @started += 1
  @most = max(@most, @now)
}

fn Counts.end(edit self) { @now -= 1 }

fn Counts.totals(self) -> Counts { self }

with Running = Counts {}

// A program that does what its name says.
fn pretend(launch: Launch) -> Run {
  if launch.program == "missing" { fail error.other("can't start it") }
  Running.start()
  waited = tasks.sleep(if launch.program == "slow" { 1h } else { 1s })
  Running.end()
  if waited is not :woke { return Run { outcome: :interrupted } }
  Run {
    outcome: if launch.program == "broken" { :failed(segfault) } else { :survived },
    keys_sent: 1,
    has_read_last_key: launch.program != "deaf",
  }
}

fn checked(files: [Path], plan: Plan) -> List<Verdict> {
  check(files, plan, (launch, _, _) => pretend(launch))
}

fn printed() -> List<Text> { Console.print.calls.map(call => call.args.t) }

test "lines come in order however many copies run at once" {
  jobs = each(1, 2, 4, 12)
  files = cases_for(["slow", "broken", "mended", "broken"])
  expect checked(files, Plan { trials: Trials { repeats: 3, jobs } })
    == [:fixed, :still_fails(segfault), :fixed, :still_fails(segfault)]
  expect printed() == [
    "fixed cases/0.json",
    "fails cases/1.json: SIGSEGV",
    "fixed cases/2.json",
    "fails cases/3.json: SIGSEGV",
  ]

  expect Running.totals() == Counts { now: 0, most: jobs, started: 12 }
}

test "a case that can't be loaded or started doesn't stop the others" {
  files = cases_for(["mended", "missing", "mended"])
  Fs.files["cases/0.json"] = []
  expect checked(files, Plan { trials: Trials { repeats: 3, jobs: each(1, 8) } })
    is [:error(_), :error("cases/1.json: can't start it"), :fixed]
}

test "a program that doesn't read the last key isn't fixed" {
  plan = Plan { trials: Trials { repeats: 2, jobs: 2 } }
  expect checked(cases_for(["deaf", "mended"]), plan) == [:keys_unread, :fixed]
}

test "another program can take the place of each case's" {
  plan = Plan { trials: Trials { repeats: 2, jobs: 2 }, overrides: Overrides { program: "mended" } }
  expect checked(cases_for(["broken", "missing"]), plan) == [:fixed, :fixed]
}

test "a check that's stopped has lines for just the cases that were finished" {
  files = cases_for(["broken", "slow", "mended", "slow", "mended"])
  _ = tasks.within(1m, () => checked(files, Plan { trials: Trials { repeats: 2, jobs: 4 } }))
  expect printed() == ["fails cases/0.json: SIGSEGV", "fixed cases/2.json"]
}

test "a case gets no line if only some of its runs were finished" {
  plan = Plan { trials: Trials { repeats: 3, jobs: 1 } }
  files = cases_for([each("broken", "mended")])
  _ = tasks.within(2.5s, () => checked(files, plan))
  expect Running.totals().started == 3 and printed().is_empty()
}
