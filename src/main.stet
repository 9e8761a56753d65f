// crashkeys finds the shortest keys that crash or freeze a terminal program. README.md says how.
import cli
import error
import io
import sockets
import system
import tasks
import ./cases
import ./check
import ./fixture { Fixture }
import ./generate { Recipe }
import ./hunt { Plan }
import ./job
import ./keys
import ./launch { Launch }
import ./moves { Move }
import ./outcomes { ErrorCode }
import ./output { print, print_screen }
import ./overrides { Overrides }
import ./processes
import ./session
import ./settings { Jobs, Linger, Patience, Pause, Positive, Repeats, Side }
import ./variables { Variables }
import ./verdicts { Verdict }

// Finds the shortest keys that crash or freeze a terminal program.
type Command =
  // explore a program, and save what fails
  | hunt(program: cli.Setting, arguments: cli.Rest, HuntOptions)
  // send a case's keys to a fresh copy, and show how it ends
  | replay(case: cli.File, ReplayOptions)
  // run saved cases again, and say which are fixed (default: crashes)
  | check(path: List<cli.File>, CheckOptions)
  | list(folder: cli.File?)  // list the saved cases by kind of failure

data HuntOptions {
  out: cli.File?,  // where to save cases (default: crashes)
  files: cli.File?,  // what each copy's folder starts with
  env: List<cli.AnyText>,  // a variable to give each copy, which its cases keep
  seed: Int?,  // what decides the keys (default: a new one)
  runs: Positive?,  // how many sequences to try (default: 1000, or no limit with --time)
  time: Duration?,  // stop exploring after this long
  max_keys: Positive = settings.default_max_keys,  // the most keys in a sequence
  words: List<Word>,  // something to type now and then, such as a command
  jobs: Jobs?,  // how many copies run at once (default: two for each processor)
  // how many runs of a shorter sequence have to fail alike
  repeats: Repeats = settings.default_repeats,
  // how long a key may go unanswered before that's a freeze
  patience: Patience = settings.default_patience,
  pause: Pause = settings.default_pause,  // the least time between keys
  // how long a copy is watched after its last key is read
  linger: Linger = settings.default_linger,
  crash_codes: List<ErrorCode>,              // an exit code that means a crash
  quit_codes: List<ErrorCode>,               // an exit code that always means a quit
  columns: Side = settings.default_columns,  // the terminal's width
  rows: Side = settings.default_rows,        // the terminal's height
}

data ReplayOptions {
  program: cli.Setting?,       // run this in place of the case's program, as to try a fix
  move: (Text, cli.Setting)?,  // take the paths under the folder OLD to be under NEW
}

data CheckOptions {
  jobs: Jobs?,  // how many copies run at once (default: two for each processor)
  repeats: Repeats = settings.default_repeats,  // how many times each case is run
  program: cli.Setting?,  // run this in place of each case's program, as to try a fix
  move: (Text, cli.Setting)?,  // take the paths under the folder OLD to be under NEW
}

type Word = Text where keys.typing(it) is not none, "can't have a control character"

Command is cli.Cli

HuntOptions is cli.Cli {
  out as "-o --out FOLDER"
  files as "--files FOLDER"
  env as "--env NAME=VALUE"
  words as "--word TEXT"
  jobs as "-j --jobs"
  crash_codes as "--crash-code N"
  quit_codes as "--quit-code N"
}

ReplayOptions is cli.Cli { program as "--program PROGRAM", move as "--move OLD=NEW" }

CheckOptions is cli.Cli {
  jobs as "-j --jobs", program as "--program PROGRAM", move as "--move OLD=NEW"
}

// Only a hunt saves a case, so its claims cover them all.
claim never uses cases.save except [hunt.hunt]

const failure_code: u8 = 1
const trouble_code: u8 = 2

// A copy starts in its scratch folder, so a path has to be made absolute. Links aren't resolved,
// since some programs go by the name that they were started by.
fn locate(program: Str) -> Text {
  if program.starts_with("/") or not program.has('/') { return program }
  "{io.real_path(".")}/{program.trim_prefix("./")}"
}

// These are split here and not by cli, so that a bad name is shown even if it begins with a dash.
fn variables_for(options: [cli.AnyText]) -> Variables? {
  if options.is_empty() { return none }
  var given = Variables()
  for option in options {
    text = option.text()
    (name, some(value)) = text.cut('=') else fail error.other("--env takes NAME=VALUE")
    given[name] = value
  }

  given
}

fn plan_for(program: Str, arguments: [Text], options: HuntOptions) -> Plan {
  launch = Launch {
    program: locate(program),
    arguments,
    env: variables_for(options.env),
    files: if options.files is some(folder) { io.real_path(folder.path()) } else { none },
    columns: options.columns,
    rows: options.rows,
    patience_ms: options.patience.ms(),
    pause_ms: options.pause.ms(),
    linger_ms: options.linger.ms(),
    crash_codes: options.crash_codes,
    quit_codes: options.quit_codes,
  }

  variables.check(launch.given_variables())
  if launch.clashing_code() is some(code) {
    fail error.other("{code} can't be both a --crash-code and a --quit-code")
  }

  words = options.words.map(word => keys.typing(word) else panic("a Word can be typed"))
  Plan {
    launch,
    folder: options.out?.path() else settings.default_folder,
    seed: options.seed else Random.below(1_000_000),
    recipe: Recipe { words, max_keys: options.max_keys },
    trials: settings.trials(options.repeats, options.jobs),
    max_runs: options.runs
      else if options.time is none { settings.default_runs } else { Size.largest() },
    max_time: options.time else forever,
  }
}

fn run_hunt(plan: Plan) -> u8 {
  // The launch that's run is the one that's saved.
  claim before hunt.hunt(hunted, _) { hunted.launch == plan.launch }
  claim before session.run(launch, _, _, _) { launch == plan.launch }

  processes.check_available()
  files = Fixture.load(plan.launch.files)

  // It's better to learn now than after the first crash that nothing can be saved.
  io.make_folders(plan.folder)
  print("Seed {plan.seed}")
  report = hunt.hunt(plan, sequence => session.run(plan.launch, files, sequence, :quick))
  print("")
  runs = report.runs.with_noun("run", "runs")
  print(
    "{runs} saw {report.shapes.with_noun("layout shape", "layout shapes")}, and {report.hits} failed."
  )
  for line in cases.summarize(report.saved) { print(line) }
  if report.saved.any(saved => saved.case.status is :unrepeatable) {
    Log.line("A failure didn't repeat. If it comes a moment after its key, try a longer --linger.")
  }

  if report.hits > 0 { failure_code } else { 0 }
}

fn move_for(from: Str, to: cli.Setting) -> Move {
  if not from.starts_with("/") { fail error.other("--move: {from} isn't an absolute path") }
  folder: Path = "{to.setting()}"
  if not folder.is_valid() or io.stat(folder)?.kind is not some(:folder) {
    fail error.other("--move: {to.text()} isn't a folder")
  }

  Move(from, io.real_path(folder))
}

fn overrides_for(program: cli.Setting?, move: (Text, cli.Setting)?) -> Overrides {
  Overrides {
    program: program.map(given => locate(given.text())),
    move: move.map(((from, to)) => move_for(from, to)),
  }
}

fn replay(file: cli.File, options: ReplayOptions) -> u8 {
  // Unless they're moved, a case is run with the variables that it was saved with.
  claim before session.run(launch, _, _, _) {
    any cases.load(_) returned case { options.move is not none or launch.env == case.launch.env }
  }

  case = cases.load(file.path())
  overrides = overrides_for(options.program, options.move)
  launch = overrides.prepare(case.launch)
  processes.check_available()
  print("Keys: {keys.describe(case.keys)}")
  ran = session.run(launch, Fixture.load(launch.files), case.keys, :thorough)
  print_screen(ran.last_screen)
  print("After {ran.describe_count()}: {ran.outcome.describe()}")
  if overrides.as_saved(ran.outcome, case.failure) != :failed(case.failure) {
    print("The case had: {case.failure.describe()}")
  }

  if ran.outcome is :failed(_) { failure_code } else { 0 }
}

fn run_check(paths: [cli.File], options: CheckOptions) -> u8 {
  // Apart from what a run does in its scratch folder, a check only reads files.
  claim never uses files except [files.read, session.run]

  plan = check.Plan {
    trials: settings.trials(options.repeats, options.jobs),
    overrides: overrides_for(options.program, options.move),
  }

  given: List<system.Setting> = if paths.is_empty() {
    [settings.default_folder]
  } else {
    paths.map(path => path.setting())
  }

  found = cases.find(given)
  processes.check_available()
  results = check.check(
    found,
    plan,
    (launch, files, sequence) => session.run(launch, files, sequence, :thorough),
  )
  if tasks.is_canceled() { return trouble_code }
  print(verdicts.summarize(results))
  exit_code_for(results)
}

fn exit_code_for(results: [Verdict]) -> u8 {
  // A script can trust 0 to mean that all the bugs are gone.
  claim (result == 0) == every verdict in results { verdict is :fixed }

  if results.any(verdict => verdict.standing() is :failing) {
    failure_code
  } else if results.any(verdict => verdict.standing() is :in_doubt) {
    trouble_code
  } else {
    0
  }
}

fn list(folder: cli.File?) -> u8 {
  saved = cases.load_all(folder?.path() else settings.default_folder)
  for line in cases.summarize(saved) { print(line) }
  0
}

fn run(command: Command) -> u8 {
  match command {
    :hunt(program, arguments, options) =>
      run_hunt(plan_for(program.text(), arguments.texts(), options))
    :replay(case, options) => replay(case, options)
    :check(paths, options) => run_check(paths, options)
    :list(folder) => list(folder)
  }
}

fn main() -> u8 {
  if job.play_role() { return 0 }
  command = cli.read<Command>("crashkeys") catch e { return cli.report(e) }

  // A signal cancels the runs, which then remove their scratch folders and save what was found.
  (exit_code, received) = sockets.until_signal([:int, :term, :hup, :quit], 10s, () => {
    run(command) catch e { io.report(trouble_code, "crashkeys: {e}") }
  })

  if received is some(signal) { Signals.exit_with_signal(signal) }
  exit_code
}
