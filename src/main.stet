// crashkeys finds the shortest keys that crash or freeze a terminal program. README.md says how.
import cli
import io
import ./cases
import ./keys
import ./output { print, print_screen }
import ./processes
import ./session

// Finds the shortest keys that crash or freeze a terminal program.
type Command =
  | replay(case: cli.File)   // send a case's keys to a fresh copy, and show how it ends
  | list(folder: cli.File?)  // list the saved cases by kind of failure

Command is cli.Cli

const failure_code: u8 = 1
const trouble_code: u8 = 2

fn replay(file: cli.File) -> u8 {
  case = cases.load(file.path())
  processes.check_available()
  print("Keys: {keys.describe(case.keys)}")
  ran = session.run(case.launch, case.keys)
  print_screen(ran.last_screen)
  print("After {ran.keys_sent.with_noun("key", "keys")}: {ran.outcome.describe()}")
  if ran.outcome != :failed(case.failure) { print("The case had: {case.failure.describe()}") }
  if ran.outcome is :failed(_) { failure_code } else { 0 }
}

fn list(folder: cli.File?) -> u8 {
  saved = cases.load_all(folder?.path() else "crashes")
  for line in cases.summarize(saved) { print(line) }
  0
}

fn run(command: Command) -> u8 {
  match command {
    :replay(case) => replay(case)
    :list(folder) => list(folder)
  }
}

fn main() -> u8 {
  command = cli.read<Command>("crashkeys") catch e { return cli.report(e) }
  run(command) catch e { io.report(trouble_code, "crashkeys: {e}") }
}
