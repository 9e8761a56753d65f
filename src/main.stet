// crashkeys finds the shortest keys that crash or freeze a terminal program. README.md says how.
import cli
import io
import printf
import ./cases

// Finds the shortest keys that crash or freeze a terminal program.
type Command =
  | list(folder: cli.File?)  // list the saved cases by kind of failure

Command is cli.Cli

const trouble_code: u8 = 2

// A line may hold a part of a case's file or of a program's output, so it's made safe to show.
fn print(line: Str) { Console.print(printf.replace_control_chars(line)) }

fn list(folder: cli.File?) -> u8 {
  saved = cases.load_all(folder?.path() else "crashes")
  for line in cases.summarize(saved) { print(line) }
  0
}

fn run(command: Command) -> u8 {
  match command {
    :list(folder) => list(folder)
  }
}

fn main() -> u8 {
  command = cli.read<Command>("crashkeys") catch e { return cli.report(e) }
  run(command) catch e { io.report(trouble_code, "crashkeys: {e}") }
}
