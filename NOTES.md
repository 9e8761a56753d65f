# Notes

## Rules that must always hold
1. A shorter sequence is accepted only if it fails in the same way on every one of several runs.
2. Shrinking never cuts a special key's bytes in half.
3. Quitting normally never counts as a crash, whatever was printed before. An exit with a code that
   `--quit-code` names is always a quit. Any other error code is a crash only if `--crash-code` names
   it, a shell would report a fault with it, or a runtime's own crash report still counts. A report
   of leaks, of memory or of threads, isn't a crash report.
4. A program that crashes within the linger of its last key is never said to be still running. Nor is
   one that reports a crash and dies of it within the patience, and that one is said to have quit
   only if `--quit-code` names its exit code.
5. A program that reads its keys and sleeps isn't frozen, even if it doesn't answer.
6. Failures are of one kind if they have the same signal or exit code and the same place in their
   crash reports, or are the same sort of freeze. Silent segmentation faults are all one kind.
7. A saved case gives back exactly the keys that were saved, and is run with the variables that its
   hunt was given. It keeps no others. No later hunt overwrites it, and checking never changes, adds
   or removes a case.
8. A case is called fixed only if all of its runs were made, and none failed or quit early. If it has
   keys, every run also has to have read the last one.
9. Every copy starts fresh, and leaves no process or scratch folder behind. So copies never share a
   folder through HOME, TMPDIR, XDG_CONFIG_HOME, XDG_DATA_HOME, XDG_STATE_HOME or XDG_CACHE_HOME.
10. The same seed tries the same keys, if the program answers in the same way.

The limits in README.md say where a run can't see enough to apply rules 3 and 8 exactly.

## Other rules
### Sending keys
- A key is sent once the last one has been read and all of the program's threads are asleep. There's
  at least 60 ms after Esc.
- A program that never sleeps costs one patience in each run, and is then sent a key every 20 ms. One
  that prints in line mode and then sleeps for half a second is sent keys, even if that was a banner,
  so its cases may begin with Enter.
- Each key costs a whole patience if /proc doesn't show it being read, as when tmux's server reads it.
- The terminal answers queries, such as where the cursor is. Leaving an answer unread isn't a freeze.
- Ctrl-S isn't sent while the terminal would take it as "stop output". It then counts as unread.

### The end of a run
- A run ends once all of its keys are read, the linger has passed and the program is asleep. So the
  case of a later crash may end with keys that only pass the time. A linger above 40 ms begins once
  the terminal's input is found empty, which is 40 ms or more after the last key.
- A program that also reads files can seem to have read its last key, and really read it during the
  next 40 ms. If that read shows, the default linger counts from it. If it doesn't, as after a query
  in the middle of a paste or before Linux 6.5, it doesn't. Any longer linger has no such gap.
- A run with no keys lingers too, so a program that quits by itself in that time can't be hunted.
- A line that hasn't been ended can't be read, so the linger doesn't wait for that. It begins again
  if the program leaves line mode in time, and reads the line. In a replay or a check, it comes after
  any wait for the program to start.
- A spin that begins over 40 ms after the last key is a freeze only if it outlasts the linger by a
  patience.

### A copy's surroundings
- A copy runs as a shell's foreground job would, so its parent is another process of this tool, which
  adds about 3 ms to each run. It gets SIGCONT only when it has stopped, by itself or by Ctrl-Z.
- A copy's HOME and TMPDIR are its scratch folder, TERM is xterm-256color and ESCDELAY is 25. It gets
  the user's other variables, except XDG_*, TMUX*, LINES and COLUMNS, and writes no core file. A
  variable from `--env` or its case takes the place of any of those, even one that's held back.
- A copy gets a relative value for one of rule 9's variables as an absolute path, with no `.` in it.
  That folder isn't made for it, so any but `.` has to come from `--files` or the program.
- A PATH that's given is also where a program with no slash in its name is looked up, as with `env`.
  That goes for `--program` too.
- A hunt with no `--env` saves no `env`. A value that a later `--env` replaces isn't judged or saved.
- A case's variables are judged after `--move`, and only when it's to be run, so `list` shows a case
  that `replay` refuses. A refusal never shows the value.
- Variables that are only too large together, at about 2 MB, aren't refused by name. The program then
  can't be started, which is an error like any other.
- `--files` takes only plain files and folders. A case has that folder's path, and not its contents.
  A copy's files keep their modes, but not their times, and its folders get the usual mode.
- A scratch folder is left if crashkeys gets SIGKILL. One that can't be removed is named in the log.

### Crash reports
- Reading more of a paste ends a report, as reading another key does. Throwing a key away doesn't.
  Once the patience is over, just sending a key also ends it.
- Python's KeyboardInterrupt isn't a crash report. Nor is an exception that Python says was "ignored"
  or "never retrieved". A Python thread's counts only if the main thread has none.
- A Python exception group goes by its first member that isn't a KeyboardInterrupt or a SystemExit,
  and isn't a crash report if it has no other. A value that Node throws goes by where it was thrown.
- A report's place is its innermost frame. If that's in a standard library, the program's call is a
  part of it, as in `random.py:373 from ui.py:12`, except in Rust. A wrapped exception goes by the
  outer one, but a panic goes by the first. A stack overflow goes by one of the calls that repeat.
- While a report counts, the run's end waits out the patience, even if the program is asking for a
  key. So do Ctrl-C, Ctrl-\, Ctrl-Z, and Ctrl-D in line mode. A further report in that time gets its
  own patience, but one after that doesn't.
- If a report comes late, the keys that the program slept through aren't counted in "After N keys".
  Its case may still end with one, which keeps the run going until the report.

### Hunting and shrinking
- Shrinking ends when no single edit still fails, so a shorter way by other keys may exist.
- A hit isn't shrunk if a shrunk case of its kind from this hunt explains it: the hit has the case's
  keys in order, and ends with its last one. A case's paste stands for any paste of as many bytes or
  more. Its `a` stands for any key if the case wouldn't otherwise explain the hit that it came from.
  Of a kind's other hits, the first four are shrunk, and then the 8th, the 16th and so on.
- A failure that doesn't repeat is saved unshrunk and marked so, unless its kind already has a case
  from this hunt.
- `--time` is checked between rounds of 48 runs, so a round and its shrinking are finished first.
- A program that quits before any key is an error. One that fails before any key gives one case with
  no keys, and ends the hunt.

### Checking and moving
- `check` takes a path as coming up twice even if its folder is spelled another way, and prints it as
  it first came up. In a folder, a link whose name ends in `.json` is checked as a case of its own,
  and links to folders aren't entered. A folder that can't be read is refused before anything runs.
- In a check, `--jobs` counts the copies of all cases together. A line is printed once the cases
  before it are done. After Ctrl-C, each case that was finished still gets its line.
- `--move` works out `.` and `..` by their spelling, since a hunt saves `../app/run` that way. It
  doesn't follow links in OLD or in a case. If it's given twice, the last one counts.
- After a move, a report that still names the old place is the same failure, as when a program was
  moved without being built again.
