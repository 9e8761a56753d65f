# Notes

## Open questions about the spec
- **Is a nonzero exit code a crash?** Many programs exit with 1 when their user cancels, and the
  spec says that quitting never counts. So a code alone isn't a crash, unless the maintainer names
  it with `--crash-code` or it's how a shell reports a fault, such as 139.
- **What is "the same kind" of failure?** The same signal or exit code with the same place in the
  crash report, if one was printed, or the same sort of freeze. Two segmentation faults that print
  nothing are one kind, so they share a group, and shrinking may go from one to the other.
- **Should a copy be confined?** The spec asks for scratch folders, and that's all that it gets. A
  program that can run commands or write elsewhere can still do so.

## Rules that must always hold
1. A shorter sequence is accepted only if it fails in the same way on every one of several runs.
2. Shrinking never cuts a special key's bytes in half.
3. Quitting normally never counts as a crash.
4. A saved case gives back exactly the keys that were saved, and no later hunt overwrites it.
5. Every copy starts fresh, and leaves no process or scratch folder behind.
6. The same seed tries the same keys, if the program answers in the same way.

## Other rules
- A key is sent once the last one has been read and all of the program's threads are asleep. There's
  at least 60 ms after Esc, and 40 ms after the last key.
- A program has five times the patience to leave line mode or ask for a line. One that never sleeps
  costs one patience in each run, and is then sent a key every 20 ms.
- Ctrl-S isn't sent while the terminal would take it as "stop output". A program that suspends
  itself is continued.
- A copy's HOME and TMPDIR are its scratch folder, TERM is xterm-256color and ESCDELAY is 25. It gets
  the user's other variables, except XDG_*, TMUX*, LINES and COLUMNS, and writes no core file.
- A crash report counts only if it was printed after the last key. A sanitizer's report of leaks and
  Python's KeyboardInterrupt aren't crash reports.
- Shrinking ends when no single edit still fails, so a shorter way by other keys may exist.
- A hit isn't shrunk if it has the keys of a case of its kind from this hunt, in order. Of a kind's
  other hits, the first four are shrunk, and then the 8th, the 16th and so on.
- A failure that doesn't repeat is saved unshrunk and marked so, unless its kind already has a case
  from this hunt.
- `--time` is checked between rounds of 48 runs, so a round and its shrinking are finished first.
- A program that quits before any key is an error. One that fails before any key gives one case with
  no keys, and ends the hunt.
- `--files` takes only plain files and folders. A case has that folder's path, and not its contents.
