# Reviews

## 2027-01-07, at 4004b28
I tried hunts and checks on the demo, `less`, `vim`, and small programs in C, Python, Node, Go, Rust
and Java. I also tried odd variable names and values, odd file names, links, a case that's cut short
or piped in, random escape sequences on screens down to 1×1, a crash that needs a paste of 4,101
characters, 256 jobs, and one seed with 1 and 32 jobs. Nothing panicked or was unduly slow.

### Bugs, worst first
Each was run in an empty folder, with `crashkeys` for the built program.

**1. `check` says `fixed` when the program never read the case's keys.**

    echo 'echo Loading; sleep "$LOAD"; stty -icanon -echo; head -c 1 >/dev/null; kill -11 $$' > slow.sh
    LOAD=0.1 crashkeys hunt --seed 1 --runs 4 sh "$PWD/slow.sh"    # saves SIGSEGV, with the key a
    LOAD=0.7 crashkeys check

LOAD stands for a slower machine or network. The answer should be `fails`, or at least not `fixed`.
The program still crashes on any key, 0.7 s is well within its time to start, and README.md says that
a copy is watched "after its last key is read". It printed `fixed` and exited with 0, and `replay`
said "After 1 key: still running". NOTES.md says that keys may be sent after a banner, and that the
linger doesn't wait for an unfinished line, but not that this passes a check.

A build that hangs as it starts passes too. With `--program` naming a script that only runs
`sleep 1000`, or only spins, the demo's `a×41` case is `fixed`.

**2. A program that suspends itself on Ctrl-Z isn't continued, and is saved as frozen.** This is z.py:

    import os, signal, tty
    signal.pthread_sigmask(signal.SIG_BLOCK, [signal.SIGCONT])
    tty.setraw(0)
    while True:
        if os.read(0, 1) == b"\x1a":
            os.kill(0, signal.SIGTSTP); signal.sigwait([signal.SIGCONT])

`crashkeys hunt --seed 1 --runs 100 python3 "$PWD/z.py"` should find nothing. NOTES.md says "A program
that suspends itself is continued", and in bash such a program stops, and goes on after `fg`. The hunt
saved `freeze-stuck` with `Ctrl+z a`. So did a hunt in the same program in Go. With SIGSTOP in place
of SIGTSTP there's no freeze.

It also hides crashes. Node's own `readline` suspends in this way. A program that uses it, prompts
again on its `SIGCONT` event and throws on `x` crashes in bash after Ctrl-Z, `fg` and `x`. A replay of
`Ctrl+z x` said "still running".

**3. With `--files .`, a hunt's own output can make its case `fixed`.**

    touch data
    crashkeys hunt --seed 1 --runs 4 --files . \
      sh -c 'stty -icanon; head -c 1; [ -d "$(ls | head -1)" ] || kill -11 $$; cat'
    crashkeys check

This stands for a file browser that crashes if its first entry isn't a folder. The user changed
nothing, so the case should be `fails`, or the hunt should have refused or warned. It printed `fixed`
and exited with 0. The check's copies had the folder `crashes`, and the hunt's didn't.

**4. Copies share a relative HOME if the program changes its folder.**

    mkdir app
    crashkeys hunt --seed 1 --runs 5 --env HOME=. \
      sh -c 'cd "$0"; mkdir "$HOME/lock" || kill -11 $$; stty -icanon; cat' "$PWD/app"

Many wrapper scripts begin with such a `cd`, and refusing an absolute HOME tells the user to give a
relative one. By rule 5 every copy starts fresh, so no run should fail, and none does without `--env`.
But 4 of the 5 failed, a SIGSEGV with no keys was saved, and `app/lock` was left behind.

### For the owner to decide
I saw each of these. They look deliberate, or nothing rules them out, but they could hurt a user.
- **A list whose first entry is OLD isn't moved.** With `--move /old/app=new`, `PYTHONPATH=/old/app`
  moves, and so does `/old/app/:/usr/share`, but `/old/app:/usr/share` doesn't. The check ran the old
  code with no warning, and said `fails` for a bug that was fixed. README.md says that a list's start
  can move.
- **`check` exits with 0 if it finds no cases,** so a script that names the wrong folder passes.
- **An absolute XDG_CONFIG_HOME is shared.** A lock left there by the first copy made every later one
  fail, and that was saved as a crash. This is the open question in NOTES.md.
- **Another TERM can hide a crash.** A curses program's crash on End was found by default, and not
  with `--env TERM=vt100` or `linux`. The hunt doesn't say that some keys weren't understood.
- **A busy child counts as a freeze.** A program that starts a 5 s job in the background, and is
  waiting for its next key, is called `freeze-spinning`.
- **`list` finds fewer cases than `check`.** `list crashes/SIGSEGV` prints nothing, and exits with 0.
  One case that's a link out of the folder makes it fail with advice about package.stet. A hunt fails
  likewise, and saves nothing, if a kind's folder is such a link.
- **The limits that are already settled behave as README.md says.** A crash after the linger, a bare
  `ValueError: bad` and a wrapper that exits with 0 are all missed, and a report just before a quit
  with an error code is called a crash.
