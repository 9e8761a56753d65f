# Reviews

## 2027-01-07, at 4004b28
I tried hunts and checks on the demo, `less`, `vim`, and small programs in C, Python, Node, Go, Rust
and Java. I also tried odd variable names and values, odd file names, links, a case that's cut short
or piped in, random escape sequences on screens down to 1×1, a crash that needs a paste of 4,101
characters, 256 jobs, and one seed with 1 and 32 jobs. Nothing panicked or was unduly slow.

### Bugs, worst first
Each was run in an empty folder, with `crashkeys` for the built program.

**1. `check` says `fixed` when the program never read the case's keys.**

    echo 'echo Loading; sleep "$LOAD"; stty -icanon -echo; head -c 1 >/dev/null; kill -11 $$' > slow.sh
    LOAD=0.1 crashkeys hunt --seed 1 --runs 4 sh "$PWD/slow.sh"    # saves SIGSEGV, with the key a
    LOAD=0.7 crashkeys check

LOAD stands for a slower machine or network. The answer should be `fails`, or at least not `fixed`.
The program still crashes on any key, 0.7 s is well within its time to start, and README.md says that
a copy is watched "after its last key is read". It printed `fixed` and exited with 0, and `replay`
said "After 1 key: still running". NOTES.md says that keys may be sent after a banner, and that the
linger doesn't wait for an unfinished line, but not that this passes a check.

A build that hangs as it starts passes too. With `--program` naming a script that only runs
`sleep 1000`, or only spins, the demo's `a×41` case is `fixed`.

**2. A program that suspends itself on Ctrl-Z isn't continued, and is saved as frozen.** This is z.py:

    import os, signal, tty
    signal.pthread_sigmask(signal.SIG_BLOCK, [signal.SIGCONT])
    tty.setraw(0)
    while True:
        if os.read(0, 1) == b"\x1a":
            os.kill(0, signal.SIGTSTP); signal.sigwait([signal.SIGCONT])

`crashkeys hunt --seed 1 --runs 100 python3 "$PWD/z.py"` should find nothing. NOTES.md says "A program
that suspends itself is continued", and in bash such a program stops, and goes on after `fg`. The hunt
saved `freeze-stuck` with `Ctrl+z a`. So did a hunt in the same program in Go. With SIGSTOP in place
of SIGTSTP there's no freeze.

It also hides crashes. Node's own `readline` suspends in this way. A program that uses it, prompts
again on its `SIGCONT` event and throws on `x` crashes in bash after Ctrl-Z, `fg` and `x`. A replay of
`Ctrl+z x` said "still running".

**3. With `--files .`, a hunt's own output can make its case `fixed`.**

    touch data
    crashkeys hunt --seed 1 --runs 4 --files . \
      sh -c 'stty -icanon; head -c 1; [ -d "$(ls | head -1)" ] || kill -11 $$; cat'
    crashkeys check

This stands for a file browser that crashes if its first entry isn't a folder. The user changed
nothing, so the case should be `fails`, or the hunt should have refused or warned. It printed `fixed`
and exited with 0. The check's copies had the folder `crashes`, and the hunt's didn't.

**4. Copies share a relative HOME if the program changes its folder.**

    mkdir app
    crashkeys hunt --seed 1 --runs 5 --env HOME=. \
      sh -c 'cd "$0"; mkdir "$HOME/lock" || kill -11 $$; stty -icanon; cat' "$PWD/app"

Many wrapper scripts begin with such a `cd`, and refusing an absolute HOME tells the user to give a
relative one. By rule 5 every copy starts fresh, so no run should fail, and none does without `--env`.
But 4 of the 5 failed, a SIGSEGV with no keys was saved, and `app/lock` was left behind.

### For the owner to decide
I saw each of these. They look deliberate, or nothing rules them out, but they could hurt a user.
- **A list whose first entry is OLD isn't moved.** With `--move /old/app=new`, `PYTHONPATH=/old/app`
  moves, and so does `/old/app/:/usr/share`, but `/old/app:/usr/share` doesn't. The check ran the old
  code with no warning, and said `fails` for a bug that was fixed. README.md says that a list's start
  can move.
- **`check` exits with 0 if it finds no cases,** so a script that names the wrong folder passes.
- **An absolute XDG_CONFIG_HOME is shared.** A lock left there by the first copy made every later one
  fail, and that was saved as a crash. This is the open question in NOTES.md.
- **Another TERM can hide a crash.** A curses program's crash on End was found by default, and not
  with `--env TERM=vt100` or `linux`. The hunt doesn't say that some keys weren't understood.
- **A busy child counts as a freeze.** A program that starts a 5 s job in the background, and is
  waiting for its next key, is called `freeze-spinning`.
- **`list` finds fewer cases than `check`.** `list crashes/SIGSEGV` prints nothing, and exits with 0.
  One case that's a link out of the folder makes it fail with advice about package.stet. A hunt fails
  likewise, and saves nothing, if a kind's folder is such a link.
- **The limits that are already settled behave as README.md says.** A crash after the linger, a bare
  `ValueError: bad` and a wrapper that exits with 0 are all missed, and a report just before a quit
  with an error code is called a crash.

## 2027-01-07, at 92eb562
This looked where the review above didn't, and its findings aren't repeated. I tried what differs
from one copy to the next, programs that poll for keys, and normal quits under sanitizers.

I found nothing wrong with crash reports from Python 2.7, 3.6, 3.8 and 3.13, Rust, Java and Node, a
copy's terminal modes and signals, daemons that it leaves, SIGKILL, stopping and continuing a hunt 20
times, odd names in `--files`, a scratch folder that's removed or 300 folders deep, arguments that
aren't UTF-8, cases with empty or NUL paths, a 1000×1000 screen, or 256 jobs with 1,024 open files.

### Bugs, worst first
Each was run in an empty folder, with `crashkeys` for the built program.

**1. A crash that depends on a path's length is saved as a case that `check` may call `fixed`.** This
is save.c, which stands for a program that puts `$HOME` and a typed name in one buffer:

    #include <assert.h>
    #include <stdio.h>
    #include <stdlib.h>
    #include <string.h>
    int main() {
      system("stty -icanon");
      for (size_t size = strlen(getenv("HOME")); getchar() != EOF; size++) assert(size < 64);
    }

Then:

    cc -o save save.c
    crashkeys hunt --seed 1 --runs 48 ./save
    for i in $(seq 30); do crashkeys check; done

Every line should be `fails`. The program has no chance in it and wasn't changed, and SPEC.md promises
a "repeatable sequence". The hunt saved four cases as shrunk. Of their 120 lines, 30 were `fails`, 72
`flaky` and 18 `fixed`. Each of seeds 1 to 6 saved a shrunk case that was later called `fixed`.

In 100 replays a copy's HOME was from 39 to 42 characters long. With a wrapper that sets one same HOME
for every copy, all 180 lines of 30 checks were `fails`.

**2. A normal quit is saved as a crash if ThreadSanitizer reports a leak.** This is t.c:

    #include <pthread.h>
    #include <stdio.h>
    void *work(void *p) { return p; }
    int main() { pthread_t t; pthread_create(&t, 0, work, 0); puts("Enter quits"); getchar(); }

After `cc -g -fsanitize=thread -o t t.c`, `crashkeys hunt --seed 1 --runs 10 ./t` should find nothing.
The program returns from `main`, "Quitting normally never counts as a crash", and NOTES.md says that a
sanitizer's report of leaks isn't a crash report. The hunt saved `Enter` and `Ctrl+d` under
`exit-66 (ThreadSanitizer: thread leak …/t.c:4 in main)`. With a memory leak under AddressSanitizer,
it rightly finds nothing.

**3. `--time 10s` takes over a quarter of an hour on a game that reads one key in each frame.** This
is game.py:

    import curses, time
    def main(s):
        s.nodelay(True)
        while True:
            s.addstr(0, 0, "key %5d" % s.getch()); time.sleep(0.1)
    curses.wrapper(main)

`crashkeys hunt --seed 2 --time 10s python3 "$PWD/game.py"` should take seconds, as it does with seed 1
(15 s). It had printed only its seed when I stopped it after 16 minutes, with a single copy running.
Seed 3 took 8½ minutes for 49 runs. NOTES.md says that a round is finished first, but not that one run
can hold it up for so long. A replay of a paste of 300 characters takes 30 s, a hunt makes pastes of
5,000, and no option limits them.

**4. Each run costs 10 s if the program leaves line mode only to poll for a key,** as the usual
`kbhit` for Linux does. This is kb.c:

    #include <signal.h>
    #include <stdio.h>
    #include <termios.h>
    #include <unistd.h>
    int main() {
      for (int frame = 0;; frame++) {
        printf("\rframe %d", frame); fflush(stdout);
        struct termios old, raw; char key = 0;
        tcgetattr(0, &old); raw = old; raw.c_lflag &= ~(ICANON | ECHO); raw.c_cc[VMIN] = 0;
        tcsetattr(0, TCSANOW, &raw); read(0, &key, 1);
        tcsetattr(0, TCSANOW, &old);
        if (key == 'x') raise(SIGSEGV);
        usleep(100000);
      }
    }

After `cc -o kb kb.c`, `crashkeys hunt --seed 1 --runs 48 ./kb` took nearly 8 minutes to find and shrink
`x`. It should take about 20 s, as it does without the line that restores `old`. The program is ready
from its first frame, and NOTES.md gives it time only "to leave line mode or read a key". A replay of
`x` took 10 s, and ended at frame 100.

With `usleep(120000)`, that replay said "still running", and a check called the hunt's two cases
`flaky` and `fixed`. That's bug 1 of the review above, in a program that starts at once.

### For the owner to decide
- **A fix that turns a crash into a deadlock is `fixed`.** A script crashed on its first key. With
  `exec sleep 1000` in place of the crash, `check --program` printed `fixed` and exited with 0, though
  a hunt in it finds `freeze-stuck`. A crash's case has no later key to show that nothing listens.
- **Each special key costs a whole patience if the program drops the rest of it.** One that waits in
  `select`, reads a byte and calls `tcflush` took 6 s for `Up×3`.
- **The C++ library's assertions have no place.** With `-D_GLIBCXX_ASSERTIONS`, a bad `v[1]` and a bad
  `v.front()` were both a bare `SIGABRT`, so different bugs share a kind.
