#!/bin/sh
# A program that suspends itself is stopped and continued, as it would be in a shell.
set -eu
. "$(dirname "$0")/common.sh"
. "$tests/steps.sh"

cat > app <<'END'
trap 'woke=1' CONT; stty -icanon -echo -isig; echo ready; head -c 1 >/dev/null
kill -TSTP 0; until [ "$woke" ]; do sleep 0.05; done
echo back; head -c 1 >/dev/null; kill -11 $$
END
write_case crash.json "$segfault" shrunk "$(launch sh "$PWD/app")" ^z x
expect_output 1 "$PROGRAM" replay crash.json <<'END'
Keys: Ctrl+z x
| ready
| back
After 2 keys: SIGSEGV
END

cat > waiter.c <<'END'
#include <signal.h>
#include <stdio.h>
#include <stdlib.h>
int main(void) {
  sigset_t woken;
  sigemptyset(&woken);
  sigaddset(&woken, SIGCONT);
  sigprocmask(SIG_BLOCK, &woken, NULL);
  system("stty raw -echo");
  for (int key; (key = getchar()) != EOF;) {
    if (key == 26) { kill(0, SIGTSTP); sigwait(&woken, &key); }
  }
}
END
cc -o waiter waiter.c
expect_exit 0 "$PROGRAM" hunt --seed 1 --runs 100 ./waiter
expect_text ', and 0 failed.'

# However, whenever and on whichever key it suspends itself, it's continued just then.
suspends_by() {
  for key in ^z z; do
    for before in '' sleep spin 'line-mode sleep'; do
      expect_replay "$1 no-signals key $before $2 key-mode key abort" "$key x" '2 keys: SIGABRT'
    done
  done

  expect_replay "$1 no-signals $2 key $2 key $2 key quit" '^z ^z q' '3 keys: quit normally'
  expect_replay "$1 no-signals key $2 20000" '^z a' '2 keys: freeze-stuck'
}

for start in '' wrapped; do
  for way in suspend suspend-group stop; do suspends_by "$start" $way & done

  # The terminal's own signal stops it too, after any handler has run.
  expect_replay "$start key abort" '^z x' '2 keys: SIGABRT' &
  expect_replay "$start catch-suspend key abort" '^z ^z x' '3 keys: SIGABRT' &
  (linger=5000 && expect_replay "$start abort-on-continue key" ^z '1 key: SIGABRT') &
  for _ in $(seq 20); do
    (linger=5000 && expect_replay "$start abort-on-suspend key" ^z '1 key: SIGABRT') &
  done

  # So does using a terminal that it has lost, which it's then given back.
  for use in '' key-mode; do
    expect_replay "$start key lose-terminal $use key abort" 'a x' '2 keys: SIGABRT' &
  done

  # One that doesn't suspend itself is never continued.
  expect_replay "$start abort-on-continue no-signals key key quit" '^z q' '2 keys: quit normally' &
done

wait
expect_none_wrong
expect_tidy
