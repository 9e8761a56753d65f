#!/bin/sh
# A program that suspends itself is stopped and continued, as it would be in a shell.
set -eu
. "$(dirname "$0")/common.sh"

cat > app <<'END'
trap 'woke=1' CONT; stty -icanon -echo -isig; echo ready; head -c 1 >/dev/null
kill -TSTP 0; until [ "$woke" ]; do sleep 0.05; done
echo back; head -c 1 >/dev/null; kill -11 $$
END
write_case crash.json '{"kind":"signal","number":11}' shrunk \
  "\"program\":\"sh\",\"arguments\":[\"$PWD/app\"]" ^z x
expect_output 1 "$PROGRAM" replay crash.json <<'END'
Keys: Ctrl+z x
| ready
| back
After 2 keys: SIGSEGV
END

cat > waiter.c <<'END'
#include <signal.h>
#include <stdio.h>
#include <stdlib.h>
int main(void) {
  sigset_t woken;
  sigemptyset(&woken);
  sigaddset(&woken, SIGCONT);
  sigprocmask(SIG_BLOCK, &woken, NULL);
  system("stty raw -echo");
  for (int key; (key = getchar()) != EOF;) {
    if (key == 26) { kill(0, SIGTSTP); sigwait(&woken, &key); }
  }
}
END
cc -o waiter waiter.c
expect_exit 0 "$PROGRAM" hunt --seed 1 --runs 100 ./waiter
expect_text ', and 0 failed.'
expect_tidy
