#!/bin/sh
# A sanitizer reports leaks as a program quits, and changes its exit code. That's still a quit.
set -eu
. "$(dirname "$0")/common.sh"

# Prints the launch of a shell that reads a key, prints these reports and exits with 66.
reporting() {
  printf '%s\n' "$get_ready; $take_key; echo \"$2\"; exit 66" > "$1"
  launch sh "$PWD/$1"
}

saved_as() { printf '{"kind":"exit","number":66,"site":"ThreadSanitizer: %s"}' "$1"; }
leak='WARNING: ThreadSanitizer: thread leak (pid=7)
  Thread T1 (tid=8, finished) created by main thread at:
    #1 main t.c:4 (t+0x11c8)
SUMMARY: ThreadSanitizer: thread leak t.c:4 in main'
race='WARNING: ThreadSanitizer: data race (pid=7)
  Write of size 4 at 0x1000 by thread T1:
    #0 work t.c:3 (t+0x11a0)
SUMMARY: ThreadSanitizer: data race t.c:3 in work'

write_case crashes/g/1.json "$(saved_as 'thread leak t.c:4 in main')" shrunk "$(reporting one "$leak
ThreadSanitizer: reported 1 warnings")" q
write_case crashes/g/2.json "$(saved_as 'data race t.c:3 in work')" shrunk "$(reporting two "$race
$leak
ThreadSanitizer: reported 2 warnings")" q
expect_output 1 "$PROGRAM" check <<'END'
fixed crashes/g/1.json
fails crashes/g/2.json: exit-66 (ThreadSanitizer: data race t.c:3 in work)
2 cases: 1 fails, 1 fixed
END

cat > app.c <<'END'
#include <pthread.h>
#include <stdio.h>
#include <unistd.h>
int shared;
void *work(void *unused) { shared++; return unused; }
int main(int count, char **arguments) {
  pthread_t thread;
  puts("Enter quits");
  getchar();
  for (int i = 0; i < count; i++) pthread_create(&thread, NULL, work, NULL);
  usleep(20000);
}
END

# With some kernels, it builds but can't run.
cc -g -fsanitize=thread -o app app.c 2> /dev/null && ./app < /dev/null > out 2>&1 || true
if ! grep -q 'thread leak' out; then
  echo 'its second half needs ThreadSanitizer' > "$SKIP_FILE"
  exit 0
fi

# With an argument, it has two threads, which race.
expect_after_enters "$PWD/app" race 'exit-66 (ThreadSanitizer: data race .*app.c:5 in work)'
expect_exit 0 "$PROGRAM" hunt --seed 1 --runs 10 --patience 10s -o none ./app
expect_text ', and 0 failed.'
expect_tidy
