#!/bin/sh
# A real program that recurses without end runs out of stack at a different call on each run.
set -eu
. "$(dirname "$0")/common.sh"

cat > app.c <<'END'
#include <stdio.h>
int pong(int n);
int ping(int n) { char text[40]; sprintf(text, "%d", n); return pong(n + 1) + text[0]; }
int pong(int n) { char text[90]; sprintf(text, "%d", n); return ping(n + 1) + text[0]; }
int main(void) { getchar(); return ping(0); }
END

if ! cc -g -fsanitize=address -o app app.c 2> /dev/null; then
  echo 'this needs AddressSanitizer' > "$SKIP_FILE"
  exit 0
fi

expect_exit 1 "$PROGRAM" hunt --seed 1 --runs 12 --max-keys 12 --word '
' --repeats 8 --patience 10s ./app
expect_exit 0 "$PROGRAM" list
[ "$(ls crashes | wc -l)" = 1 ] || fail "expected one group in: $(cat out)"
expect_text 'AddressSanitizer: stack-overflow'
if grep -q 'not shrunk' out; then fail "a case wasn't shrunk: $(cat out)"; fi
expect_tidy
