#!/bin/sh
# A hunt that's stopped as it shrinks saves what it has, and leaves nothing behind.
set -eu
. "$(dirname "$0")/common.sh"
ln -s "$(command -v sleep)" nap

"$PROGRAM" hunt --seed 1 sh -c "stty raw; head -c 5; exec $PWD/nap 60" > out 2>&1 &
hunt=$!
tries=0
until grep -q '^Run .*freeze-stuck' out; do
  tries=$((tries + 1))
  [ $tries -lt 600 ] || { kill $hunt; fail "no freeze was found: $(cat out)"; }
  sleep 0.1
done

kill -TERM $hunt
code=0
wait $hunt 2> /dev/null || code=$?
[ $code = 143 ] || fail "it exited with $code: $(cat out)"

expect_exit 0 "$PROGRAM" list
expect_text '(shrinking was interrupted)'
expect_tidy
if pgrep -f "^$PWD/nap" > /dev/null; then fail 'a process was left running'; fi

# Starts a hunt whose first copy sends it this signal, and expects this exit code.
stop_by() {
  expect_exit "$2" env --default-signal sh -c \
    'ulimit -c 0; exec "$PROGRAM" hunt sh -c "kill -$0 $$; exec $PWD/nap 60"' "$1"
  expect_tidy
  if pgrep -f "^$PWD/nap" > /dev/null; then fail "$1 left a process running"; fi
}

stop_by HUP 129
stop_by INT 130
stop_by QUIT 131
stop_by TERM 143
