#!/bin/sh
# Hunts in real programs, from the first key to the saved case.
set -eu
. "$(dirname "$0")/common.sh"
cc -o todo "$tests/../demo/todo.c"

# The demo's three bugs are found, shrunk and grouped, and each case replays.
expect_exit 1 "$PROGRAM" hunt --seed 3 --runs 480 --patience 1s ./todo
expect_exit 0 "$PROGRAM" list

# The fault takes four keys, in one of three orders, and any of them is a right answer.
grep -qxE '  (Down×2 d|d Down d|Down d×2) Enter' out || fail "no shortest fault in: $(cat out)"
expect_line '  Tab Down×2 Enter a'
expect_line '  a×41'
[ "$(ls crashes | wc -l)" = 3 ] || fail "expected three groups in: $(cat out)"
for case in crashes/*/*.json; do
  expect_exit 1 "$PROGRAM" replay "$case"
  if grep -q '^The case had' out; then fail "$case failed in another way: $(cat out)"; fi
done

# A failure before any key ends the hunt. A case is named by a hash of its JSON, so this pins that.
expect_output 1 "$PROGRAM" hunt --seed 1 --out early sh -c 'kill -11 $$' <<'END'
Seed 1
Run 1: SIGSEGV after 0 keys
  (no keys)

1 run saw 0 layout shapes, and 1 failed.
SIGSEGV
  (no keys)
    early/SIGSEGV/0-keys-1dc27b5f5ba8c343.json
END

# A program that only ever quits has no failures, whatever its exit code.
expect_exit 0 "$PROGRAM" hunt --seed 1 --runs 100 -o none sh -c 'read line; exit 1'
expect_text ', and 0 failed.'
[ -z "$(ls none)" ] || fail 'a quit was saved as a case'

# Each copy starts in an empty folder of its own, which is also its home.
fresh='[ -z "$(ls -A)" ] && [ "$HOME" -ef . ] || kill -6 $$; touch mark; read line'
expect_exit 0 "$PROGRAM" hunt --seed 1 --runs 50 -o none sh -c "$fresh"

expect_exit 2 "$PROGRAM" hunt sh -c 'echo usage: app FILE; exit 2'
expect_line '| usage: app FILE'
expect_text 'quit before it was sent any key'
expect_exit 2 "$PROGRAM" hunt --repeats 1 ./todo
expect_tidy
