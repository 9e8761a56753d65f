#!/bin/sh
# Programs that crash a moment after their last key, from the replay to the hunt.
set -eu
. "$(dirname "$0")/common.sh"
cc -w -o timers "$tests/timers.c"
saved_failure=$segfault

replay 0 "$(after_key 'sleep 3; kill -11 $$')" s
expect_printed 'Keys: s' '| ready' 'After 1 key: still running' 'The case had: SIGSEGV'

replay 1 "$(after_key 'sleep 1; kill -11 $$'; with linger_ms 60000)" s
expect_printed 'Keys: s' '| ready' 'After 1 key: SIGSEGV'

replay 0 "$(after_key 'cat >/dev/null'; with patience_ms 500; with linger_ms 2000)" s
expect_printed 'Keys: s' '| ready' 'After 1 key: still running' 'The case had: SIGSEGV'

app=$(after_key "sleep 0.3; $(traceback); sleep 2; exit 1")
replay 1 "$app$(with patience_ms 4000; with linger_ms 1500)" s
expect_printed 'Keys: s' '| ready' "$(traceback_on_screen)" "After 1 key: exit-1 $place" \
  'The case had: SIGSEGV'

# Hunts in timers.c with this argument, and expects one case, which has these keys and replays.
expect_hunt_finds() {
  rm -rf crashes
  expect_exit 1 "$PROGRAM" hunt --seed 1 --runs 24 --max-keys 12 --jobs 24 --word /find \
    --word s --linger 500ms ./timers "$1"
  if grep -q -- --linger out; then fail "a linger was suggested for no reason: $(cat out)"; fi
  expect_only_case SIGSEGV "$2"
  grep -q '"linger_ms":500[,}]' crashes/*/*.json || fail "no linger in: $(cat crashes/*/*.json)"
  expect_exit 1 "$PROGRAM" replay crashes/*/*.json
}

expect_hunt_finds search '/ a'
expect_hunt_finds save s

# This fails in two ways, once each. The two cases bring one suggestion, on standard error.
cat > app <<END
stty -icanon -echo -isig; echo ready; head -c 1 >/dev/null
for signal in 6 11; do mkdir "$PWD/once.\$signal" 2>/dev/null && kill -\$signal \$\$; done
END
expect_exit 1 sh -c '"$PROGRAM" hunt --seed 1 --runs 9 --max-keys 3 -o rare sh "$PWD/app" 2> errors'
[ "$(grep -l unrepeatable rare/*/*.json | wc -l)" = 2 ] || fail "expected two cases in: $(cat out)"
[ "$(grep -c -- --linger errors)" = 1 ] || fail "expected one suggestion in: $(cat errors)"
if grep -q -- --linger out; then fail "the suggestion is on standard output: $(cat out)"; fi
expect_tidy
