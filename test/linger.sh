#!/bin/sh
# Programs that crash a moment after their last key, from the replay to the hunt.
set -eu
. "$(dirname "$0")/common.sh"
cc -w -o timers "$tests/timers.c"

# Replays s on a program that reads one key and then runs the first argument, with the settings in
# the second. Expects this exit code, and exactly these lines after the program's first.
replay() {
  printf 'stty -icanon -echo; echo ready; head -c 1 >/dev/null; %s\n' "$1" > app
  printf '{"failure":{"kind":"signal","number":11},"status":"shrunk","launch":{%s},"keys":[%s]}' \
    "\"program\":\"sh\",\"arguments\":[\"$PWD/app\"]${2:+,$2}" "$(keys_json s)" > case.json
  expect_exit "$3" "$PROGRAM" replay case.json
  [ "$(cat out)" = "Keys: s
| ready
$4" ] || fail "$1 with $2: expected $4, and not: $(cat out)"
}

survived='After 1 key: still running
The case had: SIGSEGV'
traceback='Traceback (most recent call last):
  File "app.py", line 7, in main
ValueError: bad'

replay 'sleep 3; kill -11 $$' '' 0 "$survived"
replay 'sleep 1; kill -11 $$' '"linger_ms":60000' 1 'After 1 key: SIGSEGV'
replay 'cat >/dev/null' '"patience_ms":500,"linger_ms":2000' 0 "$survived"
replay "sleep 0.3; echo '$traceback'; sleep 2; exit 1" '"patience_ms":4000,"linger_ms":1500' 1 \
  "$(echo "$traceback" | sed 's/^/| /')
After 1 key: exit-1 (ValueError at app.py:7)
The case had: SIGSEGV"

# Hunts in timers.c with this argument, and expects one case, which has these keys and replays.
expect_hunt_finds() {
  rm -rf crashes
  expect_exit 1 "$PROGRAM" hunt --seed 1 --runs 24 --max-keys 12 --jobs 24 --word /find \
    --word s --linger 500ms ./timers "$1"
  if grep -q -- --linger out; then fail "a linger was suggested for no reason: $(cat out)"; fi
  expect_exit 0 "$PROGRAM" list
  [ "$(grep -v '\.json$' out)" = "SIGSEGV
  $2" ] || fail "expected one case, $2, in: $(cat out)"
  grep -q '"linger_ms":500[,}]' crashes/*/*.json || fail "no linger in: $(cat crashes/*/*.json)"
  expect_exit 1 "$PROGRAM" replay crashes/*/*.json
}

expect_hunt_finds search '/ a'
expect_hunt_finds save s

# This fails in two ways, once each. The two cases bring one suggestion, on standard error.
cat > app <<END
stty -icanon -echo -isig; echo ready; head -c 1 >/dev/null
for signal in 6 11; do mkdir "$PWD/once.\$signal" 2>/dev/null && kill -\$signal \$\$; done
END
expect_exit 1 sh -c '"$PROGRAM" hunt --seed 1 --runs 9 --max-keys 3 -o rare sh "$PWD/app" 2> errors'
[ "$(grep -l unrepeatable rare/*/*.json | wc -l)" = 2 ] || fail "expected two cases in: $(cat out)"
[ "$(grep -c -- --linger errors)" = 1 ] || fail "expected one suggestion in: $(cat errors)"
if grep -q -- --linger out; then fail "the suggestion is on standard output: $(cat out)"; fi
expect_tidy
