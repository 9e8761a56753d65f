#!/bin/sh
# Programs that print a crash report and take a moment to exit, from the replay to the hunt.
set -eu
. "$(dirname "$0")/common.sh"

take_key='head -c 1 >/dev/null'
traceback='echo "Traceback (most recent call last):
  File \"app.py\", line 7, in main
ValueError: bad"'
crash='exit-1 (ValueError at app.py:7)'
shown='| ready
| Traceback (most recent call last):
|   File "app.py", line 7, in main
| ValueError: bad'

# Replays these keys on a program that reads one key and then runs the first argument. Expects this
# exit code, and exactly these lines after the one that lists the keys.
replay() {
  printf 'stty -icanon -echo; echo ready; %s; %s\n' "$take_key" "$1" > app
  exit_code=$2 lines=$3
  shift 3
  printf '{"failure":{%s},"status":"shrunk","launch":{%s,"patience_ms":3000},"keys":[%s]}' \
    '"kind":"exit","number":1,"site":"ValueError at app.py:7"' \
    "\"program\":\"sh\",\"arguments\":[\"$PWD/app\"]" "$(keys_json "$@")" > case.json
  expect_exit "$exit_code" "$PROGRAM" replay case.json
  [ "$(sed 1d out)" = "$lines" ] || fail "$(cat app): expected $lines, and not: $(cat out)"
}

crashed="$shown
After 1 key: $crash"
replay "$traceback; sleep 0.3; exit 1" 1 "$crashed" x
replay "$traceback; sleep 0.3; exit 1" 1 "$crashed" x a b
replay "stty icanon; $traceback; sleep 1; exit 1" 1 "$crashed" x a enter
replay "echo \"thread 'main' panicked at ui.rs:4:5:\"; sleep 0.3; kill -6 \$\$" 1 "| ready
| thread 'main' panicked at ui.rs:4:5:
After 1 key: SIGABRT (panic at ui.rs:4:5)
The case had: $crash" x a

replay "$traceback; sleep 0.3; exit 0" 0 "$shown
After 1 key: quit normally
The case had: $crash" x
replay "$traceback; $take_key; exit 1" 0 "$shown
After 2 keys: quit normally
The case had: $crash" x q
replay "$traceback; $take_key; exit 1" 0 "$shown
After 1 key: still running
The case had: $crash" x

# Hunts in a program that runs the first argument when it reads an x.
expect_hunt_finds_x() {
  cat > app <<END
stty -icanon -echo; echo ready
until [ "\$(head -c 1)" = x ]; do :; done
$1
END
  rm -rf crashes
  expect_exit 1 "$PROGRAM" hunt --seed 1 --runs 48 --max-keys 12 --word x sh "$PWD/app"
  expect_exit 0 "$PROGRAM" list
  [ "$(grep -v '\.json$' out)" = "$crash
  x" ] || fail "expected one case, x, in: $(cat out)"
}

expect_hunt_finds_x "stty icanon echo; $traceback; sleep 1; exit 1"
expect_hunt_finds_x "$traceback; sleep 0.2; exit 1"
expect_tidy
