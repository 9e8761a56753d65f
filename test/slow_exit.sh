#!/bin/sh
# Programs that print a crash report and take a moment to exit, from the replay to the hunt.
set -eu
. "$(dirname "$0")/common.sh"
saved_failure=$(raised 1)
crash="exit-1 $place"
shown="| ready
$(traceback_on_screen)"
patient=$(with patience_ms 3000)

replay 1 "$(after_key "$(traceback); sleep 0.3; exit 1")$patient" x
expect_printed 'Keys: x' "$shown" "After 1 key: $crash"

replay 1 "$(after_key "$(traceback); sleep 0.3; exit 1")$patient" x a b
expect_printed 'Keys: x a b' "$shown" "After 1 key: $crash"

replay 1 "$(after_key "stty icanon; $(traceback); sleep 1; exit 1")$patient" x a enter
expect_printed 'Keys: x a Enter' "$shown" "After 1 key: $crash"

panic="thread 'main' panicked at ui.rs:4:5:"
replay 1 "$(after_key "echo \"$panic\"; sleep 0.3; kill -6 \$\$")$patient" x a
expect_printed 'Keys: x a' '| ready' "| $panic" 'After 1 key: SIGABRT (panic at ui.rs:4:5)' \
  "The case had: $crash"

replay 0 "$(after_key "$(traceback); sleep 0.3; exit 0")$patient" x
expect_printed 'Keys: x' "$shown" 'After 1 key: quit normally' "The case had: $crash"

recovers=$(after_key "$(traceback); $take_key; exit 1")$patient
replay 0 "$recovers" x q
expect_printed 'Keys: x q' "$shown" 'After 2 keys: quit normally' "The case had: $crash"
replay 0 "$recovers" x
expect_printed 'Keys: x' "$shown" 'After 1 key: still running' "The case had: $crash"

# Hunts in a program that runs the first argument when it reads an x.
expect_hunt_finds_x() {
  cat > app <<END
$get_ready
until [ "\$(head -c 1)" = x ]; do :; done
$1
END
  rm -rf crashes
  expect_exit 1 "$PROGRAM" hunt --seed 1 --runs 48 --max-keys 12 --word x sh "$PWD/app"
  expect_only_case "$crash" x
}

expect_hunt_finds_x "stty icanon echo; $(traceback); sleep 1; exit 1"
expect_hunt_finds_x "$(traceback); sleep 0.2; exit 1"
expect_tidy
