#!/bin/sh
# Crosses the ways that a program can come to read its last key with what it does in the linger.
set -eu
. "$(dirname "$0")/common.sh"
. "$tests/steps.sh"
linger=1500

# However it passes the time and however it ends, it's judged by that end.
ends_after() {
  expect_replay "key $1 abort" x '1 key: SIGABRT'
  expect_replay "key $1 report cancel" x "1 key: exit-1 $place"
  expect_replay "key $1 cancel" x '1 key: quit normally'
  expect_replay "$1 abort" '' '0 keys: SIGABRT'
}

# The linger counts from the read, however late that is. Reading a file looks like reading the key,
# a query hides the reads that follow it, and an unended line can't be read until line mode ends.
reads_late() {
  expect_replay 'file 1200 key 1000 abort' x '1 key: SIGABRT' &
  expect_replay 'poll file 1200 key 1000 abort' x '1 key: SIGABRT' &
  expect_replay 'key file 600 key 600 key 1000 abort' +abc '1 key: SIGABRT' &
  expect_replay 'key ask file 1200 tty-key 1000 abort' +abc '1 key: SIGABRT' &
  expect_replay 'line-mode poll file 1200 tty-key 1000 abort' enter '1 key: SIGABRT' &
  expect_replay 'line-mode tty-key 1500 key-mode key 1000 abort' 'enter x' '2 keys: SIGABRT' &
  wait
}

# A linger that's longer than the patience makes no freeze of a healthy program, and hides none.
outlasts_patience() {
  patience=1000 linger=4000
  for idling in 'key' '20000' 'ask 20000' ask-each-frame 'line-mode key' 'sleep report key'; do
    expect_replay "key $idling" x '1 key: still running' &
  done

  expect_replay 'key 3000 abort' x '1 key: SIGABRT' &
  expect_replay 'key sleep report 2500 cancel' x "1 key: exit-1 $place" &
  expect_replay "key 3500 $(printf 'spin %.0s' $(seq 50))" x '1 key: freeze-spinning' &
  expect_replay '20000' x '1 key: freeze-stuck' &
  expect_replay 'poll file 3000 key key' x '1 key: freeze-stuck' &
  wait
}

# A report gets its whole patience, though the linger ends first. Nothing else outlasts the linger.
ends_later() {
  patience=4000
  expect_replay 'key 1000 report 3500 cancel' x "1 key: exit-1 $place" &
  expect_replay 'key 3500 abort' x '1 key: still running' &
  wait
}

# The linger isn't spent between keys, on a program that has ended, or on one that has frozen.
is_not_delayed() {
  linger=30000 started=$(date +%s)
  expect_replay 'key key key 300 abort' 'a b c' '3 keys: SIGABRT'
  expect_replay 'key 300 quit' x '1 key: quit normally'
  expect_replay 'poll file 60000' x '1 key: freeze-stuck'
  [ $(($(date +%s) - started)) -lt 30 ] || note_wrong 'a run waited for its linger in vain'
}

for delay in 1000 'load 800' '200 spin 600' 'ask 1000' 'line-mode 1000' 'socket-thread 1000'; do
  ends_after "$delay" &
done

reads_late &
outlasts_patience &
ends_later &
is_not_delayed &
wait

expect_none_wrong
expect_tidy
