#!/bin/sh
# Crosses the ways that a program can go on after a crash report with the keys that may follow. The
# verdict may depend only on how it ends, how soon, and whether it read another key first.
set -eu
. "$(dirname "$0")/common.sh"
. "$tests/steps.sh"

# Whatever it does on its way out, and whatever is sent, it's judged as if it had ended at once.
dies_after() {
  # In line mode, a run waits half a second for a prompt in any case.
  for report in report 'line-mode report 600'; do
    for later in '' 'a up' 'a enter' '+pasted' '^c' '^z a' '^d'; do
      expect_replay "key $report $1 cancel" "x $later" "1 key: exit-1 $place"
    done

    expect_replay "key key $report $1 abort" 'a x a enter' "2 keys: SIGABRT $place"
    expect_replay "key $report $1 quit" 'x a enter' '1 key: quit normally'
    expect_replay "$report $1 cancel" 'a enter' "0 keys: exit-1 $place"
  done
}

# The report may come late, in parts or from a paste. A thread may be waiting for a key that never
# comes, and the answer to a query isn't a key.
dies_awkwardly() {
  expect_replay 'key 400 report sleep cancel' 'x a b' "1 key: exit-1 $place"
  expect_replay 'key heading 400 place sleep cancel' 'x a b' "1 key: exit-1 $place"
  expect_replay 'key heading 1500 place 1000 cancel' 'x a b' "1 key: exit-1 $place"
  expect_replay 'key 1500 report 1000 cancel' 'x a b' "1 key: exit-1 $place"
  expect_replay 'key key-thread report sleep cancel' x "1 key: exit-1 $place"
  expect_replay 'key sleep key report sleep cancel' +axb "1 key: exit-1 $place"
  expect_replay 'key key report sleep query sleep cancel' +ax "1 key: exit-1 $place"
  expect_replay 'key poll report sleep cancel' 'a x a' "2 keys: exit-1 $place"
  expect_replay 'key other-report key report sleep cancel' 'a x a' "2 keys: exit-1 $place"
  expect_replay 'key other-report 1500 report 1000 cancel' x "1 key: exit-1 $place"
}

# However and whenever it reads another key, its report no longer counts.
recovers_by() {
  for before in 'report' 'report sleep' 'report load' '400 report sleep'; do
    expect_replay "key $before $1 cancel" 'x q' '2 keys: quit normally'
    expect_replay "key $before $1 sleep cancel" 'x q a' '3 keys: quit normally'
    expect_replay "key $before $1 abort" 'x q' '2 keys: SIGABRT'
  done

  expect_replay "key sleep report sleep $1 cancel" +xq '1 key: quit normally'
  expect_replay "key load key sleep report sleep $1 cancel" 'a x q' '3 keys: quit normally'
  expect_replay "report $1 cancel" q '1 key: quit normally'
  expect_replay "key line-mode report $1 cancel" 'x q enter' '3 keys: quit normally'
  expect_replay "key line-mode report $1 cancel" 'x ^d' '2 keys: quit normally'
  expect_replay "key report $1 cancel" 'x ^c' '2 keys: quit normally'
}

# However far it has got through the keys that are waiting, and whatever was sent behind them, only
# a read after the report ends it.
falls_behind() {
  for later in q up +pasted; do
    for before in 'sleep key' 'sleep key sleep key'; do
      expect_replay "key file $before sleep report sleep key cancel" "+abcd $later" '2 keys: quit normally'
      expect_replay "key file $before sleep report sleep cancel" "+abcd $later" "2 keys: exit-1 $place"
    done
  done
}

# The patience counts from the report, and a program that outlasts it gets no special treatment.
outlasts_patience() {
  expect_replay 'key report 3000 cancel' x '1 key: still running'
  expect_replay 'key report 3000 cancel' 'x a' '2 keys: freeze-stuck'
  expect_replay 'key report 1500 log 1500 cancel' x '1 key: still running'
  expect_replay 'report 3000 cancel' a '1 key: freeze-stuck'
}

# With no report, or once it has recovered, nothing waits for the patience.
is_not_delayed() {
  patience=30000 started=$(date +%s)
  expect_replay 'key log key' x '1 key: still running'
  expect_replay 'key log key' 'x ^c' '2 keys: quit normally'
  expect_replay 'key report poll key key' 'x a' '2 keys: still running'
  [ $(($(date +%s) - started)) -lt 30 ] || note_wrong 'a run waited with no report to wait for'
}

for delay in sleep spin load discard join; do dies_after $delay & done

# A program can't exit until its flood is taken in, which takes the tests' unoptimized build a
# second of processor time. On a busy machine, that would carry it past the usual patience.
(patience=10000 && dies_after draw) &
for reading in key tty-key 'poll key'; do recovers_by "$reading" & done
falls_behind &
dies_awkwardly &
outlasts_patience &
is_not_delayed &
wait

expect_none_wrong
expect_tidy
