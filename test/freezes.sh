#!/bin/sh
# Tells programs that have frozen from healthy ones that look like them.
set -eu
. "$(dirname "$0")/common.sh"
. "$tests/steps.sh"

# This takes over half of the patience.
work='spin spin spin spin spin spin'

# It throws away the rest of a paste, so the wait for that to be read takes all of the patience.
expect_replay "key $work flush poll key quit" '+xab q' '2 keys: quit normally' &
expect_replay "key flush 900 $work poll key quit" '+xab q' '2 keys: quit normally' &
expect_replay "key flush 900 $work $work $work $work quit" '+xab q' '1 key: freeze-spinning' &

# The terminal's answer to a query isn't a key, so leaving it unread isn't a freeze.
expect_replay 'ask 9000' '' '0 keys: still running' &
expect_replay ask-each-frame '' '0 keys: still running' &
for key in a up +pasted; do
  expect_replay ask-each-frame "$key" '1 key: still running' &

  # Wherever the answers fall, the verdict goes by whether the key was read.
  for asks in ask 'ask sleep ask' 'ask sleep key'; do
    expect_replay "tty-key $asks 9000" "$key" '1 key: still running' &
    expect_replay "$asks 9000" "$key" '1 key: freeze-stuck' &
  done

  expect_replay 'poll ask 9000' "$key" '1 key: freeze-stuck' &
done
expect_replay 'line-mode poll ask 20000' enter '1 key: freeze-stuck' &

# Reading a file looks like reading keys, so F5 is sent while most of the paste is waiting.
slowly='key 600 key 600 key 600 key 600 key 600 key 600'
expect_replay "key file $slowly key quit" '+abcdefg f5' '2 keys: quit normally' &
expect_replay "key file $slowly 9000" '+abcdefg f5' '2 keys: freeze-stuck' &

# In line mode, a pause after the first line of a paste is enough for that.
lines=$(printf '%s\\n' $(seq 11)) by_line=$(printf 'tty-key log 300 %.0s' $(seq 10))
expect_replay "line-mode tty-key 700 $by_line tty-key quit" "+$lines enter" '2 keys: quit normally' &

# A child that's been stopped isn't busy, and the next key doesn't wait for it.
for child in traced-child stopped-job; do
  expect_replay "key $child key quit" 'x q' '2 keys: quit normally' &
  expect_replay "key $child key-thread 1500 quit" 'x a' '2 keys: still running' &
done

# However it passes the time after its banner, a program has five times the patience to start.
for starting in 4000 connect '1000 log 3000' '1000 load 3000' 'socket-thread 4000'; do
  for started in key 'key-mode key' 'key-mode 1000 key'; do
    expect_replay "line-mode $starting $started quit" enter '1 key: quit normally' &
  done
done
expect_replay 'line-mode 20000' enter '1 key: freeze-stuck' &

# Once it has read a key or left line mode, it has only the patience.
expect_replay 'line-mode tty-key 4000 key quit' 'enter enter' '2 keys: freeze-stuck' &
expect_replay 'line-mode 1000 key-mode 4000 key quit' enter '1 key: freeze-stuck' &
expect_replay 'key line-mode 4000 key quit' 'x enter' '2 keys: freeze-stuck' &

wait
expect_none_wrong
expect_tidy
