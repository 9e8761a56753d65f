#!/bin/sh
# Crosses what can become of a case's last key with how the program goes on. It's fixed just if that
# key was read.
set -eu
. "$(dirname "$0")/common.sh"
. "$tests/steps.sh"
unread='unsure: keys unread'

# Expects this line of a check, both if the program then sleeps and if it quits.
either_way() {
  expect_check "$1 20000" "$2" "$3"
  expect_check "$1 sleep quit" "$2" "$3"
}

# The program reads something, and throws the rest away. How much it read has to be seen, and once it
# has quit, only root can see that.
reads_too_little() {
  expect_check "$1 flush 20000" "$2" "$unread"
  [ "$(id -u)" = 0 ] || return 0
  for ending in quit 'sleep quit'; do expect_check "$1 flush $ending" "$2" "$unread"; done
}

# This is sent all of its keys in line mode, before it's ready for any.
loading='line-mode 1500'

starts_late() {
  for keys in x up +pasted 'a b' 'a backspace x'; do
    either_way "$loading key-mode tty-key" "$keys" fixed &
    expect_check "$loading key-mode key abort" "$keys" 'fails: SIGABRT' &
    expect_check "$loading key-mode 20000" "$keys" 'changed: was SIGABRT, now freeze-stuck' &
    expect_check "$loading quit" "$keys" "$unread" &
  done

  wait
}

# The answer to a query isn't the key, and nor is a file, or a key that came before it.
throws_away() {
  for keys in x up 'a b'; do
    for after in '' load query 'query load'; do
      either_way "$loading key-mode flush $after" "$keys" "$unread" &
    done
  done

  for keys in up +pasted 'a b'; do
    reads_too_little "$loading load 1000 key-mode key" "$keys" &
    expect_check "$loading key-mode key load quit" "$keys" "$unread" &
  done

  either_way 'poll flush' x "$unread" &
  either_way 'key poll flush' 'a x' "$unread" &
  wait
}

# The terminal keeps a line until it's ended, and acts on some keys by itself.
never_gets() {
  for keys in 'enter x' '+a\nb' 'enter a backspace' 'enter ^s' 'enter ^q'; do
    either_way 'line-mode tty-key 1500' "$keys" "$unread" &
  done

  for last in backspace ^u ^w ^s ^q; do
    either_way "$loading key-mode load tty-key" "a +b,c $last" "$unread" &
  done

  # Reading a file looks like reading Enter, so x is sent behind it.
  either_way 'line-mode poll file 1500 tty-key' 'enter x' "$unread" &
  reads_too_little 'line-mode poll file 1500 tty-key' 'enter x' &
  wait
}

# Only the last key has to be read.
gets_through() {
  either_way 'line-mode tty-key' 'a b backspace enter' fixed &
  either_way 'line-mode poll file 1500 tty-key tty-key' 'enter a enter' fixed &
  either_way 'poll flush key' 'a b' fixed &
  either_way 'key flush key' '+abc x' fixed &
  either_way 'key ask' x fixed &
  either_way 'poll ask sleep key' x fixed &
  either_way 'key sleep key sleep key' up fixed &
  expect_check 'key key key quit' up fixed &
  expect_check "line-mode $(printf 'tty-key %.0s' $(seq 64)) quit" "+$(printf '%05000d' 0) enter" fixed &
  for last in ^c ^d ^z; do expect_check 'line-mode key 20000' "$last" fixed & done
  wait
}

# Its time to start is five times the patience, and ends once it has read a key.
runs_out_of_time() {
  patience=1000
  expect_check 'line-mode 3500 key-mode key abort' x 'fails: SIGABRT' &
  expect_check 'line-mode 1000 log spin 2000 key-mode key abort' x 'fails: SIGABRT' &
  expect_check 'line-mode 8000 key-mode key abort' x "$unread" &
  expect_check 'line-mode tty-key 3500 key-mode key abort' 'enter x' "$unread" &
  wait
}

starts_late &
throws_away &
never_gets &
gets_through &
runs_out_of_time &
wait

expect_none_wrong
expect_tidy
