#!/bin/sh
# A case is only fixed if its last key was read, and a program has all of its time to start.
set -eu
. "$(dirname "$0")/common.sh"
loading='echo Loading; sleep 1.5'

write_case slow/1.json "$segfault" shrunk \
  "$(shell "$loading; stty -icanon -echo; $take_key; kill -11 \$\$"; with patience_ms 1000)" x
write_case slow/2.json "$segfault" shrunk \
  "$(shell "$loading; stty -icanon -echo; cat >/dev/null"; with patience_ms 1000)" x
expect_output 1 "$PROGRAM" check --jobs 6 slow <<'END'
fails slow/1.json: SIGSEGV
fixed slow/2.json
2 cases: 1 fails, 1 fixed
END
expect_output 1 "$PROGRAM" replay slow/1.json <<'END'
Keys: x
| Loading
| x
After 1 key: SIGSEGV
END

write_case unread/1.json "$segfault" shrunk "$(shell 'exec sleep 60'; with patience_ms 400)" a b
write_case unread/2.json "$segfault" shrunk "$(shell "$loading; exit 2"; with patience_ms 1000)" x
write_case unread/3.json "$segfault" unrepeatable \
  "$(shell "echo 'Press Enter'; cat >/dev/null"; with patience_ms 400)" x
write_case unread/4.json "$segfault" shrunk \
  "$(shell 'echo Name; read name; cat >/dev/null'; with patience_ms 400)" x enter y
expect_output 2 "$PROGRAM" check --repeats 2 --jobs 8 unread <<'END'
unsure unread/1.json: keys unread
unsure unread/2.json: keys unread
unsure unread/3.json: keys unread
unsure unread/4.json: keys unread
4 cases: 4 unsure
END

# Whether the terminal takes a key for itself depends on its modes.
reader() { shell "${1:+stty $1; }echo ready; cat >/dev/null"; }
write_case modes/1.json "$segfault" shrunk "$(reader)" enter a backspace
write_case modes/2.json "$segfault" shrunk "$(reader '-icanon -echo')" a backspace
write_case modes/3.json "$segfault" shrunk "$(reader '-icanon -echo ixon')" a ^s
write_case modes/4.json "$segfault" shrunk "$(reader '-icanon -echo ixon')" a ^q
write_case modes/5.json "$segfault" shrunk "$(reader '-icanon -echo -ixon')" a ^s
write_case modes/6.json "$segfault" shrunk "$(reader)" enter ^d
write_case modes/7.json "$segfault" shrunk "$(reader '-icanon -echo -isig')" a ^c
expect_output 2 "$PROGRAM" check --repeats 2 modes <<'END'
unsure modes/1.json: keys unread
fixed modes/2.json
unsure modes/3.json: keys unread
unsure modes/4.json: keys unread
fixed modes/5.json
fixed modes/6.json
fixed modes/7.json
7 cases: 3 unsure, 4 fixed
END

# None of these waits for its time to start.
started=$(date +%s)
write_case read/1.json "$segfault" shrunk \
  "$(shell 'echo Name; cat >/dev/null'; with patience_ms 60000)" x enter
write_case read/2.json "$segfault" shrunk \
  "$(shell 'echo Name; exec cat >/dev/null'; with patience_ms 60000)" ^c
write_case read/3.json "$segfault" shrunk "$(shell 'echo Name; cat >/dev/null'; with patience_ms 60000)"
expect_output 0 "$PROGRAM" check read <<'END'
fixed read/1.json
fixed read/2.json
fixed read/3.json
3 cases: 3 fixed
END

# Nor does a hunt.
expect_exit 0 "$PROGRAM" hunt --seed 1 --runs 24 --max-keys 3 --patience 60s sh -c 'exec cat'
[ $(($(date +%s) - started)) -lt 60 ] || fail 'a run waited for a program to start in vain'
expect_tidy
