#!/bin/sh
# Replays cases on real pseudo-terminals, to see how each way of ending is judged.
set -eu
. "$(dirname "$0")/common.sh"
cc -w -pthread -o subject "$tests/subject.c"

# Replays these keys on $launch, and expects this exit code and verdict.
replay() {
  exit_code=$1 verdict=$2
  shift 2
  printf '{"failure":{"kind":"stuck"},"status":"shrunk","launch":{%s,"patience_ms":1000},"keys":[%s]}' \
    "$launch" "$(keys_json "$@")" > case.json
  expect_exit "$exit_code" "$PROGRAM" replay case.json
  grep '^After ' out | sed 's/^[^:]*: //' | grep -qx -- "$verdict" ||
    fail "$*: expected $verdict in: $(cat out)"
}

subject="\"program\":\"$PWD/subject\""
launch=$subject

# Quitting is no failure, even with an old crash report on the screen.
replay 0 'quit normally' a q v
expect_line 'After 2 keys: quit normally'
expect_line '| ready'
replay 0 'quit normally' c
replay 0 'quit normally' ^c a
replay 0 'quit normally' p c

replay 1 SIGSEGV up escape v
replay 1 SIGSEGV w
replay 1 'SIGABRT (assertion at .*subject.c:[0-9]*)' '!'
replay 1 'exit-101 (panic at ./ui.rs:4:5)' P a

replay 1 freeze-spinning l
replay 1 freeze-spinning t
replay 1 freeze-spinning f a
replay 1 freeze-stuck d a
replay 1 freeze-stuck r a
replay 1 freeze-stuck i a a a
expect_line 'After 2 keys: freeze-stuck'
replay 1 freeze-stuck "+d$(printf '%020000d' 0)"

# None of these is a freeze: a nap, a suspension, Ctrl-S, a query, a paste that's thrown away, one
# that's read slowly, one that's larger than the terminal's buffer, and a busy loop that reads keys.
replay 1 SIGSEGV n z ^z ^s '?' +xabc v
expect_line '| answered'
replay 1 SIGSEGV "+$(printf '%0150d' 0 | tr 0 .)" v
replay 1 SIGSEGV "+$(printf '%0100000d' 0)" v
replay 0 'still running' b a a

# What a copy starts is killed with it, even in a session of its own.
replay 0 'still running' o
if pgrep -f "^$PWD/subject" > /dev/null; then fail 'a process was left running'; fi

launch="$subject,\"arguments\":[\"slow\"]"
replay 1 SIGSEGV v

launch="$subject,\"crash_codes\":[1]"
replay 1 exit-1 c

launch="\"program\":\"sh\",\"arguments\":[\"-c\",\"$PWD/subject; exit \$?\"]"
replay 1 SIGSEGV v

# A signal isn't taken for the exit code that a shell would give for it.
for signal in 11:SIGSEGV 9:SIGKILL 32:signal-32; do
  number=${signal%:*}
  launch="\"program\":\"sh\",\"arguments\":[\"-c\",\"kill -$number \$\$\"]"
  launch="$launch,\"quit_codes\":[$number,$((128 + number))]"
  replay 1 "${signal#*:}"
done

# One that's sent to its parent doesn't end the run.
for signal in USR1 TERM HUP INT ALRM; do
  launch="\"program\":\"sh\",\"arguments\":[\"-c\",\"kill -$signal \$PPID; exec $PWD/subject\"]"
  replay 1 SIGSEGV n v
done

# This one stays in line mode, where the terminal does the editing.
launch='"program":"sh","arguments":["-c","while read w; do [ $w = no ] && kill -11 $$; done"]'
replay 1 SIGSEGV a enter n x backspace o enter
replay 0 'still running' n o

printf '{"failure":{"kind":"stuck"},"status":"shrunk","launch":{"program":"/no/such"},"keys":[]}' > case.json
expect_exit 2 "$PROGRAM" replay case.json
expect_text "can't start"
expect_exit 0 "$PROGRAM" replay --program ./subject case.json
expect_line 'After 0 keys: still running'
expect_line 'The case had: freeze-stuck'
expect_tidy
