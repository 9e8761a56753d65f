#!/bin/sh
# Replays cases on real pseudo-terminals, to see how each way of ending is judged.
set -eu
. "$(dirname "$0")/common.sh"
cc -w -pthread -o subject "$tests/subject.c"
patient=$(with patience_ms 1000)
subject=$(launch "$PWD/subject")$patient

# Quitting is no failure, even with an old crash report on the screen.
expect_verdict 'quit normally' "$subject" a q v
expect_line 'After 2 keys: quit normally'
expect_line '| ready'
expect_verdict 'quit normally' "$subject" c
expect_verdict 'quit normally' "$subject" ^c a
expect_verdict 'quit normally' "$subject" p c

expect_verdict SIGSEGV "$subject" up escape v
expect_verdict SIGSEGV "$subject" w
expect_verdict 'SIGABRT (assertion at .*subject.c:[0-9]*)' "$subject" '!'
expect_verdict 'exit-101 (panic at ./ui.rs:4:5)' "$subject" P a

expect_verdict freeze-spinning "$subject" l
expect_verdict freeze-spinning "$subject" t
expect_verdict freeze-spinning "$subject" f a
expect_verdict freeze-stuck "$subject" d a
expect_verdict freeze-stuck "$subject" r a
expect_verdict freeze-stuck "$subject" i a a a
expect_line 'After 2 keys: freeze-stuck'
expect_verdict freeze-stuck "$subject" "+d$(printf '%020000d' 0)"

# None of these is a freeze: a nap, a suspension, Ctrl-S, a query, a paste that's thrown away, one
# that's read slowly, one that's larger than the terminal's buffer, and a busy loop that reads keys.
expect_verdict SIGSEGV "$subject" n z ^z ^s '?' +xabc v
expect_line '| answered'
expect_verdict SIGSEGV "$subject" "+$(printf '%0150d' 0 | tr 0 .)" v
expect_verdict SIGSEGV "$subject" "+$(printf '%0100000d' 0)" v
expect_verdict 'still running' "$subject" b a a

# What a copy starts is killed with it, even in a session of its own.
expect_verdict 'still running' "$subject" o
if pgrep -f "^$PWD/subject" > /dev/null; then fail 'a process was left running'; fi

expect_verdict SIGSEGV "$(launch "$PWD/subject" slow)$patient" v
expect_verdict exit-1 "$subject$(with crash_codes '[1]')" c
expect_verdict SIGSEGV "$(shell "$PWD/subject; exit \$?")$patient" v

# A signal isn't taken for the exit code that a shell would give for it.
for signal in 11:SIGSEGV 9:SIGKILL 32:signal-32; do
  number=${signal%:*}
  expect_verdict "${signal#*:}" \
    "$(shell "kill -$number \$\$"; with quit_codes "[$number,$((128 + number))]")$patient"
done

# One that's sent to its parent doesn't end the run.
for signal in USR1 TERM HUP INT ALRM; do
  expect_verdict SIGSEGV "$(shell "kill -$signal \$PPID; exec $PWD/subject")$patient" n v
done

# This one stays in line mode, where the terminal does the editing.
by_line=$(shell 'while read w; do [ $w = no ] && kill -11 $$; done')$patient
expect_verdict SIGSEGV "$by_line" a enter n x backspace o enter
expect_verdict 'still running' "$by_line" n o

replay 2 "$(launch /no/such)"
expect_text "can't start"
expect_exit 0 "$PROGRAM" replay --program ./subject case.json
expect_line 'After 0 keys: still running'
expect_line 'The case had: freeze-stuck'
expect_tidy
