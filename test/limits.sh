#!/bin/sh
# The limits that README.md gives, each with its remedy if it has one.
set -eu
. "$(dirname "$0")/common.sh"

take_key='head -c 1 >/dev/null'
traceback='echo "Traceback (most recent call last):
  File \"app.py\", line 7, in main
ValueError: $message"'
crash='exit-1 (ValueError at app.py:7)'

# Replays the keys in the second argument on a script that runs the first, with the settings in the
# third. Expects the verdict in the fourth.
replay() {
  printf 'stty -icanon -echo; echo ready; message=bad; %s\n' "$1" > app
  printf '{"failure":{"kind":"stuck"},"status":"shrunk","launch":{%s},"keys":[%s]}' \
    "\"program\":\"sh\",\"arguments\":[\"$PWD/app\"]${3:+,$3}" "$(keys_json $2)" > case.json
  case $4 in exit-*) exit_code=1 ;; *) exit_code=0 ;; esac
  expect_exit $exit_code "$PROGRAM" replay case.json
  [ "$(sed -n 's/^After [^:]*: //p' out)" = "$4" ] || fail "$1: expected $4 in: $(cat out)"
}

# Whether this report came before the read can't be seen, and it's a quit either way.
replay "$take_key; $traceback; read rest; exit 1" '+xq\n' '"quit_codes":[1]' 'quit normally'

# Only a runtime's own report is known.
for printed in 'ValueError: bad' '| Traceback | app.py:7 in main | ValueError: bad |'; do
  replay "$take_key; echo '$printed'; exit 1" x '' 'quit normally'
  replay "$take_key; echo '$printed'; exit 1" x '"crash_codes":[1]' exit-1
done

# A wrapper's exit code is taken as it is.
replay "$take_key; $traceback; sh -c 'kill -11 \$\$'; exit 0" x '' 'quit normally'

# A program that reads its keys needn't answer them.
replay 'cat >/dev/null' 'a enter up +pasted' '' 'still running'

# A report's message doesn't tell kinds apart.
for message in one other; do
  replay "$take_key; message=$message; $traceback; exit 1" x '' "$crash"
done

expect_tidy
