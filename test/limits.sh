#!/bin/sh
# The limits that README.md gives, each with its remedy if it has one.
set -eu
. "$(dirname "$0")/common.sh"

# Whether this report came before the read can't be seen, and it's a quit either way.
expect_verdict 'quit normally' \
  "$(after_key "$(traceback); read rest; exit 1"; with quit_codes '[1]')" '+xq\n'

# Only a runtime's own report is known.
for printed in 'ValueError: bad' '| Traceback | app.py:7 in main | ValueError: bad |'; do
  app=$(after_key "echo '$printed'; exit 1")
  expect_verdict 'quit normally' "$app" x
  expect_verdict exit-1 "$app$(with crash_codes '[1]')" x
done

# A wrapper's exit code is taken as it is.
expect_verdict 'quit normally' "$(after_key "$(traceback); sh -c 'kill -11 \$\$'; exit 0")" x

# A program that reads its keys needn't answer them.
expect_verdict 'still running' "$(shell "$get_ready; cat >/dev/null")" a enter up +pasted

# A report's message doesn't tell kinds apart.
for message in one other; do
  replay 1 "$(after_key "$(traceback app.py 7 $message); exit 1")" x
  expect_line "After 1 key: exit-1 $place"
done

expect_tidy
