#!/bin/sh
# Exit codes that the user names as quits, from the replay to the hunt.
set -eu
. "$(dirname "$0")/common.sh"

# Replays q on a program that reads one key and then runs the first argument, with the quit codes in
# the second. Expects this exit code and verdict.
expect_end() {
  replay "$3" "$(after_key "$1")${2:+$(with quit_codes "[$2]")}" q
  expect_line "After 1 key: $4"
}

expect_end "$(traceback); exit 130" '' 1 "exit-130 $place"
expect_end "$(traceback); exit 130" 130 0 'quit normally'
expect_end "$(traceback); sleep 0.3; exit 130" 2,130 0 'quit normally'
expect_end "$(traceback); exit 1" 2,130 1 "exit-1 $place"
expect_end 'exit 139' 11,139 0 'quit normally'
expect_end 'kill -11 $$' 11,139 1 SIGSEGV

# A log viewer with no bug, which redraws its log as it quits.
cat > viewer <<END
stty -icanon -echo; $(traceback)
until [ "\$(head -c 1)" = q ]; do :; done
$(traceback); exit 130
END
hunt() { "$PROGRAM" hunt --seed 1 --runs 48 --max-keys 12 --word q "$@" sh "$PWD/viewer"; }
expect_exit 0 hunt --quit-code 2 --quit-code 130
expect_text ', and 0 failed.'
[ -z "$(ls crashes)" ] || fail 'a quit was saved as a case'

# With other codes it's judged as before, and its case keeps them.
expect_exit 1 hunt --quit-code 2 --quit-code 255
expect_line "exit-130 $place"
grep -qF '"quit_codes":[2,255]' crashes/*/*.json || fail "no codes in: $(cat crashes/*/*.json)"
expect_tidy
