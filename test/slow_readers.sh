#!/bin/sh
# A program gets just the keys that were sent, in order, however slowly it reads them.
set -eu
. "$(dirname "$0")/common.sh"

# Replays the keys in the third argument on a script that runs the first, reads a line, and then
# runs the second. Expects it to be still running, and to have printed the fourth argument.
expect_received() {
  folder=$(mktemp -d "$PWD/case.XXXXXX")
  printf '%s\n' "$1; echo ready; read first; exec > $folder/received; $2" > "$folder/app"
  write_case "$folder/case.json" "$stuck" shrunk "$(launch sh "$folder/app")" $3
  ending=$("$PROGRAM" replay "$folder/case.json" 2>&1 | verdict)
  received=$(tr '\n' / < "$folder/received")
  [ "$ending: $received" = "still running: $4" ] ||
    note_wrong "[$1; $2] with [$3]: $ending: $received, and not $4"
}

# These are ready at once, after a moment, and after more than the patience in all.
by_line='while read line; do echo "$line"; sleep 0.7; done'
for reader in cat 'sleep 1; cat' "$by_line"; do
  for mode in : 'stty -icanon'; do
    expect_received "$mode" "$reader" '+a\nb\nc\nd\ne\nf\ng\nh\ni\n' b/c/d/e/f/g/h/i/ &
    expect_received "$mode" "$reader" 'enter b enter c enter' b/c/ &
  done

  # The terminal keeps a line that hasn't been ended, and lets it be edited.
  for unended in x '+xyz' 'x backspace' 'x ^u y'; do
    expect_received : "$reader" "+a\\nb\\nc\\n $unended" b/c/ &
  done

  expect_received : "$reader" '+a\nb\nc\nd\ne\nf\ng\nh\nx' b/c/d/e/f/g/h/ &
  expect_received : "$reader; echo end; exec cat" 'enter ^d' end/ &
done

expect_received : 'sleep 1; cat' 'enter b ^d c' b &
wait

expect_none_wrong
expect_tidy
