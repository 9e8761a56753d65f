#!/bin/sh
# A program gets just the keys that were sent, in order, however slowly it reads them.
set -eu
. "$(dirname "$0")/common.sh"

# Replays the keys in the third argument on a script that runs the first, reads a line, and then
# runs the second. Expects it to be still running, and to have printed the fourth argument.
check() {
  folder=$(mktemp -d "$PWD/run.XXXXXX")
  printf '%s\n' "$1; echo ready; read first; exec > $folder/received; $2" > "$folder/app"
  write_case "$folder/case.json" "$stuck" shrunk "$(launch sh "$folder/app")" $3
  verdict=$("$PROGRAM" replay "$folder/case.json" 2>&1 | sed -n 's/^After [^:]*: //p')
  received=$(tr '\n' / < "$folder/received")
  [ "$verdict: $received" = "still running: $4" ] ||
    printf '%s\n' "[$1; $2] with [$3]: $verdict: $received, and not $4" >> wrong
}

# These are ready at once, after a moment, and after more than the patience in all.
by_line='while read line; do echo "$line"; sleep 0.7; done'
for reader in cat 'sleep 1; cat' "$by_line"; do
  for mode in : 'stty -icanon'; do
    check "$mode" "$reader" '+a\nb\nc\nd\ne\nf\ng\nh\ni\n' b/c/d/e/f/g/h/i/ &
    check "$mode" "$reader" 'enter b enter c enter' b/c/ &
  done

  # The terminal keeps a line that hasn't been ended, and lets it be edited.
  for unended in x '+xyz' 'x backspace' 'x ^u y'; do
    check : "$reader" "+a\\nb\\nc\\n $unended" b/c/ &
  done

  check : "$reader" '+a\nb\nc\nd\ne\nf\ng\nh\nx' b/c/d/e/f/g/h/ &
  check : "$reader; echo end; exec cat" 'enter ^d' end/ &
done

check : 'sleep 1; cat' 'enter b ^d c' b &
wait

[ ! -e wrong ] || { sort wrong; fail "$(wc -l < wrong) were wrong"; }
expect_tidy
