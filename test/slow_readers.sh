#!/bin/sh
# A program gets just the keys that were sent, in order, however slowly it reads them.
set -eu
. "$(dirname "$0")/common.sh"

# Replays the keys in the third argument on a script that runs the first, reads a line, and then
# runs the second. Expects it to be still running, and to have printed the fourth argument.
check() {
  folder=$(mktemp -d "$PWD/run.XXXXXX")
  printf '%s\n' "$1; echo ready; read first; exec > $folder/received; $2" > "$folder/app"
  printf '{"failure":{"kind":"stuck"},"status":"shrunk","launch":{%s},"keys":[%s]}' \
    "\"program\":\"sh\",\"arguments\":[\"$folder/app\"]" "$(keys_json $3)" > "$folder/case.json"
  verdict=$("$PROGRAM" replay "$folder/case.json" 2>&1 | sed -n 's/^After [^:]*: //p')
  received=$(tr '\n' / < "$folder/received")
  [ "$verdict: $received" = "still running: $4" ] ||
    printf '%s\n' "[$1; $2] with [$3]: $verdict: $received, and not $4" >> wrong
}

check : 'sleep 1; cat' '+a\nb\n x' b/

[ ! -e wrong ] || fail "$(wc -l < wrong) were wrong: $(sort wrong)"
expect_tidy
