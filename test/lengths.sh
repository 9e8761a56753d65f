#!/bin/sh
# A crash that depends on the length of a copy's folder repeats.
set -eu
. "$(dirname "$0")/common.sh"

# This crashes once it has seen folders of two lengths.
cat > app <<'END'
stty -icanon -echo; mkdir -p "$1/seen/${#HOME}-${#PWD}"; count=$(ls "$1/seen" | wc -l)
echo ready; head -c 1 >/dev/null; [ $count = 1 ] || kill -11 $$; cat >/dev/null
END
write_case case.json "$segfault" shrunk "$(launch sh /old/app/app /old/app)" x
expect_output 0 "$PROGRAM" check --repeats 60 --move /old/app=. case.json <<'END'
fixed case.json
1 case: 1 fixed
END
expect_exit 0 "$PROGRAM" replay --move /old/app=. case.json
expect_exit 0 "$PROGRAM" hunt --seed 1 --runs 8 --max-keys 3 sh "$PWD/app" "$PWD"

# This has room for its HOME and about twenty bytes.
cat > save.c <<'END'
#include <assert.h>
#include <stdio.h>
#include <stdlib.h>
#include <string.h>
int main(void) {
  system("stty -icanon");
  for (size_t size = strlen(getenv("HOME")); getchar() != EOF; size++) assert(size < ROOM);
}
END
cc -DROOM=$(($(pwd -P | wc -c) + 64)) -o save save.c
expect_exit 1 "$PROGRAM" hunt --seed 1 --runs 8 ./save
expect_exit 1 "$PROGRAM" check --repeats 20
if grep -qv -e '^fails ' -e '^[0-9]* cases*: ' out; then fail "one didn't repeat: $(cat out)"; fi
expect_tidy
