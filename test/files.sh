#!/bin/sh
# Each copy gets its own copy of the folder that --files names.
set -eu
. "$(dirname "$0")/common.sh"
mkdir -p start/notes
echo original > start/notes/a.txt

# This aborts if it sees another copy's change, and has a fault once it's sent a line.
cat > start/app <<'END'
#!/bin/sh
[ "$(cat notes/a.txt)" = original ] || kill -6 $$
echo changed > notes/a.txt
read line && kill -11 $$
END
chmod +x start/app

expect_exit 1 "$PROGRAM" hunt --seed 1 --runs 50 --files start sh -c ./app
expect_line '  Enter'
[ "$(ls crashes)" = SIGSEGV ] || fail "a copy wasn't fresh: $(cat out)"
[ "$(cat start/notes/a.txt)" = original ] || fail 'the original was changed'

# A case replays from any folder.
mkdir elsewhere
(cd elsewhere && expect_exit 1 "$PROGRAM" replay ../crashes/SIGSEGV/1-keys-*.json &&
  expect_line 'After 1 key: SIGSEGV')

# A replay has listed its keys by the time that it finds its files gone.
write_case case.json "$segfault" shrunk "$(shell cat; with files '"/no/such/folder"')" x
echo 'Keys: x' | expect_output 2 "$PROGRAM" replay case.json
expect_error /no/such/folder

ln -s "$PWD/out" start/link
expect_exit 2 "$PROGRAM" hunt --files start sh -c ./app
expect_text "isn't a plain file or a folder"
expect_tidy
