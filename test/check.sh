#!/bin/sh
# Checks folders of cases on real pseudo-terminals, to see each kind of line.
set -eu
. "$(dirname "$0")/common.sh"

mended=$(shell "$get_ready; cat >/dev/null")
broken=$(after_key 'kill -11 $$')

expect_output 2 "$PROGRAM" check < /dev/null
expect_error crashes
mkdir crashes
echo '0 cases' | expect_output 0 "$PROGRAM" check
echo 'Not a case.' > crashes/notes.txt
echo '0 cases' | expect_output 0 "$PROGRAM" check

# Each case is run with its own settings.
write_case crashes/a/1.json "$segfault" shrunk "$mended" x
write_case crashes/a/2.json "$segfault" shrunk "$(after_key 'sleep 0.3; kill -11 $$'; with linger_ms 60000)" x
write_case crashes/B/deep/3.json "$(raised 1)" shrunk "$(after_key "$(traceback app.py 8); exit 1")" x
write_case crashes/c.json "$stuck" shrunk "$(after_key 'exec sleep 60'; with patience_ms 500)" x a
cp -R crashes before
expect_output 1 "$PROGRAM" check <<'END'
changed crashes/B/deep/3.json: was exit-1 (ValueError at app.py:7), now exit-1 (ValueError at app.py:8)
fixed crashes/a/1.json
fails crashes/a/2.json: SIGSEGV
fails crashes/c.json: freeze-stuck
4 cases: 2 fails, 1 changed, 1 fixed
END
diff -r before crashes || fail 'a check changed the cases'

write_case old/1.json "$segfault" unfinished "$mended" x y
write_case old/2.json "$(raised 130)" shrunk "$(after_key "$(traceback); exit 130"; with quit_codes '[130]')" q
write_case old/3.json "$segfault" shrunk "$mended"
expect_output 0 "$PROGRAM" check --jobs 1 old/2.json old <<'END'
fixed old/1.json
fixed old/2.json
fixed old/3.json
3 cases: 3 fixed
END

# An exit code is a crash only if the case or a shell would call it one.
write_case ends/1.json "$segfault" shrunk "$(after_key 'exit 3'; with crash_codes '[3]')" x
write_case ends/2.json "$segfault" shrunk "$(after_key 'exit 3')" x
write_case ends/3.json "$segfault" shrunk "$(after_key 'exit 139')" x
write_case ends/4.json "$segfault" shrunk "$(after_key 'kill -15 $$')" x
write_case ends/5.json '{"kind":"spinning"}' shrunk \
  "$(after_key 'while :; do :; done'; with patience_ms 1000)" x a
expect_output 1 "$PROGRAM" check --repeats 2 ends <<'END'
changed ends/1.json: was SIGSEGV, now exit-3
fixed ends/2.json
fails ends/3.json: SIGSEGV
fixed ends/4.json
fails ends/5.json: freeze-spinning
5 cases: 2 fails, 1 changed, 2 fixed
END

write_case g/1.json "$segfault" shrunk "$(after_key 'exit 0')" q a b
write_case g/2.json "$segfault" shrunk "$(shell 'exit 2')"
write_case g/3.json "$segfault" unrepeatable "$mended" x
write_case g/4.json "$segfault" unrepeatable "$(shell 'exit 2')" x
expect_output 2 "$PROGRAM" check g <<'END'
unsure g/1.json: quit early
unsure g/2.json: quit early
unsure g/3.json: never repeated
unsure g/4.json: quit early
4 cases: 4 unsure
END

write_case h/2.json "$segfault" shrunk "$(launch no-such-program)" x
write_case h/3.json "$segfault" unrepeatable "$broken" x
echo '{"name": "not a case"}' > h/1.json
expect_output 1 "$PROGRAM" check h <<'END'
error h/1.json
error h/2.json
fails h/3.json: SIGSEGV
3 cases: 2 error, 1 fails
END
expect_error "\"h/1.json\" isn't a case"
expect_error "h/2.json: can't start no-such-program"

printf '#!/bin/sh\nstty -icanon -echo; echo ready; cat >/dev/null\n' > build
chmod +x build
expect_output 0 "$PROGRAM" check --program ./build h/2.json <<'END'
fixed h/2.json
1 case: 1 fixed
END

write_case once.json "$segfault" shrunk "$(after_key "mkdir $PWD/once && kill -11 \$\$; cat")" x
expect_output 1 "$PROGRAM" check --repeats 4 once.json <<'END'
flaky once.json: 1 of 4 runs failed
1 case: 1 flaky
END

# No case is passed over for being a link, or for lacking its files.
write_case links/files.json "$segfault" shrunk "$mended$(with files '"/no/such"')" x
ln -s ../h/3.json links/case.json
ln -s nowhere links/dangling.json
ln -s .. links/loop
expect_output 1 "$PROGRAM" check links <<'END'
fails links/case.json: SIGSEGV
error links/dangling.json
error links/files.json
3 cases: 2 error, 1 fails
END

write_case marks.json "$segfault" shrunk "$(shell "touch $PWD/ran")" x
expect_output 2 "$PROGRAM" check marks.json missing < /dev/null
expect_error missing
[ ! -e ran ] || fail 'a case was run before a missing path was refused'

# The second case's second run stops the check.
ln -s "$(command -v sleep)" nap
cat > stopper <<END
if mkdir $PWD/first; then kill -11 \$\$; fi
kill -INT \$(cat $PWD/pid)
exec $PWD/nap 60
END
write_case stopped/1.json "$segfault" shrunk "$broken" x
write_case stopped/2.json "$segfault" shrunk "$(shell ". $PWD/stopper")" x
write_case stopped/3.json "$segfault" shrunk "$mended" x
echo 'fails stopped/1.json: SIGSEGV' | expect_output 130 env --default-signal \
  sh -c 'echo $$ > pid; exec "$PROGRAM" check --jobs 1 stopped'
if pgrep -f "^$PWD/nap" > /dev/null; then fail 'a process was left running'; fi
expect_tidy
