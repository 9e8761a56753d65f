#!/bin/sh
# Runs cases that were saved in another checkout.
set -eu
. "$(dirname "$0")/common.sh"
here=$(pwd -P)
read_key="$get_ready; $take_key"
mkdir app data

echo "$read_key;" 'if mkdir "$1/once" 2>/dev/null; then kill -11 $$; fi; cat >/dev/null' > app/run.sh
write_case case.json "$segfault" shrunk "$(launch sh /old/app/run.sh /old/app)" x
expect_output 1 "$PROGRAM" check --repeats 4 --move /old/app/=app case.json <<'END'
flaky case.json: 1 of 4 runs failed
1 case: 1 flaky
END

# --program wins over the move, and isn't moved itself.
echo "$read_key;" 'kill -11 $$' > app/run.sh
write_case case.json "$segfault" shrunk "$(launch /old/app/bin/sh /old/app/run.sh)" x
expect_output 1 "$PROGRAM" replay --move /old/app=app --program sh case.json <<'END'
Keys: x
| ready
After 1 key: SIGSEGV
END
write_case case.json "$segfault" shrunk "$(launch /bin/app /bin/run.sh)" x
expect_exit 1 "$PROGRAM" check --move /bin=app --program /bin/sh case.json
expect_line 'fails case.json: SIGSEGV'

# This fails only if it gets its files, and the arguments that mustn't be moved.
cat > run.sh <<END
$read_key
[ -f list.txt ] && [ "\$1 \$2" = "/old/apple --config=/old/app/x" ] || exit 0
here=\$(cd "\$(dirname "\$0")"; pwd -P)
$(traceback '$here/run.sh'); exit 1
END
echo one > data/list.txt
write_case case.json '{"kind":"exit","number":1,"site":"ValueError at /old/app/run.sh:7"}' shrunk \
  "$(launch sh /old/app/run.sh /old/apple --config=/old/app/x; with files '"/old/app/data"')" x
cp case.json before.json

# NEW is taken by its real path, and may have an = in it.
ln -s . a=b
for new in . a=b/; do
  expect_output 1 "$PROGRAM" check --move "/old/app=$new" case.json <<'END'
fails case.json: exit-1 (ValueError at /old/app/run.sh:7)
1 case: 1 fails
END
done
expect_exit 1 "$PROGRAM" replay --move /old/app=. case.json
expect_line "After 1 key: exit-1 (ValueError at $here/run.sh:7)"
if grep -q '^The case had' out; then fail "a moved failure was taken for another: $(cat out)"; fi

sed -i 's/line 7/line 8/' run.sh
expect_output 1 "$PROGRAM" check --move /old/app=. case.json <<END
changed case.json: was exit-1 (ValueError at /old/app/run.sh:7), now exit-1 (ValueError at $here/run.sh:8)
1 case: 1 changed
END
expect_exit 1 "$PROGRAM" replay --move /old/app=. case.json
expect_line 'The case had: exit-1 (ValueError at /old/app/run.sh:7)'
cmp before.json case.json || fail 'a move changed the case'

# Writes a case whose program prints the report on standard input, from a file in a folder that has
# moved. It takes a name, an exit code and the report's place.
write_report() {
  cat > "reports/$1.txt"
  write_case "runtimes/$1.json" "{\"kind\":\"exit\",\"number\":$2,\"site\":\"$3\"}" shrunk \
    "$(after_key "cat $1.txt; exit $2"; with files '"/old/reports"')" x
}

# A place outside OLD stays as it is, whichever runtime gave it.
mkdir reports
printf '%b\n' 'panic: bad' '' 'goroutine 1 [running]:' 'main.pick()' '\t/app/ui.go:12 +0x1d' \
  'main.main()' '\t/app/main.go:5 +0x17' | write_report go 2 'panic at /app/ui.go:12'
printf '%b\n' 'Exception in thread "main" java.lang.IllegalStateException: bad' \
  '\tat Ui.pick(Ui.java:12)' '\tat Ui.main(Ui.java:5)' |
  write_report java 1 'java.lang.IllegalStateException at Ui.pick(Ui.java:12)'
printf '%s\n' /app/ui.js:12 "  throw new Error('bad')" '  ^' '' 'Error: bad' \
  '    at pick (/app/ui.js:12:9)' '' 'Node.js v20.0.0' |
  write_report node 1 'uncaught error at pick (/app/ui.js:12:9)'
echo 'free(): invalid pointer' | write_report libc 1 'free(): invalid pointer'
expect_output 1 "$PROGRAM" check --repeats 2 --move /old=. runtimes <<'END'
fails runtimes/go.json: exit-2 (panic at /app/ui.go:12)
fails runtimes/java.json: exit-1 (java.lang.IllegalStateException at Ui.pick(Ui.java:12))
fails runtimes/libc.json: exit-1 (free(): invalid pointer)
fails runtimes/node.json: exit-1 (uncaught error at pick (/app/ui.js:12:9))
4 cases: 4 fails
END

# A hunt's own case follows its program, even one that it was given by way of "..".
mkdir first hunts
printf '#!/bin/sh\nread line && kill -11 $$\n' > first/app
chmod +x first/app
(cd hunts && expect_exit 1 "$PROGRAM" hunt --seed 1 --runs 50 ../first/app)
mv first second
expect_exit 2 "$PROGRAM" check hunts
expect_exit 1 "$PROGRAM" check --move "$here/first=second" hunts
expect_line '1 case: 1 fails'
printf '#!/bin/sh\nread line\n' > second/app
expect_exit 0 "$PROGRAM" check --move "$here/first=second" hunts
expect_line '1 case: 1 fixed'
expect_tidy
