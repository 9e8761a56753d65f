#!/bin/sh
# Runs cases that were saved in another checkout.
set -eu
. "$(dirname "$0")/common.sh"
here=$(pwd -P)
read_key="$get_ready; $take_key"
mkdir app data

echo "$read_key;" 'if mkdir "$1/once" 2>/dev/null; then kill -11 $$; fi; cat >/dev/null' > app/run.sh
write_case case.json "$segfault" shrunk "$(launch sh /old/app/run.sh /old/app)" x
expect_output 1 "$PROGRAM" check --repeats 4 --move /old/app/=app case.json <<'END'
flaky case.json: 1 of 4 runs failed
1 case: 1 flaky
END

# --program wins over the move, and isn't moved itself.
echo "$read_key;" 'kill -11 $$' > app/run.sh
write_case case.json "$segfault" shrunk "$(launch /old/app/bin/sh /old/app/run.sh)" x
expect_output 1 "$PROGRAM" replay --move /old/app=app --program sh case.json <<'END'
Keys: x
| ready
After 1 key: SIGSEGV
END
write_case case.json "$segfault" shrunk "$(launch /bin/app /bin/run.sh)" x
expect_exit 1 "$PROGRAM" check --move /bin=app --program /bin/sh case.json
expect_line 'fails case.json: SIGSEGV'

# This fails only if it gets its files, and the arguments that mustn't be moved.
cat > run.sh <<END
$read_key
[ -f list.txt ] && [ "\$1 \$2" = "/old/apple --config=/old/app/x" ] || exit 0
here=\$(cd "\$(dirname "\$0")"; pwd -P)
$(traceback '$here/run.sh'); exit 1
END
echo one > data/list.txt
write_case case.json '{"kind":"exit","number":1,"site":"ValueError at /old/app/run.sh:7"}' shrunk \
  "$(launch sh /old/app/run.sh /old/apple --config=/old/app/x; with files '"/old/app/data"')" x
cp case.json before.json

# NEW is taken by its real path, and may have an = in it.
ln -s . a=b
for new in . a=b/; do
  expect_output 1 "$PROGRAM" check --move "/old/app=$new" case.json <<'END'
fails case.json: exit-1 (ValueError at /old/app/run.sh:7)
1 case: 1 fails
END
done
expect_exit 1 "$PROGRAM" replay --move /old/app=. case.json
expect_line "After 1 key: exit-1 (ValueError at $here/run.sh:7)"
if grep -q '^The case had' out; then fail "a moved failure was taken for another: $(cat out)"; fi

sed -i 's/line 7/line 8/' run.sh
expect_output 1 "$PROGRAM" check --move /old/app=. case.json <<END
changed case.json: was exit-1 (ValueError at /old/app/run.sh:7), now exit-1 (ValueError at $here/run.sh:8)
1 case: 1 changed
END
expect_exit 1 "$PROGRAM" replay --move /old/app=. case.json
expect_line 'The case had: exit-1 (ValueError at /old/app/run.sh:7)'
cmp before.json case.json || fail 'a move changed the case'

# A hunt's own case follows its program, even one that it was given by way of "..".
mkdir first hunts
printf '#!/bin/sh\nread line && kill -11 $$\n' > first/app
chmod +x first/app
(cd hunts && expect_exit 1 "$PROGRAM" hunt --seed 1 --runs 50 ../first/app)
mv first second
expect_exit 2 "$PROGRAM" check hunts
expect_exit 1 "$PROGRAM" check --move "$here/first=second" hunts
expect_line '1 case: 1 fails'
printf '#!/bin/sh\nread line\n' > second/app
expect_exit 0 "$PROGRAM" check --move "$here/first=second" hunts
expect_line '1 case: 1 fixed'
expect_tidy
