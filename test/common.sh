# Helpers for the scripts beside this file, which start in an empty folder.
tests=$(dirname "$0")

# Scratch folders go here, so that a script can see what's left of them.
mkdir scratch
export TMPDIR="$PWD/scratch"

# ---- Commands for a copy that's a shell

get_ready='stty -icanon -echo; echo ready'
take_key='head -c 1 >/dev/null'

# Prints a command that prints Python's report of a ValueError. Its file, line and message may be
# given. With none, a verdict names it by $place, as it does the one that steps.c prints.
traceback() {
  printf '%s' 'printf "Traceback (most recent call last):\n' \
    "  File \\\"${1:-app.py}\\\", line ${2:-7}, in main\\nValueError: ${3:-bad}\\n\""
}
place='(ValueError at app.py:7)'

# ---- Cases

segfault='{"kind":"signal","number":11}'
stuck='{"kind":"stuck"}'

# Prints the failure of an exit with this code, after the usual traceback.
raised() { printf '{"kind":"exit","number":%s,"site":"ValueError at app.py:7"}' "$1"; }

# Prints the launch of this program with these arguments, each of which is one line.
launch() {
  printf '"program":"%s"' "$1"
  shift
  [ $# = 0 ] ||
    printf ',"arguments":[%s]' "$(printf '%s\n' "$@" | sed 's/[\\"]/\\&/g; s/.*/"&"/' | paste -sd, -)"
}

# Prints the launch of a shell that runs these commands, at once or after it has read a key.
shell() { launch sh -c "$1"; }
after_key() { shell "$get_ready; $take_key; $1"; }

# Prints a setting and its JSON value, to follow a launch, as in "$(launch cat; with rows 7)".
with() { printf ',"%s":%s' "$1" "$2"; }

# Prints keys as JSON. A word is a character, ^ and a letter, a special key, or + and a paste.
keys_json() {
  for key; do
    case $key in
      ?) printf '{"char":"%s"}\n' "$key" ;;
      ^?) printf '{"ctrl":"%s"}\n' "${key#?}" ;;
      +*) printf '{"paste":"%s"}\n' "${key#?}" ;;
      *) printf '{"special":"%s"}\n' "$key" ;;
    esac
  done | paste -sd, -
}

# Writes a case: its file, failure, status, launch and keys.
write_case() {
  mkdir -p "$(dirname "$1")"
  printf '{"failure":%s,"status":"%s","launch":{%s},"keys":[%s]}\n' \
    "$2" "$3" "$4" "$(shift 4; keys_json "$@")" > "$1"
}

# ---- Expectations

fail() {
  echo "$*"
  exit 1
}

# Runs a command, keeps what it prints in the file out, and checks its exit code.
expect_exit() {
  expected_code=$1
  shift
  code=0
  "$@" > out 2>&1 || code=$?
  [ "$code" = "$expected_code" ] || fail "$*: exited with $code, not $expected_code: $(cat out)"
}

expect_line() { grep -qxF -- "$1" out || fail "expected the line '$1' in: $(cat out)"; }
expect_text() { grep -qF -- "$1" out || fail "expected '$1' in: $(cat out)"; }
expect_tidy() { [ -z "$(ls -A scratch)" ] || fail "scratch folders were left: $(ls -A scratch)"; }

# Runs a command, and checks its exit code and that it prints just what's on standard input. Its
# messages are kept in the file errors.
expect_output() {
  expected_code=$1
  shift
  code=0
  "$@" < /dev/null > out 2> errors || code=$?
  diff - out || fail "$*: printed something else: $(cat errors)"
  [ "$code" = "$expected_code" ] || fail "$*: exited with $code, not $expected_code: $(cat errors)"
}

expect_error() { grep -qF -- "$1" errors || fail "expected '$1' in: $(cat errors)"; }

# Sends Enter to this program with this argument, and expects a verdict that matches this pattern.
# If $files is set, the copy starts with that folder's files.
files=
expect_verdict() {
  write_case case.json "$stuck" shrunk \
    "$(launch "$1" "$2"),\"pause_ms\":300,\"patience_ms\":10000${files:+,\"files\":\"$files\"}" enter enter
  [ "$3" = 'quit normally' ] && exit_code=0 || exit_code=1
  expect_exit $exit_code "$PROGRAM" replay case.json
  sed -n 's/^After [^:]*: //p' out | grep -qx -- "$3" || fail "expected $3 in: $(cat out)"
}
