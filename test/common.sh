# Helpers for the scripts beside this file, which start in an empty folder.
tests=$(dirname "$0")

# Scratch folders go here, so that a script can see what's left of them.
mkdir scratch
export TMPDIR="$PWD/scratch"

# ---- Commands for a copy that's a shell

get_ready='stty -icanon -echo; echo ready'
take_key='head -c 1 >/dev/null'

# Prints a command that prints Python's report of a ValueError. Its file, line and message may be
# given. With none, a verdict names it by $place, as it does the one that steps.c prints.
traceback() {
  printf '%s' 'printf "Traceback (most recent call last):\n' \
    "  File \\\"${1:-app.py}\\\", line ${2:-7}, in main\\nValueError: ${3:-bad}\\n\""
}
place='(ValueError at app.py:7)'

# Prints the usual traceback as a replay shows it.
traceback_on_screen() { sh -c "$(traceback)" | sed 's/^/| /'; }

# ---- Cases

segfault='{"kind":"signal","number":11}'
stuck='{"kind":"stuck"}'

# Prints the failure of an exit with this code, after the usual traceback.
raised() { printf '{"kind":"exit","number":%s,"site":"ValueError at app.py:7"}' "$1"; }

# Prints the launch of this program with these arguments, each of which is one line.
launch() {
  printf '"program":"%s"' "$1"
  shift
  [ $# = 0 ] ||
    printf ',"arguments":[%s]' "$(printf '%s\n' "$@" | sed 's/[\\"]/\\&/g; s/.*/"&"/' | paste -sd, -)"
}

# Prints the launch of a shell that runs these commands, at once or after it has read a key.
shell() { launch sh -c "$1"; }
after_key() { shell "$get_ready; $take_key; $1"; }

# Prints a setting and its JSON value, to follow a launch, as in "$(launch cat; with rows 7)".
with() { printf ',"%s":%s' "$1" "$2"; }

# Prints keys as JSON. A word is a character, ^ or alt- and a letter, a special key, or + and a paste.
keys_json() {
  for key; do
    case $key in
      ?) printf '{"char":"%s"}\n' "$key" ;;
      ^?) printf '{"ctrl":"%s"}\n' "${key#?}" ;;
      alt-?) printf '{"alt":"%s"}\n' "${key#alt-}" ;;
      +*) printf '{"paste":"%s"}\n' "${key#?}" ;;
      *) printf '{"special":"%s"}\n' "$key" ;;
    esac
  done | paste -sd, -
}

# Writes a case: its file, failure, status, launch and keys.
write_case() {
  mkdir -p "$(dirname "$1")"
  printf '{"failure":%s,"status":"%s","launch":{%s},"keys":[%s]}\n' \
    "$2" "$3" "$4" "$(shift 4; keys_json "$@")" > "$1"
}

# ---- Expectations

fail() {
  echo "$*"
  exit 1
}

# Runs a command, keeps what it prints in the file out, and checks its exit code.
expect_exit() {
  expected_code=$1
  shift
  code=0
  "$@" > out 2>&1 || code=$?
  [ "$code" = "$expected_code" ] || fail "$*: exited with $code, not $expected_code: $(cat out)"
}

expect_line() { grep -qxF -- "$1" out || fail "expected the line '$1' in: $(cat out)"; }
expect_text() { grep -qF -- "$1" out || fail "expected '$1' in: $(cat out)"; }
expect_tidy() { [ -z "$(ls -A scratch)" ] || fail "scratch folders were left: $(ls -A scratch)"; }

# Runs a command, and checks its exit code and that it prints just what's on standard input. Its
# messages are kept in the file errors.
expect_output() {
  expected_code=$1
  shift
  code=0
  "$@" < /dev/null > out 2> errors || code=$?
  diff - out || fail "$*: printed something else: $(cat errors)"
  [ "$code" = "$expected_code" ] || fail "$*: exited with $code, not $expected_code: $(cat errors)"
}

expect_error() { grep -qF -- "$1" errors || fail "expected '$1' in: $(cat errors)"; }

# Expects that the last expect_exit or replay printed just these lines.
expect_printed() { printf '%s\n' "$@" | diff - out || fail 'it printed something else'; }

# Expects that the folder crashes has one case, which is of this kind and has these keys.
expect_only_case() {
  expect_exit 0 "$PROGRAM" list
  [ "$(grep -v '\.json$' out)" = "$1
  $2" ] || fail "expected one case, $2, in: $(cat out)"
}

# Checks that run side by side each note a wrong answer, and the script fails once they're all done.
note_wrong() { printf '%s\n' "$*" >> wrong; }
expect_none_wrong() {
  [ ! -e wrong ] || fail "$(wc -l < wrong) of $(ls -d case.* | wc -l) were wrong: $(sort wrong)"
}

# ---- Replays

# Replays a case, and keeps what's printed in the file out. It takes the exit code to expect, the
# launch and the keys. A script sets saved_failure if it looks at what "The case had".
saved_failure=$stuck
replay() {
  exit_code=$1
  shift
  write_case case.json "$saved_failure" shrunk "$@"
  expect_exit "$exit_code" "$PROGRAM" replay case.json
}

# Prints the verdict from a replay's output, without its count of keys.
verdict() { sed -n 's/^After [^:]*: //p'; }

# Takes a pattern, a launch and keys. Expects a replay's verdict to match, with the exit code that
# goes with it.
expect_verdict() {
  pattern=$1
  shift
  case $pattern in
    'quit normally' | 'still running') replay 0 "$@" ;;
    *) replay 1 "$@" ;;
  esac
  verdict < out | grep -qx -- "$pattern" || fail "$*: expected $pattern in: $(cat out)"
}

# Takes a program, its one argument and a pattern for the verdict. It sends Enter twice: one for the
# program to read, and one to keep the run going while a slow runtime gets to its report. If $files
# is set, the copy starts with that folder's files.
files=
expect_after_enters() {
  settings=$(with pause_ms 300; with patience_ms 10000)${files:+$(with files "\"$files\"")}
  expect_verdict "$3" "$(launch "$1" "$2")$settings" enter enter
}
