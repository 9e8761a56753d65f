# Helpers for the scripts beside this file, which start in an empty folder.
tests=$(dirname "$0")
files=

# Scratch folders go here, so that a script can see what's left of them.
mkdir scratch
export TMPDIR="$PWD/scratch"

fail() {
  echo "$*"
  exit 1
}

# Runs a command, keeps what it prints in the file out, and checks its exit code.
expect_exit() {
  expected_code=$1
  shift
  code=0
  "$@" > out 2>&1 || code=$?
  [ "$code" = "$expected_code" ] || fail "$*: exited with $code, not $expected_code: $(cat out)"
}

expect_line() { grep -qxF -- "$1" out || fail "expected the line '$1' in: $(cat out)"; }
expect_text() { grep -qF -- "$1" out || fail "expected '$1' in: $(cat out)"; }
expect_tidy() { [ -z "$(ls -A scratch)" ] || fail "scratch folders were left: $(ls -A scratch)"; }

# Prints keys as JSON. A word is a character, ^ and a letter, a special key, or + and a paste.
keys_json() {
  for key; do
    case $key in
      ?) printf '{"char":"%s"}\n' "$key" ;;
      ^?) printf '{"ctrl":"%s"}\n' "${key#?}" ;;
      +*) printf '{"paste":"%s"}\n' "${key#?}" ;;
      *) printf '{"special":"%s"}\n' "$key" ;;
    esac
  done | paste -sd, -
}

# Sends Enter to this program with this argument, and expects a verdict that matches this pattern.
# If $files is set, the copy starts with that folder's files.
expect_verdict() {
  printf '{"failure":{"kind":"stuck"},"status":"shrunk","launch":{%s%s},"keys":[%s]}' \
    "\"program\":\"$1\",\"arguments\":[\"$2\"],\"pause_ms\":300,\"patience_ms\":10000" \
    "${files:+,\"files\":\"$files\"}" "$(keys_json enter enter)" > case.json
  [ "$3" = 'quit normally' ] && exit_code=0 || exit_code=1
  expect_exit $exit_code "$PROGRAM" replay case.json
  sed -n 's/^After [^:]*: //p' out | grep -qx -- "$3" || fail "expected $3 in: $(cat out)"
}

# Writes a case: its file, failure, status, launch and keys.
write_case() {
  mkdir -p "$(dirname "$1")"
  printf '{"failure":%s,"status":"%s","launch":{%s},"keys":[%s]}\n' \
    "$2" "$3" "$4" "$(shift 4; keys_json "$@")" > "$1"
}

# Runs a command, and checks its exit code and that it prints just what's on standard input. Its
# messages are kept in the file errors.
expect_output() {
  expected_code=$1
  shift
  code=0
  "$@" < /dev/null > out 2> errors || code=$?
  diff - out || fail "$*: printed something else: $(cat errors)"
  [ "$code" = "$expected_code" ] || fail "$*: exited with $code, not $expected_code: $(cat errors)"
}

expect_error() { grep -qF -- "$1" errors || fail "expected '$1' in: $(cat errors)"; }
