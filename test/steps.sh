# Helpers for the scripts that run steps.c.
cc -w -pthread -o steps "$tests/steps.c"
patience=2000 linger=

# Writes a case with this failure, steps and keys, and names it in case_file.
write_steps() {
  case_file=$(mktemp ./case.XXXXXX)
  write_case "$case_file" "$1" shrunk \
    "$(launch "$PWD/steps" $2; with patience_ms $patience)${linger:+$(with linger_ms $linger)}" $3
}

# Replays the keys in the second argument on a program that takes the steps in the first, and
# expects the verdict in the third. Several of these run at once, and each notes a wrong answer.
expect_replay() {
  write_steps "$stuck" "$1" "$2"
  line=$("$PROGRAM" replay "$case_file" 2>&1 | grep -E '^(After |crashkeys: )') || true
  [ "$line" = "After $3" ] || note_wrong "[$1] with [$2]: $line, and not After $3"
}

# Likewise runs `check` on them, as a case of SIGABRT, and expects that line, less the case's path.
expect_check() {
  write_steps '{"kind":"signal","number":6}' "$1" "$2"
  line=$("$PROGRAM" check --repeats 2 "$case_file" 2>&1 | sed -n "1s| $case_file||p")
  [ "$line" = "$3" ] || note_wrong "[$1] with [$2]: $line, and not $3"
}
