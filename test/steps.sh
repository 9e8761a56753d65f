# Helpers for the scripts that run steps.c.
cc -w -pthread -o steps "$tests/steps.c"
patience=2000 linger=

# Replays the keys in the second argument on a program that takes the steps in the first, and
# expects the verdict in the third. Several of these run at once, and each notes a wrong answer.
check() {
  case_file=$(mktemp ./case.XXXXXX)
  printf '{"failure":{"kind":"stuck"},"status":"shrunk","launch":{%s,%s,%s},"keys":[%s]}' \
    "\"program\":\"$PWD/steps\"" "\"arguments\":[$(printf '"%s"\n' $1 | paste -sd, -)]" \
    "\"patience_ms\":$patience${linger:+,\"linger_ms\":$linger}" "$(keys_json $2)" > "$case_file"
  verdict=$("$PROGRAM" replay "$case_file" 2>&1 | grep -E '^(After |crashkeys: )') || true
  [ "$verdict" = "After $3" ] || printf '%s\n' "[$1] with [$2]: $verdict, and not After $3" >> wrong
}

expect_none_wrong() {
  [ ! -e wrong ] || fail "$(wc -l < wrong) of $(ls case.* | wc -l) were wrong: $(sort wrong)"
}
