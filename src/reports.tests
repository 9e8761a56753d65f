// Returns the site in these lines, as they'd arrive from a terminal.
fn site_in(lines: [Str]) -> Text? { find_site(lines.join("\r\n") + "\r\n") }

test "a Python traceback gives its last exception and innermost frame" {
  expect site_in([
    "Traceback (most recent call last):",
    `  File "/app/ui.py", line 3, in load`,
    "KeyError: 'x'",
    "",
    "During handling of the above exception, another exception occurred:",
    "",
    "\u{1b}[?1049lTraceback (most recent call last):",
    `  File "/app/ui.py", line 40, in <module>`,
    "    main()",
    "  File \u{1b}[35m\"/app/list.py\"\u{1b}[0m, line 12, in pick",
    "    return rows[at]",
    "IndexError: no row 17",
  ]) == "IndexError at /app/list.py:12"
}

test "other languages' reports give their places" {
  expect site_in(["> thread 'main' (812) panicked at src/ui.rs:4:5:", "index is 7"])
    == "panic at src/ui.rs:4:5"
  expect site_in(["thread 'main' panicked at 'index is 7', src/ui.rs:4:5"])
    == "panic at src/ui.rs:4:5"
  expect site_in([
    "panic: runtime error: index out of range [7]",
    "",
    "goroutine 1 [running]:",
    "panic(0x4a0)",
    "\t/go/src/runtime/panic.go:770 +0x132",
    "main.pick(0xc000012345)",
    "\t/app/ui.go:31 +0x1d",
  ]) == "panic at /app/ui.go:31"
  expect site_in([`Exception in thread "main" java.lang.Error: 7`, "\tat Ui.pick(Ui.java:9)"])
    == "java.lang.Error at Ui.pick(Ui.java:9)"
  expect site_in(["TypeError: 7", "    at pick (/app/ui.js:2:9)", "", "Node.js v20.1.0"])
    == "uncaught error at pick (/app/ui.js:2:9)"
}

test "the C library's and the sanitizers' reports are known" {
  expect site_in(["Name: ui: ui.c:12: pick: Assertion `at < size' failed."])
    == "assertion at ui.c:12"
  expect site_in(["*** stack smashing detected ***: terminated"]) == "stack smashing detected"
  expect site_in(["free(): invalid pointer"]) == "free(): invalid pointer"
  expect site_in(["==41==ERROR: at 0x6020", "SUMMARY: AddressSanitizer: SEGV ui.c:7 in pick"])
    == "AddressSanitizer: SEGV ui.c:7 in pick"
}

test "what's printed on the way out of a normal quit isn't a report" {
  expect site_in(["error: nothing was chosen"]) is none
  expect site_in(["don't panic: your work is saved"]) is none
  expect site_in(["Traceback (most recent call last):", `  File "a", line 1`, "KeyboardInterrupt"])
    is none
  expect site_in(["SIGQUIT: quit", "goroutine 1 [running]:", "\t/app/ui.go:31 +0x1d"]) is none
  expect site_in(["SUMMARY: AddressSanitizer: 24 byte(s) leaked in 1 allocation(s)."]) is none
}

table Fragment | text: Str {
  newline      | "\r\n"
  escape       | "\u{1b}["
  traceback    | "Traceback (most recent call last):"
  file         | "  File \""
  line         | "\", line "
  panicked     | " panicked at "
  go_panic     | "panic: "
  goroutine    | "goroutine "
  source       | "é.go:1.rs:"
  thread       | "Exception in thread \""
  frame        | " at "
  assertion    | ": Assertion `"
  free         | "free(): "
}

test "any jumble of reports gives one line or nothing" (fragments: List<Fragment>, tail: List<u8>) {
  output = concat([fragments.map(fragment => fragment.text).join(""), tail])
  if find_site(output) is some(site) { expect not site.has('\n') and not site.has(0x1b) }
}
