// Returns the site in these lines, as they'd arrive from a terminal.
fn site_in(lines: [Str]) -> Text? { find_site(lines.join("\r\n") + "\r\n") }

test "a Python traceback gives its last exception and innermost frame" {
  expect site_in([
    "Traceback (most recent call last):",
    `  File "/app/ui.py", line 3, in load`,
    "KeyError: 'x'",
    "",
    "During handling of the above exception, another exception occurred:",
    "",
    "\u{1b}[?1049lTraceback (most recent call last):",
    `  File "/app/ui.py", line 40, in <module>`,
    "    main()",
    "  File \u{1b}[35m\"/app/list.py\"\u{1b}[0m, line 12, in pick",
    "    return rows[at]",
    "IndexError: no row 17",
  ]) == "IndexError at /app/list.py:12"
}

// Returns the site in an exception group with these members, as Python 3.11 prints it.
fn site_in_group(members: [Str], before: [Str] = [], after: [Str] = []) -> Text? {
  heading: List<Str> = [
    "> x  + Exception Group Traceback (most recent call last):",
    `  |   File "/lib/asyncio/taskgroups.py", line 145, in __aexit__`,
    "  |     raise me from None",
    "  | ExceptionGroup: unhandled errors in a TaskGroup (2 sub-exceptions)",
    "  +-+---------------- 1 ----------------",
  ]

  site_in(before + heading + members + ["    +------------------------------------"] + after)
}

test "a Python exception group gives its first error" {
  expect site_in_group([
    "    | Traceback (most recent call last):",
    `    |   File "/app/ui.py", line 2, in pick`,
    "    | ValueError: a message",
    "of two lines",
    "    +---------------- 2 ----------------",
    "    | Traceback (most recent call last):",
    `    |   File "/app/ui.py", line 3, in draw`,
    "    | KeyError: 3",
  ]) == "ValueError at /app/ui.py:2"
  expect site_in_group([
    "    | KeyboardInterrupt",
    "    +---------------- 2 ----------------",
    "    | ExceptionGroup: inner (1 sub-exception)",
    "    +-+---------------- 1 ----------------",
    "      | Traceback (most recent call last):",
    `      |   File "/app/ui.py", line 3, in pick`,
    "      | ZeroDivisionError: division by zero",
    "      | ",
    "      | The above exception was the direct cause of the following exception:",
    "      | ",
    "      | Traceback (most recent call last):",
    `      |   File "/app/ui.py", line 4, in pick`,
    "      | KeyError: 1",
  ]) == "KeyError at /app/ui.py:4"
  expect site_in_group(["    | ValueError: 2"]) == "ValueError at /lib/asyncio/taskgroups.py:145"
}

test "a group of requests to stop isn't a report" {
  expect site_in_group([each("    | KeyboardInterrupt", "    | SystemExit: 1")]) is none
}

test "of a group and a plain traceback, the later one counts" {
  plain = ["Traceback (most recent call last):", `  File "ui.py", line 9`, "OSError"]
  expect site_in_group(["    | KeyError"], after: plain) == "OSError at ui.py:9"
  expect site_in_group(["    | KeyError"], before: plain)
    == "KeyError at /lib/asyncio/taskgroups.py:145"
}

test "tracebacks that Python ignores change nothing, wherever they come" {
  plain: List<Str> = ["Traceback (most recent call last):", `  File "ui.py", line 9`, "OSError"]
  other: List<Str> = ["Traceback (most recent call last):", `  File "db.py", line 1`, "KeyError"]
  link: List<Str> = ["", "During handling of the above exception, another exception occurred:", ""]
  task: List<Str> = ["Task exception was never retrieved", "future: <Task finished>"]
  cleanup: List<Str> = ["> Exception ignored in: <function Db.__del__ at 0x7f36>"]
  ignored = each(cleanup + other, cleanup + ["BrokenPipeError"], task + other + link + other)
  expect site_in(ignored) is none
  expect site_in(each(plain + ignored, ignored + plain, plain + ignored + ignored))
    == "OSError at ui.py:9"
}

test "a Python thread's traceback counts only if the main thread has none" {
  plain: List<Str> = ["Traceback (most recent call last):", `  File "ui.py", line 9`, "OSError"]
  other: List<Str> = ["Traceback (most recent call last):", `  File "db.py", line 1`, "KeyError"]
  link: List<Str> = ["", "During handling of the above exception, another exception occurred:", ""]
  thread: List<Str> = ["> Exception in thread Thread-1 (work):"]
  cleanup: List<Str> = ["Exception ignored in: <function Db.__del__ at 0x7f36>"]
  worker = each(thread + other, thread + plain + link + other, thread + other + cleanup + plain)
  expect site_in(worker) == "KeyError at db.py:1"
  expect site_in(each(plain + worker, worker + plain, worker + plain + worker + worker))
    == "OSError at ui.py:9"
  expect site_in_group(["    | OSError"], after: worker)
    == "OSError at /lib/asyncio/taskgroups.py:145"
}

test "a value that Node throws gives its place, whatever it is and whatever is on the screen" {
  screen = each("", "Name: abc")
  value = each("bad", "null", "at least 7", "can't reach http://example.com:80")
  expect site_in(["{screen}/app/ui.js:3", "  throw it", "  ^", value, "", "Node.js v22.1.0"])
    == "uncaught error at /app/ui.js:3"
  expect site_in(["{screen}file:///app/ui.mjs:1", "a();throw it", "", "bad", "", "Node.js v22.1.0"])
    == "uncaught error at file:///app/ui.mjs:1"
}

test "a report counts even without its usual frame or summary" {
  expect site_in([`Exception in thread "main" java.lang.OutOfMemoryError: Java heap space`])
    == "java.lang.OutOfMemoryError"
  expect site_in(["panic: 7", "goroutine 1 [running]:", "\t/app/runtime/ui.go:31 +0x1d"])
    == "panic at /app/runtime/ui.go:31"
  expect site_in(["thread 'main' panicked at 'assertion failed", " right: `7`', src/ui.rs:4:5"])
    == "panic at src/ui.rs:4:5"
  expect site_in(["ui.c:1:43: runtime error: signed integer overflow: 2147483647 + 1"])
    == "undefined behavior at ui.c:1:43"
}

test "words on the screen that look like a report's don't hide the real one" {
  screen =
    each("SUMMARY: 3 tasks", "Ann panicked at noon", "Node.js v22.1.0", "calc: runtime error: 1/0")
  expect site_in([screen]) is none
  expect site_in([screen, "SUMMARY: AddressSanitizer: SEGV ui.c:7"])
    == "AddressSanitizer: SEGV ui.c:7"
  expect site_in([screen, "thread 'main' panicked at ui.rs:4:5:"]) == "panic at ui.rs:4:5"
  expect site_in([screen, "Error", "    at /app/ui.js:2:9", "Node.js v22.1.0"])
    == "uncaught error at /app/ui.js:2:9"
}

test "other languages' reports give their places" {
  expect site_in(["> thread 'main' (812) panicked at src/ui.rs:4:5:", "index is 7"])
    == "panic at src/ui.rs:4:5"
  expect site_in(["thread 'main' panicked at 'index is 7', src/ui.rs:4:5"])
    == "panic at src/ui.rs:4:5"
  expect site_in([
    "panic: runtime error: index out of range [7]",
    "",
    "goroutine 1 [running]:",
    "panic(0x4a0)",
    "\t/go/src/runtime/panic.go:770 +0x132",
    "main.pick(0xc000012345)",
    "\t/app/ui.go:31 +0x1d",
  ]) == "panic at /app/ui.go:31"
  expect site_in([`Exception in thread "main" java.lang.Error: 7`, "\tat Ui.pick(Ui.java:9)"])
    == "java.lang.Error at Ui.pick(Ui.java:9)"
  expect site_in(["TypeError: 7", "    at pick (/app/ui.js:2:9)", "", "Node.js v20.1.0"])
    == "uncaught error at pick (/app/ui.js:2:9)"
}

test "a fault in C code that Go calls is a report" {
  expect site_in([
    "> SIGSEGV: segmentation violation",
    "PC=0x4abdc0 m=0 sigcode=1 addr=0x0",
    "signal arrived during cgo execution",
    "",
    "goroutine 1 gp=0x34222f2001e0 m=0 mp=0x5a1480 [syscall]:",
    "runtime.cgocall(0x4abde0, 0x34222f253ee8)",
    "\t/go/src/runtime/cgocall.go:167 +0x4b fp=0x34222f253ec0 sp=0x34222f253e88 pc=0x47b5ab",
    "main._Cfunc_draw()",
    "\t_cgo_gotypes.go:58 +0x3a fp=0x34222f253ee8 sp=0x34222f253ec0 pc=0x4abada",
    "main.main()",
    "\t/app/ui.go:11 +0xd0 fp=0x34222f253f48 sp=0x34222f253ee8 pc=0x4abcb0",
  ]) == "panic at /app/ui.go:11"
}

test "a space in a path doesn't lose the line" {
  expect site_in(["panic: 7", "goroutine 1 [running]:", "main.main()", "\t/my app/ui.go:31 +0x1d"])
    == "panic at /my app/ui.go:31"
}

table Reporter | template: Str {
  in_python    | "Traceback (most recent call last):\n  File \"PATH.py\", line LINE, in f\nOSError"
  in_rust      | "thread 'main' panicked at PATH.rs:LINE:5:"
  in_go        | "panic: 7\n\ngoroutine 1 [running]:\nmain.f()\n\tPATH.go:LINE +0x1d"
  in_java      | "Exception in thread \"main\" java.lang.Error\n\tat Ui.f(Ui.java:LINE)"
  node_error   | "\nPATH.js:LINE\n  at = f()\n  ^\n\nError\n    at f (PATH.js:LINE:9)\n\nNode.js v22"
  node_bundle  | "\nPATH.js:LINE\nf()\n\n\nError\n    at f (PATH.js:LINE:9000)\n\nNode.js v22"
  node_value   | "\nPATH.js:LINE\n  throw it\n  ^\nbad\n\nNode.js v22"
  assertion    | "ui: PATH.c:LINE: f: Assertion `at < size' failed."
  address      | "\nSUMMARY: AddressSanitizer: SEGV PATH.c:LINE in f"
  overflow     | "\u{1b}[1mPATH.c:LINE:5:\u{1b}[1m\u{1b}[31m runtime error: \u{1b}[0moverflow"
}

fn Reporter.site(self, path: Str, line: Int, screen: Str = "") -> Text? {
  site_in([screen + @template.replace("PATH", path).replace("LINE", "{line}")])
}

test "crashes on different lines are of different kinds, whatever their file is called" {
  reporter = each(Reporter.all)
  path = each("/app/ui", "/my app/ui", "/app/my ui", "/app (2)/é", "/app/runtime/ui")
  expect reporter.site(path, 31) is not none
  expect reporter.site(path, 31) != reporter.site(path, 32)
}

const failures_in_libraries: List<Text> = [
  """
    Traceback (most recent call last):
      File "/app/ui.py", line OUTER, in main
      File "/app/ui.py", line CALL, in pick
      File "/usr/lib/python3.11/random.py", line 373, in choice
    IndexError: Cannot choose from an empty sequence
    """,
  """
    Traceback (most recent call last):
      File "/usr/bin/ui", line OUTER, in main
      File "/usr/lib/python3/dist-packages/ui.py", line CALL, in pick
      File "<frozen os>", line 679, in __getitem__
    KeyError: 'EDITOR'
    """,
  """
    panic: strings: negative Repeat count

    goroutine 1 [running]:
    strings.Repeat(0x4a0, 0x1)
    \t/usr/local/go/src/strings/strings.go:628 +0x585
    example.com/app/runtime.(*List).Draw(...)
    \t/app/runtime/ui.go:CALL
    main.main()
    \t/app/main.go:OUTER +0x1d
    """,
  """
    Exception in thread "main" java.lang.IndexOutOfBoundsException: Index 1
    \tat java.base/jdk.internal.util.Preconditions.outOfBounds(Preconditions.java:64)
    \tat java.base/java.util.ArrayList.get(ArrayList.java:427)
    \tat Ui.pick(Ui.java:CALL)
    \tat Ui.main(Ui.java:OUTER)
    """,
  """
    SyntaxError: Unexpected end of JSON input
        at JSON.parse (<anonymous>)
        at pick (/app/ui.js:CALL:9)
        at main (/app/ui.js:OUTER:9)
        at node:internal/main/run_main_module:36:49

    Node.js v22.1.0
    """,
  """
    ==41==ERROR: AddressSanitizer: SEGV on unknown address 0x000000000063
        #0 0x7f1210985ad8 in __strlen_evex ../sysdeps/x86_64/multiarch/strlen-evex.S:79
        #1 0x7f1210a4a6ac in __interceptor_strlen ../../src/libsanitizer/interceptors.inc:387
        #2 0x55c45218e4OUTER in pick /app/ui.c:CALL
        #3 0x55c45218e0e0 in main /app/ui.c:OUTER

    SUMMARY: AddressSanitizer: SEGV ../sysdeps/x86_64/multiarch/strlen-evex.S:79 in __strlen_evex
    """,
]

test "a failure in a standard library goes by the call to it, and not by the way there" {
  report = each(failures_in_libraries)
  [first, other_call, other_way] = [(11, 21), (12, 21), (11, 22)].map(((call, outer)) => {
    site_in([report.replace("CALL", "{call}").replace("OUTER", "{outer}")])
  }) else panic("there are three")

  expect first != other_call and first == other_way
}

const leak_reports: List<Text> = [
  """
    ==41==ERROR: LeakSanitizer: detected memory leaks

    Direct leak of 24 byte(s) in 1 object(s) allocated from:
        #0 0x7f1210a4a6ac in __interceptor_malloc ../../src/libsanitizer/asan_malloc_linux.cpp:69
        #1 0x55c45218e0e0 in load /app/load.c:3

    SUMMARY: TOOLSanitizer: 24 byte(s) leaked in 1 allocation(s).
    """,
  """
    WARNING: ThreadSanitizer: thread leak (pid=7)
      Thread T1 (tid=8, finished) created by main thread at:
        #0 pthread_create ../../src/libsanitizer/tsan_interceptors_posix.cpp:1001 (libtsan.so.2+0x5e)
        #1 main t.c:4 (t+0x11c8)

    SUMMARY: ThreadSanitizer: thread leak t.c:4 in main
    """,
  "SUMMARY: ThreadSanitizer: thread leak (/app/t+0x11c8) in main",
  "SUMMARY: ThreadSanitizer: thread leak",
]

test "reports of leaks change nothing, wherever they come" {
  leak = each(leak_reports).replace("TOOL", each("Address", "Leak"))
  templates = Reporter.all.map(reporter => reporter.template.replace("LINE", "31"))
  other = each(templates + failures_in_libraries + ["bye", "^\nNode.js v22"])
  alone = site_in([other])
  expect site_in([leak, other]) == alone
  expect site_in([other, leak]) == alone
  expect site_in([leak, leak, other, leak]) == alone
}

test "a sanitizer's other reports count, whatever their file is called" {
  kind = each("data race", "heap-use-after-free", "lock-order-inversion (potential deadlock)")
  file = each("t.c", "/thread leak/t.c", "/9 byte(s) leaked in May/t.c")
  summary = "ThreadSanitizer: {kind} {file}:3 in work"
  expect site_in(["SUMMARY: {summary}"]) == summary
}

table Overflow                              | report: Str | frame: Str | library: Str {
  python_limit                              | "Traceback (most recent call last):\nFRAMESRecursionError: maximum depth"
    | "  File \"/app/ui.py\", line LINE, in f\n"
    | "  File \"/lib/python3.11/re.py\", line LINE, in f\n"
  go_limit                                  | "fatal error: stack overflow\n\ngoroutine 1 [running]:\nFRAMES"
    | "main.f()\n\t/app/ui.go:LINE +0x1d\n" | "fmt.f()\n\t/go/src/fmt/print.go:LINE +0x1d\n"
  java_limit                                | "Exception in thread \"main\" java.lang.StackOverflowError\nFRAMES"
    | "\tat Ui.f(Ui.java:LINE)\n"           | "\tat java.base/java.lang.String.f(String.java:LINE)\n"
  node_limit                                | "RangeError: Maximum call stack size exceeded\nFRAMES\nNode.js v22"
    | "    at f (/app/ui.js:LINE:9)\n"      | "    at f (node:util:LINE:9)\n"
  asan_limit                                | "FRAMES\nSUMMARY: AddressSanitizer: stack-overflow /app/ui.c:INNERMOST in f"
    | "    #0 0x55c4 in f /app/ui.c:LINE\n"
    | "    #0 0x7f12 in f /src/libsanitizer/format.inc:LINE\n"
}

// Returns the site for a stack of calls on these lines, with the innermost first. Those from 100 on
// are in a library.
fn Overflow.site(self, lines: [Int]) -> Text? {
  var frames =
    lines.map(line => (if line < 100 { @frame } else { @library }).replace("LINE", "{line}"))
  if self is :python_limit { frames.reverse() }
  site_in([@report.replace("FRAMES", frames.join("")).replace("INNERMOST", "{lines[0]}")])
}

// Returns three turns of a recursion, less its last few calls.
fn turns(cycle: [Int], missing: Size) -> List<Int> { (cycle + cycle + cycle)[missing..] }

const cycles: List<List<Int>> = [
  [31],
  [32, 33],
  [36, 34, 35],
  [37, 38, 37, 39],
  [40, 140],
  [141, 142],
]

const helpers: List<List<Int>> = [[], [20], [120], [121, 121, 21]]

test "a stack overflow goes by the recursion, wherever the stack ran out" {
  overflow = each(Overflow.all)
  callers: List<Int> = [11, 12, 11, 13]
  sites = cycles.map(cycle => overflow.site(turns(cycle, 0) + callers))
  expect Set.of(sites).size == cycles.size and not sites.has(none)
  for at, cycle in cycles {
    for missing in 0..cycle.size {
      // A library's own recursion doesn't call the program's helpers.
      for helper in helpers.first_items(if cycle[0] < 100 { helpers.size } else { 1 }) {
        expect overflow.site(helper + turns(cycle, missing) + callers) == sites[at]
      }
    }
  }
}

test "what's on the screen is no part of a place" {
  reporter = each(Reporter.all)
  screen = each("> abc", "\u{1b}[1mabc", "3/12", "Meet\n  at noon\n", "    at 12:30", " ^\n")
  expect reporter.site("/app/ui", 31, screen) == reporter.site("/app/ui", 31)
}

const other_reports: List<Text> = [
  "fatal error: all goroutines are asleep\n\ngoroutine 1 [sleep]:\nmain.f()\n\t/app/ui.go:31 +0x1d",
  "SIGSEGV: segmentation violation\n\ngoroutine 1 [syscall]:\nmain.f()\n\t/app/ui.go:31 +0x1d",
  "Exception ignored in: <Db>\nTraceback (most recent call last):\n  File \"a\", line 1\nOSError",
  "*** stack smashing detected ***: terminated",
  "free(): invalid pointer",
  "terminate called after throwing an instance of 'int'",
]

test "a program may crash at any byte of an escape sequence" {
  reports = Reporter.all.map(reporter => reporter.template) + other_reports
  sequence = each("\u{1b}[38;5;12m", "\u{1b}[?25l", "\u{1b}(0", "\u{1b})0", "\u{1b}]0;ui\u{7}")
  for template in reports {
    report = template.replace("PATH", "/app/ui").replace("LINE", "31")
    for size in 0..=sequence.size {
      expect site_in([sequence[..size] + report]) == site_in([report])
    }
  }
}

test "the C library's and the sanitizers' reports are known" {
  expect site_in(["Name: ui: ui.c:12: pick: Assertion `at < size' failed."])
    == "assertion at ui.c:12"
  expect site_in(["*** stack smashing detected ***: terminated"]) == "stack smashing detected"
  expect site_in(["free(): invalid pointer"]) == "free(): invalid pointer"
  expect site_in(["==41==ERROR: at 0x6020", "SUMMARY: AddressSanitizer: SEGV ui.c:7 in pick"])
    == "AddressSanitizer: SEGV ui.c:7 in pick"
}

test "what's printed on the way out of a normal quit isn't a report" {
  expect site_in(["error: nothing was chosen"]) is none
  expect site_in(["don't panic: your work is saved"]) is none
  expect site_in(["Traceback (most recent call last):", `  File "a", line 1`, "KeyboardInterrupt"])
    is none
  expect site_in(["SIGQUIT: quit", "goroutine 1 [running]:", "\t/app/ui.go:31 +0x1d"]) is none
  expect site_in(["SUMMARY: AddressSanitizer: 24 byte(s) leaked in 1 allocation(s)."]) is none
}

test "a banner, or an interpreter's message about its user's script, isn't a report" {
  help = each("", "^X Exit")
  expect site_in(["Serving http://localhost:3000", help, "", "Node.js v22.1.0"]) is none
  expect site_in(["sum.calc:3:1: runtime error: division by zero"]) is none
}

table Fragment | text: Str {
  newline      | "\r\n"
  escape       | "\u{1b}["
  traceback    | "Traceback (most recent call last):"
  file         | "  File \""
  line         | "\", line "
  panicked     | " panicked at "
  go_panic     | "panic: "
  goroutine    | "goroutine "
  source       | "é.go:1.rs:"
  thread       | "Exception in thread \""
  frame        | " at "
  assertion    | ": Assertion `"
  free         | "free(): "
  group        | "\n  +-+---------------- 1 ----------------\n"
  margin       | "    | "
  caret        | "\n^"
  node         | "\nNode.js v"
  script       | "/é.js:1"
  undefined    | ": runtime error: "
}

test "any jumble of reports gives one line or nothing" (fragments: List<Fragment>, tail: List<u8>) {
  output = concat([fragments.map(fragment => fragment.text).join(""), tail])
  if find_site(output) is some(site) { expect not site.has('\n') and not site.has(0x1b) }
}
