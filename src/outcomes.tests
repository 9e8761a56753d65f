fn verdict(
  ending: Ending,
  site: Text? = none,
  crash_codes: [ErrorCode] = [],
  quit_codes: [ErrorCode] = [],
) -> Text {
  judge(ending, site, crash_codes, quit_codes).describe()
}

test "the usual ways of quitting aren't crashes" {
  expect verdict(:exited(each(0, 1, 2, 130, 131, 143, 255))) == "quit normally"
  expect verdict(:killed(each(1, 2, 3, 15))) == "quit normally"
  expect verdict(:exited(0), "panic at ui.rs:1:1") == "quit normally"
}

test "faults, crash reports and named codes are" {
  expect verdict(:killed(11)) == "SIGSEGV"
  expect verdict(:killed(32)) == "signal-32"
  expect verdict(:killed(6), "assertion at ui.c:3") == "SIGABRT (assertion at ui.c:3)"
  expect verdict(:exited(101), "panic at ui.rs:1:1") == "exit-101 (panic at ui.rs:1:1)"
  expect verdict(:exited(70), crash_codes: [70]) == "exit-70"
}

test "a fault is of one kind with or without a wrapper script" {
  expect judge(:exited(139), none, [], []) == judge(:killed(11), none, [], [])
}

test "a quit code is a quit whatever was printed, and says nothing of other endings" {
  quit_codes: List<ErrorCode> = [11, 130, 139]
  site = "KeyError at srv.py:9"
  expect verdict(:exited(each(11, 130, 139)), site, quit_codes: quit_codes) == "quit normally"
  expect verdict(:exited(1), site, quit_codes: quit_codes) == "exit-1 ({site})"
  expect verdict(:exited(134), quit_codes: quit_codes) == "SIGABRT"
  expect verdict(:killed(11), quit_codes: quit_codes) == "SIGSEGV"
}
