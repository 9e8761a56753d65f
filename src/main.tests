// These run main on a simulated machine. What needs a real terminal is in the scripts in test/.
import server/scenarios { CommandResult, run_command }

const segfault = `{"kind":"signal","number":11}`

fn case_with(keys_json: Str, failure: Str = segfault, status: Str = "shrunk") -> Text {
  launch = `"launch":{"program":"/bin/app"}`
  "\{\"failure\":{failure},\"status\":\"{status}\",{launch},\"keys\":{keys_json}}"
}

fn with_case(text: Str, scene: fn()) {
  scenarios.run(main, autostart: false, files: [("crashes/SIGSEGV/a.json", text)], scene)
}

test "list shows the saved cases" with scenarios {
  with_case(case_with(`[{"special":"up"},{"char":"x"},{"paste":"hi"}]`), () => {
    expect run_command("list")
      == CommandResult { stdout: "SIGSEGV\n  Up x Paste(\"hi\")\n    crashes/SIGSEGV/a.json\n" }
    expect run_command("list missing").exit_code == 2
  })
}

test "list groups cases by kind, and remarks on any that isn't shrunk" with scenarios {
  assertion = `{"kind":"signal","number":6,"site":"assertion at ui.c:9"}`
  arrows = `[{"special":"down"},{"special":"down"},{"char":" "}]`
  mixed = `[{"alt":"f"},{"ctrl":"w"},{"paste":"x\ny"}]`
  files: List<(Text, Text)> = [
    ("old/a/1.json", case_with(`[{"paste":"aaaaa"}]`)),
    ("old/a/2.json", case_with(arrows, status: "unfinished")),
    ("old/b/1.json", case_with(mixed, assertion, "unrepeatable")),
    ("old/c/1.json", case_with("[]", `{"kind":"spinning"}`)),
    ("old/c/notes.txt", "Not a case.\n"),
  ]

  listed = [
    "SIGABRT (assertion at ui.c:9)",
    `  Alt+f Ctrl+w Paste("x\ny") (didn't fail the same way every time, so not shrunk)`,
    "    old/b/1.json",
    "SIGSEGV",
    "  Down×2 Space (shrinking was interrupted)",
    "    old/a/2.json",
    `  Paste("a"×5)`,
    "    old/a/1.json",
    "freeze-spinning",
    "  (no keys)",
    "    old/c/1.json",
  ]

  scenarios.run(
    main,
    autostart: false,
    files: files.map(((name, text)) => (name[..], text.bytes)),
    () => {
      expect run_command("list old") == CommandResult { stdout: listed.join("\n") + "\n" }
    },
  )
}

test "a linger has to be from 40ms to 1h" with scenarios {
  with_case(case_with("[]").replace(`"program"`, `"linger_ms":39,"program"`), () => {
    expect run_command("list").stderr.contains("isn't a case")
    result = run_command("hunt --linger {each("0s", "39ms", "3601s")} cat")
    expect result.exit_code == 2 and result.stderr.contains("has to be from 40ms to 1h")
  })
}

test "a case's time that's out of range is refused with its bounds" with scenarios {
  (setting, reason) = each(
    (`"patience_ms":0`, "must be at least 1"),
    (`"linger_ms":39`, "must be at least 40"),
    (`"pause_ms":3600001`, "must be 0 to 3600000"),
  )

  with_case(case_with("[]").replace(`"program"`, setting + `,"program"`), () => {
    expect run_command("list").stderr.ends_with(": {reason}\n")
  })
}

test "an exit code can't mean both a crash and a quit" with scenarios {
  codes = `"crash_codes":[1,3],"quit_codes":[3,130],"program"`
  with_case(case_with("[]").replace(`"program"`, codes), () => {
    expect run_command("hunt --crash-code 1 --crash-code 3 --quit-code 3 --quit-code 130 cat")
      == CommandResult {
        exit_code: 2,
        stderr: "crashkeys: 3 can't be both a --crash-code and a --quit-code\n",
      }

    result = run_command(each("list", "replay crashes/SIGSEGV/a.json"))
    expect result.exit_code == 2 and result.stdout.is_empty()
    expect result.stderr.contains("3 is in both crash_codes and quit_codes")
  })
}

test "a quit code has to be from 1 to 255" with scenarios {
  with_case(case_with("[]"), () => {
    result = run_command("hunt --quit-code {each(0, 256)} cat")
    expect result.exit_code == 2 and result.stderr.contains("--quit-code")
  })
}

test "a case that has half of a special key is refused" with scenarios {
  with_case(case_with(each(`[{"paste":"\u001b["}]`, `[{"char":"\u001b"}]`)), () => {
    result = run_command("list")
    expect result.exit_code == 2 and result.stderr.contains("isn't a case")
  })
}

test "a check refuses a missing path or a bad option before anything runs" with scenarios {
  with_case(case_with("[]"), () => {
    expect run_command("check crashes missing")
      == CommandResult { exit_code: 2, stderr: "crashkeys: \"missing\": no such file or folder\n" }
    option = each("--repeats 1", "--repeats 101", "--jobs 0", "--jobs 257")
    result = run_command("check {option}")
    expect result.exit_code == 2 and result.stdout.is_empty()
    expect result.stderr.contains(option.cut(' ').0)
  })
}

test "a check's exit code goes by its worst line" {
  failing: Verdict = each(:still_fails(:stuck), :changed(:stuck, :spinning), :flaky(1, 3))
  doubtful: Verdict = each(:error("it isn't a case"), :quit_early, :keys_unread, :never_repeated)
  expect exit_code_for([:fixed, doubtful, failing]) == 1
  expect exit_code_for([:fixed, doubtful]) == 2
  expect exit_code_for([:fixed]) == 0 and exit_code_for([]) == 0
}

test "a move has to be from an absolute path to a folder that exists" with scenarios {
  with_case(case_with("[]"), () => {
    move = each("/old", "old=.", "=.", "/old=", "/old=missing", "/old=crashes/SIGSEGV/a.json")
    result = run_command("{each("check", "replay")} --move {move} crashes/SIGSEGV/a.json")
    expect result.exit_code == 2 and result.stdout.is_empty() and result.stderr.contains("--move")
  })
}

test "a replay refuses a variable that can't be given, by its name" with scenarios {
  (name, env) = each(
    ("APP_MODE=bad", `{"APP_MODE=bad":"x"}`),
    ("WITH_NUL", `{"A":"x","WITH_NUL":"a\u0000b"}`),
    ("HOME", `{"HOME":"/home/me"}`),
    ("NUMBER", `{"NUMBER":1}`),
    ("TWICE", `{"TWICE":"a","TWICE":"b"}`),
  )

  with_case(case_with("[]").replace(`"program"`, `"env":` + env + `,"program"`), () => {
    result = run_command("replay crashes/SIGSEGV/a.json")
    expect result.exit_code == 2 and result.stdout.is_empty() and result.stderr.contains(name)
  })
}

test "a hunt refuses a variable that can't be given, by its name" with scenarios {
  with_case(case_with("[]"), () => {
    name = each("9LIVES", "APP-MODE", "-x", "É", "HOME", "TMPDIR")
    result = run_command("hunt --runs 1 --env A=b --env {name}=/secret cat")
    expect result.exit_code == 2 and result.stdout.is_empty()
    expect result.stderr.contains(name) and not result.stderr.contains("secret")
  })
}

test "an --env needs a name and an =" with scenarios {
  with_case(case_with("[]"), () => {
    expect run_command("hunt --env TERM cat")
      == CommandResult { exit_code: 2, stderr: "crashkeys: --env takes NAME=VALUE\n" }
    result = run_command("hunt --env {each("=x", "=")} cat")
    expect result.exit_code == 2 and result.stdout.is_empty()
    expect result.stderr.contains(`the variable "" can't be given`)
  })
}
