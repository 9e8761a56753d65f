import ./cases { Status }
import ./helpers { typed }
import ./launch { Launch }
import ./outcomes { Crash }

const at_line_7 = Failure.exit(Crash { number: 1, site: "ValueError at app.py:7" })
const at_line_8 = Failure.exit(Crash { number: 1, site: "ValueError at app.py:8" })

const same = Attempt { outcome: :failed(at_line_7), keys_taken: 2, has_read_last_key: true }
const other = Attempt { outcome: :failed(at_line_8), keys_taken: 2, has_read_last_key: true }
const running = Attempt { outcome: :survived, keys_taken: 2, has_read_last_key: true }

fn quit_after(keys_taken: Int) -> Attempt {
  Attempt { outcome: :quit, keys_taken, has_read_last_key: keys_taken == 2 }
}

fn line_for(attempts: [Attempt], status: Status = :shrunk, text: Str = "ab") -> Text? {
  case = Case { failure: at_line_7, status, launch: Launch { program: "app" }, keys: typed(text) }
  judge(case, attempts).map(verdict => verdict.line("a.json"))
}

test "a failure is reported however the case was saved" {
  status = each(Status.all)
  expect line_for([same, same], status) == "fails a.json: exit-1 (ValueError at app.py:7)"
  expect line_for([other, other], status)
    == "changed a.json: was exit-1 (ValueError at app.py:7), now exit-1 (ValueError at app.py:8)"
  expect line_for([same, other, same], status) == "flaky a.json: 3 of 3 runs failed"
  expect line_for([running, quit_after(0), other], status) == "flaky a.json: 1 of 3 runs failed"
}

test "a quit is early if it's before the last key, or before any key" {
  status = each(Status.all)
  expect line_for([running, quit_after(1)], status) == "unsure a.json: quit early"
  expect line_for([quit_after(0), quit_after(0)], status, text: "") == "unsure a.json: quit early"
}

test "an unread last key ranks below a failure or an early quit, however the case was saved" {
  status = each(Status.all)
  deaf = Attempt { ..each(running, quit_after(2)), has_read_last_key: false }
  expect line_for([running, deaf], status) == "unsure a.json: keys unread"
  expect line_for([deaf, quit_after(1)], status) == "unsure a.json: quit early"
  expect line_for([deaf, same], status) == "flaky a.json: 1 of 2 runs failed"
  expect line_for([Attempt { ..same, has_read_last_key: false }], status)
    == "fails a.json: exit-1 (ValueError at app.py:7)"
}

test "a case that passes is fixed, unless it never repeated" {
  passes = [running, quit_after(2)]
  expect line_for(passes, each(Status.shrunk, Status.unfinished)) == "fixed a.json"
  expect line_for(passes, :unrepeatable) == "unsure a.json: never repeated"
  expect line_for(
    [Attempt { outcome: :survived, keys_taken: 0, has_read_last_key: false }],
    text: "",
  ) == "fixed a.json"
}

expect line_for([
  each(same, running),
  Attempt { outcome: :interrupted, keys_taken: 2, has_read_last_key: true },
]) is none

test "the last line has the counts that aren't zero, in order" {
  expect summarize([]) == "0 cases"
  expect summarize([:fixed]) == "1 case: 1 fixed"
  expect summarize(List.filled(1000, Verdict.fixed)) == "1000 cases: 1000 fixed"
  expect summarize([
    :fixed,
    :never_repeated,
    :flaky(1, 3),
    :quit_early,
    :changed(:stuck, :spinning),
    :still_fails(:stuck),
    :error("it isn't a case"),
  ]) == "7 cases: 1 error, 1 fails, 1 changed, 1 flaky, 2 unsure, 1 fixed"
}
