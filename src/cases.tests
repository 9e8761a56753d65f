import system { FakeDisk }
import ./helpers { typed }
import ./outcomes { Crash }

with Fs, Disk, FileInfo, FileControl = FakeDisk.new()

const segfault = Failure.signal(Crash { number: 11 })

fn case_of(failure: Failure, text: Str, status: Status = :shrunk) -> Case {
  Case { failure, status, launch: Launch { program: "/bin/app" }, keys: typed(text) }
}

test "a case is loaded as it was saved, unless a code is in both of its lists" (case: Case) {
  _ = save("out", case)
  if Set.of(case.launch.crash_codes).has_any(Set.of(case.launch.quit_codes)) {
    expect load_all("out") fails error.Error { .. }
  } else {
    expect load_all("out").map(saved => saved.case) == [case]
  }
}

test "failures of one kind share a folder, and others don't" {
  assertion = Failure.signal(Crash { number: 6, site: "assertion at ../ui.c:1" })
  other_assertion = Failure.signal(Crash { number: 6, site: "assertion at ../ui.c:2" })
  for failure in [segfault, assertion, other_assertion, :stuck] {
    for text in ["a", "b"] { _ = save("out", case_of(failure, text)) }
  }

  groups = io.list_names("out")
  expect groups.size == 4
  for group in groups { expect io.list_names("out/{group}").size == 2 }
}

test "finding a case again doesn't overwrite its file" {
  path = save("out", case_of(segfault, "a"))
  Fs.files[path] = copy "edited by hand".bytes
  expect save("out", case_of(segfault, "a")) == path
  expect Fs.files[path] == "edited by hand".bytes
}

test "a summary has the shortest case of each kind first" {
  expect summarize([
    SavedCase { path: "1.json", case: case_of(segfault, "abb") },
    SavedCase { path: "2.json", case: case_of(:stuck, "xa", :unfinished) },
    SavedCase { path: "3.json", case: case_of(segfault, "c") },
  ])
    == [
      "SIGSEGV",
      "  c",
      "    3.json",
      "  a b×2",
      "    1.json",
      "freeze-stuck",
      "  x a (shrinking was interrupted)",
      "    2.json",
    ]
}

fn found_by(paths: [system.Setting]) -> List<Text> {
  for name in ["a/2.json", "a/10.json", "a.json", "B/c.json/3.json", "a/notes.txt"] {
    Fs.files["old/{name}"] = []
  }

  find(paths).map(file => file.display())
}

test "a folder stands for every .json file under it, in byte order" {
  expect found_by([each("old", "old/")])
    == ["old/B/c.json/3.json", "old/a.json", "old/a/10.json", "old/a/2.json"]
}

test "a path that comes up twice is found once, as it was first spelled" {
  expect found_by(["old/a/2.json", "old/a", "./old/a/", "old/B/../a/10.json"])
    == ["old/a/10.json", "old/a/2.json"]
}

test "a file that's named needn't end in .json, but has to exist" {
  expect found_by(["old/a/notes.txt"]) == ["old/a/notes.txt"]
  expect found_by(["old", "missing"]) fails io.Error { path: "missing", reason: :missing, .. }
}

test "a case with no variables is saved as it was before they could be given" {
  launch = Launch { program: "sh", arguments: ["-c", "kill -11 $$"] }
  expect save("out", Case { failure: segfault, status: :shrunk, launch, keys: [] })
    == "out/SIGSEGV/0-keys-1dc27b5f5ba8c343.json"
}
