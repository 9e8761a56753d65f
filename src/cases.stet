// Saved cases. Each is a JSON file, in a folder that it shares with the failures of its kind:
//
//     crashes/SIGSEGV-1f0c92ab/3-keys-77d0e1c45a9b03fe.json
import error
import fnv
import io
import json { Json }
import system
import ./keys { Key }
import ./launch { Launch }
import ./outcomes { Failure }

pub table Status | remark: Str {
  shrunk         | ""
  unfinished     | " (shrinking was interrupted)"
  unrepeatable   | " (didn't fail the same way every time, so not shrunk)"
}

pub data Case { failure: Failure, status: Status, launch: Launch, keys: List<Key> }

pub Case is Json { is_saved = true }

// A saved case gives back exactly what was saved.
claim every case: Case { json.try_decode<Case>(json.encode(case)) == case }

pub data SavedCase { path: Text, case: Case }

fn group_name(failure: Failure) -> Text {
  site = failure.site() else return failure.name()
  "{failure.name()}-{fnv.hash_32(site).hex(8)}"
}

// Saves a case, and returns its path. It's named by its contents, so hunts can share a folder, and
// one that's found again is left as it is.
pub fn save(folder: Path, case: Case) -> Text {
  claim never uses files except [io.make_folders, io.save_new]

  // The file has the case's JSON, as one line.
  claim before io.save_new(_, bytes) { bytes == json.encode(case).bytes + ['\n'] }
  claim if succeeds {
    io.save_new returned _ or io.save_new failed io.Error { reason: :exists, .. }
  }

  text = json.encode(case)
  group: Path = "{folder}/{group_name(case.failure)}"
  file: Path = "{group}/{case.keys.size}-keys-{fnv.hash_64(text).hex(16)}.json"
  io.make_folders(group)
  io.save_new(file, "{text}\n") catch io.Error { reason: :exists, .. } {}
  "{file}"
}

pub fn load(file: Path) -> Case {
  case = json.decode_strict<Case>(io.read(file)) catch json.Error(problem) {
    // The error's own message would hide the variable's name.
    if problem.path.strip_prefix("launch.env.") is some(name) {
      fail error.other("{file} isn't a case: the variable {name} {problem.reason}")
    }

    fail error.other("{file} isn't a case: {problem}")
  }

  if case.launch.clashing_code() is some(code) {
    fail error.other("{file} isn't a case: {code} is in both crash_codes and quit_codes")
  }

  case
}

// Returns the cases in each of a folder's groups.
pub fn load_all(folder: Path) -> List<SavedCase> {
  var saved = List<SavedCase>()
  for group in io.list(folder) {
    if group.stat.kind is not :folder { continue }
    for name in io.list_names("{folder}/{group.name}") {
      if not name.ends_with(".json") { continue }
      file: Path = "{folder}/{group.name}/{name}"
      saved.push(SavedCase { path: "{file}", case: load(file) })
    }
  }

  saved
}

// Returns the files that these paths stand for, each once, in the byte order of their paths. A
// folder stands for every .json file under it.
pub fn find(paths: [system.Setting]) -> List<Path> {
  // A file goes by its folder's real path, so that it's the same however that's spelled.
  var found = Map<Text, Path>()
  for given in paths {
    path: Path = "{given}"
    stat = io.stat(path) else fail io.error(path, :missing)
    if stat.kind is not :folder {
      name: Str = given.cut_last('/').1 else given
      _ = found.get_or_insert("{io.real_path("{given.parent_folder()}")}/{name}", path)
      continue
    }

    folder = io.real_path(path)
    for entry in io.walk(path, _ => true) {
      if entry.stat.kind is :file | :link and entry.name.ends_with(".json") {
        // A case may be a link to one that's kept elsewhere. It's only read.
        _ = found.get_or_insert("{folder}/{entry.name}", entry.path.any_links())
      }
    }
  }

  found.values().sorted_by(file => system.raw_name_bytes(file.display()))
}

// Lists cases under their kinds of failure, with the shortest of each kind first.
pub fn summarize(saved: [SavedCase]) -> List<Text> {
  var lines = List<Text>()
  in_order = saved.sorted_by(each => (each.case.failure.describe(), keys.length(each.case.keys)))
  for group in in_order.chunks_by(each => each.case.failure.describe()) {
    lines.push(group[0].case.failure.describe())
    for each in group {
      lines.push("  {keys.describe(each.case.keys)}{each.case.status.remark}")
      lines.push("    {each.path}")
    }
  }

  lines
}
