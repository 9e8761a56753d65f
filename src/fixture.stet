// The files that each scratch folder starts with. They're read once, so that every copy gets the
// same ones even if their folder changes during a hunt.
import codec
import error
import file_details
import io
import system

type Entry = folder(name: Text) | file(name: Text, contents: List<u8>, mode: Int)

pub type Fixture { entries: List<Entry> = [] }

// With no folder, each copy starts with no files.
pub fn Fixture.load(folder: Text?) -> Fixture {
  top = folder else return Fixture {}
  var entries = List<Entry>()
  for entry in io.walk(system.any_path(top), _ => true) {
    entries.push(match entry.stat.kind {
      :folder => :folder(entry.name)
      :file => {
        file = io.open(entry.path)
        :file(entry.name, file.read_all(), file_details.metadata_of(file).mode & 0o777)
      }

      // Through a link, a copy could change the user's real files.
      else => fail error.other("{entry.path} isn't a plain file or a folder, so it can't be copied")
    })
  }

  Fixture { entries }
}

// Calls `work` with a scratch folder that has these files, and then removes the folder.
pub fn Fixture.with_copy<T: Owned, E>(self, work: fn(Path) -> T fails E | io.Error) -> T {
  // A crash may depend on the length of its path, which `io.with_temp_folder` would vary.
  scratch: Path = "{io.temp_folder()}/copy-{codec.hex(Random.bytes(16))}"
  as_cleanup(() => file_details.make_folder(scratch, 0o700, durable: false))
  done = {
    @copy_into(scratch)
    work(scratch)
  } catch e {
    remove(scratch)
    fail e
  }

  remove(scratch)
  done
}

fn remove(scratch: Path) {
  unlock(scratch)
  as_cleanup(() => io.remove_tree(scratch, durable: false)) catch e {
    Log.line("crashkeys: {scratch} was left behind: {e}")
  }
}

// A copy may have made folders read-only, and then only root could empty them.
fn unlock(scratch: Path) {
  as_cleanup(() => {
    if unlock_folder(scratch) {
      _ = io.walk(scratch, name => unlock_folder(inside(scratch, name)))
    } else {
      io.remove(scratch, durable: false)
    }
  }) catch _ {}  // The removal comes next, and logs it if anything is left.
}

// Returns false if it's no longer a folder, as when a copy has put a link in its place.
fn unlock_folder(path: Path) -> Bool {
  details = file_details.metadata(path, false) else return false
  if details.kind is not :folder { return false }
  if details.mode & 0o700 != 0o700 { file_details.chmod(path, 0o700) }
  true
}

fn Fixture.copy_into(self, scratch: Path) {
  for entry in @entries {
    match entry {
      :folder(name) => io.make_folders(inside(scratch, name), durable: false)
      :file(name, contents, mode) => {
        io.save(inside(scratch, name), contents, durable: false)
        file_details.chmod(inside(scratch, name), mode)
      }
    }
  }
}

fn inside(scratch: Path, name: Str) -> Path {
  scratch.inside(name) else panic("a walk only gives names below its folder")
}
