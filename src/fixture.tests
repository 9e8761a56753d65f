import system { FakeDisk }
import tasks
import unix

// Unlike the real disk, this one enforces modes even when the tests run as root.
with Fs, Disk, FileInfo, FileControl = FakeDisk.new(), Process = unix.FakeProcess.new()

test "a folder that a copy made read-only is removed" {
  Fixture {}.with_copy(scratch => {
    io.make_folders("{scratch}/cache")
    io.save("{scratch}/cache/entry", "kept")
    file_details.chmod("{scratch}/cache", 0o555)
  })

  expect io.list_names("/tmp") == []
}

fn mode_of(path: Path) -> Int {
  (file_details.metadata(path, false) else panic("it was removed")).mode & 0o777
}

type End = returns | gives_error | is_canceled

test "whatever modes a copy sets and however it ends, its folder goes and nothing else changes" {
  mode = each(0o000, 0o300, 0o500, 0o600, 0o700)
  end = each(End.all)
  file_details.make_folder("/mine", 0o500)
  tasks.limit_waits(1s, () => Fixture {}.with_copy(scratch => {
    io.make_folders("{scratch}/a/b")
    io.save("{scratch}/a/b/entry", "kept")
    file_details.make_symlink("/mine", "{scratch}/a/link")
    file_details.chmod("{scratch}/a/b", mode)
    file_details.chmod("{scratch}/a", mode)
    file_details.chmod(scratch, mode)
    if end is :gives_error { fail error.other("can't start it") }
    if end is :is_canceled { _ = tasks.sleep(forever) }
  })) catch error.Error(_) {
    expect end is :gives_error
  }

  expect io.list_names("/tmp") == []
  expect mode_of("/mine") == 0o500
}

test "a link in place of the scratch folder isn't followed" {
  io.make_folders("/mine/locked")
  file_details.chmod("/mine/locked", 0o500)
  Fixture {}.with_copy(scratch => {
    io.remove(scratch)
    file_details.make_symlink("/mine", scratch)
  })

  expect io.list_names("/tmp") == [] and mode_of("/mine/locked") == 0o500
}

test "each scratch folder is new and private, and all have paths of one length" {
  paths = List.filled_by(200, _ => Fixture {}.with_copy(scratch => {
    expect io.list_names(scratch) == [] and mode_of(scratch) == 0o700
    scratch.display()
  }))

  expect Set.of(paths).size == paths.size
  expect Set.of(paths.map(path => path.size)).size == 1
}
