import system { FakeDisk }
import unix

// Unlike the real disk, this one enforces modes even when the tests run as root.
with Fs, Disk, FileInfo, FileControl = FakeDisk.new(), Process = unix.FakeProcess.new()

test "a folder that a copy made read-only is removed" {
  Fixture {}.with_copy(scratch => {
    io.make_folders("{scratch}/cache")
    io.save("{scratch}/cache/entry", "kept")
    file_details.chmod("{scratch}/cache", 0o555)
  })

  expect io.list_names("/tmp") == []
}
