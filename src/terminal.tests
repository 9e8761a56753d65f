test "a terminal's access time is relied on from Linux 6.5" {
  expect stamps_every_read(each("6.5.0", "6.12.3-arch1-1", "7.0-rc1"))
  expect not stamps_every_read(each("6.4.16", "5.15.0-91-generic", "6", ""))
}
