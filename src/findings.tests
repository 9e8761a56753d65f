fn typed(text: Str) -> List<Key> { keys.typing(text) else panic("it's printable") }

fn shrunk_to(text: Str) -> Shrunk { Shrunk { keys: typed(text), status: :shrunk } }

test "a hit isn't shrunk if a case of its kind explains it" {
  var findings = Findings.new()
  expect findings.note_hit(:stuck, typed("-x-y"))
  expect findings.note_shrunk(:stuck, typed("-x-y"), shrunk_to("xy"))
  expect not findings.note_hit(:stuck, typed("1x23y"))
  expect findings.note_hit(:stuck, typed("xyz"))
  expect findings.note_hit(:stuck, typed("zy"))
  expect findings.note_hit(:spinning, typed("xy"))
  expect findings.hit_count() == 5
}

test "a plain key stands for any other only if shrinking put it there" {
  var findings = Findings.new()
  expect findings.note_shrunk(:stuck, typed("-xa"), shrunk_to("xa"))
  expect findings.note_hit(:stuck, typed("xb"))
  expect not findings.note_shrunk(:stuck, typed("axb"), shrunk_to("xa"))
  expect not findings.note_hit(:stuck, typed("xc"))
}

test "unexplained hits are shrunk less and less often" {
  var findings = Findings.new(), chosen = List<Int>()
  for hit in 1..=40 {
    if findings.note_hit(:stuck, typed("x")) { chosen.push(hit) }
  }

  expect chosen == [1, 2, 3, 4, 8, 16, 32]
}

test "a failure that doesn't repeat is saved once, and explains nothing" {
  var findings = Findings.new()
  flaky = Shrunk { keys: typed("x"), status: :unrepeatable }
  expect findings.note_shrunk(:stuck, typed("x"), flaky)
  expect not findings.note_shrunk(:stuck, typed("x"), flaky)
  expect findings.note_hit(:stuck, typed("x"))
}
