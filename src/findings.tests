import ./helpers { typed }

fn shrunk_to(text: Str) -> Shrunk { Shrunk { keys: typed(text), status: :shrunk } }

test "a hit isn't shrunk if a case of its kind explains it" {
  var findings = Findings.new()
  expect findings.note_hit(:stuck, typed("-x-y"))
  expect findings.note_shrunk(:stuck, typed("-x-y"), shrunk_to("xy"))
  expect not findings.note_hit(:stuck, typed("1x23y"))
  expect findings.note_hit(:stuck, typed("xyz"))
  expect findings.note_hit(:stuck, typed("zy"))
  expect findings.note_hit(:spinning, typed("xy"))
  expect findings.hit_count() == 5
}

test "a plain key stands for any other only if shrinking put it there" {
  var findings = Findings.new()
  expect findings.note_shrunk(:stuck, typed("-xa"), shrunk_to("xa"))
  expect findings.note_hit(:stuck, typed("xb"))
  expect not findings.note_shrunk(:stuck, typed("axb"), shrunk_to("xa"))
  expect not findings.note_hit(:stuck, typed("xc"))
}

test "a paste stands for one that's at least as long, and not for typing" {
  var findings = Findings.new()
  _ = findings.note_shrunk(:stuck, [:paste("xyz")], Shrunk {
    keys: [:paste("aa")],
    status: :shrunk,
  })

  expect not findings.note_hit(:stuck, [:paste(each("12", "123", "é"))])
  expect findings.note_hit(:stuck, [:paste("a")])
  expect findings.note_hit(:stuck, typed("aa"))
}

// Returns every text of a, x and y that has up to this many letters.
fn texts_up_to(size: Int) -> List<Text> {
  if size == 0 { return [""] }
  var texts: List<Text> = [""]
  for rest in texts_up_to(size - 1) {
    for letter in "axy".chars { texts.push("{letter}{rest}") }
  }

  texts
}

// The rule in NOTES.md, worked out from the front, and by trying each way to match.
fn fits(case: Str, hit: Str, has_wildcards: Bool) -> Bool {
  if case.is_empty() or hit.is_empty() { return case == hit }
  is_match = case[0] == hit[0] or (has_wildcards and case[0] == 'a')
  (is_match and fits(case[1..], hit[1..], has_wildcards)) or fits(case, hit[1..], has_wildcards)
}

test "a case explains just the hits that have its keys in order and end with its last" {
  has_wildcards = each(false, true)
  for case in texts_up_to(3) {
    known = Known { keys: typed(case), has_wildcards }
    for hit in texts_up_to(4) {
      expect known.explains(typed(hit)) == (case.is_empty() or fits(case, hit, has_wildcards))
    }
  }
}

test "unexplained hits are shrunk less and less often" {
  var findings = Findings.new(), chosen = List<Int>()
  for hit in 1..=40 {
    if findings.note_hit(:stuck, typed("x")) { chosen.push(hit) }
  }

  expect chosen == [1, 2, 3, 4, 8, 16, 32]
}

test "a failure that doesn't repeat is saved once, and explains nothing" {
  var findings = Findings.new()
  flaky = Shrunk { keys: typed("x"), status: :unrepeatable }
  expect findings.note_shrunk(:stuck, typed("x"), flaky)
  expect not findings.note_shrunk(:stuck, typed("x"), flaky)
  expect findings.note_hit(:stuck, typed("x"))
}
