fn edited(sequence: [Key]) -> List<List<Key>> {
  all_for(sequence).filter_map(change => apply(sequence, change))
}

test "each key can be removed by itself" (sequence: List<Key>) {
  results = edited(sequence)
  for at in 0..sequence.size { expect results.has(sequence[..at] + sequence[at + 1..]) }
}

test "no edit makes a sequence longer" (sequence: List<Key>) {
  for result in edited(sequence) { expect keys.length(result) <= keys.length(sequence) }
}

test "a paste is cut between characters, made plain or typed" {
  results = edited([:paste("é\n語")])
  expect results.has([:paste("é語")]) and results.has([:paste("aaa")])
  expect results.has([:char('é'), :special(:enter), :char('語')])
}
