import ./helpers { typed }

const recipe = Recipe { max_keys: 100 }

fn seen(shape: u64, after: Size) -> Map<Shape, Size> { Map.of_pairs([(Shape(shape), after)]) }

test "the shortest way to a shape is kept, without the keys that followed" {
  var corpus = Corpus.new()
  corpus.record(typed("abcde"), seen(1, 3))
  expect corpus.route_to(Shape(1)) == typed("abc")
  corpus.record(typed("xyz"), seen(1, 2))
  corpus.record(typed("long"), seen(1, 4))
  expect corpus.route_to(Shape(1)) == typed("xy") and corpus.shape_count() == 1
}

test "a sequence that reached something unfamiliar is favored" {
  var corpus = Corpus.new(), rng = random.new(1)
  for _ in 0..50 { corpus.record(typed("old"), seen(1, 3)) }
  corpus.record(typed("new"), seen(2, 3))
  proposed = corpus.propose(edit rng, recipe, 100)
  expect proposed.count(sequence => sequence.first_items(3) == typed("new")) > 60
  expect proposed.count(sequence => sequence.first_items(3) == typed("old")) < 5
}

test "an empty corpus proposes keys from scratch" {
  var corpus = Corpus.new(), rng = random.new(1)
  proposed = corpus.propose(edit rng, recipe, 5)
  expect proposed.size == 5 and proposed.all(sequence => not sequence.is_empty())
}

test "a dead end isn't tried again" {
  var corpus = Corpus.new(), rng = random.new(1)
  for _ in 0..50 { corpus.record(typed("old"), seen(1, 3)) }
  corpus.record(typed("new"), seen(2, 3))
  corpus.retire(typed("new"))
  proposed = corpus.propose(edit rng, recipe, 100)
  expect proposed.all(sequence => sequence.first_items(3) != typed("new"))
}
