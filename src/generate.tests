fn many_keys(seed: Int, recipe: Recipe) -> List<Key> {
  var rng = random.new(seed), made = List<Key>()
  for _ in 0..100 { made.append(vary(edit rng, recipe, [], [])) }
  made
}

test "a seed gives the same keys each time, and another seed doesn't" {
  recipe = Recipe { max_keys: 100 }
  expect many_keys(7, recipe) == many_keys(7, recipe)
  expect many_keys(7, recipe) != many_keys(8, recipe)
}

test "the mixture has typing, arrows, pastes and the user's words" {
  made = many_keys(1, Recipe { words: [[:char('λ')]], max_keys: 100 })
  expect made.has(:char('e')) and made.has(:special(:left)) and made.has(:char('λ'))
  expect made.any(key => key is :paste(_)) and made.any(key => key is :ctrl(_))
}

test "any sequence can be varied" (seed: Int, parent: List<Key>, other: List<Key>, max_keys: u8) {
  var rng = random.new(seed)
  expect vary(edit rng, Recipe { max_keys }, parent, other).size <= max_keys
}
