// Makes up keys, and varies sequences of them. Every choice comes from the seeded generator.
import random { Rng }
import ./keys { Key, Letter, Pasted, Printable, Special }

// `words` are the user's, such as the program's commands, which chance would seldom spell.
pub data Recipe { words: List<List<Key>> = [], max_keys: Size }

// A few keys that go together.
table Burst      | weight: F64 {
  character      | 24.0
  word           | 8.0
  given_word     | 10.0
  arrows         | 22.0
  common_special | 24.0
  any_special    | 6.0
  ctrl           | 6.0
  alt            | 1.0
  paste          | 5.0
  held_key       | 2.0
}

table Change | weight: F64 {
  keep       | 12.0
  insert     | 2.0
  remove     | 2.0
  replace    | 2.0
  repeat     | 1.0
  splice     | 1.0
}

const letters = "abcdefghijklmnopqrstuvwxyz"
const symbols = `ABCDEFGHIJKLMNOPQRSTUVWXYZ0123456789     !"#$%&'()*+,-./:;<=>?@[\]^_{|}~` + "`"

// With Ctrl, i, j and m are only other names for Tab and Enter.
const ctrl_letters = "abcdefghklnopqrstuvwxyz"

// These take several bytes, two cells or no cells.
const awkward_chars = "éßİ€語😀\u{301}\u{200d}"

const awkward_pastes: List<Text> = [
  "0",
  "-1",
  "99999999999999999999",
  "%s%n%s",
  "one\ntwo\n",
  "\n\n\n",
  "   ",
  "日本語 😀 e\u{301}",
]

// The longest is more than a terminal's input buffer holds.
const paste_sizes = [4, 16, 64, 300, 5000]

const arrows: List<Special> = [:up, :down, :down, :left, :right]
const common_specials: List<Special> = [:enter, :enter, :enter, :tab, :escape, :backspace, :delete]

// Returns a variation of `parent` with new keys at its end. It may borrow from `other`.
pub fn vary(edit rng: Rng, recipe: Recipe, parent: [Key], other: [Key]) -> List<Key> {
  claim result.size <= recipe.max_keys

  var sequence = changed(edit rng, recipe, parent, other)
  for _ in 0..rng.between(1, 12) { sequence.append(burst(edit rng, recipe)) }
  sequence.truncate(recipe.max_keys)
  sequence
}

fn changed(edit rng: Rng, recipe: Recipe, parent: [Key], other: [Key]) -> List<Key> {
  from = rng.between(0, parent.size)
  to = rng.between(from, min(from + 8, parent.size))
  match Change.all[pick_weighted(edit rng, Change.all.map(change => change.weight))] {
    :keep => copy parent
    :insert => parent[..from] + burst(edit rng, recipe) + parent[from..]
    :remove => parent[..from] + parent[to..]
    :replace => parent[..from] + burst(edit rng, recipe) + parent[to..]
    :repeat => parent[..to] + parent[from..]
    :splice => parent + other[rng.between(0, other.size)..]
  }
}

fn burst(edit rng: Rng, recipe: Recipe) -> List<Key> {
  match Burst.all[pick_weighted(edit rng, Burst.all.map(kind => kind.weight))] {
    :character => [:char(character(edit rng))]
    :word => word(edit rng)
    :given_word => rng.choice(recipe.words) else [:char(letter(edit rng))]
    :arrows => List.filled(rng.between(1, 4), Key.special(pick(edit rng, arrows)))
    :common_special => [:special(pick(edit rng, common_specials))]
    :any_special => [:special(pick(edit rng, Special.all))]
    :ctrl => [:ctrl(pick(edit rng, ctrl_letters.char_list()))]
    :alt => [:alt(letter(edit rng))]
    :paste => [:paste(paste(edit rng))]
    :held_key => List.filled(rng.between(5, 80), held_key(edit rng))
  }
}

fn held_key(edit rng: Rng) -> Key {
  match rng.below(4) {
    0 => :char(character(edit rng))
    1 => :special(:backspace)
    else => :special(pick(edit rng, arrows))
  }
}

fn word(edit rng: Rng) -> List<Key> {
  var typed = List<Key>()
  for _ in 0..rng.between(2, 8) { typed.push(:char(letter(edit rng))) }
  typed
}

fn letter(edit rng: Rng) -> Letter { pick(edit rng, letters.char_list()) }

fn character(edit rng: Rng) -> Printable {
  match rng.below(20) {
    0 => pick(edit rng, awkward_chars.char_list())
    1..=9 => pick(edit rng, symbols.char_list())
    else => letter(edit rng)
  }
}

fn paste(edit rng: Rng) -> Pasted {
  if rng.below(2) == 0 { return pick(edit rng, awkward_pastes) }
  var unit = ""
  for _ in 0..rng.between(1, 4) { unit.push_char(character(edit rng)) }
  unit.repeat(pick(edit rng, paste_sizes) / unit.char_count())
}

fn pick<T: Copy>(edit rng: Rng, choices: [T]) -> T {
  rng.choice(choices) else panic("each list of choices has some")
}

fn pick_weighted(edit rng: Rng, weights: [F64]) -> Int {
  rng.weighted(weights) else panic("the weights are positive")
}
