// The sequences that are worth varying: for each shape seen so far, the shortest that reached it.
import random { Rng }
import ./generate { Recipe }
import ./keys { Key }
import ./layout { Shape }

// `visits` counts the runs that saw the shape or set out for it. The second keeps a shape that
// can't be reached again from being favored forever.
data Route { keys: Frozen<List<Key>>, visits: Int, is_dead_end: Bool = false }

pub type Corpus { routes: Map<Shape, Route> = Map() }

pub fn Corpus.new() -> Corpus { Corpus {} }

pub fn Corpus.shape_count(self) -> Size { @routes.size }

// Records a run. Each of `sightings` says after how many of the keys a shape was seen.
pub fn Corpus.record(edit self, sequence: [Key], sightings: Map<Shape, Size>) {
  var prefixes = Map<Size, Frozen<List<Key>>>()
  for shape, count in sightings {
    prefix = prefixes.get_or_insert_by(count, () => Frozen.of(copy sequence[..count]))
    edit route = @routes.get_or_insert(shape, Route { keys: prefix, visits: 0 })
    route.visits += 1
    if keys.length(prefix) < keys.length(route.keys) { route.keys = prefix }
  }
}

// Stops setting out for the shapes that are reached by exactly these keys.
pub fn Corpus.retire(edit self, sequence: [Key]) {
  for _, edit route in @routes {
    if route.keys[..] == sequence { route.is_dead_end = true }
  }
}

fn Route.weight(self) -> F64 {
  if @is_dead_end { 0.0 } else { 1.0 / F64(@visits).powi(2) }
}

// Returns sequences to try next, mostly from the routes to shapes that have seldom been visited.
pub fn Corpus.propose(edit self, edit rng: Rng, recipe: Recipe, count: Size) -> List<List<Key>> {
  shapes = @routes.keys()
  weights = @routes.map((_, route) => route.weight())
  var proposed = List<List<Key>>()
  for _ in 0..count {
    parent = @follow(rng.weighted(weights).map(at => shapes[at]))
    other = @route_to(rng.choice(shapes))
    proposed.push(generate.vary(edit rng, recipe, parent, other))
  }

  proposed
}

fn Corpus.follow(edit self, shape: Shape?) -> List<Key> {
  if shape is some(chosen) { @routes[chosen].visits += 1 }
  @route_to(shape)
}

// With no shape to choose, a sequence starts from scratch.
fn Corpus.route_to(self, shape: Shape?) -> List<Key> {
  if shape is some(chosen) { @routes[chosen].keys } else { [] }
}
