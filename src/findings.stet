// What a hunt has found so far. An easy bug is hit hundreds of times, and shrinking is slow, so
// this decides which hits are worth it.
import ./edits
import ./keys { Key }
import ./outcomes { Failure }
import ./shrink { Shrunk }

// This many hits of each kind are shrunk without delay, unless a case explains them.
const prompt_shrinks = 4

// `has_wildcards` means that shrinking put in plain keys, which then stand for any key.
data Known { keys: List<Key>, has_wildcards: Bool }

// `unexplained` counts the hits that no known case accounted for.
data Group { hits: Int = 0, unexplained: Int = 0, known: List<Known> = [], has_case: Bool = false }

pub type Findings { groups: Map<Failure, Group> = Map() }

pub fn Findings.new() -> Findings { Findings {} }

pub fn Findings.hit_count(self) -> Int { @groups.values().sum(group => group.hits) }

pub spec fn Findings.has_seen(self, failure: Failure) -> Bool { @groups.has(failure) }

// Counts a hit, and returns whether to shrink it.
pub fn Findings.note_hit(edit self, failure: Failure, sequence: [Key]) -> Bool {
  // A new kind of failure is never passed over.
  claim if not (old @groups).has(failure) { result }

  edit group = @groups.get_or_insert(failure, Group {})
  group.hits += 1
  if group.known.any(known => known.explains(sequence)) { return false }
  group.unexplained += 1

  // After the first few, it's the 8th, the 16th and so on.
  group.unexplained <= prompt_shrinks or (group.unexplained & (group.unexplained - 1)) == 0
}

// Records what a hit was shrunk to, and returns whether that's worth saving.
pub fn Findings.note_shrunk(edit self, failure: Failure, original: [Key], shrunk: Shrunk) -> Bool {
  edit group = @groups.get_or_insert(failure, Group {})
  had_case = replace(edit group.has_case, true)
  match shrunk.status {
    :unfinished => true
    :unrepeatable => not had_case
    :shrunk => {
      is_new = group.known.all(known => known.keys != shrunk.keys)
      has_wildcards = not Known { keys: shrunk.keys, has_wildcards: false }.explains(original)
      group.known.push_unique(Known { keys: shrunk.keys, has_wildcards })
      is_new
    }
  }
}

// Returns whether a hit has this case's keys in order, and ends with its last one.
fn Known.explains(self, sequence: [Key]) -> Bool {
  var left = @keys.size
  for index, key in reverse sequence {
    if left == 0 { break }
    if @stands_for(@keys[left - 1], key) {
      left -= 1
    } else if index == sequence.size - 1 {
      return false
    }
  }

  left == 0
}

fn Known.stands_for(self, own: Key, other: Key) -> Bool {
  // A paste that's left after shrinking mostly matters for its length.
  if own is :paste(text) and other is :paste(other_text) { return other_text.size >= text.size }
  own == other or (@has_wildcards and own == :char(edits.plainest))
}
