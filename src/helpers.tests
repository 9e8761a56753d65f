// Helpers that the tests of several modules share.
import ./keys { Key }

pub fn typed(text: Str) -> List<Key> { keys.typing(text) else panic("it's printable") }
