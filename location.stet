// Says where in a record a violation is, in a way that survives the reordering of keyed lists.

import json { Json }
import ./canonical

// Each violation holds its whole location, so with no limit, whoever writes a record could make it
// cost the square of its size. A longer key is written as its hash, and so is the start of a longer
// path. Saved baselines depend on these numbers.
const max_spelled_key = 256
const max_path = 1024
const hashed_start = 512

const plain_name_bytes = ascii_set_where(c => c is 'a'..='z' | 'A'..='Z' | '0'..='9' | '_')

// A path from the top of a record, which prints as $.lines["A-1"].notes[#0]. Each step has just one
// spelling and shows where it ends, so two paths have the same text only if they're the same path.
pub type Location { path: Text }
  claim @path.starts_with("$") and @path.size <= max_path

pub Location is Equal, Ordered

// The steps aren't parsed when one is read. A misspelled path matches no violation, so it's no
// risk.
pub Location is Shown, FromText {
  fn text(self) -> Text { @path }
  fn read(text: Str) -> Location? {
    if text.starts_with("$") { shortened(text) } else { none }
  }
}

// The record as a whole.
pub fn Location.root() -> Location { Location { path: "$" } }

// Steps into a field of an object.
pub fn Location.member(self, name: Str) -> Location {
  is_plain = not name.is_empty() and name.bytes.skip(0, plain_name_bytes) == name.size
  shortened(if is_plain { "{@path}.{name}" } else { "{@path}.{json.quote(name)}" })
}

// Steps into the list item that has this key, wherever in the list it is. The key is usually a text
// or a number. For a key of several parts, pass a tuple or a list.
pub fn Location.item<K: Json>(self, key: K) -> Location { @then(item_step(key)) }

// What `item` adds to a location.
internal fn item_step<K: Json>(key: K) -> Text {
  value = canonical.spelled(key)
  step = if value.starts_with("[") { value } else { "[{value}]" }
  if step.size <= max_spelled_key { step } else { "[{canonical.hash(step)}]" }
}

internal fn Location.then(self, step: Str) -> Location { shortened(@path + step) }

// Steps into a list whose items have no key. An item that moves gets a different location.
pub fn Location.position(self, index: Size) -> Location { shortened("{@path}[#{index}]") }

// Replaces the path's start with its hash until it fits. Where the cuts fall doesn't depend on the
// steps, so a path that was saved in full becomes the same location as one that's built.
fn shortened(take path: Text) -> Location {
  proved require path.starts_with("$")
  claim if (old path).size <= max_path { result.path == old path }

  if path.size <= max_path { return Location { path } }
  var start = "", rest: Str = path
  while start.size + rest.size > max_path {
    decreases rest.size

    cut = rest.first_bytes(hashed_start - start.size)
    start = "$({canonical.hash(start + cut)})"
    rest = rest[cut.size..]
  }

  Location { path: start + rest }
}
