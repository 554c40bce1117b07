// Says where in a record a violation is, in a way that survives the reordering of keyed lists.

import codec
import json { Json }
import sha256

// A longer key is written as its hash. Otherwise whoever writes a record could have one huge key
// copied into each of that item's violations. Saved baselines depend on this number.
const max_spelled_key = 256

// Each violation holds its whole location, so with no limit, whoever writes a record could make it
// cost the square of its size.
const max_path = 1024

const plain_name_bytes = ascii_set_where(c => c is 'a'..='z' | 'A'..='Z' | '0'..='9' | '_')

// A path from the top of a record, which prints as $.lines["A-1"].notes[#0]. Each step has just one
// spelling and shows where it ends, so two paths have the same text only if they're the same path.
pub type Location { path: Text }
  claim @path.starts_with("$") and @path.size <= max_path

pub Location is Equal, Ordered

// The steps aren't parsed when one is read. A misspelled path matches no violation, so it's no
// risk.
pub Location is Shown, FromText {
  fn text(self) -> Text { @path }
  fn read(text: Str) -> Location? {
    if text.starts_with("$") { Location { path: text } } else { none }
  }
}

// The record as a whole.
pub fn Location.root() -> Location { Location { path: "$" } }

// Steps into a field of an object.
pub fn Location.member(self, name: Str) -> Location {
  is_plain = not name.is_empty() and name.bytes.all(byte => plain_name_bytes.has(byte))
  Location { path: if is_plain { "{@path}.{name}" } else { "{@path}.{json.quote(name)}" } }
}

// Steps into the list item that has this key, wherever in the list it is. The key is usually a text
// or a number. For a key of several parts, pass a tuple or a list.
pub fn Location.item<K: Json>(self, key: K) -> Location {
  value = json.normalize(json.encode(key)) catch _ { panic("a key is JSON of less than 1 GiB") }
  step = if value.starts_with("[") { value } else { "[{value}]" }
  if step.size <= max_spelled_key { return Location { path: @path + step } }
  Location { path: "{@path}[sha256:{codec.hex(sha256.sha256(step))}]" }
}

// Steps into a list whose items have no key. An item that moves gets a different location.
pub fn Location.position(self, index: Size) -> Location { Location { path: "{@path}[#{index}]" } }
