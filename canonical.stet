// How a value is spelled and how a text is hashed. The pins and the locations in users' saved
// baselines are made with both, so neither may change.

import codec
import json { Json }
import sha256

const hash_prefix = "sha256:"

// The one text that all values which are equal as JSON share. sorted_json.stet has to match it.
pub fn spelled<V: Json>(value: V) -> Text {
  json.normalize(json.encode(value)) catch _ { panic("a value is JSON of under 1 GiB") }
}

pub fn hash(text: Str) -> Text {
  claim is_hash(result)

  digest = sha256.sha256(text)
  proof codec.hex_digits_match_bytes(digest)
  hash_prefix + codec.hex(digest)
}

pub fn is_hash(text: Str) -> Bool {
  text.size == hash_prefix.size + 64
    and text.starts_with(hash_prefix)
    and text.bytes[hash_prefix.size..].all(byte => byte is '0'..='9' | 'a'..='f')
}
