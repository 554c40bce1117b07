// Stands for the value that broke a rule, without holding it, since it may be personal or huge.

import codec
import json { Json }
import sha256

const prefix = "sha256:"

// The hash of a JSON value. Saved baselines depend on how it's made. Its text is shared, which
// keeps a mark small, since marks are sorted and copied whether or not they have pins.
pub type Pin { spelling: Frozen<Text> }
  claim is_well_formed(@spelling)

pub Pin is Equal, Ordered

pub Pin is Shown, FromText {
  fn text(self) -> Text { @spelling }
  fn read(text: Str) -> Pin? {
    if is_well_formed(text) { Pin { spelling: Frozen.of(Text(text)) } } else { none }
  }
}

// Values that are equal as JSON have the same pin: 1 is 1.0 but isn't "1", and a list's order
// matters but that of an object's members doesn't.
pub fn Pin.of<V: Json>(value: V) -> Pin {
  digest = sha256.sha256(spelled(value))
  proof codec.hex_digits_match_bytes(digest)
  Pin { spelling: Frozen.of(prefix + codec.hex(digest)) }
}

// The one text that all values which are equal as JSON share.
pub fn spelled<V: Json>(value: V) -> Text {
  json.normalize(json.encode(value)) catch _ { panic("a value is JSON of under 1 GiB") }
}

fn is_well_formed(text: Str) -> Bool {
  text.size == prefix.size + 64
    and text.starts_with(prefix)
    and text.bytes[prefix.size..].all(byte => byte is '0'..='9' | 'a'..='f')
}
