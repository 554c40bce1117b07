// Stands for the value that broke a rule, without holding it, since it may be personal or huge.

import json { Json }
import ./canonical

// The hash of a JSON value. Saved baselines depend on how it's made. Its text is shared, which
// keeps a mark small, since marks are sorted and copied whether or not they have pins.
pub type Pin { spelling: Frozen<Text> }
  claim canonical.is_hash(@spelling)

pub Pin is Equal, Ordered

pub Pin is Shown, FromText {
  fn text(self) -> Text { @spelling }
  fn read(text: Str) -> Pin? {
    if canonical.is_hash(text) { Pin { spelling: Frozen.of(Text(text)) } } else { none }
  }
}

// Values that are equal as JSON have the same pin: 1 is 1.0 but isn't "1", and a list's order
// matters but that of an object's members doesn't.
pub fn Pin.of<V: Json>(value: V) -> Pin {
  Pin { spelling: Frozen.of(canonical.hash(canonical.spelled(value))) }
}
