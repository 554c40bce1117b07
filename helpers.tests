import time { Date }
import ./ratchet { Excess, Location, Violation }

pub fn day(text: Str) -> Date { Date.parse(text) else panic("a test's dates are valid") }

// A violation in one of the record's own fields.
pub fn broken(rule: Str, field: Str, excess: Excess) -> Violation {
  Violation { rule, location: Location.root().member(field), excess }
}
