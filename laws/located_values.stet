// Which value a locator pins a violation to.

part of proved

// A locator's pin is that of the value at the pointer, with only its keyed lists reordered. If it
// has none, that's the pin that a program would make by hand.
pub proof fn pins_own_value(keys: Keys, record: Tree, at: Str) {
  claim if keys.pin_of(record, at) is some(found) {
    tokens_for_proof(at) is some(tokens)
      and value_at(record, tokens) is some(value)
      and (found == Pin.of(value)
        or (has_keyed_list(keys, value, trail_to(keys, record, tokens)) and any sorted: Tree {
          is_reordering(keys, value, sorted, trail_to(keys, record, tokens))
            and found == Pin.of(sorted)
        }))
  }
}

// Once a locator's violation is tolerated, the same rule and excess is accepted again only for a
// value with the same pin, so never for one that's absent. That's unless there was no value to pin.
pub fn accepts_located(
  keys: Keys,
  rule: Str,
  excess: Excess,
  before: Tree,
  was_at: Str,
  after: Tree,
  now_at: Str,
  today: Date,
) -> Bool {
  claim if succeeds and result and value_of(before, was_at) is not none {
    value_of(after, now_at) is not none
      and keys.pin_of(after, now_at) == keys.pin_of(before, was_at)
  }

  var earlier = keys.locator(before), later = keys.locator(after), baseline = Baseline.new()
  baseline.tolerate([earlier.violation(rule, was_at, excess)], :forever)
  accepts_value(
    baseline,
    Edit { violations: [later.violation(rule, now_at, excess)], day: today },
    0,
  )
}
