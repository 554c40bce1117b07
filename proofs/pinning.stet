// Says which pin a locator gives, with no cache, for the claims about it.

part of keys

pub spec fn value_of(record: Tree, at: Str) -> Tree? { value_at(record, try tokens_for_proof(at)) }

// The pin that a locator gives for this pointer, if it leads to a value.
pub spec fn Keys.pin_of(self, record: Tree, at: Str) -> Pin? {
  pin_at(self, record, try tokens_for_proof(at))
}

// The same, for a pointer's tokens.
spec fn pin_at(keys: Keys, record: Tree, tokens: [Text]) -> Pin? {
  (value, trail) = (try value_at(record, tokens), trail_to(keys, record, tokens))
  if not has_keyed_list(keys, value, trail) { return pin_for_proof(value) }
  if try is_sorted_alone_for_proof(value) {
    return pin_for_proof((try sorted_for_proof(keys, value, trail)).value)
  }

  found_pin_for_proof(try sorted_for_proof(keys, record, []), tokens)
}

// These only wrap code for the definitions above, as those in proofs/locator.stet do.
fn pin_for_proof(value: Tree) -> Pin? { Pin.of(value) }
fn is_sorted_alone_for_proof(value: Tree) -> Bool? { is_sorted_alone(value) }

fn sorted_for_proof(keys: Keys, value: Tree, trail: [Text?]) -> Sorted? {
  Sorted.of(keys, value, trail)
}

fn found_pin_for_proof(sorted: Sorted, tokens: [Text]) -> Pin? { Pin.of(sorted.find(tokens)) }
