// What an item's key is made of.

part of proved

// A key is made of the item's own values, so a part that's there is never taken for null.
pub proof fn key_has_own_values(keys: Keys, list: KeyedList, item: Tree, trail: [Text?]) {
  claim if list.key(keys, item, trail) is some(key) {
    identical(key, list.parts.map(part => value_at(item, part.tokens) else :null))
  }

  prove every part in list.parts {
    is_true_of(part_at(keys, item, trail, part.tokens), item, part.tokens)
  } by {
    part_is_true(keys, item, trail, part.tokens)
  }
}

// A pointer only gets a location if each keyed item on its way has every part that isn't optional.
pub proof fn located_items_have_parts(keys: Keys, record: Tree, tokens: [Text], depth: Int) {
  require location_at(keys, record, tokens) is not none, 0 <= depth < tokens.size

  spec to_list = tokens[..depth]
  claim if declaration(keys, value_at(record, to_list), trail_to(keys, record, to_list))
      is some(list) {
    value_at(record, tokens[..depth + 1]) is some(item)
      and every part in list.parts { part.is_optional or value_at(item, part.tokens) is not none }
  }

  stays_refused(keys, record, tokens, depth + 1)
  if declaration(keys, value_at(record, to_list), trail_to(keys, record, to_list)) is some(list)
      and value_at(record, tokens[..depth + 1]) is some(item) {
    spec trail = trail_to(keys, record, tokens[..depth + 1])
    prove every part in list.parts {
      part.is_optional or value_at(item, part.tokens) is not none
    } by {
      part_is_true(keys, item, trail, part.tokens)
    }
  }
}

// What was read for a part agrees with what its pointer leads to.
spec fn is_true_of(reading: PartValue, item: Tree, part: [Text]) -> Bool {
  match reading {
    :found(value) => value_at(item, part) is some(own) and identical(own, value)
    :missing => value_at(item, part) is none
    :meets_keyed_list => true
  }
}

proof fn part_is_true(keys: Keys, value: Tree, trail: [Text?], part: [Text]) {
  claim is_true_of(part_at(keys, value, trail, part), value, part)
  decreases part.size

  if part.first() is some(token) {
    trees.first_step(value, part)
    if child_at(value, token) is some(inner) {
      part_is_true(keys, inner, trail + [token], part[1..])
    }
  }
}
