// Says which lists are keyed and what an item's key is, for the claims about them.

part of keys

// The first declaration that applies to a value, if it's a list.
internal spec fn declaration(keys: Keys, value: Tree?, trail: [Text?]) -> KeyedList? {
  if value is not some(:list(_)) { return none }
  keys.lists[try keys.lists.find_where(list => list.applies(trail))]
}

spec fn KeyedList.applies(self, trail: [Text?]) -> Bool {
  (trail.size == @pattern.size or (@is_at_any_depth and trail.size > @pattern.size))
    and every i, token in @pattern {
      token == "*" or trail[trail.size - @pattern.size + i] == token
    }
}

// The tokens, with none in place of each keyed item's index.
internal spec fn trail_to(keys: Keys, record: Tree, tokens: [Text]) -> [Text?] {
  claim result.size == tokens.size and every i, step in result { step is none or step == tokens[i] }

  token = tokens.last() else return []
  parent = tokens[..tokens.size - 1]
  trail = trail_to(keys, record, parent)
  if declaration(keys, value_at(record, parent), trail) is none {
    trail + [token]
  } else {
    trail + [none]
  }
}

spec fn Cursor.is_at(self, keys: Keys, record: Tree, tokens: [Text]) -> Bool {
  identical(@value, value_at(record, tokens)) and @trail == trail_to(keys, record, tokens)
}

// The value is a keyed list, or has one somewhere inside it.
internal spec fn has_keyed_list(keys: Keys, value: Tree, trail: [Text?]) -> Bool {
  decreases value.weight()

  declaration(keys, value, trail) is not none or any token: Text {
    child_at(value, token) is some(inner) and has_keyed_list(keys, inner, trail + [token])
  }
}

// This is none if the key can't be read.
internal spec fn KeyedList.key(self, keys: Keys, item: Tree, trail: [Text?]) -> [Tree]? {
  if any part in @parts { not part.accepts(part_at(keys, item, trail, part.tokens)) } {
    return none
  }

  @parts.map(part => part_at(keys, item, trail, part.tokens).or_null())
}

internal spec fn part_at(keys: Keys, value: Tree, trail: [Text?], part: [Text]) -> PartValue {
  token = part.first() else {
    return if has_keyed_list(keys, value, trail) { :meets_keyed_list } else { :found(value) }
  }

  if declaration(keys, value, trail) is not none { return :meets_keyed_list }
  inner = child_at(value, token) else return :missing
  part_at(keys, inner, trail + [token], part[1..])
}

spec fn KeyPart.accepts(self, reading: PartValue) -> Bool {
  reading is :found(_) or (reading is :missing and @is_optional)
}

spec fn PartValue.or_null(self) -> Tree {
  if self is :found(value) { value } else { :null }
}

spec fn ItemKey.step(self) -> Text? {
  if self is :keyed(step) { step } else { none }
}
