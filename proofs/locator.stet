// Says which location a locator gives, with no cache, for the claims about it.

part of keys

pub spec fn Locator.is_for(self, keys: Keys, record: Tree) -> Bool {
  identical(@keys, keys) and identical(@record, record)
}

// The location that a locator gives for this pointer, or none if it refuses the pointer.
pub spec fn Keys.location_of(self, record: Tree, at: Str) -> Location? {
  location_at(self, record, try tokens_for_proof(at))
}

// This is none if the pointer is refused.
internal spec fn location_at(keys: Keys, record: Tree, tokens: [Text]) -> Location? {
  token = tokens.last() else return Location.root()
  parent = tokens[..tokens.size - 1]
  location = try location_at(keys, record, parent)
  if value_at(record, parent) is not some(:list(_)) { return member_for_proof(location, token) }
  if declaration(keys, value_at(record, parent), trail_to(keys, record, parent)) is not none {
    then_for_proof(location, try step_to(keys, record, tokens))
  } else {
    position_for_proof(location, try pointer.index(token))
  }
}

// What the keyed item that these tokens lead to adds to its list's location.
spec fn step_to(keys: Keys, record: Tree, tokens: [Text]) -> Text? {
  if tokens.size == 0 { return none }
  parent = tokens[..tokens.size - 1]
  list = try declaration(keys, value_at(record, parent), trail_to(keys, record, parent))
  item_step_for_proof(
    try list.key(keys, try value_at(record, tokens), trail_to(keys, record, tokens))
  )
}

// The second pointer follows the first into another version of the record. In a keyed list it may
// go to any index whose item has the same key, or from one unreadable key to another. Everywhere
// else it takes the same step.
pub spec fn Keys.follows(self, before: Tree, was_at: Str, after: Tree, now_at: Str) -> Bool {
  tokens_for_proof(was_at) is some(was)
    and tokens_for_proof(now_at) is some(now)
    and tokens_follow(self, before, was, after, now)
}

internal spec fn tokens_follow(
  keys: Keys,
  before: Tree,
  was: [Text],
  after: Tree,
  now: [Text],
) -> Bool {
  was.size == now.size and every depth in 1..=was.size {
    step_follows(keys, before, was[..depth], after, now[..depth])
  }
}

spec fn step_follows(keys: Keys, before: Tree, was: [Text], after: Tree, now: [Text]) -> Bool {
  if was.size == 0 or now.size == 0 { return false }
  (was_in, now_in) = (was[..was.size - 1], now[..now.size - 1])
  if (value_at(before, was_in) is some(:list(_))) != (value_at(after, now_in) is some(:list(_))) {
    return false
  }

  if declaration(keys, value_at(before, was_in), trail_to(keys, before, was_in)) is some(list) {
    value_at(before, was) is some(item)
      and value_at(after, now) is some(moved)
      and identical(
        list.key(keys, item, trail_to(keys, before, was)),
        list.key(keys, moved, trail_to(keys, after, now)),
      )
  } else {
    was.last() == now.last()
  }
}

internal proof fn stays_refused(keys: Keys, record: Tree, tokens: [Text], depth: Int) {
  require 0 <= depth <= tokens.size
  claim location_at(keys, record, tokens[..depth]) is not none
    or location_at(keys, record, tokens) is none
  decreases tokens.size - depth

  if depth < tokens.size { stays_refused(keys, record, tokens, depth + 1) }
}

// A spec can only call code that allocates through a function whose result is optional. To a proof,
// that's none if the call doesn't return.
fn member_for_proof(location: Location, name: Str) -> Location? { location.member(name) }
fn item_step_for_proof(key: List<Tree>) -> Text? { item_step(key) }
fn then_for_proof(location: Location, step: Str) -> Location? { location.then(step) }
fn position_for_proof(location: Location, index: Size) -> Location? { location.position(index) }

internal fn tokens_for_proof(at: Str) -> List<Text>? {
  pointer.tokens(at) catch _ { return none }
}
