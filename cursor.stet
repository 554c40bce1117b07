// Follows tokens into a record, and keeps the trail that decides which lists are keyed.

part of keys

// The value is none once a token has led to nothing.
type Cursor { value: read Tree?, trail: List<Text?> = [] }

// Steps to the child at `token`. If that's a step into a keyed list, returns its declaration. It's
// inline because it runs for each token of each pointer.
inline fn Cursor.enter(edit self, keys: Keys, token: Str) -> read KeyedList? {
  from keys

  list = if @value is some(parent) { keys.keyed_list(parent, @trail) } else { none }
  @value = if @value is some(parent) { child(parent, token) } else { none }
  @trail.push(trail_step(token, is_keyed_item: list is not none))
  list
}

// The cursor at the end of a pointer.
fn Cursor.at(keys: Keys, record: Tree, tokens: [Text]) -> Cursor {
  from record
  claim result.is_at(keys, record, tokens)

  var cursor = Cursor { value: record }
  for token in tokens { _ = cursor.enter(keys, token) }

  cursor
}
