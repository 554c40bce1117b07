// Reads an item's key, or finds the part that keeps it from having one.

part of keys

// What a keyed item adds to its list's location, or the part that keeps it from having one.
type ItemKey = keyed(step: Text) | missing(part: Text) | meets_keyed_list(part: Text)

// Here and below, `trail` leads to the item or the value that comes with it.
fn KeyedList.read_key(self, keys: Keys, item: Tree, trail: [Text?]) -> ItemKey {
  claim result.step()
    == if @key(keys, item, trail) is some(key) { item_step_for_proof(key) } else { none }

  var values = List<Tree>()
  for part in @parts {
    values.push(match key_part(keys, item, trail, part.tokens) {
      :found(value) => value
      :missing if part.is_optional => :null
      :missing => return :missing(part.text)
      :meets_keyed_list => return :meets_keyed_list(part.text)
    })
  }

  :keyed(item_step(values))
}

// A part that holds a keyed list or is inside one has no value, since reordering would change it.
internal type PartValue = found(Tree) | missing | meets_keyed_list

fn key_part(keys: Keys, item: Tree, trail: [Text?], part: [Text]) -> PartValue {
  claim identical(result, part_at(keys, item, trail, part))

  var cursor = Cursor { value: item, trail: copy trail }
  for done, token in part {
    invariant identical(
      part_at(keys, item, trail, part),
      if cursor.value is some(value) {
        part_at(keys, value, cursor.trail, part[done..])
      } else {
        PartValue.missing
      },
    )

    if cursor.enter(keys, token) is not none { return :meets_keyed_list }
  }

  value = cursor.value else return :missing
  if holds_keyed_list(keys, value, edit cursor.trail) { :meets_keyed_list } else { :found(value) }
}
