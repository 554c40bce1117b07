// Works out the order of the keyed lists in a value. That can depend on the JSON of all that's
// inside their items, so JSON that's made for an inner list is kept for the outer ones.

part of keys

// Only a value that is or holds a keyed list has a layout.
type Layout {
  // This is none unless the value is itself a keyed list.
  order: Order? = none,

  // The layouts of its items or members, by their tokens before any sorting.
  inner: Map<Text, Layout> = Map(),
  spelling: Spelling = :unknown,
}

// The index of the item that goes to each position, and the position that each index goes to.
type Order { indexes: List<Size>, positions: List<Size> }
  claim @positions.size == @indexes.size
    and every index, position in @positions { @indexes.get(position) == index }

fn Order.of(take indexes: List<Size>) -> Order {
  proved require every index in 0..indexes.size { indexes.has(index) }

  var positions = List<Size>.filled(indexes.size, 0)
  for position, index in indexes { positions[index] = position }

  Order { indexes, positions }
}

// A sorted value's JSON. Once that's part of its parent's, only its place there is kept.
type Spelling = unknown | own(Text) | in_parent(from: Size, to: Size)

fn lay_out(keys: Keys, value: Tree, edit trail: List<Text?>) -> Layout? {
  claim trail == old trail
  decreases value.weight()

  keyed = keys.keyed_list(value, trail)
  var layout = Layout {}
  for index, inner in children(value) {
    if inner is not :list(_) | :object(_) { continue }
    token = token_at(value, index)
    trail.push(trail_step(token, is_keyed_item: keyed is not none))
    if lay_out(keys, inner, edit trail) is some(found) { layout.inner[token] = found }
    _ = trail.pop()
  }

  if keyed is some(list) { layout.order = layout.order_of(children(value), list.parts) }
  if keyed is none and layout.inner.is_empty() { none } else { layout }
}

fn Layout.index_at(self, position: Size) -> Size {
  if @order is some(order) { order.indexes[position] } else { position }
}

// Looks in the sorted value for the child that was at `token`.
fn Layout.moved_child(self, sorted: Tree, token: Str) -> read Tree? {
  if sorted is :list(items) and @order is some(order) {
    return items.get(try order.positions.get(try pointer.index(token)))
  }

  child(sorted, token)
}

// Sorts items as a program would by hand, by their keys, so that its pins still match. Keys may be
// equal or missing, so the whole item settles a tie. Saved baselines depend on this order.
fn Layout.order_of(edit self, items: [Tree], parts: [KeyPart]) -> Order {
  ranks = List.filled_by(
    items.size,
    index => parts.map(part => @rank_inside("{index}", items[index], part.tokens, "")),
  )

  var indexes = List<Size>.filled_by(items.size, index => index)
  indexes.sort_by(index => ranks[index][..])
  if any i in 1..indexes.size { ranks[indexes[i - 1]] == ranks[indexes[i]] } {
    texts = List.filled_by(items.size, index => {
      edit inner = @inner.get("{index}") else return canonical.spelled(items[index])
      inner.spelled(items[index], "")
    })

    indexes.sort_by(index => (ranks[index][..], texts[index][..]))
  }

  Order.of(indexes)
}

// Numbers come first, then texts, and then the rest. JSON's own order would put 10 before 9.
type Rank = (Int, F64, Text)

fn rank(part: Tree) -> Rank {
  if part is :text(text) { return (1, 0.0, text) }
  rank_of_spelled(canonical.spelled(part))
}

fn rank_of_spelled(take spelled: Text) -> Rank {
  if spelled.to_float() is some(number) { (0, number, spelled) } else { (2, 0.0, spelled) }
}

// Ranks what `part` leads to from the item or the member at `token`, once that's sorted. Here and
// below, `around` is the JSON of this value's parent, if that's known.
fn Layout.rank_inside(edit self, token: Str, value: Tree, part: [Text], around: Str) -> Rank {
  edit inner = @inner.get(token) else return rank(descendant(value, part) else :null)
  text = @spelling.text(around) else ""
  step = part.first() else return rank_of_spelled(inner.spelled(value, text))
  next = inner.before_sorting(step) else return rank(:null)
  inner.rank_inside(next, child(value, next) else return rank(:null), part[1..], text)
}

fn Layout.before_sorting(self, token: Str) -> Text? {
  order = @order else return token
  "{try order.indexes.get(try pointer.index(token))}"
}

fn Spelling.text(self, around: Str) -> Str? {
  match self {
    :unknown => none
    :own(text) => text
    :in_parent(from, to) => around[from..to]
  }
}

// What `canonical.spelled` would give for the value, once it's sorted. To call that would spell a
// nested list again for each list around it.
fn Layout.spelled(edit self, value: Tree, around: Str) -> Text {
  if @spelling.text(around) is some(known) { return known }
  var text = ""
  @write(value, edit text)
  @spelling = :own(text)
  text
}

fn Layout.write(edit self, value: Tree, edit out: Text) {
  if @spelling is :own(text) { return out.add(text) }
  (start, values) = (out.size, children(value))
  names = if value is :object(fields) {
    fields.names.map(name => canonical.spelled(name))
  } else {
    []
  }

  var indexes = copy (@order?.indexes else List<Size>.filled_by(values.size, index => index))

  // Members go by their names as they're written, without the closing quote.
  if value is :object(_) {
    indexes.sort_by(index => names[index][..names[index].size - 1])
  }

  out.push(if value is :object(_) { '{' } else { '[' })
  for done, index in indexes {
    if done > 0 { out.push(',') }
    if value is :object(_) { out.add("{names[index]}:") }
    if edit @inner.get(token_at(value, index)) is some(inner) {
      from = out.size - start
      inner.write(values[index], edit out)
      inner.spelling = :in_parent(from, out.size - start)
    } else {
      out.add(canonical.spelled(values[index]))
    }
  }

  out.push(if value is :object(_) { '}' } else { ']' })
}
