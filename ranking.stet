// Decides the order of one keyed list's items. Saved baselines depend on it.

part of sorting

// Sorts items as a program would by hand, by their keys, so that its pins still match. Keys may be
// equal or missing, so the whole item settles a tie. Saved baselines depend on this order.
fn Layout.order_of(edit self, items: [Tree], parts: [KeyPart]) -> Order {
  ranks = List.filled_by(
    items.size,
    index => parts.map(part => @rank_inside("{index}", items[index], part.tokens, "")),
  )

  var indexes = List<Size>.filled_by(items.size, index => index)
  indexes.sort_by(index => ranks[index][..])
  if any i in 1..indexes.size { ranks[indexes[i - 1]] == ranks[indexes[i]] } {
    texts = List.filled_by(items.size, index => {
      edit inner = @inner.get("{index}") else return canonical.spelled(items[index])
      inner.spelled(items[index], "")
    })

    indexes.sort_by(index => (ranks[index][..], texts[index][..]))
  }

  Order.of(indexes)
}

// Numbers come first, then texts, and then the rest. JSON's own order would put 10 before 9.
type Rank = (Int, F64, Text)

fn rank(part: Tree) -> Rank {
  if part is :text(text) { return (1, 0.0, text) }
  rank_of_spelled(canonical.spelled(part))
}

fn rank_of_spelled(take spelled: Text) -> Rank {
  if spelled.to_float() is some(number) { (0, number, spelled) } else { (2, 0.0, spelled) }
}

// Ranks what `part` leads to from the item or the member at `token`, once that's sorted. Here and
// below, `around` is the JSON of this value's parent, if that's known.
fn Layout.rank_inside(edit self, token: Str, value: Tree, part: [Text], around: Str) -> Rank {
  edit inner = @inner.get(token) else return rank(descendant(value, part) else :null)
  text = @spelling.text(around) else ""
  step = part.first() else return rank_of_spelled(inner.spelled(value, text))
  next = inner.before_sorting(step) else return rank(:null)
  inner.rank_inside(next, child(value, next) else return rank(:null), part[1..], text)
}

fn Layout.before_sorting(self, token: Str) -> Text? {
  order = @order else return token
  "{try order.indexes.get(try pointer.index(token))}"
}
