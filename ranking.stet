// Decides the order of one keyed list's items. Saved baselines depend on it.

part of sorting

// Sorts items as a program would by hand, by their keys, so that its pins still match. Keys may be
// equal or missing, so the whole item settles a tie.
fn Layout.order_of(edit self, items: [Tree], parts: [KeyPart]) -> Order {
  ranks =
    List.filled_by(items.size, index => parts.map(part => @rank_part(items, index, part.tokens)))

  var indexes = List<Size>.filled_by(items.size, index => index)
  indexes.sort_by(index => ranks[index][..])
  if any i in 1..indexes.size { ranks[indexes[i - 1]] == ranks[indexes[i]] } {
    texts = List.filled_by(items.size, index => {
      edit inner = @inner.get("{index}") else return canonical.spelled(items[index])
      inner.spelled(items[index])
    })

    indexes.sort_by(index => (ranks[index][..], texts[index][..]))
  }

  Order.of(indexes)
}

// Numbers come first, then texts, and then the rest. JSON's own order would put 10 before 9.
type Rank = (Int, F64, Text)

fn rank(part: Tree) -> Rank {
  if part is :text(text) { return (1, 0.0, text) }
  rank_of_spelled(canonical.spelled(part))
}

fn rank_of_spelled(take spelled: Text) -> Rank {
  if spelled.to_float() is some(number) { (0, number, spelled) } else { (2, 0.0, spelled) }
}

// Ranks one part of an item's key, as it will be once the lists inside that item are sorted. A part
// that's missing ranks as null.
fn Layout.rank_part(edit self, items: [Tree], index: Size, part: [Text]) -> Rank {
  item = items[index]
  edit inner = @inner.get("{index}") else return rank(descendant(item, part) else :null)
  tokens = inner.before_sorting(part) else return rank(:null)
  if inner.spelled_at(item, tokens) is some(spelled) { return rank_of_spelled(spelled) }
  rank(descendant(item, tokens) else :null)
}

// Turns tokens that lead into the sorted value into those that lead to the same place before it's
// sorted. This is none if they name an item that a keyed list doesn't have.
fn Layout.before_sorting(self, tokens: [Text]) -> List<Text>? {
  var earlier = copy tokens, layout: read Layout = self
  for edit token in earlier {
    if layout.order is some(order) { token = "{try order.indexes.get(try pointer.index(token))}" }
    layout = layout.inner.get(token) else break
  }

  earlier
}
