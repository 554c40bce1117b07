// Says what a sorted value has in common with the one that it was made from.

part of sorting

// The second value is the first, except that a keyed list's items may be anywhere in that list.
pub spec fn is_reordering(keys: Keys, a: Tree, b: Tree, trail: [Text?]) -> Bool {
  decreases a.weight()

  match a {
    :list(items) => b is :list(moved)
      and moved.size == items.size
      and if declaration(keys, a, trail) is none {
        every i, item in items { is_reordering(keys, item, moved[i], trail + ["{i}"]) }
      } else {
        (every item in items {
          any each in moved { is_reordering(keys, item, each, trail + [none]) }
        })
          and every each in moved {
            any item in items { is_reordering(keys, item, each, trail + [none]) }
          }
      }
    :object(fields) => b is :object(others)
      and others.names == fields.names
      and every i, name in fields.names {
        is_reordering(keys, fields.values[i], others.values[i], trail + [name])
      }
    else => identical(a, b)
  }
}

// It's a reordering, in which the layout finds each value that holds a keyed list.
spec fn is_laid_out(keys: Keys, a: Tree, b: Tree, layout: Layout, trail: [Text?]) -> Bool {
  decreases a.weight()

  is_reordering(keys, a, b, trail) and every token, inner in layout.inner {
    if child_at(a, token) is some(was) and layout.moved_child(b, token) is some(now) {
      is_laid_out(
        keys,
        was,
        now,
        inner,
        trail + [if declaration(keys, a, trail) is none { token } else { none }],
      )
    }
  }
}

spec fn Layout.position_of(self, index: Int) -> Int { @order?.positions.get(index) else index }

spec fn Layout.step(self, token: Str) -> Text? {
  if @order is none { token } else { none }
}

// The same, for the child that was at `token` in the value that has this layout.
spec fn is_moved(
  keys: Keys,
  was: Tree,
  now: Tree,
  layout: Layout,
  token: Str,
  trail: [Text?],
) -> Bool {
  is_reordering(keys, was, now, trail + [layout.step(token)])
    and if layout.inner.get(token) is some(inner) {
      is_laid_out(keys, was, now, inner, trail + [layout.step(token)])
    }
}

proof fn is_own_reordering(keys: Keys, value: Tree, trail: [Text?]) {
  claim is_reordering(keys, value, value, trail)
  decreases value.weight()

  match value {
    :list(items) => {
      prove every i, item in items {
        is_reordering(keys, item, item, trail + ["{i}"])
          and is_reordering(keys, item, item, trail + [none])
      } by {
        is_own_reordering(keys, item, trail + ["{i}"])
        is_own_reordering(keys, item, trail + [none])
      }
    }
    :object(fields) => {
      prove every i, name in fields.names {
        is_reordering(keys, fields.values[i], fields.values[i], trail + [name])
      } by {
        is_own_reordering(keys, fields.values[i], trail + [name])
      }
    }
    else => {}
  }
}
