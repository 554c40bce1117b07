// Sorts the keyed lists in a value, so that its pin doesn't depend on the order that they came in.
// `lay_out` works out where each item goes, and `in_key_order` then makes the sorted copy.

part ranking, sorted_json, proofs/sorting

import json { Tree }
import ./canonical
import ./keys { KeyPart, Keys, declaration, trail_step, trail_to }
import ./pointer
import ./trees { child, child_at, children, descendant, token_at, value_at }

// A copy of a value with each keyed list in it sorted.
pub type Sorted { pub readonly value: Tree, layout: Layout }

// The value has to be or hold a keyed list.
pub fn Sorted.of(keys: Keys, value: Tree, trail: [Text?]) -> Sorted {
  claim is_laid_out(keys, value, result.value, result.layout, trail)

  var inner_trail = copy trail
  layout = lay_out(keys, value, edit inner_trail) else panic("the value holds a keyed list")
  Sorted { value: in_key_order(keys, value, layout, edit inner_trail), layout }
}

// Finds, in a sorted record, the value that was at `tokens`. It has to be or hold a keyed list.
pub fn Sorted.find(self, tokens: [Text]) -> read Tree {
  from self
  claim every keys: Keys {
    every record: Tree {
      if is_laid_out(keys, record, @value, @layout, []) and value_at(record, tokens) is some(own) {
        is_reordering(keys, own, result, trail_to(keys, record, tokens))
      }
    }
  }

  var value: read Tree = @value, layout: read Layout = @layout
  for depth, token in tokens {
    invariant every keys: Keys {
      every record: Tree {
        if is_laid_out(keys, record, @value, @layout, [])
            and value_at(record, tokens[..depth]) is some(own) {
          is_laid_out(keys, own, value, layout, trail_to(keys, record, tokens[..depth]))
        }
      }
    }

    value = layout.moved_child(value, token) else panic("the pointer leads to a value")
    layout = layout.inner.get(token) else panic("the value holds a keyed list")
  }

  value
}

// Where the items of a value's keyed lists go. Only a value that is or holds one has a layout.
type Layout {
  // This is none unless the value is itself a keyed list.
  order: Order? = none,

  // The layouts of its items or members, by their tokens before any sorting.
  inner: Map<Text, Layout> = Map(),

  // Only the ranking uses this.
  spelling: Spelling = :unknown,
}

// The index of the item that goes to each position, and the position that each index goes to.
type Order { indexes: List<Size>, positions: List<Size> }
  claim @positions.size == @indexes.size
    and every index, position in @positions { @indexes.get(position) == index }

fn Order.of(take indexes: List<Size>) -> Order {
  proved require every index in 0..indexes.size { indexes.has(index) }

  var positions = List<Size>.filled(indexes.size, 0)
  for position, index in indexes { positions[index] = position }

  Order { indexes, positions }
}

fn Layout.index_at(self, position: Size) -> Size {
  if @order is some(order) { order.indexes[position] } else { position }
}

// Looks in the sorted value for the child that was at `token`.
fn Layout.moved_child(self, sorted: Tree, token: Str) -> read Tree? {
  if sorted is :list(items) and @order is some(order) {
    return items.get(try order.positions.get(try pointer.index(token)))
  }

  child(sorted, token)
}

// Inner lists are ordered first, since an item's rank can depend on their order.
fn lay_out(keys: Keys, value: Tree, edit trail: List<Text?>) -> Layout? {
  claim trail == old trail
  decreases value.weight()

  keyed = keys.keyed_list(value, trail)
  var layout = Layout {}
  for index, inner in children(value) {
    if inner is not :list(_) | :object(_) { continue }
    token = token_at(value, index)
    trail.push(trail_step(token, is_keyed_item: keyed is not none))
    if lay_out(keys, inner, edit trail) is some(found) { layout.inner[token] = found }
    _ = trail.pop()
  }

  if keyed is some(list) { layout.order = layout.order_of(children(value), list.parts) }
  if keyed is none and layout.inner.is_empty() { none } else { layout }
}

fn in_key_order(keys: Keys, value: Tree, layout: Layout, edit trail: List<Text?>) -> Tree {
  claim trail == old trail and is_laid_out(keys, value, result, layout, trail)
  decreases 2 * value.weight()

  // Whatever the layout says, it can only move the items of a keyed list.
  size: Size? = keys.keyed_list(value, trail).map(_ => children(value).size)
  if layout.order?.indexes.size != size { panic("the layout is the value's own") }
  match value {
    :list(items) => {
      var sorted = List<Tree>()
      for position in 0..items.size {
        invariant trail == old trail and sorted.size == position
        invariant every done in 0..position {
          items.get(layout.index_at(done)) is some(item)
            and is_moved(keys, item, sorted[done], layout, "{layout.index_at(done)}", trail)
        }

        index = layout.index_at(position)
        sorted.push(child_in_key_order(keys, items[index], layout, "{index}", edit trail))
      }

      prove every index, item in items {
        sorted.get(layout.position_of(index)) is some(now)
          and is_moved(keys, item, now, layout, "{index}", trail)
      }

      :list(sorted)
    }
    :object(fields) => {
      var members = List<(Str, Tree)>()
      for index, name in fields.names {
        invariant trail == old trail and members.size == index
        invariant every done in 0..index {
          members[done].0 == fields.names[done]
            and is_moved(
              keys,
              fields.values[done],
              members[done].1,
              layout,
              fields.names[done],
              trail,
            )
        }

        member = child_in_key_order(keys, fields.values[index], layout, name, edit trail)
        members.push((name, member))
      }

      json.from_members(members)
    }
    else => value
  }
}

fn child_in_key_order(
  keys: Keys,
  value: Tree,
  parent: Layout,
  token: Str,
  edit trail: List<Text?>,
) -> Tree {
  claim trail == old trail and is_moved(keys, value, result, parent, token, trail)
  decreases 2 * value.weight() + 1

  proof is_own_reordering(keys, value, trail + [parent.step(token)])
  layout = parent.inner.get(token) else return value
  trail.push(trail_step(token, is_keyed_item: parent.order is not none))
  sorted = in_key_order(keys, value, layout, edit trail)
  _ = trail.pop()
  sorted
}
