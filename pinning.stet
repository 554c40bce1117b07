// Pins a violation to what its pointer leads to in the record.

part of keys

// Makes the violation that a validator reports, at the location that `locate` gives, and pins it to
// the value that's there. It has no pin if the pointer leads to nothing. Reordering a keyed list
// inside the value doesn't change the pin.
pub fn Locator.violation(edit self, rule: Str, at: Str, excess: Excess) -> Violation
    fails PointerError {
  claim identical(@keys, old @keys) and identical(@record, old @record)
  claim fails == (@keys.location_of(@record, at) is none)
  claim if succeeds {
    result.rule == rule
      and result.excess == excess
      and @keys.location_of(@record, at) == result.location
      and @keys.pin_of(@record, at) == result.pin
  }

  // An absent value is never taken for null, nor one that's present for absent.
  claim if succeeds { (result.pin is none) == (value_of(@record, at) is none) }

  location = @locate(at)
  Violation { rule, location, excess, pin: @cached_pin(at) }
}

fn Locator.cached_pin(edit self, at: Str) -> Pin? {
  claim identical(@keys, old @keys) and identical(@record, old @record)
  claim fails == (tokens_for_proof(at) is none)
  claim if succeeds {
    result == @keys.pin_of(@record, at) and (result is none) == (value_of(@record, at) is none)
  }

  tokens = pointer.tokens(at)
  if @places.find(tokens) is some(place) and @cached_pins.get(place) is some(cached) {
    return cached
  }

  var cursor = Cursor.at(@keys, @record, tokens)
  value = try cursor.value
  found = if not holds_keyed_list(@keys, value, edit cursor.trail) {
    Pin.of(value)
  } else if is_sorted_alone(value) {
    Pin.of(Sorted.of(@keys, value, cursor.trail).value)
  } else {
    if @sorted_record is none { @sorted_record = Sorted.of(@keys, @record, []) }
    @sorted_record?.moved_pin(@keys, @record, tokens) else panic("it has been sorted")
  }

  // A value that's no longer than its pointer is quick to hash again.
  if not value.is_within(max_bytes: at.size, levels: at.size) {
    place = @places.add(tokens)
    @cached_pins[place] = found
  }

  found
}

// A value that's nested no deeper than this is sorted by itself. A deeper one is looked up in the
// sorted record, so that no list is sorted again for each of many values around it.
const max_levels_sorted_alone = 6

fn is_sorted_alone(value: Tree) -> Bool {
  value.is_within(max_bytes: json.max_size, levels: max_levels_sorted_alone)
}

// A copy of a value with each keyed list in it sorted, so that the order they came in is lost.
data Sorted { value: Tree, layout: Layout }

fn Sorted.of(keys: Keys, value: Tree, trail: [Text?]) -> Sorted {
  claim is_laid_out(keys, value, result.value, result.layout, trail)

  var inner_trail = copy trail
  layout = lay_out(keys, value, edit inner_trail) else panic("the value holds a keyed list")
  Sorted { value: in_key_order(keys, value, layout, edit inner_trail), layout }
}

// The pin of the value that was at `tokens` before the record was sorted, which has to hold a keyed
// list. Only the claim needs `keys` and `record`.
fn Sorted.moved_pin(self, keys: Keys, record: Tree, tokens: [Text]) -> Pin {
  claim if is_laid_out(keys, record, @value, @layout, [])
      and value_at(record, tokens) is some(own) {
    any sorted: Tree {
      is_reordering(keys, own, sorted, trail_to(keys, record, tokens)) and result == Pin.of(sorted)
    }
  }

  var value: read Tree = @value, layout: read Layout = @layout
  for depth, token in tokens {
    invariant if is_laid_out(keys, record, @value, @layout, [])
        and value_at(record, tokens[..depth]) is some(own) {
      is_laid_out(keys, own, value, layout, trail_to(keys, record, tokens[..depth]))
    }

    value = layout.moved_child(value, token) else panic("the pointer leads to a value")
    layout = layout.inner.get(token) else panic("the value holds a keyed list")
  }

  Pin.of(value)
}

fn in_key_order(keys: Keys, value: Tree, layout: Layout, edit trail: List<Text?>) -> Tree {
  claim trail == old trail and is_laid_out(keys, value, result, layout, trail)
  decreases 2 * value.weight()

  // Whatever the layout says, it can only move the items of a keyed list.
  size: Size? = keys.keyed_list(value, trail).map(_ => children(value).size)
  if layout.order?.indexes.size != size { panic("the layout is the value's own") }
  match value {
    :list(items) => {
      var sorted = List<Tree>()
      for position in 0..items.size {
        invariant trail == old trail and sorted.size == position
        invariant every done in 0..position {
          items.get(layout.index_at(done)) is some(item)
            and is_moved(keys, item, sorted[done], layout, "{layout.index_at(done)}", trail)
        }

        index = layout.index_at(position)
        sorted.push(child_in_key_order(keys, items[index], layout, "{index}", edit trail))
      }

      prove every index, item in items {
        sorted.get(layout.position_of(index)) is some(now)
          and is_moved(keys, item, now, layout, "{index}", trail)
      }

      :list(sorted)
    }
    :object(fields) => {
      var members = List<(Str, Tree)>()
      for index, name in fields.names {
        invariant trail == old trail and members.size == index
        invariant every done in 0..index {
          members[done].0 == fields.names[done]
            and is_moved(
              keys,
              fields.values[done],
              members[done].1,
              layout,
              fields.names[done],
              trail,
            )
        }

        member = child_in_key_order(keys, fields.values[index], layout, name, edit trail)
        members.push((name, member))
      }

      json.from_members(members)
    }
    else => value
  }
}

fn child_in_key_order(
  keys: Keys,
  value: Tree,
  parent: Layout,
  token: Str,
  edit trail: List<Text?>,
) -> Tree {
  claim trail == old trail and is_moved(keys, value, result, parent, token, trail)
  decreases 2 * value.weight() + 1

  proof is_own_reordering(keys, value, trail + [parent.step(token)])
  layout = parent.inner.get(token) else return value
  trail.push(trail_step(token, is_keyed_item: parent.order is not none))
  sorted = in_key_order(keys, value, layout, edit trail)
  _ = trail.pop()
  sorted
}
