// Pins a violation to what its pointer leads to in the record.

part of keys

// Makes the violation that a validator reports, at the location that `locate` gives, and pins it to
// the value that's there. It has no pin if the pointer leads to nothing. Reordering a keyed list
// inside the value doesn't change the pin.
pub fn Locator.violation(edit self, rule: Str, at: Str, excess: Excess) -> Violation
    fails PointerError {
  claim identical(@lists, old @lists) and identical(@record, old @record)
  claim fails == (find(@lists, @record, at) is none)
  claim if succeeds {
    result.rule == rule
      and result.excess == excess
      and find(@lists, @record, at) == result.location
      and find_pin(@lists, @record, at) == result.pin
  }

  // An absent value is never taken for null, nor one that's present for absent.
  claim if succeeds { (result.pin is none) == (find_value(@record, at) is none) }

  location = @locate(at)
  Violation { rule, location, excess, pin: @pin_at(at) }
}

fn Locator.pin_at(edit self, at: Str) -> Pin? {
  claim identical(@lists, old @lists) and identical(@record, old @record)
  claim fails == (known_tokens(at) is none)
  claim if succeeds {
    result == find_pin(@lists, @record, at)
      and (result is none) == (find_value(@record, at) is none)
  }

  tokens = pointer.tokens(at)
  if @places.find(tokens) is some(place) and @known_pins.get(place) is some(known) { return known }
  var value: read Tree = @record, trail = List<Text?>()
  for depth, token in tokens {
    invariant value_at(@record, tokens[..depth]) is some(reached) and identical(reached, value)
    invariant trail == trail_to(@lists, @record, tokens[..depth])

    proof stays_absent(@record, tokens, depth + 1)
    trail.push(if is_keyed(@lists, value, trail) { none } else { token })
    value = try child(value, token)
  }

  // A value that's no longer than its pointer is quick to hash again.
  found = pin_of(@lists, value, trail)
  if not value.is_within(max_bytes: at.size, levels: at.size) {
    place = @places.add(tokens)
    @known_pins[place] = found
  }

  found
}

fn pin_of(lists: [KeyedList], value: Tree, trail: [Text?]) -> Pin {
  claim has_keyed_list(lists, value, trail) or result == Pin.of(value)
  claim result == Pin.of(value) or any sorted: Tree {
    is_reordering(lists, value, sorted, trail) and result == Pin.of(sorted)
  }

  var inner_trail = copy trail
  if not holds_keyed_list(lists, value, edit inner_trail) { return Pin.of(value) }
  Pin.of(in_key_order(lists, value, edit inner_trail))
}

// Returns the value with each keyed list in it sorted, so that the order they came in is lost.
fn in_key_order(lists: [KeyedList], value: Tree, edit trail: List<Text?>) -> Tree {
  claim trail == old trail and is_reordering(lists, value, result, trail)
  decreases value.weight()

  match value {
    :list(items) => {
      keyed = lists.first_where(list => list.matches(trail))
      var sorted = List<Tree>()
      for index, item in items {
        invariant trail == old trail and sorted.size == index
        invariant every i in 0..index {
          is_reordering(
            lists,
            items[i],
            sorted[i],
            trail + [if keyed is none { "{i}" } else { none }],
          )
        }

        trail.push(if keyed is none { "{index}" } else { none })
        sorted.push(in_key_order(lists, item, edit trail))
        _ = trail.pop()
      }

      if keyed is some(list) { list.sort(edit sorted) }
      :list(sorted)
    }
    :object(fields) => {
      var members = List<(Str, Tree)>()
      for index, name in fields.names {
        trail.push(name)
        members.push((name, in_key_order(lists, fields.values[index], edit trail)))
        _ = trail.pop()
      }

      json.from_members(members)
    }
    else => value
  }
}

// Sorts items as a program would by hand, by their keys, so that its pins still match. Keys may be
// equal or missing, so the whole item settles a tie. Saved baselines depend on this order.
fn KeyedList.sort(self, edit items: List<Tree>) {
  claim is_permutation(items, old items)

  // Spelling whole items is slow where keyed lists are nested, so it waits until there's a tie.
  items.sort_by(item => @ranks(item))
  ranks = items.map(item => @ranks(item))
  if any i in 1..ranks.size { ranks[i - 1] == ranks[i] } {
    items.sort_by(item => (@ranks(item), pin.spelled(item)))
  }
}

fn KeyedList.ranks(self, item: Tree) -> List<Rank> {
  @parts.map(part => rank(descendant(item, part.tokens) else :null))
}

// Numbers come first, then texts, and then the rest. JSON's own order would put 10 before 9.
type Rank = (Int, F64, Text)

fn rank(part: Tree) -> Rank {
  if part is :text(text) { return (1, 0.0, text) }
  spelled = pin.spelled(part)
  if spelled.to_float() is some(number) { (0, number, spelled) } else { (2, 0.0, spelled) }
}

fn descendant(value: Tree, tokens: [Text]) -> read Tree? {
  var inner: read Tree = value
  for token in tokens { inner = try child(inner, token) }
  inner
}
