// Saved baselines depend on the order of a pinned value's keyed items. This compares a locator's
// pins with those of a slow model of NOTES.md's rule for that order.

import json { Tree }
import random { Rng }
import ratchet { Keys, Pin }
import ./helpers { any_of, any_tree, awkward_names }

// With no name, every list is keyed.
data Declaration { name: Text?, parts: List<List<Text>> }

fn any_declaration(edit rng: Rng) -> Declaration {
  name: Text? = if rng.below(4) == 0 { none } else { any_of(awkward_names, edit rng) }
  parts = List.filled_by(
    rng.below(3),
    _ => List.filled_by(rng.below(4), _ => any_of(["0", "1", "a", "id"], edit rng)),
  )
  Declaration { name, parts }
}

fn spelled(value: Tree) -> Text { json.normalize(value.json()) }

fn part_of(value: Tree, tokens: [Text]) -> Tree {
  token = tokens.first() else return value
  inner: Tree? = match value {
    :list(items) => if token.to_int() is some(index) { items.get(index) } else { none }
    else => value.get(token)
  }

  part_of(inner else return :null, tokens[1..])
}

fn rank(part: Tree) -> (Int, F64, Text) {
  if part is :number(_) and spelled(part).to_float() is some(number) {
    return (0, number, spelled(part))
  }

  if part is :text(text) { (1, 0.0, text) } else { (2, 0.0, spelled(part)) }
}

// Returns the value in order, and notes the pin of it and of all that's inside it. `name` is its
// name or its index, unless it's a keyed item.
fn in_order(
  value: Tree,
  at: Str,
  name: Text?,
  declarations: [Declaration],
  edit pins: List<(Text, Pin)>,
) -> Tree {
  var sorted = copy value
  if value is :list(items) {
    keyed = declarations.first_where(each => each.name is none or each.name == name)
    var inner = List.filled_by(items.size, index => {
      step: Text? = if keyed is none { "{index}" } else { none }
      in_order(items[index], "{at}/{index}", step, declarations, edit pins)
    })

    if keyed is some(list) {
      inner.sort_by(item => (list.parts.map(part => rank(part_of(item, part))), spelled(item)))
    }

    sorted = :list(inner)
  } else if value is :object(fields) {
    for index, each in fields.names {
      member = in_order(fields.values[index], "{at}/{each}", each, declarations, edit pins)
      _ = sorted.put(each, member)
    }
  }

  pins.push((at, Pin.of(sorted)))
  sorted
}

fn check_pins(record: Tree, declarations: [Declaration], edit rng: Rng) {
  var keys = Keys.new(), pins = List<(Text, Pin)>()
  for each in declarations {
    parts = each.parts.map(part => part.map(token => "/{token}").join(""))
    list = if each.name is some(name) { "/**/{name}" } else { "/**" }
    keys.add(list, parts.map(part => part[..]), optional: parts.map(part => part[..]))
  }

  _ = in_order(record, "", none, declarations, edit pins)
  rng.shuffle(edit pins)
  var locator = keys.locator(record)
  for (at, pin) in pins {
    violation = locator.violation("any", at, 1) catch :keyed_list_in_key(_, _) { continue }
    expect violation.pin == pin
  }
}

test "keyed items are pinned in order of their keys, and then of their JSON" (seed: Int) {
  var rng = random.new(seed)
  declarations = List.filled_by(1 + rng.below(4), _ => any_declaration(edit rng))
  check_pins(any_tree(rng.below(400), edit rng), declarations, edit rng)
}

fn any_lists(levels: Int, edit rng: Rng) -> Tree {
  if levels == 0 { return json.from_int(rng.below(2)) }
  :list(List.filled_by(1 + rng.below(3), _ => any_lists(levels - 1, edit rng)))
}

test "a key may be deep inside items that another list has sorted already" (seed: Int) {
  var rng = random.new(seed)
  part = List.filled_by(2 + rng.below(2), _ => any_of(["0", "1"], edit rng))
  check_pins(any_lists(7, edit rng), [Declaration { name: none, parts: [part] }], edit rng)
}
