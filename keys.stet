// Turns a validator's /lines/2/quantity into $.lines["A-1"].quantity, by looking at the record.

part values, layout, proofs/keys, proofs/values

import json { Tree }
import ./canonical
import ./location { Location, item_step }
import ./pin { Pin }
import ./places { Place, Places }
import ./pointer { PointerError }
import ./ratchet { Excess, Violation }
import ./trees { child, child_at, children, descendant, token_at, token_of, value_at }

// Says which of a record's lists are keyed, and by what. Any other list is followed by position.
pub type Keys { internal lists: List<KeyedList> }

internal data KeyedList { pattern: List<Text>, is_at_any_depth: Bool, parts: List<KeyPart> }

// `text` is the pointer as it was declared, for error messages.
internal data KeyPart { text: Text, tokens: List<Text>, is_optional: Bool }

pub fn Keys.new() -> Keys { Keys { lists: [] } }

// Declares a keyed list. If several declarations match a list, the first one applies.
//
// `list` is a JSON Pointer in which * stands for any item or member, as in /lines/*/taxes. If it
// begins with /**, the rest can match at any depth, as in /**/children. An item of a keyed
// list is only matched by *, and never by its index.
//
// Each of `parts` points from an item to a part of its key, as in ["/sku"] or ["/product/id",
// "/size"]. [""] makes each item its own key. A part can be any JSON value, but a locator refuses
// an item that lacks one, or where one holds a keyed list or is inside one.
//
// `optional` repeats those of the parts that an item may lack, as when a missing key is the very
// violation that's tolerated. Such a part counts as null where it's missing.
pub fn Keys.add(edit self, list: Str, parts: [Str], optional: [Str] = []) fails PointerError {
  var pattern = pointer.tokens(list)
  is_at_any_depth = pattern.first() == "**"
  if is_at_any_depth { pattern.remove(0) }

  // Anywhere else it would be taken for a name, and the list would silently go unkeyed.
  if pattern.has("**") { fail :malformed(list) }
  if optional.first_where(text => not parts.has(text)) is some(text) { fail :no_such_part(text) }
  key_parts = parts.map(text => KeyPart {
    text,
    tokens: pointer.tokens(text),
    is_optional: optional.has(text),
  })

  @lists.push(KeyedList { pattern, is_at_any_depth, parts: key_parts })
}

// Finds locations and values in one version of a record.
pub type Locator {
  lists: List<KeyedList>,
  record: Tree,

  places: Places = Places.new(),

  // The keyed items that were met so far. It keeps a long key from being read again for each of its
  // item's violations.
  known_items: Map<Place, KnownItem> = Map(),

  // It keeps a large value from being hashed again for each of its violations.
  known_pins: Map<Place, Pin> = Map(),

  // The record with its keyed lists sorted, once a deeply nested value has needed that.
  sorted: Sorted? = none,
}
  claim @sorted is none or identical(@sorted, known_sorted(@lists, @record, []))
  claim every place, known in @known_items {
    @places.route(place) is some(route) and step_to(@lists, @record, route.tokens) == known.step()
  }

  claim every place, known in @known_pins {
    @places.route(place) is some(route) and pin_for(@lists, @record, route.tokens) == known
  }

// What a keyed item adds to its list's location, or the part that keeps it from having one.
type KnownItem = keyed(step: Text) | missing(part: Text) | meets_keyed_list(part: Text)

// `record` has to be the version that was validated.
pub fn Keys.locator(self, take record: Tree) -> Locator {
  claim result.is_for(self, record)

  Locator { lists: @lists, record }
}

// The pointer may lead to something that's absent, as it does when a required field is missing, but
// not to an absent item of a keyed list that's there, since that has no key to give. Nor may it
// lead to or into an item whose key can't be read.
pub fn Locator.locate(edit self, at: Str) -> Location fails PointerError {
  // The answer doesn't depend on what the locator was asked before.
  claim identical(@lists, old @lists) and identical(@record, old @record)
  claim if succeeds {
    find(@lists, @record, at) == result
  } else {
    find(@lists, @record, at) is none
  }

  var location = Location.root(), trail = List<Text?>(), value: read Tree? = @record
  var place = places.top, place_depth = 0
  tokens = pointer.tokens(at)
  for depth, token in tokens {
    invariant identical(@lists, old @lists) and identical(@record, old @record)
    invariant every each, known in @known_items {
      @places.route(each) is some(route) and step_to(@lists, @record, route.tokens) == known.step()
    }

    invariant every each, known in @known_pins {
      @places.route(each) is some(route) and pin_for(@lists, @record, route.tokens) == known
    }

    invariant 0 <= place_depth <= depth and @places.route(place)?.tokens == tokens[..place_depth]
    invariant identical(value, value_at(@record, tokens[..depth]))
    invariant trail == trail_to(@lists, @record, tokens[..depth])
    invariant location_at(@lists, @record, tokens[..depth]) == location

    prove tokens[..depth + 1][..depth] == tokens[..depth]
    proof stays_refused(@lists, @record, tokens, depth + 1)
    if value is not some(:list(items)) {
      location = location.member(token)
      value = value?.get(token)
      trail.push(token)
      continue
    }

    index = pointer.index(token) else fail :no_such_item(at)
    if @lists.first_where(list => list.matches(trail)) is some(list) {
      item = items.get(index) else fail :no_such_item(at)
      trail.push(none)
      place = @places.add(tokens[..depth + 1], place, place_depth)
      place_depth = depth + 1
      known = @known_items.get_or_insert_by(place, () => list.read_key(@lists, item, trail))
      location = match known {
        :keyed(step) => location.then(step)
        :missing(part) => fail :missing_key_part(at, part)
        :meets_keyed_list(part) => fail :keyed_list_in_key(at, part)
      }
    } else {
      location = location.position(index)
      trail.push(token)
    }

    value = items.get(index)
  }

  location
}

// `trail` has the tokens that lead to a list. It has none for each keyed item, which only *
// matches, so that where that item stands can't change how the lists inside it are keyed.
fn KeyedList.matches(self, trail: [Text?]) -> Bool {
  claim result == @applies(trail)

  skipped = trail.size - @pattern.size
  if skipped < 0 or (skipped > 0 and not @is_at_any_depth) { return false }
  every i, token in @pattern { token == "*" or trail[skipped + i] == token }
}

fn is_keyed(lists: [KeyedList], value: Tree, trail: [Text?]) -> Bool {
  claim result == (declaration(lists, value, trail) is not none)

  value is :list(_) and lists.any(list => list.matches(trail))
}

// Here and below, `trail` leads to the item or the value that comes with it.
fn KeyedList.read_key(self, lists: [KeyedList], item: Tree, trail: [Text?]) -> KnownItem {
  claim result.step() == if @key(lists, item, trail) is some(key) { known_step(key) } else { none }

  var values = List<Tree>()
  for part in @parts {
    values.push(match key_part(lists, item, trail, part.tokens) {
      :found(value) => value
      :missing if part.is_optional => :null
      :missing => return :missing(part.text)
      :meets_keyed_list => return :meets_keyed_list(part.text)
    })
  }

  :keyed(item_step(values))
}

// A part that holds a keyed list or is inside one has no value, since reordering would change it.
internal type PartValue = found(Tree) | missing | meets_keyed_list

fn key_part(lists: [KeyedList], item: Tree, trail: [Text?], part: [Text]) -> PartValue {
  claim identical(result, part_at(lists, item, trail, part))

  var value: read Tree = item, inner_trail = copy trail
  for done, token in part {
    invariant identical(
      part_at(lists, item, trail, part),
      part_at(lists, value, inner_trail, part[done..]),
    )

    if is_keyed(lists, value, inner_trail) { return :meets_keyed_list }
    value = child(value, token) else return :missing
    inner_trail.push(token)
  }

  if holds_keyed_list(lists, value, edit inner_trail) { :meets_keyed_list } else { :found(value) }
}

fn holds_keyed_list(lists: [KeyedList], value: Tree, edit trail: List<Text?>) -> Bool {
  claim trail == old trail and result == has_keyed_list(lists, value, trail)
  claim terminates
  decreases value.weight()

  if is_keyed(lists, value, trail) { return true }
  values = children(value)
  for index, inner in values {
    invariant every done in 0..index {
      not has_keyed_list(lists, values[done], trail + [token_of(value, done)])
    }

    if inner is not :list(_) | :object(_) { continue }
    trail.push(token_at(value, index))

    // allow(deep-input): It goes no deeper than the record, which JSON's reader limits.
    is_found = holds_keyed_list(lists, inner, edit trail)
    _ = trail.pop()
    if is_found { return true }
  }

  false
}
