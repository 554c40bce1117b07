// Declares which of a record's lists are keyed, and finds the declaration that applies to a list.
// Its parts have the locator, which puts the declarations to use.

part cursor, item_keys, locator, pinning
part proofs/keys, proofs/locator, proofs/pinning

import json { Tree }
import ./location { Location, item_step }
import ./pin { Pin }
import ./places { Place, Places }
import ./pointer { PointerError }
import ./ratchet { Excess, Violation }
import ./sorting { Sorted }
import ./trees { child, child_at, children, token_at, token_of, value_at }

// Says which of a record's lists are keyed, and by what. Any other list is followed by position.
pub type Keys { lists: List<KeyedList> }

internal data KeyedList { pattern: List<Text>, is_at_any_depth: Bool, parts: List<KeyPart> }

// `text` is the pointer as it was declared, for error messages.
internal data KeyPart { text: Text, tokens: List<Text>, is_optional: Bool }

pub fn Keys.new() -> Keys { Keys { lists: [] } }

// Declares a keyed list. If several declarations match a list, the first one applies.
//
// `list` is a JSON Pointer in which * stands for any item or member, as in /lines/*/taxes. If it
// begins with /**, the rest can match at any depth, as in /**/children. An item of a keyed
// list is only matched by *, and never by its index.
//
// Each of `parts` points from an item to a part of its key, as in ["/sku"] or ["/product/id",
// "/size"]. [""] makes each item its own key. A part can be any JSON value, but a locator refuses
// an item that lacks one, or where one holds a keyed list or is inside one.
//
// `optional` repeats those of the parts that an item may lack, as when a missing key is the very
// violation that's tolerated. Such a part counts as null where it's missing.
pub fn Keys.add(edit self, list: Str, parts: [Str], optional: [Str] = []) fails PointerError {
  var pattern = pointer.tokens(list)
  is_at_any_depth = pattern.first() == "**"
  if is_at_any_depth { pattern.remove(0) }

  // Anywhere else it would be taken for a name, and the list would silently go unkeyed.
  if pattern.has("**") { fail :malformed(list) }
  if optional.first_where(text => not parts.has(text)) is some(text) { fail :no_such_part(text) }
  key_parts = parts.map(text => KeyPart {
    text,
    tokens: pointer.tokens(text),
    is_optional: optional.has(text),
  })

  @lists.push(KeyedList { pattern, is_at_any_depth, parts: key_parts })
}

// A value's trail is the way to it from the top of its record, as patterns see it. Each step is a
// token, except that a keyed item's is none. Only * matches that, so where the item stands can't
// change how the lists inside it are keyed.
internal fn trail_step(token: Str, is_keyed_item: Bool) -> Text? {
  if is_keyed_item { none } else { token }
}

// The declaration that applies to the value at the end of this trail, if it's a keyed list.
internal fn Keys.keyed_list(self, value: Tree, trail: [Text?]) -> read KeyedList? {
  from self
  claim identical(result, declaration(self, value, trail))

  if value is :list(_) { @lists.first_where(list => list.matches(trail)) } else { none }
}

fn KeyedList.matches(self, trail: [Text?]) -> Bool {
  claim result == @applies(trail)

  skipped = trail.size - @pattern.size
  if skipped < 0 or (skipped > 0 and not @is_at_any_depth) { return false }
  every i, token in @pattern { token == "*" or trail[skipped + i] == token }
}

// The value is a keyed list, or has one somewhere inside it.
fn holds_keyed_list(keys: Keys, value: Tree, edit trail: List<Text?>) -> Bool {
  claim trail == old trail and result == has_keyed_list(keys, value, trail)
  claim terminates
  decreases value.weight()

  if keys.keyed_list(value, trail) is not none { return true }
  values = children(value)
  for index, inner in values {
    invariant every done in 0..index {
      not has_keyed_list(keys, values[done], trail + [token_of(value, done)])
    }

    if inner is not :list(_) | :object(_) { continue }
    trail.push(token_at(value, index))

    // allow(deep-input): It goes no deeper than the record, which JSON's reader limits.
    is_found = holds_keyed_list(keys, inner, edit trail)
    _ = trail.pop()
    if is_found { return true }
  }

  false
}
