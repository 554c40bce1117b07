// Turns a validator's /lines/2/quantity into $.lines["A-1"].quantity, by looking at the record.

part of keys

// Finds locations and values in one version of a record.
pub type Locator {
  keys: Keys,
  record: Tree,

  places: Places = Places.new(),

  // The keyed items that were met so far. It keeps a long key from being read again for each of its
  // item's violations.
  cached_items: Map<Place, ItemKey> = Map(),

  // It keeps a large value from being hashed again for each of its violations.
  cached_pins: Map<Place, Pin> = Map(),

  // The record with its keyed lists sorted, once a deeply nested value has needed that.
  sorted_record: Sorted? = none,
}
  claim @sorted_record is none or identical(@sorted_record, sorted_for_proof(@keys, @record, []))
  claim every place, cached in @cached_items {
    @places.route(place) is some(route) and step_to(@keys, @record, route.tokens) == cached.step()
  }

  claim every place, cached in @cached_pins {
    @places.route(place) is some(route) and pin_at(@keys, @record, route.tokens) == cached
  }

// `record` has to be the version that was validated.
pub fn Keys.locator(self, take record: Tree) -> Locator {
  claim result.is_for(self, record)

  Locator { keys: self, record }
}

// The pointer may lead to something that's absent, as it does when a required field is missing, but
// not to an absent item of a keyed list that's there, since that has no key to give. Nor may it
// lead to or into an item whose key can't be read.
pub fn Locator.locate(edit self, at: Str) -> Location fails PointerError {
  // The answer doesn't depend on what the locator was asked before.
  claim identical(@keys, old @keys) and identical(@record, old @record)
  claim if succeeds {
    @keys.location_of(@record, at) == result
  } else {
    @keys.location_of(@record, at) is none
  }

  var location = Location.root(), cursor = Cursor { value: @record }

  // The place of the last keyed item on the way, so that the next one's is found from there.
  var place = places.top, place_depth = 0
  tokens = pointer.tokens(at)
  for depth, token in tokens {
    invariant identical(@keys, old @keys) and identical(@record, old @record)
    invariant every each, cached in @cached_items {
      @places.route(each) is some(route) and step_to(@keys, @record, route.tokens) == cached.step()
    }

    invariant every each, cached in @cached_pins {
      @places.route(each) is some(route) and pin_at(@keys, @record, route.tokens) == cached
    }

    invariant 0 <= place_depth <= depth and @places.route(place)?.tokens == tokens[..place_depth]
    invariant cursor.is_at(@keys, @record, tokens[..depth])
    invariant location_at(@keys, @record, tokens[..depth]) == location

    prove tokens[..depth + 1][..depth] == tokens[..depth]
    proof stays_refused(@keys, @record, tokens, depth + 1)
    is_in_list = cursor.value is some(:list(_))
    if cursor.enter(@keys, token) is some(list) {
      item = cursor.value else fail :no_such_item(at)
      place = @places.add(tokens[..depth + 1], place, place_depth)
      place_depth = depth + 1
      key = @cached_items.get_or_insert_by(place, () => list.read_key(@keys, item, cursor.trail))
      location = match key {
        :keyed(step) => location.then(step)
        :missing(part) => fail :missing_key_part(at, part)
        :meets_keyed_list(part) => fail :keyed_list_in_key(at, part)
      }
    } else if is_in_list {
      location = location.position(pointer.index(token) else fail :no_such_item(at))
    } else {
      location = location.member(token)
    }
  }

  location
}
