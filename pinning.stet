// Pins a violation to what its pointer leads to in the record.

part of keys

// Makes the violation that a validator reports, at the location that `locate` gives, and pins it to
// the value that's there. It has no pin if the pointer leads to nothing. Reordering a keyed list
// inside the value doesn't change the pin.
pub fn Locator.violation(edit self, rule: Str, at: Str, excess: Excess) -> Violation
    fails PointerError {
  claim identical(@keys, old @keys) and identical(@record, old @record)
  claim fails == (@keys.location_of(@record, at) is none)
  claim if succeeds {
    result.rule == rule
      and result.excess == excess
      and @keys.location_of(@record, at) == result.location
      and @keys.pin_of(@record, at) == result.pin
  }

  // An absent value is never taken for null, nor one that's present for absent.
  claim if succeeds { (result.pin is none) == (value_of(@record, at) is none) }

  location = @locate(at)
  Violation { rule, location, excess, pin: @cached_pin(at) }
}

fn Locator.cached_pin(edit self, at: Str) -> Pin? {
  claim identical(@keys, old @keys) and identical(@record, old @record)
  claim fails == (tokens_for_proof(at) is none)
  claim if succeeds {
    result == @keys.pin_of(@record, at) and (result is none) == (value_of(@record, at) is none)
  }

  tokens = pointer.tokens(at)
  if @places.find(tokens) is some(place) and @cached_pins.get(place) is some(cached) {
    return cached
  }

  var cursor = Cursor.at(@keys, @record, tokens)
  value = try cursor.value
  found = if not holds_keyed_list(@keys, value, edit cursor.trail) {
    Pin.of(value)
  } else if is_sorted_alone(value) {
    Pin.of(Sorted.of(@keys, value, cursor.trail).value)
  } else {
    if @sorted_record is none { @sorted_record = Sorted.of(@keys, @record, []) }
    Pin.of(@sorted_record?.find(tokens) else panic("it has been sorted"))
  }

  // A value that's no longer than its pointer is quick to hash again.
  if not value.is_within(max_bytes: at.size, levels: at.size) {
    place = @places.add(tokens)
    @cached_pins[place] = found
  }

  found
}

// A value that's nested no deeper than this is sorted by itself. A deeper one is looked up in the
// sorted record, so that no list is sorted again for each of many values around it.
const max_levels_sorted_alone = 6

fn is_sorted_alone(value: Tree) -> Bool {
  value.is_within(max_bytes: json.max_size, levels: max_levels_sorted_alone)
}
