// Pins a violation to what its pointer leads to in the record.

part of keys

// Makes the violation that a validator reports, at the location that `locate` gives, and pins it to
// the value that's there. It has no pin if the pointer leads to nothing. Reordering a keyed list
// inside the value doesn't change the pin.
pub fn Locator.violation(edit self, rule: Str, at: Str, excess: Excess) -> Violation
    fails PointerError {
  claim identical(@keys, old @keys) and identical(@record, old @record)
  claim fails == (@keys.location_of(@record, at) is none)
  claim if succeeds {
    result.rule == rule
      and result.excess == excess
      and @keys.location_of(@record, at) == result.location
      and @keys.pin_of(@record, at) == result.pin
  }

  // An absent value is never taken for null, nor one that's present for absent.
  claim if succeeds { (result.pin is none) == (value_of(@record, at) is none) }

  location = @locate(at)
  Violation { rule, location, excess, pin: @cached_pin(at) }
}

// This is none if the pointer leads to nothing.
fn Locator.cached_pin(edit self, at: Str) -> Pin? {
  claim identical(@keys, old @keys) and identical(@record, old @record)
  claim fails == (tokens_for_proof(at) is none)
  claim if succeeds {
    result == @keys.pin_of(@record, at) and (result is none) == (value_of(@record, at) is none)
  }

  tokens = pointer.tokens(at)
  if @places.find(tokens) is some(place) and @cached_pins.get(place) is some(kept) { return kept }

  cursor = Cursor.at(@keys, @record, tokens)
  value = try cursor.value
  found = fresh_pin(@keys, @record, tokens, value, take cursor.trail, edit @sorted_record)
  if is_worth_caching(value, at) {
    place = @places.add(tokens)
    @cached_pins[place] = found
  }

  found
}

// A value that's no longer than its pointer is quick to hash again.
fn is_worth_caching(value: Tree, at: Str) -> Bool {
  not value.is_within(max_bytes: at.size, levels: at.size)
}

// Hashes the value that `tokens` and `trail` lead to, with its keyed lists sorted. The last two
// ways give the same pin, and differ only in what they cost.
fn fresh_pin(
  keys: Keys,
  record: Tree,
  tokens: [Text],
  value: Tree,
  take trail: List<Text?>,
  edit sorted_record: Sorted?,
) -> Pin {
  if not holds_keyed_list(keys, value, edit trail) { return Pin.of(value) }
  if is_sorted_alone(value) { return Pin.of(Sorted.of(keys, value, trail).value) }

  if sorted_record is none { sorted_record = Sorted.of(keys, record, []) }
  Pin.of(sorted_record?.find(tokens) else panic("it has been sorted"))
}

// A value that's nested no deeper than this is sorted alone, and a deeper one is found in the
// sorted record. Sorting alone keeps no copy, but it sorts a list again for each reported value
// around it, which is up to this many times. The record is sorted once, but all of it is, and the
// copy is kept.
//
// Six is a compromise, and no pin depends on it. It's enough for an ordinary record, such as
// README.md's order with its lines, taxes and regions. In test/nested_shapes.stet it's about as
// fast as always sorting the record, while 24 takes nearly twice as long, and 100 fails.
const max_levels_sorted_alone = 6

fn is_sorted_alone(value: Tree) -> Bool {
  value.is_within(max_bytes: json.max_size, levels: max_levels_sorted_alone)
}
