// Compares a locator with a slow model, on records of any shape under any declarations, before and
// after their keyed lists are shuffled. Each value in a record has a violation whose excess is that
// value's serial number, so no value can pass on another's allowance.

import json
import random { Rng }
import ratchet { Keys, Location, Locator, Pin, PointerError, Violation }
import ./helpers { any_of, keyed, locator_for, today, tolerating }

data Value { serial: Size, shape: Shape }
type Shape = plain(Text) | list(List<Value>) | object(Map<Text, Value>)

// A keyed list, with the tokens of its pointers.
data Declaration { list: List<Text>, parts: List<List<Text>>, optional: List<List<Text>> }

// There are few of each, so that patterns match, and keys are repeated or missing.
const names: List<Text> = ["id", "a/b", "0"]
const plain_values: List<Text> = ["1", "1.0", "2", `"1"`, `"tea"`, "true", "null"]

fn any_tokens(choices: [Text], most: Size, edit rng: Rng) -> List<Text> {
  List.filled_by(rng.below(most + 1), _ => any_of(choices, edit rng))
}

fn any_value(levels: Int, edit serial: Size, edit rng: Rng) -> Value {
  shape: Shape = match if levels == 0 { 0 } else { rng.below(5) } {
    0 => :plain(any_of(plain_values, edit rng))
    1 | 2 => :list(List.filled_by(rng.below(4), _ => any_value(levels - 1, edit serial, edit rng)))
    else => :object(
      Map.of(
        any_tokens(names, 5, edit rng),
        name => (name, any_value(levels - 1, edit serial, edit rng)),
      )
    )
  }

  serial += 1
  Value { serial, shape }
}

fn any_declaration(edit rng: Rng) -> Declaration {
  var list = any_tokens(names + ["*", "*", "1"], 2, edit rng)
  if rng.below(2) == 0 { list.insert(0, "**") }
  parts = List.filled_by(rng.below(3), _ => any_tokens(names, 2, edit rng))

  // Few items have the parts that are drawn, so most are optional, or little would be located.
  Declaration { list, parts, optional: parts.filter(_ => rng.below(4) > 0) }
}

fn Value.text(self) -> Text {
  match @shape {
    :plain(text) => text
    :list(items) => "[" + items.map(item => item.text()).join(",") + "]"
    :object(members) =>
      "\{" + members.map((name, member) => "\"{name}\":{member.text()}").join(",") + "}"
  }
}

fn pointer_to(tokens: [Text]) -> Text {
  tokens.map(token => "/" + token.replace("/", "~1")).join("")
}

// What README.md says of a pattern. In `path`, a keyed item is "?", which only a wildcard matches.
fn matches(pattern: [Text], path: [Text]) -> Bool {
  first = pattern.first() else return path.is_empty()
  if first == "**" {
    return any skipped in 0..=path.size { matches(pattern[1..], path[skipped..]) }
  }

  not path.is_empty() and (first == "*" or first == path[0]) and matches(pattern[1..], path[1..])
}

// Lists a value and all that's inside it, with their paths. The items of a keyed list are left out.
fn Value.contents(
  self,
  path: List<Text>,
  declarations: [Declaration],
) -> List<(List<Text>, Value)> {
  var contents: List<(List<Text>, Value)> = [(path, self)]
  match @shape {
    :object(members) => for name, member in members {
      contents += member.contents(path + [name], declarations)
    }
    :list(items) if not @is_keyed(path, declarations) => for index, item in items {
      contents += item.contents(path + ["{index}"], declarations)
    }
    else => {}
  }

  contents
}

fn Value.is_keyed(self, path: [Text], declarations: [Declaration]) -> Bool {
  @shape is :list(_) and declarations.any(each => matches(each.list, path))
}

// A part's value, or the reason that it has none.
type Part = value(Text) | refused(Refusal)
type Refusal = missing(part: Text) | keyed_list(part: Text)

fn Value.key_part(
  self,
  path: List<Text>,
  part: List<Text>,
  is_optional: Bool,
  declarations: [Declaration],
) -> Part {
  (target, contents) = (path + part, @contents(path, declarations))
  for (at, value) in contents {
    is_related = at.first_items(target.size) == target or target.first_items(at.size) == at
    if is_related and value.is_keyed(at, declarations) {
      return :refused(:keyed_list(pointer_to(part)))
    }
  }

  if contents.first_where(((at, _)) => at == target) is some((_, value)) {
    return :value(value.text())
  }

  if is_optional { :value("null") } else { :refused(:missing(pointer_to(part))) }
}

// Where a value is, by its pointer, by the path that patterns see, and by a location made by hand.
// If a key on the way can't be read, the first such has the `refusal`, and the location is unused.
data Place { tokens: List<Text>, path: List<Text>, location: Location, refusal: Refusal? = none }

fn top() -> Place { Place { tokens: [], path: [], location: Location.root() } }

fn Place.step(self, token: Text, seen_as: Text, location: Location) -> Place {
  Place { ..self, tokens: @tokens + [token], path: @path + [seen_as], location }
}

fn Place.item(self, index: Size, parts: [Part]) -> Place {
  var key = List<json.Tree>(), refusal = @refusal
  for part in parts {
    match part {
      :value(text) => key.push(json.parse(text).tree())
      :refused(reason) => refusal = refusal else reason
    }
  }

  Place { ..@step("{index}", "?", @location.item(key)), refusal }
}

fn Refusal.error(self, at: Str) -> PointerError {
  match self {
    :missing(part) => :missing_key_part(at, part)
    :keyed_list(part) => :keyed_list_in_key(at, part)
  }
}

// Lists a value and all that's inside it, with their places.
fn Value.places(self, here: Place, declarations: [Declaration]) -> List<(Size, Place)> {
  var places: List<(Size, Place)> = [(@serial, here)]
  match @shape {
    :plain(_) => {}
    :object(members) => for name, member in members {
      places += member.places(here.step(name, name, here.location.member(name)), declarations)
    }
    :list(items) => for index, item in items {
      inner = if declarations.first_where(each => matches(each.list, here.path)) is some(list) {
        here.item(
          index,
          list.parts.map(
            part => item.key_part(here.path + ["?"], part, list.optional.has(part), declarations)
          ),
        )
      } else {
        here.step("{index}", "{index}", here.location.position(index))
      }

      places += item.places(inner, declarations)
    }
  }

  places
}

fn Value.shuffle(edit self, path: List<Text>, declarations: [Declaration], edit rng: Rng) {
  match edit @shape {
    :plain(_) => {}
    :object(members) => for name, edit member in members {
      member.shuffle(path + [name], declarations, edit rng)
    }
    :list(items) => {
      is_keyed = declarations.any(each => matches(each.list, path))
      if is_keyed { rng.shuffle(edit items) }
      for index, edit item in items {
        item.shuffle(path + [if is_keyed { "?" } else { "{index}" }], declarations, edit rng)
      }
    }
  }
}

fn Value.locator(self, declarations: [Declaration]) -> Locator {
  var keys = Keys.new()
  for each in declarations {
    (parts, optional) = (each.parts.map(pointer_to), each.optional.map(pointer_to))
    keys.add(pointer_to(each.list), parts.map(part => part[..]), optional.map(part => part[..]))
  }

  locator_for(@text(), keys)
}

// Asks one locator for every value, in no order, and checks it against the locations made by hand.
// A value whose pointer is refused has no violation.
fn validate(record: Value, declarations: [Declaration], edit rng: Rng) -> List<Violation> {
  var locator = record.locator(declarations), places = record.places(top(), declarations)
  rng.shuffle(edit places)
  places.filter_map(((serial, place)) => {
    at = pointer_to(place.tokens)
    location = locator.locate(at) catch error {
      expect place.refusal?.error(at) == error
      _ = locator.violation("serial", at, serial) catch same_error {
        expect same_error == error
        return none
      }

      panic("a violation should be refused if its location is")
    }

    expect place.refusal is none and location == place.location
    violation = locator.violation("serial", at, serial)
    expect violation == Violation { rule: "serial", location, excess: serial, pin: violation.pin }
    expect violation.pin is not none
    violation
  })
}

fn Value.located_pointers(self, declarations: [Declaration]) -> Map<Size, List<Text>> {
  located = @places(top(), declarations).filter(((_, place)) => place.refusal is none)
  Map.of(located, ((serial, place)) => (serial, place.tokens))
}

// Returns whether any item that has a location moved.
fn try_shuffling(edit rng: Rng) -> Bool {
  var serial: Size = 0
  record = any_value(4, edit serial, edit rng)
  declarations = List.filled_by(1 + rng.below(4), _ => any_declaration(edit rng))
  baseline = tolerating(validate(record, declarations, edit rng))
  var shuffled = copy record
  shuffled.shuffle([], declarations, edit rng)

  review = baseline.review(validate(shuffled, declarations, edit rng), today())
  expect review.verdict == :accepted(baseline)
  expect review.findings.all(finding => finding.status is :inherited) and review.fixed.is_empty()
  shuffled.located_pointers(declarations) != record.located_pointers(declarations)
}

test "shuffling the keyed lists of any record changes nothing" (seed: Int) {
  var rng = random.new(seed)
  _ = try_shuffling(edit rng)
}

test "a good share of the generated records have items that move" {
  var rng = random.new(1), moved = 0
  for _ in 0..300 {
    if try_shuffling(edit rng) { moved += 1 }
  }

  expect moved >= 60
}

// A text that two values share just if they're equal, apart from the order of their keyed lists.
fn Value.meaning(self, path: List<Text>, declarations: [Declaration]) -> Text {
  var inner = List<Text>()
  match @shape {
    :plain(text) => return text.replace("1.0", "1")
    :list(items) => for index, item in items {
      step: Text = if @is_keyed(path, declarations) { "?" } else { "{index}" }
      inner.push("{step}:{item.meaning(path + [step], declarations)}")
    }
    :object(members) => for name, member in members {
      inner.push("{name}:{member.meaning(path + [name], declarations)}")
    }
  }

  kind = if @shape is :list(_) { "list" } else { "object" }
  "{kind}({inner.sorted().join(",")})"
}

fn Value.at(self, tokens: [Text]) -> Value {
  token = tokens.first() else return self
  match @shape {
    :list(items) => items[token.to_int() else panic("it's an index")].at(tokens[1..])
    :object(members) => members[token].at(tokens[1..])
    :plain(_) => panic("the tokens lead to a value")
  }
}

// The second version has other lists shuffled too, so some of its values are new and some aren't.
test "values have the same pin just if they differ only in the order of keyed lists" (seed: Int) {
  var rng = random.new(seed), serial: Size = 0
  record = any_value(4, edit serial, edit rng)
  declarations = List.filled_by(1 + rng.below(4), _ => any_declaration(edit rng))
  var shuffled = copy record
  shuffled.shuffle([], declarations + [any_declaration(edit rng)], edit rng)

  var pins = Map<(List<Text>, Text), Pin>(), meanings = Map<(List<Text>, Pin), Text>()
  for version in [record, shuffled] {
    var locator = version.locator(declarations)
    for (_, place) in version.places(top(), declarations) {
      if place.refusal is not none { continue }
      value = version.at(place.tokens)
      meaning = value.meaning(place.path, declarations)
      pin = locator.violation("any", pointer_to(place.tokens), 1).pin else panic("it has a value")
      expect pins.get_or_insert((place.path, meaning), pin) == pin
      expect meanings.get_or_insert((place.path, pin), meaning) == meaning

      contents = value.contents(place.path, declarations)
      if not contents.any(((path, inner)) => inner.is_keyed(path, declarations)) {
        expect pin == Pin.of(json.parse(value.text()).tree())
      }
    }
  }
}

// No list inside these items is keyed, so nothing in a key is free to move.
test "items share a location only if their keys are equal, whatever a key is" (seed: Int) {
  var rng = random.new(seed), serial: Size = 0
  values = List.filled_by(20, _ => any_value(rng.below(4), edit serial, edit rng).text())
  var items = copy values, part = ""
  for _ in 0..rng.below(3) {
    (token, before, after) = [
      ("id", `{"id":`, "}"),
      ("0", `{"0":`, "}"),
      ("0", "[", ",0]"),
      ("1", "[0,", "]"),
    ][rng.below(4)]
    items = items.map(item => "{before}{item}{after}")
    part = "/{token}{part}"
  }

  var locator = locator_for("[{items.join(",")}]", keyed("", [part]))
  locations = List.filled_by(items.size, index => locator.locate("/{index}"))

  // As keys, 1 and 1.0 are equal, but json.equals tells them apart.
  plain = values.map(value => value.replace("1.0", "1"))
  for i, a in plain {
    for j, b in plain { expect (locations[i] == locations[j]) == json.equals(a, b) }
  }
}
