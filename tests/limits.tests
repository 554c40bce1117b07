// The limits that README.md warns of are as it describes them.

import json { Json }
import ratchet { Excess, Pin, Violation }
import ./helpers { after_edit, broken, findings, keyed, locator_for, statuses, today, tolerating }

fn reported(rule: Str, at: Str, record: Str, excess: Excess = 1) -> Violation {
  var locator = locator_for(record, keyed("/lines", ["/sku"]))
  locator.violation(rule, at, excess)
}

test "fixing only some of a value's violations is refused, unless one violation counts them" {
  (before, after) = (`{"notes":"darn heck"}`, `{"notes":"darn"}`)
  left = [reported("banned_word", "/notes", after)]
  one_each = tolerating(List.filled(2, reported("banned_word", "/notes", before)))
  expect after_edit(one_each, left) is none and one_each.review(left, today()).fixed.size == 1
  expect findings(one_each, left) == ["banned_word at $.notes, excess 1: changed"]

  counted = tolerating([reported("banned_word", "/notes", before, excess: 2)])
  expect after_edit(counted, left) is not none and statuses(counted, left) == [:improved(2)]
}

test "a locator's pin can't hold a keyed list's order, but a hand-made one can" {
  records = [
    `{"lines":[{"sku":"B"},{"sku":"A"},{"sku":"C"}]}`,
    `{"lines":[{"sku":"C"},{"sku":"B"},{"sku":"A"}]}`,
  ]
  located = records.map(record => reported("sorted", "/lines", record))
  expect statuses(tolerating([located[0]]), [located[1]]) == [:inherited]

  by_hand = records.map(
    record => broken("sorted", "lines", 1, Pin.of(json.parse(record).at("lines").tree()))
  )
  expect statuses(tolerating([by_hand[0]]), [by_hand[1]]) == [:changed]
}

test "swapping two items with equal keys shows as changed, unless the reports are at their keys" {
  before = `{"lines":[{"sku":"A","n":1},{"sku":"A","n":2}]}`
  after = `{"lines":[{"sku":"A","n":2},{"sku":"A","n":1}]}`
  baseline = tolerating([reported("unique", "/lines/1", before)])
  swapped = [reported("unique", "/lines/1", after)]
  expect after_edit(baseline, swapped) is none
  expect findings(baseline, swapped) == [`unique at $.lines["A"], excess 1: changed`]

  at_key = tolerating([reported("unique", "/lines/1/sku", before)])
  expect statuses(at_key, [reported("unique", "/lines/1/sku", after)]) == [:inherited]
}

test "an allowance for an absent value covers null, and is then pinned to it" {
  absent = [reported("required", "/email", "\{}")]
  null = [reported("required", "/email", `{"email":null}`)]
  expect statuses(tolerating(absent), null) == [:inherited]

  next = after_edit(tolerating(absent), null) else panic("it should be accepted")
  expect next.allowances().map(each => each.pin)
    == [Pin.read("sha256:74234e98afe7498fb5daf1f36ac2d78acc339464f950703b8c019892f982b90b")]
  expect after_edit(next, absent) is none and statuses(next, absent) == [:changed]
}

test "an item that's given its missing optional key is a new item" {
  keys = keyed("/lines", ["/sku"], optional: ["/sku"])
  var before = locator_for(`{"lines":[{"quantity":25}]}`, keys)
  var after = locator_for(`{"lines":[{"sku":"A","quantity":25}]}`, keys)
  baseline = tolerating([before.violation("maximum", "/lines/0/quantity", 15)])
  review = baseline.review([after.violation("maximum", "/lines/0/quantity", 15)], today())
  expect review.verdict is :refused
  expect review.objections().map(finding => "{finding}")
    == [`maximum at $.lines["A"].quantity, excess 15: new`]
  expect review.fixed.map(each => "{each.location}") == ["$.lines[null].quantity"]
}

data Parcel is Json { width: Int, note: Text? }

test "a hand-made pin of a typed value can differ from a locator's pin of its JSON" {
  record = `{"width":9,"note":null}`
  pin = reported("size", "", record).pin
  expect pin == Pin.of(json.parse(record).tree()) and pin != Pin.of(json.decode<Parcel>(record))

  large = "9007199254740993"
  expect reported("size", "", large).pin != Pin.of(json.decode<F64>(large))
}

test "the pin of a Set, or of a Map with number keys, depends on the order that it was filled in" {
  expect Pin.of(Set.of([1, 2])) != Pin.of(Set.of([2, 1]))
  expect Pin.of(Map.of([1, 2], n => (n, n))) != Pin.of(Map.of([2, 1], n => (n, n)))
}

test "texts that differ only in half a surrogate pair share a pin" {
  expect reported("format", "/name", `{"name":"a\ud83d"}`)
    == reported("format", "/name", `{"name":"a\ud83e"}`)
}
