// A locator makes a whole violation, pinned to what the record has at its pointer.

import json { Json, Tree }
import ratchet { Keys, Location, Pin, PointerError, Status, Violation }
import ./helpers { bobs_pin, broken, keyed, locator_for, statuses, today, tolerating }

const two_lines = `{"lines":[{"sku":"A","code":"x y"},{"sku":"B","code":"p q"}]}`

fn order_keys() -> Keys {
  var keys = keyed("/lines", ["/sku"])
  keys.add("/lines/*/taxes", ["/region", "/year"])
  keys.add("/parcels", ["/box"], optional: ["/box"])
  keys
}

fn reported(rule: Str, at: Str, record: Str) -> Violation {
  var locator = locator_for(record, order_keys())
  locator.violation(rule, at, 1)
}

fn reported_pin(at: Str, record: Str) -> Pin? { reported("format", at, record).pin }

test "a tolerated value can be kept, but not swapped" {
  baseline = tolerating([reported("format", "/email", `{"email":"bob at x"}`)])
  expect json.encode(baseline)
    == `[{"rule":"format","location":"$.email","excess":1,"term":"forever",`
      + "\"pin\":\"{bobs_pin}\"}]"
  expect statuses(baseline, [reported("format", "/email", `{"name":"Bob","email":"bob at x"}`)])
    == [:inherited]

  swapped = reported("format", "/email", `{"email":"<script>"}`)
  review = baseline.review([swapped], today())
  expect review.verdict is :refused
  expect review.objections().map(finding => "{finding}") == ["format at $.email, excess 1: changed"]
}

test "a value in a keyed item follows that item" {
  violation = reported("pattern", "/lines/1/code", two_lines)
  location = Location.root().member("lines").item("B").member("code")
  expect violation == Violation { rule: "pattern", location, excess: 1, pin: Pin.of("p q") }

  (code, expected) = each(("p q", Status.inherited), ("x y", Status.changed))
  edited = `{"lines":[{"sku":"B","code":"` + code + `"}]}`
  expect statuses(tolerating([violation]), [reported("pattern", "/lines/0/code", edited)])
    == [expected]
}

test "a null that's present is a value" {
  expect reported_pin("/email", `{"email":null}`)
    == Pin.read("sha256:74234e98afe7498fb5daf1f36ac2d78acc339464f950703b8c019892f982b90b")
  expect reported_pin("/parcels/0/box", `{"parcels":[{"box":null}]}`) == Pin.of(Tree.null)

  baseline = tolerating([reported("required", "/email", `{"email":null}`)])
  expect statuses(baseline, [reported("required", "/email", "\{}")]) == [:changed]
}

test "a pointer that leads to nothing gives no value" {
  (at, record, location) = each(
    ("/email", "\{}", "$.email"),
    ("/email/host", `{"email":"x"}`, "$.email.host"),
    ("/email/host", `{"email":null}`, "$.email.host"),
    ("/steps/2", `{"steps":[7]}`, "$.steps[#2]"),
    ("/lines/0", "\{}", "$.lines.0"),
    ("/parcels/0/box", `{"parcels":[{}]}`, "$.parcels[null].box"),
  )
  violation = reported("required", at, record)
  expect violation.pin is none and "{violation.location}" == location
}

test "a pointer may lead to an object, or to the whole record" {
  pin = Pin.read("sha256:43258cff783fe7036d8a43033f830adfc60ec037382473548ac742b888292777")
  expect reported_pin("/size", `{"size":{"b":2.0,"a":1}}`) == pin
  expect reported("format", "", `{"a":1,"b":2}`)
    == Violation { rule: "format", location: Location.root(), excess: 1, pin }
}

test "a pointer's escapes are followed" {
  record = `{"a/b":"x","a":{"b":"y"},"a~1b":"z","":"empty"}`
  expect reported_pin("/a~1b", record) == Pin.of("x")
    and reported_pin("/a/b", record) == Pin.of("y")
  expect reported_pin("/a~01b", record) == Pin.of("z")
    and reported_pin("/", record) == Pin.of("empty")
}

test "an unkeyed list is pinned in its order" {
  baseline = tolerating([reported("ascending", "/steps", `{"steps":[9,1,5]}`)])
  expect statuses(baseline, [reported("ascending", "/steps", `{"steps":[9,1,5]}`)]) == [:inherited]

  edited = each(`{"steps":[8,1,5]}`, `{"steps":[5,9,1]}`)
  expect statuses(baseline, [reported("ascending", "/steps", edited)]) == [:changed]
}

test "a pointer that has no location is refused" {
  expect reported("pattern", "email", two_lines) fails PointerError.malformed("email")
  expect reported("pattern", "/lines/2/code", two_lines) fails PointerError.no_such_item(
    "/lines/2/code"
  )
  expect reported(
    "pattern",
    "/lines/0/code",
    `{"lines":[{"code":"x y"}]}`,
  ) fails PointerError.missing_key_part("/lines/0/code", "/sku")
}

data Parcel is Json { label: Text, count: Int, weight: F64 }

test "pins that were made by hand keep working" (parcel: Parcel, excess: Size) {
  var locator = locator_for(json.object().put("parcel", parcel).finish(), order_keys())
  expect locator.violation("odd", "/parcel", excess)
    == broken("odd", "parcel", excess, Pin.of(parcel))
  expect locator.violation("odd", "/parcel/label", excess).pin == Pin.of(parcel.label)
  expect locator.violation("odd", "/parcel/count", excess).pin == Pin.of(parcel.count)
  expect locator.violation("odd", "/parcel/weight", excess).pin == Pin.of(parcel.weight)
}

// Tolerates a violation in one record, and reviews the same report in another.
fn status_after(at: Str, before: Str, after: Str) -> Status {
  statuses(tolerating([reported("total", at, before)]), [reported("total", at, after)])[0]
}

test "a keyed list in a value can be reordered, but not changed" {
  at = each("/lines", "")
  reordered = `{"lines":[{"code":"p q","sku":"B"},{"sku":"A","code":"x y"}]}`
  expect status_after(at, two_lines, reordered) == :inherited

  edited = each(
    `{"lines":[{"sku":"A","code":"p q"},{"sku":"B","code":"x y"}]}`,
    `{"lines":[{"sku":"A","code":"x y"},{"sku":"C","code":"p q"}]}`,
    `{"lines":[{"sku":"A","code":"x y"}]}`,
    `{"lines":[{"sku":"A","code":"x y"},{"sku":"B","code":"p q"},{"sku":"B","code":"p q"}]}`,
  )
  expect status_after(at, two_lines, edited) == :changed
}

test "inside a keyed item, only the lists that are keyed can be reordered" {
  at = each("/lines/0", "/lines", "")
  before = `{"lines":[{"sku":"A","taxes":[{"year":1},{"year":2}],"steps":[1,2]}]}`
  taxes_moved = `{"lines":[{"sku":"A","taxes":[{"year":2},{"year":1}],"steps":[1,2]}]}`
  steps_moved = `{"lines":[{"sku":"A","taxes":[{"year":1},{"year":2}],"steps":[2,1]}]}`
  expect status_after(at, before, taxes_moved) == :inherited
  expect status_after(at, before, steps_moved) == :changed
}

test "items can be reordered even if their keys are equal or can't be read" {
  (a, b) = each(
    (`{"sku":"A","code":1}`, `{"sku":"A","code":2}`),
    (`{"sku":1,"code":2}`, `{"sku":1.0,"code":1}`),
    (`{"code":1}`, `{"code":2}`),
    (`{"sku":null}`, "\{}"),
    (`{"sku":1e400}`, `{"sku":1e99999999999999999999}`),
    (`{"sku":9007199254740993}`, `{"sku":9007199254740992}`),
    ("7", "null"),
  )
  before = "\{\"lines\":[{a},{b}]}"
  expect status_after("/lines", before, "\{\"lines\":[{b},{a}]}") == :inherited
  expect status_after("/lines", before, "\{\"lines\":[{a},{a}]}") == :changed
  expect status_after("/lines", before, "\{\"lines\":[{b},{b}]}") == :changed
}

test "it matters how often a keyed item is repeated" {
  (a, b) = (`{"sku":"A"}`, `{"sku":"B"}`)
  before = "\{\"lines\":[{a},{a},{b}]}"
  expect status_after("/lines", before, "\{\"lines\":[{a},{b},{a}]}") == :inherited
  expect status_after("/lines", before, "\{\"lines\":[{a},{b},{b}]}") == :changed
}

test "how items with equal keys are spelled doesn't change their order" {
  before = `{"lines":[{"sku":"A","a":1,"b":2},{"sku":"A","a":2,"b":1}]}`
  after = each(
    `{"lines":[{"sku":"A","b":2,"a":1},{"sku":"A","b":1,"a":2}]}`,
    `{"lines":[{"sku":"A","a":1,"b":2},{"sku":"A","a":0.2e1,"b":1}]}`,
  )
  expect status_after("/lines", before, after) == :inherited
}

test "keyed items are pinned in an order that saved baselines depend on" {
  skus = ["-1", "2.5", "9", "10", `"10"`, `"9"`, `"A"`, `"A B"`, "[1]", "false", "null", "true"]
  lines = skus.map(sku => `{"code":` + "{100 - sku.size}" + `,"sku":` + sku + "}")
  expect reported_pin("/lines", `{"lines":[` + lines.reversed().join(",") + "]}")
    == Pin.of(json.parse("[{lines.join(",")}]").tree())
}

test "a shallow value and the deep record around it keep their pins, whichever is asked for first" {
  var record = Text(`{"id":1,"children":[{"id":2,"a\n":1,"a b":2},{"id":2,"a\n":2,"a b":1}]}`)
  for _ in 0..3 {
    record = `{"id":1,"children":[{"id":10},` + record + `,{"id":9}]}`
  }

  shallow = (
    "/children/1/children/1/children/1",
    "sha256:9643c0700b4a4eea307634c86a446ce0bfb547cd78b11a5e7a0fd750d16f3900",
  )
  deep = ("", "sha256:4b301f57cfee7f86af645841eac020a7a5ca5451345f39d747e400f58ec3b796")
  var locator = locator_for(record, keyed("/**/children", ["/id"]))
  for (at, pin) in each([shallow, deep], [deep, shallow]) {
    expect locator.violation("any", at, 1).pin.map(found => "{found}") == pin
  }
}

data Tax { amount: Int, region: Text, year: i32 }
data Line is Json { sku: Text, taxes: List<Tax> }

test "a pin that was made by hand keeps working if its keyed list was sorted" (line: Line) {
  taxes = Map.of(line.taxes, tax => ((tax.region, tax.year), tax)).values()
  record = json.object().put("lines", [Line { ..line, taxes }]).finish()
  sorted = Line { ..line, taxes: taxes.sorted_by(tax => (tax.region[..], tax.year)) }
  expect reported_pin("/lines/0", record) == Pin.of(sorted)
}

test "a value that's given by hand is still pinned in the order that it's given" {
  reordered = `{"lines":[{"sku":"B","code":"p q"},{"sku":"A","code":"x y"}]}`
  expect Pin.of(json.parse(reordered).tree()) != Pin.of(json.parse(two_lines).tree())
}
