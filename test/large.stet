// Takes many records, and some very large ones, through every call, and prints how long each took.

import json { Json }
import ratchet { Baseline, Location, Pin, Violation }
import time { Date }
import ../tests/helpers { keyed, locator_for }

data Line is Json { sku: Int, excess: Int }

fn validate(lines: List<Line>) -> List<Violation> {
  var locator = locator_for(json.encode(lines), keyed("", ["/sku"]))
  List.filled_by(lines.size, index => Violation {
    rule: "maximum",
    location: locator.locate("/{index}/excess"),
    excess: lines[index].excess,
  })
}

// Tolerates a record's violations, and then again with an earlier term that mustn't apply. It saves
// and loads the baseline, and then reviews an edit that reverses the lines and fixes one, and
// another that puts that line back.
fn follow_record(line_count: Size, key_count: Size) {
  today = Date.of(2027, 1, 7) else panic("that's a date")
  lines = List.filled_by(line_count, index => Line { sku: index % key_count, excess: index % 977 })
  var first = Baseline.new()
  stored = validate(lines)
  first.tolerate(stored, :through(today))
  first.tolerate(stored, :through(Date.of(2026, 12, 31) else panic("that's a date")))

  review =
    json.decode_strict<Baseline>(json.encode(first)).review(validate(lines[1..].reversed()), today)
  :accepted(next) = review.verdict else panic("the first edit should be accepted")
  if next.count() != line_count - 1 or review.fixed.size != 1 { panic("one should be fixed") }
  if next.review(validate(lines), today).objections().size != 1 { panic("one should be new") }
}

fn measure(title: Str, records: Size, line_count: Size, key_count: Size) {
  start = Clock.monotonic()
  for _ in 0..records { follow_record(line_count, key_count) }
  Console.print("{title}: {(Clock.monotonic() - start).ms()} ms")
}

// A record of about a megabyte, whose one key would take 50 GB if each violation had a copy.
fn measure_long_key() {
  start = Clock.monotonic()
  record =
    json.object().put("sku", "x".repeat(500_000)).put("notes", List.filled(100_000, "")).finish()
  var locator = locator_for("[{record}]", keyed("", ["/sku"]))
  var baseline = Baseline.new()
  baseline.tolerate(
    List.filled_by(100_000, index => Violation {
      rule: "blank",
      location: locator.locate("/0/notes/{index}"),
      excess: 1,
    }),
    :forever,
  )
  if baseline.count() != 100_000 { panic("each note should have an allowance") }
  Console.print("100,000 violations under one long key: {(Clock.monotonic() - start).ms()} ms")
}

// Nor is a long key read again for each pointer that's refused because of it.
fn measure_long_refused_key() {
  start = Clock.monotonic()
  record = json.object().put("codes", List.filled(100_000, "")).finish()
  var locator = locator_for("[{record}]", keyed("", ["/codes", "/sku"])), refused = 0
  for index in 0..100_000 {
    _ = locator.locate("/0/codes/{index}") catch :missing_key_part(_, _) { refused += 1 }
  }

  if refused != 100_000 { panic("each pointer should be refused") }
  Console.print("100,000 refusals under one long key: {(Clock.monotonic() - start).ms()} ms")
}

// One long name isn't copied into each violation either, in an edit that's refused.
fn measure_long_name() {
  start = Clock.monotonic()
  today = Date.of(2027, 1, 7) else panic("that's a date")
  notes = Location.root().member("x".repeat(500_000))
  blanks = List.filled_by(100_000, index => Violation {
    rule: "blank",
    location: notes.position(index),
    excess: 1,
  })

  if Baseline.new().review(blanks, today).objections().size != 100_000 {
    panic("each should be new")
  }

  Console.print("100,000 violations under one long name: {(Clock.monotonic() - start).ms()} ms")
}

fn emails(first: Int, count: Size) -> List<Violation> {
  location = Location.root().member("emails")
  List.filled_by(count, index => Violation {
    rule: "format",
    location,
    excess: 1,
    pin: Pin.of("user {first + index} at x"),
  })
}

// Tolerates different values at one location, saves and loads them, and then reviews an edit that
// reverses them. Another edit changes half of them, and is both reviewed and audited.
fn measure_pins() {
  start = Clock.monotonic()
  today = Date.of(2027, 1, 7) else panic("that's a date")
  (stored, edited) = (emails(0, 200_000), emails(100_000, 200_000))
  var first = Baseline.new()
  first.tolerate(stored, :forever)
  first.tolerate(stored, :through(today))

  baseline = json.decode_strict<Baseline>(json.encode(first))
  if baseline.review(stored.reversed(), today).verdict != :accepted(first) {
    panic("the order shouldn't matter")
  }

  changed = baseline.review(edited, today).findings.count(finding => finding.status is :changed)
  if changed != 100_000 { panic("half should be changed") }
  if baseline.tightened(edited) != first { panic("the old pins should stay") }
  Console.print("200,000 values at one location: {(Clock.monotonic() - start).ms()} ms")
}

fn measure_huge_value() {
  start = Clock.monotonic()
  var baseline = Baseline.new()
  pin = Pin.of("x".repeat(100_000_000))
  baseline.tolerate(
    [Violation { rule: "format", location: Location.root(), excess: 1, pin }],
    :forever,
  )
  if json.encode(baseline).size > 200 { panic("only its hash should be saved") }
  Console.print("One value of 100 MB: {(Clock.monotonic() - start).ms()} ms")
}

// Makes the same reports with two locators, tolerates the first's violations and reviews the rest.
fn measure_reports(title: Str, before: Str, after: Str, pointers: [Text]) {
  start = Clock.monotonic()
  today = Date.of(2027, 1, 7) else panic("that's a date")
  keys = keyed("/**/children", ["/id"])
  var earlier = locator_for(before, keys), later = locator_for(after, keys)
  var baseline = Baseline.new()
  baseline.tolerate(pointers.map(at => earlier.violation("banned_word", at, 1)), :forever)

  review = baseline.review(pointers.map(at => later.violation("banned_word", at, 1)), today)
  inherited = review.findings.count(finding => finding.status is :inherited)
  if inherited != pointers.size { panic("each should be inherited") }
  Console.print("{title}: {(Clock.monotonic() - start).ms()} ms")
}

fn parent_of(children: [Text]) -> Text { `{"id":0,"children":[` + children.join(",") + "]}" }

fn measure_located_values() {
  notes = json.object().put("notes", "x".repeat(1_000_000)).finish()
  measure_reports("20,000 violations at one long text", notes, notes, List.filled(20_000, "/notes"))

  children = List.filled_by(100_000, id => json.object().put("id", id).finish())
  (before, after) = (parent_of(children), parent_of(children.reversed()))
  measure_reports(
    "20,000 violations at or above a keyed list of 100,000",
    before,
    after,
    List.filled_by(20_000, index => if index % 2 == 0 { "/children" } else { "" }),
  )
  measure_reports(
    "100,000 violations at different values",
    before,
    after,
    List.filled_by(100_000, index => "/children/{index}"),
  )

  name = json.quote("x".repeat(500_000))
  measure_reports("A keyed list under one long name", "\{{name}:{before}}", "\{{name}:{after}}", [
    "",
  ])

  var nested = notes
  for _ in 0..49 { nested = parent_of([nested] + children[1..20]) }
  measure_reports(
    "A violation at each of 49 nested keyed lists, around one long text",
    nested,
    nested,
    List.filled_by(49, depth => "/children/0".repeat(depth) + "/children"),
  )
}

fn main() {
  measure_long_key()
  measure_long_refused_key()
  measure_long_name()
  measure("20,000 records of 10 violations", 20_000, 10, 10)
  measure("200,000 violations in one record", 1, 200_000, 200_000)
  measure("200,000 violations at one location", 1, 200_000, 1)
  measure_pins()
  measure_huge_value()
  measure_located_values()
}
