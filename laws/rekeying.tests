// Changing a list's key by README.md's steps keeps the deadlines, and leaves no old allowance.

import ../tests/helpers { broken, day, findings, keyed, locator_for, march, tolerating }

const family =
  `{"children":[{"id":1,"name":"a","children":[{"id":2,"name":"z"},{"id":3,"name":"y"}]}]}`

fn too_many(at: Str, key: Str) -> Violation {
  var locator = locator_for(family, keyed("/**/children", [key]))
  locator.violation("max_items", at, 1)
}

test "a new key keeps the deadline, whether or not the location changes" {
  (at, location) =
    each(("/children/0/children", "$.children[1].children"), ("/children", "$.children"))
  stored = tolerating([too_many(at, "/name")], march())

  violation = too_many(at, "/id")
  expect violation.pin != too_many(at, "/name").pin
  baseline = rekeyed(stored, [violation])
  expect baseline.allowances().map(each => ("{each.location}", each.term)) == [(location, march())]
  expect findings(baseline, [violation], day("2027-03-31"))
    == ["max_items at {location}, excess 1: inherited"]
  expect findings(baseline, [violation], day("2027-04-01"))
    == ["max_items at {location}, excess 1: expired after 2027-03-31"]
  expect baseline.review([violation], day("2027-04-01")).verdict is :refused
}

test "each rule gets its own shortest term, and one that had no allowance gets none" {
  var stored = tolerating([broken("long", "a", 1), broken("ascii", "a", 1)])
  stored.tolerate([broken("long", each("b", "d"), 1)], :through(day("2026-12-31")))
  stored.tolerate([broken("long", "c", 1)], march())

  moved = [broken("ascii", "x", 1), broken("long", "x", 1), broken("blank", "x", 1)]
  expect rekeyed(stored, moved).allowances().map(each => "{each.rule} {each.location} {each.term}")
    == ["ascii $.x forever", "long $.x 2026-12-31"]
}

const readme: [u8] = embed "../README.md"
const source: [u8] = embed "rekeying.stet"

fn lines_of_rekeyed(file: [u8]) -> List<Text> {
  from_start = file.utf8_lossy().cut_text("fn rekeyed").1 else panic("it has the function")
  from_start.cut_text("\n}\n").0.lines().map(line => Text(line))
}

test "README.md shows the steps that are proved, without their proof" {
  // Only the proof needs a name for the list.
  proved = lines_of_rekeyed(source)
    .map(line => line.replace("done, each in allowances", "each in stored.allowances()"))
  var next = 0
  for line in lines_of_rekeyed(readme) {
    next += 1 + (proved[next..].find(line) else panic("rekeying.stet lacks {line}"))
  }

  expect next == proved.size
}
