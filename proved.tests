// Changing a list's key by README.md's steps keeps the deadlines, and leaves no old allowance.

import ./helpers { day }

const family =
  `{"children":[{"id":1,"name":"a","children":[{"id":2,"name":"z"},{"id":3,"name":"y"}]}]}`

fn march() -> Term { :through(day("2027-03-31")) }

fn too_many(at: Str, key: Str) -> Violation {
  var keys = Keys.new()
  keys.add("/**/children", [key])
  var locator = keys.locator(json.parse(family).tree())
  locator.violation("max_items", at, 1)
}

fn findings(baseline: Baseline, violation: Violation, today: Str) -> List<Text> {
  baseline.review([violation], day(today)).findings.map(finding => "{finding}")
}

test "a new key keeps the deadline, whether or not the location changes" {
  (at, location) =
    each(("/children/0/children", "$.children[1].children"), ("/children", "$.children"))
  var stored = Baseline.new()
  stored.tolerate([too_many(at, "/name")], march())

  violation = too_many(at, "/id")
  expect violation.pin != too_many(at, "/name").pin
  baseline = rekeyed(stored, [violation])
  expect baseline.allowances().map(each => ("{each.location}", each.term)) == [(location, march())]
  expect findings(baseline, violation, "2027-03-31")
    == ["max_items at {location}, excess 1: inherited"]
  expect findings(baseline, violation, "2027-04-01")
    == ["max_items at {location}, excess 1: expired after 2027-03-31"]
  expect baseline.review([violation], day("2027-04-01")).verdict is :refused
}
