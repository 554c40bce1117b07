// An allowance follows its keyed item wherever that moves, and never passes to another item.

import json { Json }
import random
import ratchet { Baseline, Status, Violation }
import ./helpers { keyed, locator_for, statuses, today, tolerating }

// There are few enough keys that some are repeated.
type Code = a | b | c
type Amount = Int where 0 <= it <= 5
data Tax { code: Code?, rate: Amount }
data Line { sku: Code?, quantity: Amount, taxes: List<Tax> }
data Order is Json { lines: List<Line> }

// No quantity or rate may be over 2.
fn validate(order: Order) -> List<Violation> {
  var amounts = List<(Text, Int)>()
  for i, line in order.lines {
    amounts.push(("/lines/{i}/quantity", line.quantity))
    for j, tax in line.taxes { amounts.push(("/lines/{i}/taxes/{j}/rate", tax.rate)) }
  }

  var keys = keyed("/lines", ["/sku"], optional: ["/sku"])
  keys.add("/lines/*/taxes", ["/code"], optional: ["/code"])
  var locator = locator_for(json.encode(order), keys)
  amounts.filter(((_, amount)) => amount > 2).map(((at, amount)) => Violation {
    rule: "maximum",
    location: locator.locate(at),
    excess: amount - 2,
  })
}

fn baseline_of(order: Order) -> Baseline { tolerating(validate(order)) }

test "shuffling keyed lists changes nothing" (order: Order, seed: Int) {
  var shuffled = copy order, rng = random.new(seed)
  rng.shuffle(edit shuffled.lines)
  for edit line in shuffled.lines { rng.shuffle(edit line.taxes) }

  review = baseline_of(order).review(validate(shuffled), today())
  expect review.verdict == :accepted(baseline_of(order))
  expect review.findings.all(finding => finding.status is :inherited) and review.fixed.is_empty()
}

test "a copy of a bad line is refused, with or without a key" (order: Order, sku: Code?) {
  bad = Line { sku, quantity: 5, taxes: [] }
  baseline = baseline_of(Order { lines: order.lines + [bad] })
  review = baseline.review(validate(Order { lines: [bad] + order.lines + [bad] }), today())
  expect review.verdict is :refused
  expect review.objections().map(finding => finding.status) == [:new]
}

test "an item can't use the allowance of the one whose place it takes" {
  baseline = baseline_of(Order { lines: [Line { sku: :a, quantity: 5, taxes: [] }] })
  replaced = Order { lines: [Line { sku: :b, quantity: 5, taxes: [] }] }
  review = baseline.review(validate(replaced), today())
  expect review.findings.map(each => "{each}")
    == [`maximum at $.lines["b"].quantity, excess 3: new`]
  expect review.fixed == baseline.allowances()
}

// Tolerates a violation at one pointer, and reviews it at another in the edited record.
fn status_after(before: Str, was_at: Str, after: Str, now_at: Str) -> Status {
  var keys = keyed("/taxes", ["/region/code", "/year"])
  keys.add("/tags", [""])
  keys.add("/**/children", ["/id"])
  keys.add("/pages/*/lines", ["/sku"])
  keys.add("/titles", ["/0"])

  var earlier = locator_for(before, keys), later = locator_for(after, keys)
  stored = Violation { rule: "bad", location: earlier.locate(was_at), excess: 1 }
  statuses(tolerating([stored]), [Violation { ..stored, location: later.locate(now_at) }])[0]
}

test "an item is followed by all the parts of its key" {
  before = `{"taxes":[{"region":{"code":"eu"},"year":1},{"region":{"code":"eu"},"year":2},`
    + `{"region":{"code":"uk"},"year":1}]}`
  after = `{"taxes":[{"region":{"code":"eu"},"year":2},{"region":{"code":"uk"},"year":1},`
    + `{"year":1.0,"region":{"code":"eu"}}]}`
  expect status_after(before, "/taxes/0/rate", after, "/taxes/2/rate") == :inherited
  expect status_after(before, "/taxes/0/rate", after, "/taxes/{each(0, 1)}/rate") == :new
}

test "a value that's its own key is followed" {
  (before, after) = (`{"tags":["1",1,true]}`, `{"tags":[1,true,"1"]}`)
  expect status_after(before, "/tags/0", after, "/tags/2") == :inherited
  expect status_after(before, "/tags/0", after, "/tags/0") == :new
}

test "an item is followed at any depth, but not to another parent" {
  before =
    `{"a":{"children":[{"id":1,"children":[{"id":3},{"id":4}]},{"id":2,"children":[{"id":3}]}]}}`
  after =
    `{"a":{"children":[{"id":2,"children":[{"id":3}]},{"id":1,"children":[{"id":4},{"id":3}]}]}}`
  was_at = "/a/children/0/children/0"
  expect status_after(before, was_at, after, "/a/children/1/children/1") == :inherited
  expect status_after(before, was_at, after, was_at) == :new
}

test "a keyed list inside an unkeyed one can be reordered, and the unkeyed one can't" {
  (first, second) = (`{"lines":[{"sku":"a"},{"sku":"b"}]}`, `{"lines":[{"sku":"b"},{"sku":"a"}]}`)
  (before, after) = ("\{\"pages\":[{first},{second}]}", "\{\"pages\":[{second},{first}]}")
  expect status_after(before, "/pages/0/lines/0", after, "/pages/0/lines/1") == :inherited
  expect status_after(before, "/pages/0/lines/0", after, "/pages/1/lines/0") == :new
}

test "a violation can't pass to another item, if the key is an object or a list, or is in one" {
  (record, was_at, now_at) = each(
    (`{"children":[{"id":{"$oid":"a"}},{"id":{"$oid":"b"}}]}`, "/children/0", "/children/1"),
    (`{"tags":[[1,2],[2,1]]}`, "/tags/0", "/tags/1"),
    (`{"titles":[["en","Tea"],["fr","Thé"]]}`, "/titles/0/1", "/titles/1/1"),
  )
  expect status_after(record, was_at, record, was_at) == :inherited
  expect status_after(record, was_at, record, now_at) == :new
}
