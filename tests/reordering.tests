// Validates orders whose lines and taxes are keyed, with few enough keys that some are repeated.

import json { Json }
import random
import ratchet { Baseline, Keys, Violation }
import ../helpers { day }

type Code = a | b | c
type Amount = Int where 0 <= it <= 5
data Tax { code: Code?, rate: Amount }
data Line { sku: Code?, quantity: Amount, taxes: List<Tax> }
data Order is Json { lines: List<Line> }

// No quantity or rate may be over 2.
fn validate(order: Order) -> List<Violation> {
  var amounts = List<(Text, Int)>()
  for i, line in order.lines {
    amounts.push(("/lines/{i}/quantity", line.quantity))
    for j, tax in line.taxes { amounts.push(("/lines/{i}/taxes/{j}/rate", tax.rate)) }
  }

  var keys = Keys.new()
  keys.add("/lines", ["/sku"])
  keys.add("/lines/*/taxes", ["/code"])
  var locator = keys.locator(json.parse(json.encode(order)).tree())
  amounts.filter(((_, amount)) => amount > 2).map(((at, amount)) => Violation {
    rule: "maximum",
    location: locator.locate(at),
    excess: amount - 2,
  })
}

fn baseline_of(order: Order) -> Baseline {
  var baseline = Baseline.new()
  baseline.tolerate(validate(order), :forever)
  baseline
}

test "shuffling keyed lists changes nothing" (order: Order, seed: Int) {
  var shuffled = copy order, rng = random.new(seed)
  rng.shuffle(edit shuffled.lines)
  for edit line in shuffled.lines { rng.shuffle(edit line.taxes) }

  review = baseline_of(order).review(validate(shuffled), day("2027-01-07"))
  expect review.verdict == :accepted(baseline_of(order))
  expect review.findings.all(finding => finding.status is :inherited) and review.fixed.is_empty()
}

test "a copy of a bad line is refused, with or without a key" (order: Order, sku: Code?) {
  bad = Line { sku, quantity: 5, taxes: [] }
  baseline = baseline_of(Order { lines: order.lines + [bad] })
  review =
    baseline.review(validate(Order { lines: [bad] + order.lines + [bad] }), day("2027-01-07"))
  expect review.verdict is :refused
  expect review.objections().map(finding => finding.status) == [:new]
}

test "an item can't use the allowance of the one whose place it takes" {
  baseline = baseline_of(Order { lines: [Line { sku: :a, quantity: 5, taxes: [] }] })
  replaced = Order { lines: [Line { sku: :b, quantity: 5, taxes: [] }] }
  review = baseline.review(validate(replaced), day("2027-01-07"))
  expect review.findings.map(each => "{each}")
    == [`maximum at $.lines["b"].quantity, excess 3: new`]
  expect review.fixed == baseline.allowances()
}
