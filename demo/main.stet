// A shop lowers the largest quantity of an order's line to 10, when it already has larger orders.

import json { Json }
import ratchet { Baseline, Keys, Violation }
import time { Date }

const max_quantity = 10

data Line { sku: Text, quantity: Int }
data Order is Json { lines: List<Line> }

// An order and its baseline are saved together, so that neither can be out of step with the other.
data StoredOrder { order: Order, baseline: Baseline }

// This stands for any validator that reports JSON Pointers. One that has the item at hand can skip
// Keys, and write Location.root().member("lines").item(line.sku).member("quantity").
fn validate(order: Order) -> List<Violation> {
  var keys = Keys.new()
  keys.add("/lines", ["/sku"])
  var locator = keys.locator(json.parse(json.encode(order)).tree())

  var violations = List<Violation>()
  for index, line in order.lines {
    if line.quantity <= max_quantity { continue }
    violations.push(Violation {
      rule: "max_quantity",
      location: locator.locate("/lines/{index}/quantity"),
      excess: line.quantity - max_quantity,
    })
  }

  violations
}

fn StoredOrder.try_edit(edit self, title: Str, take order: Order, today: Date) {
  review = @baseline.review(validate(order), today)
  match review.verdict {
    :accepted(baseline) => {
      self = StoredOrder { order, baseline }
      Console.print(
        "{title}: accepted, with {baseline.count().with_noun("allowance", "allowances")}"
      )
      for finding in review.findings { Console.print("  {finding}") }
      for fixed in review.fixed { Console.print("  {fixed.rule} at {fixed.location}: fixed") }
    }
    :refused => {
      Console.print("{title}: refused")
      for finding in review.objections() { Console.print("  {finding}") }
    }
  }
}

fn order_of(lines: [(Str, Int)]) -> Order {
  Order { lines: lines.map(((sku, quantity)) => Line { sku, quantity }) }
}

fn date(text: Str) -> Date { Date.parse(text) else panic("the demo's dates are valid") }

fn main() {
  // When the rule is tightened, each stored order is given a baseline, once.
  order = order_of([("tea", 25), ("jam", 12)])
  var stored = StoredOrder { order, baseline: Baseline.new() }
  stored.baseline.tolerate(validate(order), :through(date("2027-03-31")))

  (january, april) = (date("2027-01-07"), date("2027-04-01"))
  stored.try_edit("Reorder", order_of([("jam", 12), ("tea", 25)]), january)
  stored.try_edit("Order more", order_of([("jam", 13), ("tea", 25), ("tea", 25)]), january)
  stored.try_edit("Order less", order_of([("jam", 10), ("tea", 20)]), january)
  stored.try_edit("Change back", order_of([("jam", 12), ("tea", 25)]), january)
  Console.print("The baseline is now {json.encode(stored.baseline)}")
  stored.try_edit("Add milk in April", order_of([("jam", 10), ("tea", 20), ("milk", 1)]), april)
  stored.try_edit("Comply", order_of([("jam", 10), ("tea", 10), ("milk", 1)]), april)
}
