// README.md's first example, which readme.tests keeps true.

import json
import ratchet { Baseline, Location, Violation }
import time { Date }

// Your validator. The excess says how far the value is beyond the limit.
fn validate(title: Str) -> List<Violation> {
  if title.size <= 5 { return [] }
  location = Location.root().member("title")
  [Violation { rule: "max_length", location, excess: title.size - 5 }]
}

fn main() {
  today = Date.of(2027, 1, 7) else panic("that's a date")
  last_day = Date.of(2027, 3, 31) else panic("that's a date")

  // Once, when the rule is tightened.
  var title = "Earl Grey tea", baseline = Baseline.new()
  baseline.tolerate(validate(title), :through(last_day))

  // On each edit.
  for edited in ["Earl Grey", "Earl Grey tea"] {
    review = baseline.review(validate(edited), today)
    match review.verdict {
      :accepted(next) => (title, baseline) = (edited, next)
      :refused => for finding in review.objections() { Console.print("{finding}") }
    }
  }

  Console.print("{title} {json.encode(baseline)}")
}
