// Reordering keyed items creates no new violations.

part of proved

// What a validator reports, with a JSON Pointer.
pub data Report { rule: Text, at: Text, excess: Excess, pin: Pin? }

// The violations are what's reported, with each pointer turned into its location.
spec fn is_located(violations: [Violation], keys: Keys, record: Tree, reports: [Report]) -> Bool {
  violations.size == reports.size and every i, report in reports {
    violations[i].rule == report.rule
      and violations[i].excess == report.excess
      and violations[i].pin == report.pin
      and keys.location_of(record, report.at) == violations[i].location
  }
}

fn locate_all(keys: Keys, record: Tree, reports: [Report]) -> List<Violation> {
  claim if succeeds {
    is_located(result, keys, record, reports)
  } else {
    any report in reports { keys.location_of(record, report.at) is none }
  }

  var locator = keys.locator(record), violations = List<Violation>()
  for report in reports {
    violations.push(Violation {
      rule: report.rule,
      location: locator.locate(report.at),
      excess: report.excess,
      pin: report.pin,
    })
  }

  violations
}

// Reordering keyed items creates no new violations. If the validator reports what it did before,
// with the same values and with pointers that follow the items, then the edit is accepted while the
// term lasts, everything is inherited, and nothing is fixed. `reports` may be in any order, so
// `moved` may be too.
pub fn accepts_reordered(
  keys: Keys,
  before: Tree,
  reports: [Report],
  after: Tree,
  moved: [Report],
  lasting: Term,
  today: Date,
) -> Bool {
  spec is_reordered = reports.size == moved.size and every i, report in reports {
    moved[i].rule == report.rule
      and moved[i].excess == report.excess
      and moved[i].pin == report.pin
      and keys.follows(before, report.at, after, moved[i].at)
  }

  claim if is_reordered and lasting.covers(today) { succeeds and result }

  // A record that couldn't be located in the first place has no baseline.
  stored = locate_all(keys, before, reports) catch _ { return true }
  var baseline = Baseline.new()
  baseline.tolerate(stored, lasting)

  prove if is_reordered {
    every i, report in moved { keys.location_of(after, report.at) == stored[i].location }
  } by {
    prove every i, report in reports {
      keys.location_of(after, moved[i].at) == keys.location_of(before, report.at)
    } by {
      moving_keeps_location(keys, before, report.at, after, moved[i].at)
    }
  }

  found = locate_all(keys, after, moved)
  prove if is_reordered { found == stored }
  review = baseline.review(found, today)
  prove if is_reordered {
    review.fixed.size == 0
      and every finding in review.findings { finding.status is :inherited | :expired(_) }
  } by {
    unchanged_is_inherited(baseline, found, today)
  }

  review.verdict is :accepted(_)
    and review.findings.all(finding => finding.status is :inherited)
    and review.fixed.is_empty()
}
