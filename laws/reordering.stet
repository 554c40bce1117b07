// Reordering keyed items creates no new violations.

part of proved

// An item keeps its location wherever it moves, and so does everything inside it. A pointer that's
// refused stays refused.
pub proof fn moving_keeps_location(
  keys: Keys,
  before: Tree,
  was_at: Str,
  after: Tree,
  now_at: Str,
) {
  require keys.follows(before, was_at, after, now_at)
  claim keys.location_of(before, was_at) == keys.location_of(after, now_at)

  if tokens_for_proof(was_at) is some(was) and tokens_for_proof(now_at) is some(now) {
    same_up_to(keys, before, was, after, now, was.size)
  }
}

// Reordering a keyed list inside an item can't change that item's key, or whether it has one,
// however the key is declared. Nor can any other change that stays inside that list.
pub proof fn inner_lists_keep_key(
  keys: Keys,
  list: KeyedList,
  item: Tree,
  changed: Tree,
  trail: [Text?],
  inner: [Text],
) {
  require differs_only_in(keys, item, changed, trail, inner)
  claim identical(list.key(keys, item, trail), list.key(keys, changed, trail))

  prove every part in list.parts {
    identical(part_at(keys, item, trail, part.tokens), part_at(keys, changed, trail, part.tokens))
  } by {
    inner_lists_keep_part(keys, item, changed, trail, inner, part.tokens)
  }
}

// In both values `inner` leads to a keyed list, and they're the same everywhere else.
spec fn differs_only_in(keys: Keys, a: Tree, b: Tree, trail: [Text?], inner: [Text]) -> Bool {
  if declaration(keys, a, trail) is not none { return b is :list(_) }
  token = inner.first() else return false
  (a is :list(_)) == (b is :list(_))
    and (every other: Text {
      other == token or identical(child_at(a, other), child_at(b, other))
    })
    and child_at(a, token) is some(was)
    and child_at(b, token) is some(now)
    and differs_only_in(keys, was, now, trail + [token], inner[1..])
}

// What a validator reports, with a JSON Pointer.
pub data Report { rule: Text, at: Text, excess: Excess, pin: Pin? }

// The violations are what's reported, with each pointer turned into its location.
spec fn is_located(violations: [Violation], keys: Keys, record: Tree, reports: [Report]) -> Bool {
  violations.size == reports.size and every i, report in reports {
    violations[i].rule == report.rule
      and violations[i].excess == report.excess
      and violations[i].pin == report.pin
      and keys.location_of(record, report.at) == violations[i].location
  }
}

fn locate_all(keys: Keys, record: Tree, reports: [Report]) -> List<Violation> {
  claim if succeeds {
    is_located(result, keys, record, reports)
  } else {
    any report in reports { keys.location_of(record, report.at) is none }
  }

  var locator = keys.locator(record), violations = List<Violation>()
  for report in reports {
    violations.push(Violation {
      rule: report.rule,
      location: locator.locate(report.at),
      excess: report.excess,
      pin: report.pin,
    })
  }

  violations
}

// Reordering keyed items creates no new violations. If the validator reports what it did before,
// with the same values and with pointers that follow the items, then the edit is accepted while the
// term lasts, everything is inherited, and nothing is fixed. `reports` may be in any order, so
// `moved` may be too.
pub fn accepts_reordered(
  keys: Keys,
  before: Tree,
  reports: [Report],
  after: Tree,
  moved: [Report],
  lasting: Term,
  today: Date,
) -> Bool {
  spec is_reordered = reports.size == moved.size and every i, report in reports {
    moved[i].rule == report.rule
      and moved[i].excess == report.excess
      and moved[i].pin == report.pin
      and keys.follows(before, report.at, after, moved[i].at)
  }

  claim if is_reordered and lasting.covers(today) { succeeds and result }

  // A record that couldn't be located in the first place has no baseline.
  stored = locate_all(keys, before, reports) catch _ { return true }
  var baseline = Baseline.new()
  baseline.tolerate(stored, lasting)

  prove if is_reordered {
    every i, report in moved { keys.location_of(after, report.at) == stored[i].location }
  } by {
    prove every i, report in reports {
      keys.location_of(after, moved[i].at) == keys.location_of(before, report.at)
    } by {
      moving_keeps_location(keys, before, report.at, after, moved[i].at)
    }
  }

  found = locate_all(keys, after, moved)
  prove if is_reordered { found == stored }
  review = baseline.review(found, today)
  prove if is_reordered {
    review.fixed.size == 0
      and every finding in review.findings { finding.status is :inherited | :expired(_) }
  } by {
    unchanged_is_inherited(baseline, found, today)
  }

  review.verdict is :accepted(_)
    and review.findings.all(finding => finding.status is :inherited)
    and review.fixed.is_empty()
}

proof fn same_up_to(keys: Keys, before: Tree, was: [Text], after: Tree, now: [Text], depth: Int) {
  require tokens_follow(keys, before, was, after, now), 0 <= depth <= was.size
  claim trail_to(keys, before, was[..depth]) == trail_to(keys, after, now[..depth])
  claim location_at(keys, before, was[..depth]) == location_at(keys, after, now[..depth])
  decreases depth

  if depth > 0 { same_up_to(keys, before, was, after, now, depth - 1) }
}

proof fn inner_lists_keep_part(
  keys: Keys,
  a: Tree,
  b: Tree,
  trail: [Text?],
  inner: [Text],
  part: [Text],
) {
  require differs_only_in(keys, a, b, trail, inner)
  claim has_keyed_list(keys, a, trail) and has_keyed_list(keys, b, trail)
  claim identical(part_at(keys, a, trail, part), part_at(keys, b, trail, part))
  decreases inner.size

  if declaration(keys, a, trail) is none
      and inner.first() is some(token)
      and child_at(a, token) is some(was)
      and child_at(b, token) is some(now) {
    inner_lists_keep_part(keys, was, now, trail + [token], inner[1..], part[min(1, part.size)..])
  }
}
