// Runs a record's history through the package and through a slow model of SPEC.md.

import json
import ratchet { Allowance, Baseline, Finding, Location, Review, Term, Violation }
import time { Date }

// There are few values of each, so that violations often meet.
type Rule = long | ascii
type Field = title | body
type Small = Int where 0 <= it <= 3
data Sample { rule: Rule, field: Field, excess: Small }
type Samples = List<Sample> where it.size <= 5

// `keep` is an edit that leaves some of the current violations, each changed by -1, 0 or 1.
// `tolerate_again` tolerates such changes, and `audit` tightens the baseline to them and some other
// violations. `undo` is an edit that goes back to the violations of an earlier step.
type Change = fix | improve | leave | worsen

type Step =
  | tolerate(Samples, Small?)
  | tolerate_again(List<Change>, Small?)
  | rewrite(Samples)
  | keep(List<Change>)
  | undo(Small)
  | audit(List<Change>, Samples)
  | reschedule(Rule, Small?)
  | save_and_read
  | wait

fn violations_of(samples: [Sample]) -> List<Violation> {
  samples.map(sample => Violation {
    rule: sample.rule.name,
    location: Location.root().member(sample.field.name),
    excess: sample.excess,
  })
}

fn date(days: Int) -> Date {
  Date.of(2027, 12, 30)?.plus_days(days) else panic("that's a date")
}

fn term_of(last_day: Small?) -> Term { last_day.map(day => Term.through(date(day))) else :forever }

fn is_about(allowance: Allowance, violation: Violation) -> Bool {
  allowance.rule == violation.rule and allowance.location == violation.location
}

fn allowance_for(violation: Violation, term: Term) -> Allowance {
  Allowance { rule: violation.rule, location: violation.location, excess: violation.excess, term }
}

// Tries every way to give each violation an allowance of its own. Returns the allowances that were
// used, cut down to size, or none if there's no way.
fn cover(violations: [Violation], allowances: [Allowance], today: Date) -> List<Allowance>? {
  violation = violations.first() else return []
  for index, allowance in allowances {
    if not is_about(allowance, violation) or violation.excess > allowance.excess { continue }
    if allowance.term is :through(last_day) and last_day.is_before(today) { continue }
    var others = copy allowances
    others.remove(index)
    if cover(violations[1..], others, today) is some(used) {
      return used + [allowance_for(violation, allowance.term)]
    }
  }

  none
}

fn grant(edit model: List<Allowance>, violations: [Violation], term: Term) {
  var granted = List<Allowance>()
  for violation in violations {
    here = model.filter(each => is_about(each, violation))
    given_here =
      violations.filter(each => (each.rule, each.location) == (violation.rule, violation.location))

    // Allowances that have expired count too, so they're tried as if they never did.
    endless = here.map(each => Allowance { ..each, term: :forever })
    if cover(given_here, endless, date(0)) is not none {
      granted.push(allowance_for(violation, here[0].term))
      continue
    }

    last_days = (here.map(each => each.term) + [term]).filter_map(
      each => if each is :through(last_day) { last_day } else { none }
    )
    granted.push(
      allowance_for(violation, last_days.min().map(day => Term.through(day)) else :forever)
    )
  }

  model.retain(allowance => not violations.any(violation => is_about(allowance, violation)))
  model.append(granted)
}

// From the worst down, each violation takes the loosest allowance that's left, and cuts it to size.
fn tighten(edit model: List<Allowance>, violations: [Violation]) {
  var left = replace(edit model, []).sorted_by(allowance => -allowance.excess)
  for violation in violations.sorted_by(each => -each.excess) {
    allowance = left.remove(left.find_where(each => is_about(each, violation)) else continue)
    model.push(Allowance { ..allowance, excess: min(allowance.excess, violation.excess) })
  }
}

fn changed(model: [Allowance], changes: [Change]) -> List<Violation> {
  var violations = List<Violation>()
  for index, allowance in model {
    excess = match changes.get(index) else :leave {
      :fix => continue
      :improve => max(allowance.excess - 1, 0)
      :leave => allowance.excess
      :worsen => allowance.excess + 1
    }

    violations.push(Violation { rule: allowance.rule, location: allowance.location, excess })
  }

  violations
}

// Checks a status against the allowances and the violations at the same rule and location.
fn check_status(finding: Finding, findings: [Finding], model: [Allowance], today: Date) {
  violation = finding.violation
  here = model.filter(allowance => is_about(allowance, violation))
  found_here = findings.count(
    other => (other.violation.rule, other.violation.location)
      == (violation.rule, violation.location)
  )
  is_late =
    here.any(allowance => allowance.term is :through(last_day) and last_day.is_before(today))
  excesses = here.map(allowance => allowance.excess)
  expect match finding.status {
    :inherited => not is_late and excesses.has(violation.excess)
    :improved(was) => not is_late and excesses.has(was) and was > violation.excess
    :worsened(was) => not is_late and excesses.has(was) and was < violation.excess
    :changed => false
    :expired(last_day) => is_late and here[0].term == :through(last_day)
    :new => found_here > here.size
  }

  // Whatever is unchanged is called inherited.
  alike = findings.filter(other => other.violation == violation)
  unchanged = if is_late {
    0
  } else {
    min(alike.size, excesses.count(each => each == violation.excess))
  }

  expect alike.count(other => other.status is :inherited) == unchanged
}

// The allowance that a finding says its violation had, unless that has expired.
fn named_allowance(finding: Finding) -> Violation? {
  match finding.status {
    :inherited => finding.violation
    :improved(was) | :worsened(was) => Violation { ..finding.violation, excess: was }
    :changed | :expired(_) | :new => none
  }
}

// Each allowance either went to one violation or is reported as fixed.
fn check_fixed(review: Review, model: [Allowance], today: Date) {
  expect review.findings.count(finding => finding.status != :new) + review.fixed.size == model.size
  expect review.fixed.all(allowance => model.has(allowance))
  expect review.fixed == in_order(review.fixed)
  for allowance in model {
    found_here = review.findings.count(finding => is_about(allowance, finding.violation))
    violation = Violation {
      rule: allowance.rule,
      location: allowance.location,
      excess: allowance.excess,
    }

    expect review.fixed.count(each => is_about(each, violation))
      == max(model.count(each => is_about(each, violation)) - found_here, 0)

    unfixed = model.count(each => each == allowance) - review.fixed.count(each => each == allowance)
    expect unfixed >= 0
    if allowance.term is :through(last_day) and last_day.is_before(today) { continue }
    expect review.findings.count(finding => named_allowance(finding) == violation) == unfixed
  }
}

fn in_order(allowances: [Allowance]) -> List<Allowance> {
  allowances.sorted_by(each => (each.rule[..], each.location, -each.excess))
}

fn try_edit(edit baseline: Baseline, edit model: List<Allowance>, found: [Violation], today: Date) {
  review = baseline.review(found, today)
  expect review.findings.map(finding => finding.violation) == found
  for finding in review.findings { check_status(finding, review.findings, model, today) }
  check_fixed(review, model, today)

  // Of two equal violations, the later one is the new one.
  for index, finding in review.findings {
    later = review.findings[index..].filter(other => other.violation == finding.violation)
    if finding.status is :new { expect later.all(other => other.status is :new) }
  }

  expected = cover(found, model, today)
  expect (review.verdict is :refused) == (expected is none)
  expect review.objections().is_empty() == (expected is not none)
  if review.verdict is :accepted(next) { baseline = next }
  if expected is some(used) { model = used }
}

test "a record's history agrees with the model" (first: Samples, steps: List<Step>) {
  var baseline = Baseline.new(), model = List<Allowance>(), days = 0
  var earlier = List<List<Violation>>()
  for step in [Step.tolerate(first, 2)] + steps {
    match step {
      :tolerate(samples, last_day) => {
        baseline.tolerate(violations_of(samples), term_of(last_day))
        grant(edit model, violations_of(samples), term_of(last_day))
      }
      :tolerate_again(changes, last_day) => {
        found = changed(model, changes)
        baseline.tolerate(found, term_of(last_day))
        grant(edit model, found, term_of(last_day))
      }
      :rewrite(samples) => try_edit(edit baseline, edit model, violations_of(samples), date(days))
      :keep(changes) => try_edit(edit baseline, edit model, changed(model, changes), date(days))
      :undo(back) =>
        try_edit(edit baseline, edit model, earlier[max(earlier.size - 2 - back, 0)], date(days))
      :audit(changes, samples) => {
        found = changed(model, changes) + violations_of(samples)
        baseline = baseline.tightened(found)
        tighten(edit model, found)
      }
      :reschedule(rule, last_day) => {
        baseline.reschedule(rule.name, term_of(last_day))
        for edit allowance in model {
          if allowance.rule == rule.name { allowance.term = term_of(last_day) }
        }
      }
      :save_and_read => baseline = json.decode<Baseline>(json.encode(baseline))
      :wait => days += 1
    }

    expect baseline.allowances() == in_order(model) and baseline.count() == model.size
    earlier.push(changed(model, []))
  }
}
