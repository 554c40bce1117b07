// Runs a record's history through the package and through a slow model of SPEC.md.

import json
import ratchet { Allowance, Baseline, Finding, Location, Pin, Review, Term, Violation }
import time { Date }

// There are few values of each, so that violations often meet.
type Rule = long | ascii
type Field = title | body
type Small = Int where 0 <= it <= 3
type Value = a | b | c
data Sample { rule: Rule, field: Field, excess: Small, value: Value? }
type Samples = List<Sample> where it.size <= 5

// `keep` is an edit that leaves some of the current violations, each changed by -1, 0 or 1, or
// given another value. `tolerate_again` tolerates such changes, and `audit` tightens the baseline
// to them and some other violations. `undo` is an edit that goes back to the violations of an
// earlier step.
type Change = fix | improve | leave | worsen | swap(Value?) | improve_to(Value?)

type Step =
  | tolerate(Samples, Small?)
  | tolerate_again(List<Change>, Small?)
  | rewrite(Samples)
  | keep(List<Change>)
  | undo(Small)
  | audit(List<Change>, Samples)
  | reschedule(Rule, Small?)
  | save_and_read
  | wait

fn pin_of(value: Value?) -> Pin? { value.map(each => Pin.of(each.name)) }

fn violations_of(samples: [Sample]) -> List<Violation> {
  samples.map(sample => Violation {
    rule: sample.rule.name,
    location: Location.root().member(sample.field.name),
    excess: sample.excess,
    pin: pin_of(sample.value),
  })
}

fn date(days: Int) -> Date {
  Date.of(2027, 12, 30)?.plus_days(days) else panic("that's a date")
}

fn term_of(last_day: Small?) -> Term { last_day.map(day => Term.through(date(day))) else :forever }

fn is_about(allowance: Allowance, violation: Violation) -> Bool {
  allowance.rule == violation.rule and allowance.location == violation.location
}

fn allowance_for(violation: Violation, term: Term) -> Allowance {
  Violation { rule, location, excess, pin } = violation
  Allowance { rule, location, excess, term, pin }
}

fn violation_for(allowance: Allowance) -> Violation {
  Allowance { rule, location, excess, pin, .. } = allowance
  Violation { rule, location, excess, pin }
}

fn covers(allowance: Allowance, violation: Violation) -> Bool {
  if not is_about(allowance, violation) { return false }
  if violation.excess < allowance.excess { return true }
  violation.excess == allowance.excess and (allowance.pin is none or allowance.pin == violation.pin)
}

fn endless(allowances: [Allowance]) -> List<Allowance> {
  allowances.map(each => Allowance { ..each, term: :forever })
}

// Tries every way to give each violation an allowance of its own. Returns the allowances that were
// used, cut down to size, or none if there's no way.
fn cover(violations: [Violation], allowances: [Allowance], today: Date) -> List<Allowance>? {
  violation = violations.first() else return []
  for index, allowance in allowances {
    if not covers(allowance, violation) { continue }
    if allowance.term is :through(last_day) and last_day.is_before(today) { continue }
    var others = copy allowances
    others.remove(index)
    if cover(violations[1..], others, today) is some(used) {
      return used + [allowance_for(violation, allowance.term)]
    }
  }

  none
}

fn grant(edit model: List<Allowance>, violations: [Violation], term: Term) {
  var granted = List<Allowance>()
  for violation in violations {
    here = model.filter(each => is_about(each, violation))
    given_here =
      violations.filter(each => (each.rule, each.location) == (violation.rule, violation.location))

    // Allowances that have expired count too, so they're tried as if they never did.
    if cover(given_here, endless(here), date(0)) is not none {
      granted.push(allowance_for(violation, here[0].term))
      continue
    }

    last_days = (here.map(each => each.term) + [term]).filter_map(
      each => if each is :through(last_day) { last_day } else { none }
    )
    granted.push(
      allowance_for(violation, last_days.min().map(day => Term.through(day)) else :forever)
    )
  }

  model.retain(allowance => not violations.any(violation => is_about(allowance, violation)))
  model.append(granted)
}

// An unchanged violation keeps its allowance. From the worst down, each of the others takes the
// loosest allowance that's left, and cuts it to size if it's covered.
fn tighten(edit model: List<Allowance>, violations: [Violation]) {
  var left = in_order(replace(edit model, [])), others = List<Violation>()
  for violation in violations {
    match left.find_where(each => violation_for(each) == violation) {
      some(index) => model.push(left.remove(index))
      none => others.push(violation)
    }
  }

  for violation in others.sorted_by(each => (-each.excess, spelled(each.pin))) {
    allowance = left.remove(left.find_where(each => is_about(each, violation)) else continue)
    model.push(
      if covers(allowance, violation) {
        allowance_for(violation, allowance.term)
      } else {
        allowance
      }
    )
  }
}

// What any audit has to do, whichever pins it picks.
fn check_audit(before: [Allowance], found: [Violation], after: [Allowance]) {
  for violation in found {
    found_here =
      found.filter(each => (each.rule, each.location) == (violation.rule, violation.location))
    was = endless(before.filter(each => is_about(each, violation)))
    now = endless(after.filter(each => is_about(each, violation)))
    excesses = found_here.map(each => each.excess).sorted().reversed()
    allowed = was.map(each => each.excess).sorted().reversed()
    expect now.map(each => each.excess)
      == List.filled_by(min(excesses.size, allowed.size), i => min(excesses[i], allowed[i]))

    expect cover(now.map(each => violation_for(each)), was, date(0)) is not none
    if cover(found_here, was, date(0)) is some(used) { expect now == in_order(used) }
  }
}

fn after_changes(model: [Allowance], changes: [Change]) -> List<Violation> {
  var violations = List<Violation>()
  for index, allowance in model {
    less = max(allowance.excess - 1, 0)
    (excess, pin) = match changes.get(index) else :leave {
      :fix => continue
      :improve => (less, allowance.pin)
      :leave => (allowance.excess, allowance.pin)
      :worsen => (allowance.excess + 1, allowance.pin)
      :swap(value) => (allowance.excess, pin_of(value))
      :improve_to(value) => (less, pin_of(value))
    }

    violations.push(Violation { ..violation_for(allowance), excess, pin })
  }

  violations
}

// Checks a status against the allowances and the violations at the same rule and location.
fn check_status(finding: Finding, findings: [Finding], model: [Allowance], today: Date) {
  violation = finding.violation
  here = model.filter(allowance => is_about(allowance, violation))
  found_here = findings.count(
    other => (other.violation.rule, other.violation.location)
      == (violation.rule, violation.location)
  )
  is_late =
    here.any(allowance => allowance.term is :through(last_day) and last_day.is_before(today))
  excesses = here.map(allowance => allowance.excess)
  level = here.filter(allowance => allowance.excess == violation.excess)
  expect match finding.status {
    :inherited => not is_late and level.any(allowance => covers(allowance, violation))
    :improved(was) => not is_late and excesses.has(was) and was > violation.excess
    :worsened(was) => not is_late and excesses.has(was) and was < violation.excess
    :changed => not is_late and level.any(allowance => not covers(allowance, violation))
    :expired(last_day) => is_late and here[0].term == :through(last_day)
    :new => found_here > here.size
  }

  if is_late { return }

  // Whatever is unchanged is called inherited, and its equals only if they have unpinned
  // allowances.
  alike = findings.filter(other => other.violation == violation)
  unchanged = min(alike.size, here.count(allowance => violation_for(allowance) == violation))
  expect alike[..unchanged].all(other => other.status is :inherited)
  expect alike.count(other => other.status is :inherited)
    <= level.count(allowance => covers(allowance, violation))
}

// The allowance that a finding says its violation had, without its pin, unless that has expired.
fn named_allowance(finding: Finding) -> Violation? {
  match finding.status {
    :inherited | :changed => Violation { ..finding.violation, pin: none }
    :improved(was) | :worsened(was) => Violation { ..finding.violation, excess: was, pin: none }
    :expired(_) | :new => none
  }
}

// How many of the allowances differ from this one in nothing but their pins.
fn count_alike(allowances: [Allowance], wanted: Allowance) -> Int {
  allowances.count(each => Allowance { ..each, pin: wanted.pin } == wanted)
}

// Each allowance either went to one violation or is reported as fixed.
fn check_fixed(review: Review, model: [Allowance], today: Date) {
  expect review.findings.count(finding => finding.status != :new) + review.fixed.size == model.size
  expect review.fixed.all(allowance => model.has(allowance))
  expect review.fixed == in_order(review.fixed)
  for allowance in model {
    found_here = review.findings.count(finding => is_about(allowance, finding.violation))
    violation = Violation { ..violation_for(allowance), pin: none }
    expect review.fixed.count(each => is_about(each, violation))
      == max(model.count(each => is_about(each, violation)) - found_here, 0)

    expect review.fixed.count(each => each == allowance) <= model.count(each => each == allowance)
    if allowance.term is :through(last_day) and last_day.is_before(today) { continue }
    expect review.findings.count(finding => named_allowance(finding) == violation)
      == count_alike(model, allowance) - count_alike(review.fixed, allowance)
  }
}

fn spelled(pin: Pin?) -> Text { pin.map(each => "{each}") else "" }

fn in_order(allowances: [Allowance]) -> List<Allowance> {
  allowances.sorted_by(each => (each.rule[..], each.location, -each.excess, spelled(each.pin)))
}

fn try_edit(edit baseline: Baseline, edit model: List<Allowance>, found: [Violation], today: Date) {
  review = baseline.review(found, today)
  expect review.findings.map(finding => finding.violation) == found
  for finding in review.findings { check_status(finding, review.findings, model, today) }
  check_fixed(review, model, today)

  // Of two equal violations, the later one is the new one.
  for index, finding in review.findings {
    later = review.findings[index..].filter(other => other.violation == finding.violation)
    if finding.status is :new { expect later.all(other => other.status is :new) }
  }

  expected = cover(found, model, today)
  expect (review.verdict is :refused) == (expected is none)
  expect review.objections().is_empty() == (expected is not none)
  if review.verdict is :accepted(next) { baseline = next }
  if expected is some(used) { model = used }
}

fn follow_history(steps: [Step]) {
  var baseline = Baseline.new(), model = List<Allowance>(), days = 0
  var earlier = List<List<Violation>>()
  for step in steps {
    match step {
      :tolerate(samples, last_day) => {
        baseline.tolerate(violations_of(samples), term_of(last_day))
        grant(edit model, violations_of(samples), term_of(last_day))
      }
      :tolerate_again(changes, last_day) => {
        found = after_changes(model, changes)
        baseline.tolerate(found, term_of(last_day))
        grant(edit model, found, term_of(last_day))
      }
      :rewrite(samples) => try_edit(edit baseline, edit model, violations_of(samples), date(days))
      :keep(changes) =>
        try_edit(edit baseline, edit model, after_changes(model, changes), date(days))
      :undo(back) =>
        try_edit(edit baseline, edit model, earlier[max(earlier.size - 2 - back, 0)], date(days))
      :audit(changes, samples) => {
        found = after_changes(model, changes) + violations_of(samples)
        baseline = baseline.tightened(found)
        check_audit(model, found, baseline.allowances())
        tighten(edit model, found)
      }
      :reschedule(rule, last_day) => {
        baseline.reschedule(rule.name, term_of(last_day))
        for edit allowance in model {
          if allowance.rule == rule.name { allowance.term = term_of(last_day) }
        }
      }
      :save_and_read => baseline = json.decode_strict<Baseline>(json.encode(baseline))
      :wait => days += 1
    }

    expect baseline.allowances() == in_order(model) and baseline.count() == model.size
    earlier.push(after_changes(model, []))
  }
}

test "a record's history agrees with the model" (first: Samples, steps: List<Step>) {
  follow_history([Step.tolerate(first, 2)] + steps)
}

fn valueless_samples(samples: Samples) -> Samples {
  samples.map(sample => Sample { ..sample, value: none })
}

fn valueless_changes(changes: [Change]) -> List<Change> {
  changes.map(change => match change {
    :swap(_) => Change.leave
    :improve_to(_) => Change.improve
    else => change
  })
}

// Few generated histories would have no values by chance.
test "so does a history with no values" (first: Samples, steps: List<Step>) {
  follow_history(([Step.tolerate(first, 2)] + steps).map(step => match step {
    :tolerate(samples, last_day) => Step.tolerate(valueless_samples(samples), last_day)
    :tolerate_again(changes, last_day) => Step.tolerate_again(valueless_changes(changes), last_day)
    :rewrite(samples) => Step.rewrite(valueless_samples(samples))
    :keep(changes) => Step.keep(valueless_changes(changes))
    :audit(changes, samples) => Step.audit(valueless_changes(changes), valueless_samples(samples))
    :undo(_) | :reschedule(_, _) | :save_and_read | :wait => step
  }))
}
