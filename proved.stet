// Laws about several calls, each as a function that makes them. This file is only here for its
// proofs, and the package's users can't import it.

import json { Tree }
import time { Date }
import ./keys { find_value, moving_keeps_location }
import ./pairing
import ./ratchet {
  Baseline, Excess, Keys, Level, Mark, Pin, Site, Term, Violation, found_at, marks_at, occurrences,
}
import ./term

// The days needn't be in order.
pub data Edit { violations: List<Violation>, day: Date }

fn submit(edit baseline: Baseline, change: Edit) -> Bool {
  :accepted(next) = baseline.review(change.violations, change.day).verdict else return false
  baseline = next
  true
}

// No series of edits enlarges or loosens a baseline.
pub fn submit_all(edit baseline: Baseline, changes: [Edit]) {
  claim baseline.is_within(old baseline)

  for change in changes { _ = submit(edit baseline, change) }
}

// Every call that makes a record's next baseline from its last.
pub type Step =
  | submit(Edit)
  | audit(List<Violation>)
  | tolerate(List<Violation>, Term)
  | reschedule(rule: Text, wanted: Term)
  | save_and_read

spec fn tolerates(step: Step, site: Site) -> Bool {
  step is :tolerate(violations, _) and occurrences(violations, site, Level.of(0)) > 0
}

spec fn reschedules(step: Step, site: Site) -> Bool {
  step is :reschedule(rule, _) and rule == site.rule
}

// Whatever else happens to a baseline, only tolerating a site's violations gives it more room or a
// new allowance, and only that or rescheduling its rule changes its term.
pub fn take_steps(edit baseline: Baseline, steps: [Step]) {
  claim succeeds
  claim every site: Site {
    if not steps.any(step => tolerates(step, site)) {
      every level: Level {
        baseline.room(site, level) <= (old baseline).room(site, level)
      }
    }
  }

  claim every site: Site {
    if not steps.any(step => tolerates(step, site) or reschedules(step, site)) {
      baseline.term_at(site) is none or baseline.term_at(site) == (old baseline).term_at(site)
    }
  }

  for done, step in steps {
    invariant every site: Site {
      if not steps[..done].any(each => tolerates(each, site)) {
        every level: Level {
          baseline.room(site, level) <= (old baseline).room(site, level)
        }
      }
    }

    invariant every site: Site {
      if not steps[..done].any(each => tolerates(each, site) or reschedules(each, site)) {
        baseline.term_at(site) is none or baseline.term_at(site) == (old baseline).term_at(site)
      }
    }

    match step {
      :submit(change) => _ = submit(edit baseline, change)
      :audit(violations) => baseline = baseline.tightened(violations)
      :tolerate(violations, wanted) => baseline.tolerate(violations, wanted)
      :reschedule(rule, wanted) => baseline.reschedule(rule, wanted)
      :save_and_read => baseline = json.decode<Baseline>(json.encode(baseline))
    }
  }
}

// At each site that the steps don't tolerate again, the later violations are no more and no worse,
// and no value has been swapped for one that's as bad.
spec fn stays_fixed(earlier: [Violation], between: [Step], later: [Violation]) -> Bool {
  every site: Site {
    if not between.any(step => tolerates(step, site)) {
      every level: Level {
        occurrences(later, site, level) <= occurrences(earlier, site, level)
      }
    }
  }
}

// What an accepted edit fixed can't return, and what it improved can't slip back.
pub fn accepts_both(take start: Baseline, first: Edit, between: [Step], last: Edit) -> Bool {
  claim if succeeds and result { stays_fixed(first.violations, between, last.violations) }

  var baseline = start
  if not submit(edit baseline, first) { return false }
  take_steps(edit baseline, between)
  submit(edit baseline, last)
}

// Nor can what an audit found to be fixed or improved. But where it found a violation that wasn't
// covered, the old value may be restored, so there this is only about excesses.
pub fn accepts_after_audit(
  start: Baseline,
  found: [Violation],
  between: [Step],
  last: Edit,
) -> Bool {
  claim every site: Site {
    if succeeds and result and not between.any(step => tolerates(step, site)) {
      every level: Level {
        if level.left_out.size == 0 or start.has_room_for(found, site) {
          occurrences(last.violations, site, level) <= occurrences(found, site, level)
        }
      }
    }
  }

  var baseline = start.tightened(found)
  prove every site: Site {
    every level: Level {
      if level.left_out.size == 0 or start.has_room_for(found, site) {
        baseline.room(site, level) <= occurrences(found, site, level)
      }
    }
  } by {
    pairing.tightened_needs_no_more(
      baseline.allowed(site),
      found_at(found, site),
      start.allowed(site),
      level,
    )
  }

  take_steps(edit baseline, between)
  submit(edit baseline, last)
}

// Once a site's last day has passed, its violations are refused until its rule is rescheduled, or
// they're tolerated again.
pub fn accepts_late(take start: Baseline, between: [Step], last: Edit, site: Site) -> Bool {
  claim if succeeds
      and result
      and (old start).term_at(site) is some(:through(last_day))
      and last_day < last.day {
    occurrences(last.violations, site, Level.of(0)) == 0
      or between.any(step => tolerates(step, site) or reschedules(step, site))
  }

  var baseline = start
  take_steps(edit baseline, between)
  submit(edit baseline, last)
}

// No series of edits and audits lets in an edit that would have been refused before them.
pub fn lets_more_in(start: Baseline, between: [Step], last: Edit) -> Bool {
  claim if succeeds and between.all(step => step is :submit(_) | :audit(_) | :save_and_read) {
    not result
  }

  was_refused = start.review(last.violations, last.day).verdict is :refused
  var baseline = start
  take_steps(edit baseline, between)
  submit(edit baseline, last) and was_refused
}

// A bad value is never swapped for another that's as bad. A violation only gets in if its site has
// an allowance that's larger, or that's as large and either unpinned or pinned to that very value.
pub fn accepts_value(baseline: Baseline, change: Edit, index: Size) -> Bool {
  require index < change.violations.size

  spec given = change.violations[index]
  claim if result {
    any mark in baseline.allowed(Site { rule: given.rule, location: given.location }) {
      mark.excess > given.excess
        or (mark.excess == given.excess and (mark.pin is none or mark.pin == given.pin))
    }
  }

  is_accepted = baseline.review(change.violations, change.day).verdict is :accepted(_)
  spec site = Site { rule: given.rule, location: given.location }
  spec mark = Mark { excess: given.excess, pin: given.pin }

  prove if is_accepted {
    any each in baseline.allowed(site) { each.permits(mark) }
  } by {
    pairing.fitting_has_cover(found_at(change.violations, site), baseline.allowed(site), mark)
  }

  is_accepted
}

// At a site with no pins, values make no difference to whether there's room.
pub proof fn unpinned_ignores_values(baseline: Baseline, violations: [Violation], site: Site) {
  require every mark in baseline.allowed(site) { mark.pin is none }
  claim baseline.has_room_for(violations, site) == every excess: Int {
    occurrences(violations, site, Level.of(excess)) <= baseline.room(site, Level.of(excess))
  }

  pairing.unpinned_fit_by_excess(found_at(violations, site), baseline.allowed(site))
}

// A record isn't locked by the rule that's tightened: while the term lasts, it can be saved with
// the violations that were tolerated, in any order.
pub fn accepts_tolerated(stored: [Violation], lasting: Term, change: Edit) -> Bool {
  claim if is_permutation(stored, change.violations) and lasting.covers(change.day) { result }

  var baseline = Baseline.new()
  baseline.tolerate(stored, lasting)

  // The proof is far quicker with this step.
  prove if is_permutation(stored, change.violations) {
    every site: Site {
      every level: Level {
        occurrences(change.violations, site, level) == occurrences(stored, site, level)
      }
    }
  }

  submit(edit baseline, change)
}

// Tolerating takes nothing back. An edit that would have been accepted still is, on whatever day,
// if each site that it leaves broken has just the violations that were tolerated there.
pub fn accepts_after_tolerating(
  start: Baseline,
  stored: [Violation],
  wanted: Term,
  change: Edit,
) -> Bool {
  spec keeps_or_fixes_each_site = every site: Site {
    occurrences(change.violations, site, Level.of(0)) == 0 or every level: Level {
      occurrences(change.violations, site, level) == occurrences(stored, site, level)
    }
  }

  spec was_acceptable = every site: Site { start.permits(change.violations, site, change.day) }
  claim if was_acceptable and keeps_or_fixes_each_site { result }

  var baseline = start
  baseline.tolerate(stored, wanted)
  submit(edit baseline, change)
}

// The order in which a validator reports violations doesn't change the verdict.
pub fn has_same_verdict(baseline: Baseline, a: [Violation], b: [Violation], today: Date) -> Bool {
  claim if is_permutation(a, b) { result }

  (baseline.review(a, today).verdict is :refused) == (baseline.review(b, today).verdict is :refused)
}

// A record that breaks no rule can always be saved, whatever has expired.
pub fn accepts_clean(baseline: Baseline, today: Date) -> Bool {
  claim result

  baseline.review([], today).verdict is :accepted(_)
}

// Every baseline that's saved as JSON can be read, and is then as it was.
pub proof fn reads_back(baseline: Baseline) {
  claim json.try_decode<Baseline>(json.encode(baseline)) == baseline
}

// The same goes for `decode`, which says why it fails.
pub proof fn decodes(baseline: Baseline) {
  claim json.decode<Baseline>(json.encode(baseline)) == baseline
}

// And for `decode_strict`, which README.md says to use.
pub proof fn decodes_strictly(baseline: Baseline) {
  claim json.decode_strict<Baseline>(json.encode(baseline)) == baseline
}

// A record that's unchanged is shown as unchanged, in whatever order its violations are reported.
pub proof fn unchanged_is_inherited(baseline: Baseline, violations: [Violation], today: Date) {
  require baseline.holds_just(violations)
  claim if baseline.review(violations, today) returns review {
    review.fixed.size == 0
      and every finding in review.findings { finding.status is :inherited | :expired(_) }
  }

  if baseline.review(violations, today) returns review {
    ratchet.nothing_changed(baseline, violations, review, today)
  }
}

// Once a locator's violation is tolerated, the same rule and excess is accepted again only for a
// value with the same pin, so never for one that's absent. That's unless there was no value to pin.
pub fn accepts_located(
  keys: Keys,
  rule: Str,
  excess: Excess,
  before: Tree,
  was_at: Str,
  after: Tree,
  now_at: Str,
  today: Date,
) -> Bool {
  claim if succeeds and result and find_value(before, was_at) is not none {
    find_value(after, now_at) is not none
      and keys.pin_of(after, now_at) == keys.pin_of(before, was_at)
  }

  var earlier = keys.locator(before), later = keys.locator(after), baseline = Baseline.new()
  baseline.tolerate([earlier.violation(rule, was_at, excess)], :forever)
  accepts_value(
    baseline,
    Edit { violations: [later.violation(rule, now_at, excess)], day: today },
    0,
  )
}

// What a validator reports, with a JSON Pointer.
pub data Report { rule: Text, at: Text, excess: Excess, pin: Pin? }

// The violations are what's reported, with each pointer turned into its location.
spec fn is_located(violations: [Violation], keys: Keys, record: Tree, reports: [Report]) -> Bool {
  violations.size == reports.size and every i, report in reports {
    violations[i].rule == report.rule
      and violations[i].excess == report.excess
      and violations[i].pin == report.pin
      and keys.location_of(record, report.at) == violations[i].location
  }
}

fn locate_all(keys: Keys, record: Tree, reports: [Report]) -> List<Violation> {
  claim if succeeds {
    is_located(result, keys, record, reports)
  } else {
    any report in reports { keys.location_of(record, report.at) is none }
  }

  var locator = keys.locator(record), violations = List<Violation>()
  for report in reports {
    violations.push(Violation {
      rule: report.rule,
      location: locator.locate(report.at),
      excess: report.excess,
      pin: report.pin,
    })
  }

  violations
}

// Reordering keyed items creates no new violations. If the validator reports what it did before,
// with the same values and with pointers that follow the items, then the edit is accepted while the
// term lasts, everything is inherited, and nothing is fixed. `reports` may be in any order, so
// `moved` may be too.
pub fn accepts_reordered(
  keys: Keys,
  before: Tree,
  reports: [Report],
  after: Tree,
  moved: [Report],
  lasting: Term,
  today: Date,
) -> Bool {
  spec is_reordered = reports.size == moved.size and every i, report in reports {
    moved[i].rule == report.rule
      and moved[i].excess == report.excess
      and moved[i].pin == report.pin
      and keys.follows(before, report.at, after, moved[i].at)
  }

  claim if is_reordered and lasting.covers(today) { succeeds and result }

  // A record that couldn't be located in the first place has no baseline.
  stored = locate_all(keys, before, reports) catch _ { return true }
  var baseline = Baseline.new()
  baseline.tolerate(stored, lasting)

  prove if is_reordered {
    every i, report in moved { keys.location_of(after, report.at) == stored[i].location }
  } by {
    prove every i, report in reports {
      keys.location_of(after, moved[i].at) == keys.location_of(before, report.at)
    } by {
      moving_keeps_location(keys, before, report.at, after, moved[i].at)
    }
  }

  found = locate_all(keys, after, moved)
  prove if is_reordered { found == stored }
  review = baseline.review(found, today)
  prove if is_reordered {
    review.fixed.size == 0
      and every finding in review.findings { finding.status is :inherited | :expired(_) }
  } by {
    unchanged_is_inherited(baseline, found, today)
  }

  review.verdict is :accepted(_)
    and review.findings.all(finding => finding.status is :inherited)
    and review.fixed.is_empty()
}

// README.md's steps for changing a key, so keep the two alike. `violations` are the stored
// record's, under the new keys.
pub fn rekeyed(stored: Baseline, violations: [Violation]) -> Baseline {
  // Wherever a violation has moved to, it's allowed on no day that its old allowance wasn't.
  claim every was: Site {
    every now: Site {
      if was.rule == now.rule
          and stored.term_at(was) is some(before)
          and result.term_at(now) is some(after) {
        every day: Date { term.lasts(before, day) or not term.lasts(after, day) }
      }
    }
  }

  // Nor is a term made up.
  claim every now: Site {
    result.term_at(now) is none or any was: Site {
      was.rule == now.rule and stored.term_at(was) == result.term_at(now)
    }
  }

  // The allowances are just the violations of the rules that had any, so no old one is left.
  claim every now: Site {
    if any was: Site { was.rule == now.rule and stored.term_at(was) is not none } {
      is_permutation(result.allowed(now), found_at(violations, now))
    } else {
      result.allowed(now).size == 0
    }
  }

  var shortest = Map<Text, Term>()
  allowances = stored.allowances()
  for done, each in allowances {
    invariant every seen in allowances[..done] {
      shortest.get(seen.rule) is some(kept)
        and every day: Date { term.lasts(seen.term, day) or not term.lasts(kept, day) }
    }

    invariant every rule, kept in shortest {
      any seen in allowances { seen.rule == rule and seen.term == kept }
    }

    if shortest.get(each.rule) is some(:through(last_day)) and each.term.covers(last_day) {
      continue
    }

    shortest[each.rule] = each.term
  }

  var baseline = Baseline.new()
  for rule, lasting in shortest {
    invariant every site: Site {
      if shortest.has(site.rule) and not _rest.has(site.rule) {
        is_permutation(baseline.allowed(site), found_at(violations, site))
          and (baseline.term_at(site) is none or baseline.term_at(site) == shortest.get(site.rule))
      } else {
        baseline.term_at(site) is none
      }
    }

    proof one_rule_found(violations, rule)
    baseline.tolerate(violations.filter(each => each.rule == rule), lasting)
  }

  prove every site: Site {
    stored.term_at(site) is none
      or any each in allowances { each.rule == site.rule and stored.term_at(site) == each.term }
  } by {
    prove stored.term_at(site) is none or marks_at(allowances, site).size > 0
  }

  baseline
}

proof fn one_rule_found(violations: [Violation], rule: Str) {
  claim every site: Site {
    found_at(violations.filter(each => each.rule == rule), site)
      == if site.rule == rule { found_at(violations, site) } else { [] }
  }

  if violations.size > 0 { one_rule_found(violations[..violations.size - 1], rule) }
}
