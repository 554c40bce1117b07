// Which edits are accepted, and what a user is shown of a record that hasn't changed.

part of proved

// A record that breaks no rule can always be saved, whatever has expired.
pub fn accepts_clean(baseline: Baseline, today: Date) -> Bool {
  claim result

  baseline.review([], today).verdict is :accepted(_)
}

// The order in which a validator reports violations doesn't change the verdict.
pub fn has_same_verdict(baseline: Baseline, a: [Violation], b: [Violation], today: Date) -> Bool {
  claim if is_permutation(a, b) { result }

  (baseline.review(a, today).verdict is :refused) == (baseline.review(b, today).verdict is :refused)
}

// A record isn't locked by the rule that's tightened: while the term lasts, it can be saved with
// the violations that were tolerated, in any order.
pub fn accepts_tolerated(stored: [Violation], lasting: Term, change: Edit) -> Bool {
  claim if is_permutation(stored, change.violations) and lasting.covers(change.day) { result }

  var baseline = Baseline.new()
  baseline.tolerate(stored, lasting)

  // The proof is far quicker with this step.
  prove if is_permutation(stored, change.violations) {
    every site: Site {
      every level: Level {
        occurrences(change.violations, site, level) == occurrences(stored, site, level)
      }
    }
  }

  submit(edit baseline, change)
}

// Tolerating takes nothing back. An edit that would have been accepted still is, on whatever day,
// if each site that it leaves broken has just the violations that were tolerated there.
pub fn accepts_after_tolerating(
  start: Baseline,
  stored: [Violation],
  wanted: Term,
  change: Edit,
) -> Bool {
  spec keeps_or_fixes_each_site = every site: Site {
    occurrences(change.violations, site, Level.of(0)) == 0 or every level: Level {
      occurrences(change.violations, site, level) == occurrences(stored, site, level)
    }
  }

  spec was_acceptable = every site: Site { start.permits(change.violations, site, change.day) }
  claim if was_acceptable and keeps_or_fixes_each_site { result }

  var baseline = start
  baseline.tolerate(stored, wanted)
  submit(edit baseline, change)
}

// A record that's unchanged is shown as unchanged, in whatever order its violations are reported.
pub proof fn unchanged_is_inherited(baseline: Baseline, violations: [Violation], today: Date) {
  require baseline.holds_just(violations)
  claim if baseline.review(violations, today) returns review {
    review.fixed.size == 0
      and every finding in review.findings { finding.status is :inherited | :expired(_) }
  }

  if baseline.review(violations, today) returns review {
    ratchet.nothing_changed(baseline, violations, review, today)
  }
}
