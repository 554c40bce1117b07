// Laws about several calls, each as a function that makes them. This file is only here for its
// proofs, and the package's users can't import it.

import json
import time { Date }
import ./ratchet { Baseline, Site, Term, Violation, occurrences }

// The days needn't be in order.
pub data Edit { violations: List<Violation>, day: Date }

fn submit(edit baseline: Baseline, change: Edit) -> Bool {
  :accepted(next) = baseline.review(change.violations, change.day).verdict else return false
  baseline = next
  true
}

// No series of edits enlarges or loosens a baseline.
pub fn submit_all(edit baseline: Baseline, changes: [Edit]) {
  claim baseline.is_within(old baseline)

  for change in changes { _ = submit(edit baseline, change) }
}

// Once an edit is accepted, no later one is accepted with more or worse violations at any site. So
// what it fixed can't return, and what it improved can't slip back.
pub fn accepts_both(take start: Baseline, first: Edit, between: [Edit], last: Edit) -> Bool {
  claim if result {
    every site: Site {
      every level: Int {
        occurrences(last.violations, site, level) <= occurrences(first.violations, site, level)
      }
    }
  }

  var baseline = start
  if not submit(edit baseline, first) { return false }
  submit_all(edit baseline, between)
  submit(edit baseline, last)
}

// A record isn't locked by the rule that's tightened: while the term lasts, it can be saved with
// the violations that were tolerated, in any order.
pub fn accepts_tolerated(stored: [Violation], lasting: Term, change: Edit) -> Bool {
  claim if is_permutation(stored, change.violations) and lasting.covers(change.day) { result }

  var baseline = Baseline.new()
  baseline.tolerate(stored, lasting)
  submit(edit baseline, change)
}

// The order in which a validator reports violations doesn't change the verdict.
pub fn has_same_verdict(baseline: Baseline, a: [Violation], b: [Violation], today: Date) -> Bool {
  claim if is_permutation(a, b) { result }

  (baseline.review(a, today).verdict is :refused) == (baseline.review(b, today).verdict is :refused)
}

// A record that breaks no rule can always be saved, whatever has expired.
pub fn accepts_clean(baseline: Baseline, today: Date) -> Bool {
  claim result

  baseline.review([], today).verdict is :accepted(_)
}

// Every baseline that's saved as JSON can be read, and is then as it was.
pub proof fn reads_back(baseline: Baseline) {
  claim json.try_decode<Baseline>(json.encode(baseline)) == baseline
}

// The same goes for `decode`, which says why it fails.
pub proof fn decodes(baseline: Baseline) {
  claim json.decode<Baseline>(json.encode(baseline)) == baseline
}
