// The helpers that only tests use. Importing `helpers` gives both these and those of helpers.stet.

import random { Rng }
import ratchet { Baseline, Excess, Location, Pin, Status, Term, Violation }
import time { Date }

// The pin of "bob at x". It's spelled out because saved baselines depend on it.
pub const bobs_pin = "sha256:da122860642d03e63e852049ef57b15f95ad16ee79b32fdd955ba2cf0b19c3e6"

pub fn day(text: Str) -> Date { Date.parse(text) else panic("a test's dates are valid") }

// The day of a review, unless its test gives another.
pub fn today() -> Date { day("2027-01-07") }

pub fn march() -> Term { :through(day("2027-03-31")) }

// A violation in one of the record's own fields.
pub fn broken(rule: Str, field: Str, excess: Excess, pin: Pin? = none) -> Violation {
  Violation { rule, location: Location.root().member(field), excess, pin }
}

pub fn tolerating(violations: [Violation], lasting: Term = :forever) -> Baseline {
  var baseline = Baseline.new()
  baseline.tolerate(violations, lasting)
  baseline
}

// The status that a review gives each violation.
pub fn statuses(baseline: Baseline, violations: [Violation], on: Date = today()) -> List<Status> {
  baseline.review(violations, on).findings.map(finding => finding.status)
}

// A review's findings, as a user is shown them.
pub fn findings(baseline: Baseline, violations: [Violation], on: Date = today()) -> List<Text> {
  baseline.review(violations, on).findings.map(finding => "{finding}")
}

// The baseline that's left by an edit, or none if the edit is refused.
pub fn after_edit(baseline: Baseline, violations: [Violation]) -> Baseline? {
  :accepted(next) = baseline.review(violations, today()).verdict else return none
  next
}

pub fn any_of(choices: [Text], edit rng: Rng) -> Text { choices[rng.below(choices.size)] }
