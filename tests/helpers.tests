// The helpers that only tests use. Importing `helpers` gives both these and those of helpers.stet.

import json { Tree }
import random { Rng }
import ratchet { Baseline, Excess, Location, Pin, Status, Term, Violation }
import time { Date }

// The pin of "bob at x". It's spelled out because saved baselines depend on it.
pub const bobs_pin = "sha256:da122860642d03e63e852049ef57b15f95ad16ee79b32fdd955ba2cf0b19c3e6"

pub fn day(text: Str) -> Date { Date.parse(text) else panic("a test's dates are valid") }

// The day of a review, unless its test gives another.
pub fn today() -> Date { day("2027-01-07") }

pub fn march() -> Term { :through(day("2027-03-31")) }

// A violation in one of the record's own fields.
pub fn broken(rule: Str, field: Str, excess: Excess, pin: Pin? = none) -> Violation {
  Violation { rule, location: Location.root().member(field), excess, pin }
}

pub fn tolerating(violations: [Violation], lasting: Term = :forever) -> Baseline {
  var baseline = Baseline.new()
  baseline.tolerate(violations, lasting)
  baseline
}

// The status that a review gives each violation.
pub fn statuses(baseline: Baseline, violations: [Violation], on: Date = today()) -> List<Status> {
  baseline.review(violations, on).findings.map(finding => finding.status)
}

// A review's findings, as a user is shown them.
pub fn findings(baseline: Baseline, violations: [Violation], on: Date = today()) -> List<Text> {
  baseline.review(violations, on).findings.map(finding => "{finding}")
}

// The baseline that's left by an edit, or none if the edit is refused.
pub fn after_edit(baseline: Baseline, violations: [Violation]) -> Baseline? {
  :accepted(next) = baseline.review(violations, today()).verdict else return none
  next
}

pub fn any_of(choices: [Text], edit rng: Rng) -> Text { choices[rng.below(choices.size)] }

// Many are the start of another, or sort differently once they're quoted or escaped.
pub const awkward_names: List<Text> = ["a", "a b", "a\n", "aZ", "0", "id"]

const awkward_values: List<Text> = [
  "1",
  "1.0",
  "10",
  "1.5",
  "9",
  "-0",
  "1e21",
  "1e400",
  "-1e-400",
  "9007199254740993",
  "9007199254740992",
  `"a"`,
  `"a b"`,
  `"a\n"`,
  `"aZ"`,
  `"1"`,
  `"\u00e9"`,
  "true",
  "null",
]

// It has about this many values. Some of its parts are alike, so that their order is hard to tell.
pub fn any_tree(size: Int, edit rng: Rng) -> Tree {
  if size <= 1 { return json.parse(any_of(awkward_values, edit rng)).tree() }
  (count, seed) = (rng.below(5), rng.below(1000))
  inner = List.filled_by(count, index => {
    var own = random.new(seed + rng.below(3))
    any_tree((size - 1) / count + if index == 0 { 0 } else { rng.below(2) }, edit own)
  })

  if rng.below(2) == 0 { return :list(inner) }
  var object = json.from_members([])
  for each in inner { _ = object.put(any_of(awkward_names, edit rng), each) }
  object
}
