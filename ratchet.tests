import ./helpers { broken, day }

fn tolerating(violations: [Violation], lasting: Term = :forever) -> Baseline {
  var baseline = Baseline.new()
  baseline.tolerate(violations, lasting)
  baseline
}

fn summary(allowances: [Allowance]) -> Text {
  allowances.map(each => "{each.rule} {each.location} {each.excess}").join(", ")
}

test "each occurrence gets an allowance of its own" {
  baseline = tolerating([
    broken("long", "title", 2),
    broken("long", "body", 7),
    broken("long", "title", 5),
    broken("ascii", "title", 1),
  ])

  expect Baseline.new().count() == 0 and baseline.count() == 4
  expect summary(baseline.allowances())
    == "ascii $.title 1, long $.body 7, long $.title 5, long $.title 2"
}

test "tolerating the same violations again adds nothing" (violations: List<Violation>) {
  var baseline = tolerating(violations)
  baseline.tolerate(violations, :forever)
  expect baseline == tolerating(violations) and baseline.count() == violations.size
}

test "tightening a rule again raises its allowances, but doesn't put off their deadline" {
  (march, june) = (Term.through(day("2027-03-31")), Term.through(day("2027-06-30")))
  var baseline = tolerating([broken("ascii", "title", 1), broken("long", "title", 2)], march)
  baseline.tolerate([broken("long", "title", 22), broken("long", "body", 9)], june)
  expect summary(baseline.allowances()) == "ascii $.title 1, long $.body 9, long $.title 22"
  expect baseline.allowances().map(each => each.term) == [march, june, march]
}

test "rescheduling moves one rule's deadline" {
  (march, june) = (Term.through(day("2027-03-31")), Term.through(day("2027-06-30")))
  var baseline = tolerating([broken("ascii", "title", 1), broken("long", "title", 2)], march)
  baseline.reschedule("long", june)
  expect baseline.allowances().map(each => each.term) == [march, june]
}

test "tightening drops what's fixed and lowers what's improved, and grants nothing" {
  march = Term.through(day("2027-03-31"))
  baseline = tolerating(["a", "b", "c", "d"].map(field => broken("long", field, 5)), march)
  tighter = baseline.tightened([
    broken("long", "b", 3),
    broken("long", "c", 5),
    broken("long", "c", 5),
    broken("long", "d", 9),
    broken("long", "e", 1),
  ])

  expect summary(tighter.allowances()) == "long $.b 3, long $.c 5, long $.d 5"
  expect tighter.allowances().all(each => each.term == march)
  expect baseline.tightened([]) == Baseline.new()
}
