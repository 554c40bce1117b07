import ./tests/helpers {
  after_edit, bobs_pin, broken, day, findings, march, statuses, today, tolerating,
}

fn summary(allowances: [Allowance]) -> Text {
  allowances.map(each => "{each.rule} {each.location} {each.excess}").join(", ")
}

test "each occurrence gets an allowance of its own" {
  baseline = tolerating([
    broken("long", "title", 2),
    broken("long", "body", 7),
    broken("long", "title", 5),
    broken("ascii", "title", 1),
  ])

  expect Baseline.new().count() == 0 and baseline.count() == 4
  expect summary(baseline.allowances())
    == "ascii $.title 1, long $.body 7, long $.title 5, long $.title 2"
}

test "tolerating the same violations again adds nothing" (generated: List<Violation>) {
  // Generated violations seldom share a rule and a location, so the first is given a pinned twin.
  pin = Pin.read(bobs_pin)
  violations = generated + generated.first_items(1).map(first => Violation { ..first, pin })
  var baseline = tolerating(violations)
  baseline.tolerate(violations, :forever)
  expect baseline == tolerating(violations) and baseline.count() == violations.size
}

test "tightening a rule again raises its allowances, but doesn't put off their deadline" {
  june = Term.through(day("2027-06-30"))
  var baseline = tolerating([broken("ascii", "title", 1), broken("long", "title", 2)], march())
  baseline.tolerate([broken("long", "title", 22), broken("long", "body", 9)], june)
  expect summary(baseline.allowances()) == "ascii $.title 1, long $.body 9, long $.title 22"
  expect baseline.allowances().map(each => each.term) == [march(), june, march()]
}

test "rescheduling moves one rule's deadline" {
  june = Term.through(day("2027-06-30"))
  var baseline = tolerating([broken("ascii", "title", 1), broken("long", "title", 2)], march())
  baseline.reschedule("long", june)
  expect baseline.allowances().map(each => each.term) == [march(), june]
}

test "tightening drops what's fixed and lowers what's improved, and grants nothing" {
  baseline = tolerating(["a", "b", "c", "d"].map(field => broken("long", field, 5)), march())
  tighter = baseline.tightened([
    broken("long", "b", 3),
    broken("long", "c", 5),
    broken("long", "c", 5),
    broken("long", "d", 9),
    broken("long", "e", 1),
  ])

  expect summary(tighter.allowances()) == "long $.b 3, long $.c 5, long $.d 5"
  expect tighter.allowances().all(each => each.term == march())
  expect baseline.tightened([]) == Baseline.new()
}

test "a review sorts violations into six kinds, and lists what's fixed" {
  var baseline = tolerating(["z", "a", "b", "c", "y"].map(field => broken("long", field, 5)))
  baseline.tolerate([broken("format", "e", 1, Pin.of("was"))], :forever)
  baseline.tolerate([broken("ascii", "d", 1)], :through(day("2027-01-06")))
  review = baseline.review(
    [
      broken("long", "c", 6),
      broken("long", "a", 5),
      broken("ascii", "a", 1),
      broken("long", "b", 4),
      broken("ascii", "d", 1),
      broken("format", "e", 1, Pin.of("now")),
    ],
    today(),
  )

  expect review.verdict is :refused
  expect review.findings.map(finding => "{finding}") == [
    "long at $.c, excess 6: worsened from 5",
    "long at $.a, excess 5: inherited",
    "ascii at $.a, excess 1: new",
    "long at $.b, excess 4: improved from 5",
    "ascii at $.d, excess 1: expired after 2027-01-06",
    "format at $.e, excess 1: changed",
  ]
  expect review.objections() == [0, 2, 4, 5].map(index => review.findings[index])
  expect summary(review.fixed) == "long $.y 5, long $.z 5"
}

test "tolerating a second rule leaves the first one's term alone" {
  (title, email) = (broken("max_length", "title", 8), broken("format", "email", 1))
  var baseline = tolerating([title])
  baseline.tolerate([title, email], march())
  expect baseline.allowances().map(each => (each.rule, each.term))
    == [("format", march()), ("max_length", :forever)]

  review = baseline.review([title], day("2027-04-01"))
  expect review.verdict == :accepted(tolerating([title]))
  expect statuses(baseline, [title], day("2027-04-01")) == [:inherited]
  expect summary(review.fixed) == "format $.email 1"
}

fn long_titles(excesses: [Excess]) -> List<Violation> {
  excesses.map(excess => broken("long", "title", excess))
}

// The allowances that are left, if 8 and 3 were tolerated forever and these are tolerated through
// March.
fn tolerated_again(excesses: [Excess]) -> Text {
  var baseline = tolerating(long_titles([8, 3]))
  baseline.tolerate(long_titles(excesses), march())
  baseline.allowances().map(each => "{each.excess} {each.term}").join(", ")
}

test "a term is only left alone if each violation can have its own allowance" {
  expect tolerated_again([5, 3]) == "5 forever, 3 forever"
  expect tolerated_again([3, 8]) == "8 forever, 3 forever"
  expect tolerated_again([7]) == "7 forever"
  expect tolerated_again([5, 4]) == "5 2027-03-31, 4 2027-03-31"
  expect tolerated_again([1, 1, 1]) == "1 2027-03-31, 1 2027-03-31, 1 2027-03-31"
}

test "a term that has passed is neither put off nor brought forward" {
  december = Term.through(day("2026-12-31"))
  var baseline = tolerating(long_titles([8]), december)
  baseline.tolerate(long_titles([8]), each(Term.forever, Term.through(day("2026-06-30"))))
  expect baseline == tolerating(long_titles([8]), december)
  baseline.tolerate(long_titles([10]), :forever)
  expect baseline == tolerating(long_titles([10]), december)
}

test "a fixed violation can't return, and an improved one can't slip back" {
  (title, body) = (broken("long", "title", 5), broken("long", "body", 5))
  next = after_edit(tolerating([title, body]), [broken("long", "body", 2)])
    else panic("it should be accepted")
  expect summary(next.allowances()) == "long $.body 2"
  expect statuses(next, [title, body]) == [:new, :worsened(2)]
}

test "one allowance covers one occurrence" {
  title = broken("long", "title", 5)
  expect after_edit(tolerating([title]), [title, title]) is none
  expect statuses(tolerating([title]), [title, title]) == [:inherited, :new]
  expect after_edit(tolerating([title, title]), [title]) == tolerating([title])
}

test "after its last day, a violation has to go" {
  last_day = day("2027-01-06")
  baseline = tolerating([broken("long", "title", 5)], :through(last_day))
  edited = [broken("long", "title", each(4, 5, 6))]
  expect (baseline.review(edited, last_day).verdict is :refused) == (edited[0].excess == 6)

  expect after_edit(baseline, edited) is none and statuses(baseline, edited) == [:expired(last_day)]
  expect after_edit(baseline, []) == Baseline.new()
}

test "an expired allowance works again once it's rescheduled" {
  var baseline = tolerating([broken("max_length", "title", 8)], :through(day("2027-01-06")))
  edited = [broken("max_length", "title", 4)]
  expect after_edit(baseline, edited) is none
  expect findings(baseline, edited) == ["max_length at $.title, excess 4: expired after 2027-01-06"]

  baseline.reschedule("max_length", :through(today()))
  expect statuses(baseline, edited) == [:improved(8)]
  expect after_edit(baseline, edited) == tolerating(edited, :through(today()))
}

test "the smallest and largest excesses are compared like any others" {
  (least, most) = (broken("low", "age", 0), broken("low", "age", Int.max_value()))
  expect statuses(Baseline.new(), [least]) == [:new]
  expect statuses(tolerating([least]), [most]) == [:worsened(0)]
  expect after_edit(tolerating([least, most]), [least]) == tolerating([least])
}
