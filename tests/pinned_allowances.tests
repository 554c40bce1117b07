// An old bad value can be kept, improved or fixed, but never swapped for another that's as bad.

import json { Json, Tree }
import ratchet { Baseline, Excess, Pin, Violation }
import ./helpers { after_edit, bobs_pin, broken, day, march, statuses, today, tolerating }

const saved_unpinned = `[{"rule":"format","location":"$.email","excess":1,"term":"2027-03-31"}]`

const saved_pinned = `[{"rule":"format","location":"$.email","excess":1,"term":"2027-03-31",`
  + "\"pin\":\"{bobs_pin}\"}]"

fn unknown_email() -> Violation { broken("format", "email", 1) }

fn email<V: Json>(value: V) -> Violation { Violation { ..unknown_email(), pin: Pin.of(value) } }

fn unknown_title(excess: Excess) -> Violation { broken("max_length", "title", excess) }

fn title(excess: Excess, value: Text) -> Violation {
  Violation { ..unknown_title(excess), pin: Pin.of(value) }
}

fn emails(values: [Text]) -> List<Violation> { values.map(value => email(value)) }

test "a tolerated value is inherited, and is saved as its hash" {
  baseline = tolerating([email("bob at x")], march())
  expect json.encode(baseline) == saved_pinned
    and json.decode_strict<Baseline>(saved_pinned) == baseline
  expect statuses(baseline, [email("bob at x")]) == [:inherited]
  expect after_edit(baseline, [email("bob at x")]) == baseline
}

test "another value, or none, is changed" {
  baseline = tolerating([email("bob at x")], march())
  review = baseline.review([each(email("<script>"), unknown_email())], today())
  expect review.verdict is :refused and review.fixed.is_empty()
  expect review.objections().map(finding => "{finding}") == ["format at $.email, excess 1: changed"]
}

test "expired comes before changed" {
  baseline = tolerating([email("bob at x")], march())
  expect statuses(baseline, [email("<script>")], day("2027-04-01")) == [:expired(day("2027-03-31"))]
}

test "a stored baseline gains its pin when its record is edited" {
  baseline = json.decode_strict<Baseline>(saved_unpinned)
  (violation, saved) = each((email("bob at x"), saved_pinned), (unknown_email(), saved_unpinned))
  expect statuses(baseline, [violation]) == [:inherited]
  expect after_edit(baseline, [violation]).map(next => json.encode(next)) == saved
}

test "less excess is progress whatever the value, and moves the pin" {
  first = tolerating([title(8, "Earl Grey tea")])
  expect statuses(first, [title(8, "Earl Grey TEA")]) == [:changed]
  expect statuses(first, [title(9, "Earl Grey teas")]) == [:worsened(8)]
  expect statuses(first, [title(4, "Earl Grey")]) == [:improved(8)]

  second = after_edit(first, [title(4, "Earl Grey")]) else panic("it should be accepted")
  expect statuses(second, [title(4, "Lady Grey")]) == [:changed]
  expect statuses(second, [title(4, "Earl Grey")]) == [:inherited]
  expect statuses(second, [unknown_title(2)]) == [:improved(4)]

  third = after_edit(second, [unknown_title(2)]) else panic("it should be accepted")
  expect third.allowances().map(each => (each.excess, each.pin)) == [(2, none)]
}

test "each value at one location has an allowance of its own" {
  baseline = tolerating(emails(["A", "B"]))
  expect statuses(baseline, emails(["B", "A"])) == [:inherited, :inherited]
  expect statuses(baseline, emails(["A", "C"])) == [:inherited, :changed]
  expect statuses(baseline, emails(["A", "A"])) == [:inherited, :changed]
  expect statuses(baseline, emails(["C", "A", "B"])) == [:new, :inherited, :inherited]

  review = baseline.review([email("B")], today())
  expect review.verdict == :accepted(tolerating([email("B")]))
  expect review.fixed.map(each => each.pin) == [Pin.of("A")]
}

test "an unpinned allowance is listed first, and goes to the value that has no other" {
  baseline = tolerating([title(5, "A"), unknown_title(5)])
  expect baseline.allowances().map(each => each.pin) == [none, Pin.of("A")]

  edited = [title(5, "B"), title(5, "A")]
  expect statuses(baseline, edited) == [:inherited, :inherited]
  expect after_edit(baseline, edited) == tolerating(edited)
}

test "pinned allowances are listed in order of their pins" (values: List<Text>) {
  listed = tolerating(emails(values)).allowances().filter_map(each => each.pin)
  expect listed.map(pin => "{pin}") == values.map(value => "{Pin.of(value)}").sorted()
}

test "a value is only covered at the excess that it was pinned with, or by a larger allowance" {
  baseline = tolerating([title(8, "A"), title(3, "B")])
  expect statuses(baseline, [title(3, "C"), title(3, "B")]) == [:improved(8), :inherited]
  expect after_edit(baseline, [title(3, "C"), title(3, "B")]) is not none
  expect statuses(baseline, [title(8, "A"), title(3, "C")]) == [:inherited, :changed]
  expect after_edit(baseline, [title(8, "A"), title(3, "C")]) is none
  expect after_edit(baseline, [title(8, "B"), title(3, "A")]) is none
}

test "the smallest and largest excesses are pinned like any others" {
  excess = each(0, Int.max_value())
  baseline = tolerating([title(excess, "A")])
  expect statuses(baseline, [title(excess, "A")]) == [:inherited]
  expect statuses(baseline, [title(excess, "B")]) == [:changed]
}

fn email_of(source: Str) -> Violation { email(json.parse(source).tree()) }

test "a value is compared as JSON, and null is a value" {
  object = tolerating([email_of(`{"b":2.0,"a":1}`)])
  expect object.allowances()[0].pin
    == Pin.read("sha256:43258cff783fe7036d8a43033f830adfc60ec037382473548ac742b888292777")
  expect statuses(object, [email_of(`{"a":1,"b":2}`)]) == [:inherited]
  expect statuses(object, [email_of(`{"a":"1","b":2}`)]) == [:changed]

  null = tolerating([email(Tree.null)])
  expect json.encode(null)
    .contains("sha256:74234e98afe7498fb5daf1f36ac2d78acc339464f950703b8c019892f982b90b")
  expect statuses(null, [email(Tree.null)]) == [:inherited]
  expect statuses(null, [unknown_email()]) == [:changed]
}

test "tolerating replaces a pin, and only shortens the term if the value wasn't covered" {
  var baseline = tolerating([unknown_email()])
  baseline.tolerate([email("bob at x")], march())
  expect baseline.allowances().map(each => (each.pin, each.term))
    == [(Pin.of("bob at x"), :forever)]
  baseline.tolerate([email("<script>")], march())
  expect baseline.allowances().map(each => (each.pin, each.term)) == [(Pin.of("<script>"), march())]
  baseline.reschedule("format", :forever)
  expect baseline.allowances().map(each => (each.pin, each.term))
    == [(Pin.of("<script>"), :forever)]
}

test "an audit keeps the old pin of a changed value, and moves that of an improved one" {
  baseline = json.decode_strict<Baseline>(saved_pinned)
  expect baseline.tightened([each(email("<script>"), unknown_email())]) == baseline
  expect tolerating([title(8, "Earl Grey tea")]).tightened([title(4, "Earl Grey")])
    == tolerating([title(4, "Earl Grey")])

  audited = tolerating(emails(["A", "B", "C"])).tightened(emails(["C", "D"]))
  expect audited == tolerating(emails(["C", "A"])) or audited == tolerating(emails(["C", "B"]))
}

// A review calls "C" improved from 8, but to pin it beside that allowance would let it in.
test "an audit doesn't pin a changed value because a worse one has freed a larger allowance" {
  baseline = tolerating([title(8, "A"), title(3, "B")])
  expect baseline.tightened([title(9, "X"), title(3, "C")]) == baseline
  expect baseline.tightened([title(9, "X"), title(2, "C")])
    == tolerating([title(8, "A"), title(2, "C")])
}

fn address(field: Str, value: Str) -> Violation { broken("format", field, 1, Pin.of(value)) }

test "an audit can't tell which of two values at one location was mistyped" {
  (bob, ann) = (address("emails", "bob at x"), address("emails", "ann at y"))
  audited = tolerating([bob, ann]).tightened([address("emails", "bob at z")])
  expect audited.allowances().map(each => each.pin)
    == [Pin.read("sha256:d644de269c2771960314aad07d9175a653cf01f1d817e84388a790094d671192")]
  expect statuses(audited, [bob]) == [:changed] and statuses(audited, [ann]) == [:inherited]
}

test "a value that has a location of its own can be restored after an audit" {
  (bob, ann) = (address("bob", "bob at x"), address("ann", "ann at y"))
  audited = tolerating([bob, ann]).tightened([address("bob", "bob at z")])
  expect statuses(audited, [bob]) == [:inherited] and statuses(audited, [ann]) == [:new]
}

// There are few of each, so that they tie.
type Few = Int where 0 <= it <= 3

fn titles(marks: [(Few, Few)]) -> List<Violation> {
  marks.map(((excess, value)) => title(excess, "{value}"))
}

test "old values can be restored if an audit finds none removed or improved" (
  changes: List<((Few, Few), Few, Few)>,
  added: List<(Few, Few)>,
) {
  stored = titles(changes.map(((was, _, _)) => was))
  found = changes.map(((was, worse_by, value)) => title(was.0 + worse_by, "{value}"))
  expect after_edit(tolerating(stored).tightened(found + titles(added)), stored) is not none
}

test "an audit keeps the unchanged pins, and then those that are listed first" (
  unchanged: List<(Few, Few)>,
  others: List<(Few, Few)>,
  changed: Few,
) {
  found = titles(unchanged) + List.filled(changed, title(3, "another"))
  audited = tolerating(titles(unchanged + others)).tightened(found)
  first = tolerating(titles(others))
    .allowances()
    .first_items(changed)
    .map(each => Violation { ..unknown_title(each.excess), pin: each.pin })
  expect audited == tolerating(titles(unchanged) + first)
}
