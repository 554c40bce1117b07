import json { Json }
import ratchet { Baseline, Location, Pin, Status, Term, Violation }
import ./helpers { bobs_pin, broken, march, statuses, tolerating }

// Users keep this text in their databases, so it has to stay readable.
const saved = `[{"rule":"ascii","location":"$.title","excess":1,"term":"forever"},`
  + `{"rule":"long","location":"$.lines[\"A-1\"]","excess":7,"term":"2027-03-31"},`
  + `{"rule":"long","location":"$.lines[\"A-1\"]","excess":2,"term":"2027-03-31"}]`

fn sample() -> Baseline {
  line = Location.root().member("lines").item("A-1")
  var baseline =
    tolerating([2, 7].map(excess => Violation { rule: "long", location: line, excess }), march())
  baseline.tolerate([broken("ascii", "title", 1)], :forever)
  baseline
}

data Stored is Json { title: Text, baseline: Baseline }

test "a baseline is saved as a sorted list, and can be a field of a record" {
  expect json.encode(sample()) == saved and json.encode(Baseline.new()) == "[]"
  expect json.decode_strict<Stored>(`{"title":"Tea","baseline":` + saved + "}").baseline == sample()
}

test "the order of a saved list doesn't matter" {
  reversed = json.encode(sample().allowances().reversed())
  expect json.decode_strict<Baseline>(reversed) == sample()
}

test "a baseline reads back" (batches: List<(List<(Text, Text, u32)>, Term)>) {
  var baseline = Baseline.new()
  for (batch, term) in batches {
    baseline.tolerate(batch.map(((rule, field, excess)) => broken(rule, field, excess)), term)
  }

  expect json.decode_strict<Baseline>(json.encode(baseline)) == baseline
}

// README.md says to use `decode_strict`, but older programs use `decode`, which skips only a member
// that it doesn't know.
fn expect_both_readers_to_refuse(text: Str) {
  expect json.decode_strict<Baseline>(text) fails json.Error { .. }
  expect json.decode<Baseline>(text) fails json.Error { .. }
}

test "a damaged baseline is refused, and isn't read as a looser one" {
  (good, bad) = each(
    (`"excess":2,"term":"2027-03-31"`, `"excess":2,"term":"forever"`),
    (`"term":"2027-03-31"`, `"trem":"2027-03-31"`),
    (`"2027-03-31"`, "null"),
    ("2027-03-31", "2027-02-31"),
    (`"excess":1`, `"excess":-1`),
    ("$.title", "/title"),
  )
  expect_both_readers_to_refuse(saved.replace(good, bad))
}

const pin_member = ",\"pin\":\"{bobs_pin}\""

fn saved_email(members: Str) -> Text {
  `[{"rule":"format","location":"$.email","excess":1,"term":"forever"` + members + "}]"
}

test "a damaged pin is refused" {
  bad = each(`"sha256:da12"`, `""`, `"bob at x"`, json.quote(bobs_pin.upper_ascii()), "null", "1")
  expect_both_readers_to_refuse(saved_email(`,"pin":` + bad))
}

test "a pin whose name is damaged is refused, and one that's left out is no pin" {
  script = broken("format", "email", 1, Pin.of("<script>"))
  (members, status) = each((pin_member, Status.changed), ("", Status.inherited))
  expect statuses(json.decode_strict<Baseline>(saved_email(members)), [script]) == [status]

  damaged = saved_email(pin_member.replace("pin", each("pim", "Pin")))
  expect json.decode_strict<Baseline>(damaged) fails json.Error { .. }
}

test "an allowance with any other member is refused, wherever it's read from" (name: Text) {
  if name is "rule" | "location" | "excess" | "term" | "pin" { return }
  other = ",{json.quote(name)}:{each("null", "1", `"x"`)}"
  damaged = saved_email(each(other, other + pin_member, pin_member + other))
  expect json.decode_strict<Baseline>(damaged) fails json.Error { .. }

  record = `{"title":"Tea","baseline":` + damaged + "}"
  expect json.decode_strict<Stored>(record) fails json.Error { .. }
  expect json.parse(record).at("baseline").decode_strict<Baseline>() fails json.Error { .. }
}

test "no damage to one byte of a saved pin makes it no pin" (byte: u8) {
  for index in 0..pin_member.size {
    var member = copy pin_member.bytes
    member[index] = byte
    baseline = json.decode_strict<Baseline>(saved_email(member.utf8_lossy())) catch _ { continue }
    expect baseline.allowances().all(allowance => allowance.pin is not none)
  }
}

test "what was saved before there were pins is still read" {
  expect json.decode_strict<Baseline>(saved) == sample()
}

test "a program that still uses json.decode reads a sound baseline the same way" {
  text = each(saved, json.encode(sample().allowances().reversed()), saved_email(pin_member))
  baseline = json.decode_strict<Baseline>(text)
  expect json.decode<Baseline>(text) == baseline
  expect json.decode<Stored>(`{"title":"Tea","baseline":` + text + "}").baseline == baseline
}
