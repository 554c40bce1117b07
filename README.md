# ratchet

This is a Stet package for tightening a rule that stored records already break. Each record keeps a *baseline* of the violations that it's allowed. An edit may keep or improve those violations, but it can't add one or make one worse, and what it fixes is gone for good. You run the validator, supply the date and store the baseline.

Start with [Judging an edit](#judging-an-edit), and read the [Limits](#limits) before you rely on it. The page ends with [what's proved](#whats-proved) and [what's only tested](#whats-only-tested).

## Judging an edit

Add the package to your project with `stet add PATH/TO/ratchet local/ratchet`. To try it in a new folder, run `stet new . tool empty` first. Then save this as src/main.stet, and run it with `stet run src/main.stet`:

```stet
import json
import local/ratchet { Baseline, Location, Violation }
import time { Date }

// Your validator. The excess says how far the value is beyond the limit.
fn validate(title: Str) -> List<Violation> {
  if title.size <= 5 { return [] }
  location = Location.root().member("title")
  [Violation { rule: "max_length", location, excess: title.size - 5 }]
}

fn main() {
  today = Date.of(2027, 1, 7) else panic("that's a date")
  last_day = Date.of(2027, 3, 31) else panic("that's a date")

  // Once, when the rule is tightened.
  var title = "Earl Grey tea", baseline = Baseline.new()
  baseline.tolerate(validate(title), :through(last_day))

  // On each edit.
  for edited in ["Earl Grey", "Earl Grey tea"] {
    review = baseline.review(validate(edited), today)
    match review.verdict {
      :accepted(next) => (title, baseline) = (edited, next)
      :refused => for finding in review.objections() { Console.print("{finding}") }
    }
  }

  Console.print("{title} {json.encode(baseline)}")
}
```

The first edit is accepted, and the second can't undo it:

    max_length at $.title, excess 8: worsened from 4
    Earl Grey [{"rule":"max_length","location":"$.title","excess":4,"term":"2027-03-31"}]

A violation has a rule, a location and an *excess*, which is a whole number from 0 up in any unit. For a rule with no degrees, always use 1. `tolerate` gives each violation an *allowance* that lasts `:through(date)` or `:forever`. `review` returns a `verdict`, the allowances that are `fixed`, and `findings` that give each violation one of these statuses:

| Status | The violation | The edit |
|-|-|-|
| `:inherited` | has the excess that its allowance permits, and the value too if that's pinned | may pass |
| `:improved(was)` | has less, and the allowance shrinks to match | may pass |
| `:worsened(was)` | has more | is refused |
| `:changed` | has the excess of a pinned allowance, but gives another value or none | is refused |
| `:expired(last_day)` | has an allowance whose last day has passed | is refused |
| `:new` | has no allowance | is refused |

Save a baseline with `json.encode`, and read it with `json.decode_strict<Baseline>(saved)`. If it's a field of your own record, read that record strictly, or read just the field with `json.parse(saved).at("baseline").decode_strict<Baseline>()`.

A baseline has a few other calls:
- `reschedule(rule, term)` moves the deadline of a rule's allowances. Use it to lengthen a term, which `tolerate` won't do.
- `tightened(violations)` is for an *audit* of data that has already changed. It drops what's fixed and lowers what's improved, with no verdict.
- `allowances()` lists the allowances, and `count()` counts them.

You can call `tolerate` again with all that your validator reports. At each rule and location that it's given, those violations replace the allowances. The term there is left alone if they were all covered already, and otherwise the shorter of the two terms applies.

[demo/main.stet](demo/main.stet) follows an order with keyed lines through six edits, and prints [this](demo/expected.txt). Run it with `stet run demo/main.stet`.

## Pinning a value

An excess can't tell one bad email from another. So add `pin: Pin.of(email)` to the violation, and its allowance is *pinned* to that value. Once "bob at x" is tolerated, an edit may keep it or fix it, but an edit that replaces it with "\<script>" is refused as changed.

A pinned allowance covers less excess whatever the value, and its full excess only with its own value. An accepted edit pins each allowance to the value that's there now, or unpins it if the violation gives none.

`Pin.of` takes any value that can be written as JSON, including a `json.Tree`. The pin is the SHA-256 of that JSON, and the value isn't kept. Values are compared as JSON, so 1 is 1.0 but isn't "1", and a list's order matters but that of an object's members doesn't. Null is a value, and differs from giving none.

## Following list items

Name a list's item by its key, and its allowances follow it wherever it moves, as in `Location.root().member("lines").item(line.sku)`. For a list with no keys, use `position(index)`.

If your validator reports JSON Pointers, declare the keyed lists, and let a *locator* look up the keys and the values in the record:

```stet
var keys = Keys.new()
keys.add("/lines", ["/sku"])
keys.add("/lines/*/taxes", ["/region/code", "/year"])  // A key of two parts, in a nested list.
keys.add("/parcels", ["/box", "/size"], optional: ["/size"])  // A parcel may have no size.
keys.add("/tags", [""])  // Each value is its own key.
keys.add("/**/children", ["/id"])  // At any depth.

var locator = keys.locator(json.parse(`{"lines":[{"sku":"B","code":"p q"}]}`).tree())
location = locator.locate("/lines/0/code")  // $.lines["B"].code
violation = locator.violation("pattern", "/lines/0/code", 1)  // There, and pinned to "p q".
```

`violation` pins whatever the pointer leads to, and the empty pointer means the whole record. It sorts the keyed lists in that value first, so reordering them changes nothing. For a rule that you don't want pinned, use `locate`. Use one locator for all of a record's violations, so that a large value is only hashed once.

A key can be any JSON value. Both calls refuse a pointer that leads to or into an item whose key can't be read:
- They fail with `:missing_key_part` if a part of the key is missing. If you name that part in `optional`, it counts as null instead, as in `$.lines[null].sku`.
- They fail with `:keyed_list_in_key` if a part holds a keyed list or is inside one, even if that list is empty or the part is optional. Reordering that list would change the key.

## Limits

### Calling and storing
- **Give `review` all of the record's violations,** since one that's left out counts as fixed.
- **Read and save the record and its baseline in one transaction,** or an edit that races with another could use an allowance that's gone.
- **Never call `tolerate` for an edit,** since that's how a baseline grows.
- **Give a lower and an upper limit different rule names,** or "2 too short" could become "2 too long".
- **Don't read a baseline with `json.decode` or `json.try_decode`.** Like any reader that skips unknown names, they take a pin whose name is damaged, such as `"pim"`, for no pin. No reader can notice a pin that's been removed whole.
- **Guard a baseline as you do its record.** A hash doesn't hide a value that can be guessed, such as a birth date, and it shows which records share a value. A list item's key is spelled out in its location.

### Keys and locations
- **Violations of one rule at one location can stand in for each other.** An edit that fixes one may add another, if the freed allowance covers it. If the new one is less bad it may have any value, even one that was fixed before.
- **Items with equal keys share a location,** so they can trade violations in that way. Items that lack the same optional part can have equal keys too.
- **A misspelled declaration may not be noticed.** A misspelled optional part counts as null in every item. A list whose path is misspelled is followed by position, as in `$.lines[#0]`, so its allowances stay behind when its items move.
- **Changing a key can lose a deadline,** since `tolerate` can't know that a new location is an old one renamed. Follow the steps under [Changing a key](#changing-a-key).

### Pins
- **An unpinned allowance covers any value.** An older baseline gains pins as its record is edited. If a pointer leads to nothing, as for a missing required field, its violation has no pin.
- **Pinning an object pins every field in it,** at any depth. While the violation lasts, an edit to any of them is refused unless it lowers the excess, even if the field has nothing to do with the rule. If your validator reports a missing field at its parent's pointer, use `locate` for that rule, or point at the field itself.
- **Fixing only some of the violations at one pinned value is refused as changed,** as when one of two banned words is removed from a text. To avoid that, report one violation whose excess is the count.
- **A locator's pin can't hold a keyed list's order.** If you tolerate a list that isn't sorted, any other order is inherited too.
- **Swapping two items with equal keys can show as changed,** if a violation points at the later one and the two differ. Pointing at the key, as in /lines/1/sku, avoids that.
- **`Pin.of` doesn't sort keyed lists,** so reordering one changes a hand-made pin. Let a locator pin such a value, or sort the list by its keys first, or give no value. Your pin only matches a locator's if you sort as it does, with numbers by size and texts by their bytes.
- **A hand-made pin of a typed value can differ from a locator's pin of its JSON.** For example, a record leaves out an optional field that was null, and an F64 may round a number.
- **Switching to a locator can show unedited values as changed,** for either of those reasons. If it does, follow the steps under [Changing a key](#changing-a-key).
- **A Set's pin depends on the order that it was filled in,** and so does that of a Map with number keys. Pin a sorted list instead.
- **Texts that differ only in half a surrogate pair share a pin,** as `"a\ud83d"` and `"a\ud83e"` do, since `json.parse` reads both halves as U+FFFD.
- **An audit may keep the wrong pin.** It keeps a changed value's old pin, so that you can restore that value while the term lasts. But that's only sure if the value has its rule and location to itself, or if those that share them are all pinned and none was removed or improved. Otherwise it keeps the unchanged values' pins, and then those that `allowances()` lists first. So if "bob at x" and "ann at y" are tolerated at `$.emails` and an audit finds only "bob at z", Ann's address can come back and Bob's can't. To avoid that, give each value a location of its own.

### Time and memory
- **Values that are inside one another are each hashed in full.** With a violation at each of 48 nested lists, a record of 1 MB takes two to five seconds, and with 96 it takes three to eight.
- **A locator keeps a sorted copy of a deep record.** It makes one the first time that it pins a value which holds a keyed list and is more than six levels deep.
- **A key or a value whose JSON takes 1 GiB or more causes a panic.**

## Changing a key

Declaring a list as keyed, or changing its key, can change the locations inside it and the pins of the values that hold it. Don't just tolerate those violations again, because the old deadline wouldn't apply at a new location, and the old allowance would stay behind. Instead, for each stored record, in one transaction:

1. Validate the stored record under the new keys, for all of its violations.
2. Give those and its baseline to the function below, which you can copy. Import `Term` for it.
3. Save the result in place of the baseline.

```stet
fn rekeyed(stored: Baseline, violations: [Violation]) -> Baseline {
  var shortest = Map<Text, Term>()
  for each in stored.allowances() {
    if shortest.get(each.rule) is some(:through(last_day)) and each.term.covers(last_day) {
      continue
    }

    shortest[each.rule] = each.term
  }

  var baseline = Baseline.new()
  for rule, lasting in shortest {
    baseline.tolerate(violations.filter(each => each.rule == rule), lasting)
  }

  baseline
}
```

It gives each rule's violations the shortest term that the rule had, even if that has passed, so some deadlines may come sooner. A rule that had no allowance gets none.

**Do this before any edit, audit or `tolerate` of that record under the new keys.** An edit or an audit would take an allowance at an old location for fixed, and drop its deadline. These steps accept the record as it stands, so first restore any value that an audit found changed.

## What's proved

The proofs cover calls that return, and they trust your validator to report every violation. They compare pins and locations, and not the values and keys behind them. A claim about one call is on that function, and the other laws are in the files named here.

**Verdicts** ([laws/verdicts.stet](laws/verdicts.stet))
- An edit is accepted exactly when each violation can have its own unexpired allowance that covers it, at its rule and location. The order of the violations doesn't matter.
- An accepted edit leaves one allowance for each violation, of just its excess and pin. So does an audit, at each rule and location whose violations are all covered.
- There's one finding for each violation, and its status is true. Each allowance either goes to one violation or is listed as fixed, and a violation with just an allowance's excess and pin has first claim on it.
- `tolerate` grants just the violations that it's given, and puts off no deadline at a rule and location that has one. A new baseline accepts those violations while their term lasts. `reschedule` changes only one rule's terms.
- An edit that would have been accepted before a call of `tolerate` still is, if at each rule and location it has either no violations or just those that were tolerated.

**Pins** ([laws/pins.stet](laws/pins.stet))
- At its full excess, a pinned allowance covers no pin but its own. Where no allowance at a rule and location is pinned, the values there make no difference to the verdict.

**Histories** ([laws/histories.stet](laws/histories.stet))
- No series of edits and audits adds an allowance, raises one, changes its term, or lets in an edit that would have been refused before them.
- What an accepted edit or an audit found fixed can't return, and what it found improved can't slip back, unless you tolerate that rule at that location again. The proof counts the violations at each rule and location, so they can still stand in for each other.
- With the same exceptions, a value that an accepted edit pinned can't be swapped for another that's as bad. Nor can one that an audit pinned, if the violations there were all covered.
- A violation that's past its last day is refused until you reschedule its rule. Tolerating it again only helps once its old allowance is gone, or at another location.

**Locators** ([laws/keys.stet](laws/keys.stet), [laws/located_values.stet](laws/located_values.stet))
- A locator's answer doesn't depend on what it was asked before, and `violation` refuses just the pointers that `locate` does.
- Each part of a key is the item's own value there. It's only read as null if it is null, or is optional and missing. A key is refused just if a part that isn't optional is missing, or a part holds a keyed list or is inside one.
- A violation has a pin exactly when its pointer leads to a value. If that holds no keyed list, the pin is `Pin.of` the value. Otherwise it's the pin of a copy whose keyed lists are reordered, and have the same sizes and the same items.
- No location is longer than 1,024 bytes.

**Reordering** ([laws/reordering.stet](laws/reordering.stet))
- A locator gives a value the same location wherever its keyed items move, and a pointer that's refused stays refused. Reordering a keyed list inside an item never changes that item's key.
- So if a new baseline tolerates a record's violations, an edit that only reorders its keyed lists is accepted while the term lasts. That assumes that the same violations are reported with the same pins, and it doesn't cover locations that you build by hand.

**Saving and changing a key** ([laws/saving.stet](laws/saving.stet), [laws/rekeying.stet](laws/rekeying.stet))
- Every baseline that `json.encode` writes is read back as an equal one.
- `rekeyed` gives each allowance the shortest term that its rule had, and leaves no old allowance behind.

## What's only tested

- Tests check how pointers and declarations are read, and which error a refused pointer gets. The proofs about locators start from what was read.
- Tests check how locations are spelled and how pins are made, so that different keys get different locations and different values get different pins, within the limits above.
- Tests check that reordering a value's keyed lists never changes a locator's pin, that a repeated item keeps its count, and the order that items are sorted in. They compare generated records with slow models.
- Tests check which allowance each violation gets where several share a rule and a location, and which pins an audit keeps. They also compare generated histories of every call with a slow model.
- Tests check the exact text of a saved baseline, that older ones still open, and that `json.decode_strict` refuses a damaged one.
- Tests check `count`, the wording of findings and errors, and that calls don't panic.
- The scripts in [test/](test) measure time and memory. Locating, tolerating, saving and reviewing 200,000 violations takes about two seconds, and pinning a record of 1 MB that's 100 levels deep takes under one. A locator's memory stays in proportion to its record, so 20,000 keyed items under a name of 100,000 letters take about 11 MB.
