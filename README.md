# ratchet

A Stet package for tightening a rule that stored records already break. Each record keeps a *baseline* of the violations that it's allowed. An edit may keep or improve those, but can't add one or make one worse, and what it fixes is gone for good. You run the validator, supply the date and store the baseline.

Add it with `stet add PATH/TO/ratchet local/ratchet`.

```stet
import json
import local/ratchet { Baseline, Location, Violation }
import time { Date }

// Your validator. The excess says how far the value is beyond the limit.
fn validate(title: Str) -> List<Violation> {
  if title.size <= 5 { return [] }
  location = Location.root().member("title")
  [Violation { rule: "max_length", location, excess: title.size - 5 }]
}

fn main() {
  today = Date.of(2027, 1, 7) else panic("that's a date")
  last_day = Date.of(2027, 3, 31) else panic("that's a date")

  // Once, when the rule is tightened.
  var title = "Earl Grey tea", baseline = Baseline.new()
  baseline.tolerate(validate(title), :through(last_day))

  // On each edit.
  for edited in ["Earl Grey", "Earl Grey tea"] {
    review = baseline.review(validate(edited), today)
    match review.verdict {
      :accepted(next) => (title, baseline) = (edited, next)
      :refused => for finding in review.objections() { Console.print("{finding}") }
    }
  }

  Console.print("{title} {json.encode(baseline)}")
}
```

The first edit is accepted, and the second can't undo it:

    max_length at $.title, excess 8: worsened from 4
    Earl Grey [{"rule":"max_length","location":"$.title","excess":4,"term":"2027-03-31"}]

**Give `review` all of the record's violations,** since one that's left out counts as fixed. **Read and save the record and its baseline in one transaction,** or an edit that races with another could use an allowance that's gone.

[demo/main.stet](demo/main.stet) follows an order with keyed lines through six edits, and prints [this](demo/expected.txt). Build it with `stet build demo/main.stet -o tmp/demo`.

## Baselines

| Call | What it does |
|-|-|
| `Baseline.new()` | Tolerates nothing. |
| `review(violations, today)` | Returns the `verdict`, `findings` with a status for each violation, and the allowances that are `fixed`. |
| `tolerate(violations, term)` | Grants allowances, `:through(date)` or `:forever`. This is how a baseline grows, so never call it for an edit. |
| `reschedule(rule, term)` | Moves the deadline of a rule's allowances. |
| `tightened(violations)` | Drops what's fixed and lowers what's improved, with no verdict. It's for an audit of data that has already changed. |
| `allowances()`, `count()` | List and count the allowances. |

You can give `tolerate` all that your validator reports. At each rule and location that it's given, it replaces the allowances with just those violations. If each of them could already have its own allowance, of at least its excess, the term there is left alone, whether or not it has passed. Otherwise the shorter of the two terms applies. To move the deadline of what's already covered, or to lengthen any term, use `reschedule`.

| Status | The violation | The edit |
|-|-|-|
| `:inherited` | has the excess that its allowance permits | may pass |
| `:improved(was)` | has less, and the allowance shrinks to match | may pass |
| `:worsened(was)` | has more | is refused |
| `:expired(last_day)` | has an allowance whose last day has passed | is refused |
| `:new` | has no allowance | is refused |

An excess is a whole number from 0 up, in any unit, such as characters or cents. For a rule with no degrees, always use 1. Give a lower and an upper limit different rule names, or "2 too short" could become "2 too long".

## Locations

Name a list's item by its key, and its allowances follow it wherever it moves: `Location.root().member("lines").item(line.sku).member("quantity")`. For a list with no keys, use `position(index)`.

If your validator reports JSON Pointers, declare the keyed lists, and let a locator look up the keys in the record:

```stet
var keys = Keys.new()
keys.add("/lines", ["/sku"])
keys.add("/lines/*/taxes", ["/region/code", "/year"])  // A key of two parts, in a nested list.
keys.add("/parcels", ["/box", "/size"], optional: ["/size"])  // A parcel may have no size.
keys.add("/tags", [""])  // Each value is its own key.
keys.add("/**/children", ["/id"])  // At any depth.

var locator = keys.locator(json.parse(`{"lines":[{"sku":"A-1","quantity":25}]}`).tree())
Console.print("{locator.locate("/lines/0/quantity")}")  // $.lines["A-1"].quantity
```

A key can be any JSON value. `locate` refuses a pointer that leads to or into an item whose key can't be read. Other items don't matter.

| `locate` fails with | If a part of the key |
|-|-|
| `:missing_key_part(pointer, part)` | is missing, and isn't optional. A part that's present and null isn't missing. |
| `:keyed_list_in_key(pointer, part)` | holds a keyed list or is inside one, even if that list is empty or the part is optional. Reordering that list would change the key. |

If a missing key is a violation that you want to tolerate, name that part in `optional` as well. It then counts as null where it's missing, as in `$.lines[null].sku`.

These limits remain:
- **Items with equal keys can trade violations,** since they share a location. Each violation still needs an allowance of its own, but an edit may fix one of those items and break another. Items that lack the same optional part can have equal keys too.
- **A misspelled optional part isn't noticed.** It counts as null in every item, so look out for a `null` in your locations.
- **A list whose own path is misspelled is followed by position,** like any list that isn't declared. Its locations look like `$.lines[#0]`, and its allowances stay at those positions when the items move.

## What's proved

The proofs cover calls that return, and trust your validator to report every violation. They tell violations apart only by rule and location, so items that share a location can trade them. The laws about several calls are in [proved.stet](proved.stet).

**Verdicts**
- An edit is accepted exactly when, for each rule and location, there are enough unexpired allowances at every level of excess for each violation to have its own. The order of the violations doesn't matter, and a record with none is always accepted.
- The baseline that an accepted edit returns has one allowance for each remaining violation, of just its excess. No series of edits adds an allowance, raises one or changes its term, and nor does `tightened`.
- `tolerate` grants just the violations that it's given, and puts off no deadline. A new baseline accepts those violations while their term lasts.
- `tolerate` leaves the term alone at each rule and location whose violations were all covered already, and gives the others the shorter term. So an edit that would have been accepted still is, on whatever day, if each rule and location that it leaves broken has just the violations that were tolerated there.
- `reschedule` gives all of one rule's allowances the new term, and changes nothing else.

**Histories,** made of edits, `tightened`, `tolerate`, `reschedule`, and saving and reading JSON, in any order
- What an accepted edit or `tightened` found to be fixed can't return, and what it found improved can't slip back, unless you `tolerate` that rule at that location again.
- A violation that's past its last day is refused, unless you `reschedule` its rule or `tolerate` it again.

**What a user is shown**
- There's one finding for each violation, in order. The edit is accepted exactly when all of them are inherited or improved, and `objections` lists the others.
- Each status is true. An inherited, improved or worsened violation has an unexpired allowance of its own, whose excess is the one that's shown. An expired one shows its allowance's last day, which has passed.
- At each rule and location, as many violations are new as there are more violations than allowances, and as many allowances are fixed as there are fewer. The fixed ones are the baseline's own, in order, and no finding names them as its allowance.
- Until it expires, an allowance is inherited by a violation of just its excess if there's one that needs it. So an unchanged record shows nothing new, improved, worsened or fixed.

**Keys**
- A pointer only gets a location if each keyed item on its way has every part of its key that isn't optional, and no part holds a keyed list or is inside one. A key is refused for no other reason.
- Each part of a key is the item's own value there. It's only read as null if it is null, or is optional and missing.
- These proofs start from the tokens of each pointer and declaration, and end before the key is spelled in a location.

**Reordering**
- A locator gives a value the same location wherever its keyed items move, as long as they keep their keys, and a pointer that's refused stays refused. That holds for any record and any declarations, whatever the locator was asked before. Reordering a keyed list inside an item never changes that item's key, or whether it can be read.
- So if you tolerate a record's violations, reorder its keyed lists, and your validator reports the same violations at the items' new places, the edit is accepted while the term lasts. Everything is inherited, and nothing is fixed.
- This proof starts from the tokens of each pointer and declaration. It doesn't reach locations that you build by hand, where it's for you to use `item` and not `position`.

**Saving**
- Every baseline that `json.encode` writes is read back as an equal one by `json.decode` and `json.try_decode`.
- `allowances` lists just the baseline's allowances, sorted. Reading such a list, in any order, adds, loses and changes none, and a list with two terms for one rule and location is refused.

**Size**
- No location is longer than 1,024 bytes, however long a record's names and keys are, or however deep it's nested.

## What's only tested

- Splitting a pointer into its tokens, what `Keys.add` makes of a declaration and its optional parts, and which error a refused pointer gets. Tests shuffle generated records of any shape under generated declarations, and compare each location or error with one made by hand.
- How a location is spelled: that different paths and different keys get different locations, that 1 and 1.0 are one key, and how a long key or path is hashed.
- Which allowance each violation gets, where several that have changed or expired share a rule and a location: that as many as possible count as improved, and that the later of two equal ones is the new one. Tests also compare generated histories of every call with a slow model.
- The exact text of a saved baseline, and that other kinds of damage to it are refused.
- `count`, and the wording of findings and errors.
- That calls don't panic. One known case does: a key whose JSON takes 1 GiB or more.
- Speed. test/large.stet locates, twice tolerates, saves, reads and twice reviews 200,000 violations in one or two seconds, whether they're in 20,000 records or in one.
