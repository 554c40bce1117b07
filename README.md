# ratchet

A Stet package for tightening a rule that stored records already break. Each record keeps a *baseline* of the violations that it's allowed. An edit may keep or improve those, but can't add one, make one worse or swap a pinned value for another that's as bad, and what it fixes is gone for good. You run the validator, supply the date and store the baseline.

Add it with `stet add PATH/TO/ratchet local/ratchet`.

```stet
import json
import local/ratchet { Baseline, Location, Violation }
import time { Date }

// Your validator. The excess says how far the value is beyond the limit.
fn validate(title: Str) -> List<Violation> {
  if title.size <= 5 { return [] }
  location = Location.root().member("title")
  [Violation { rule: "max_length", location, excess: title.size - 5 }]
}

fn main() {
  today = Date.of(2027, 1, 7) else panic("that's a date")
  last_day = Date.of(2027, 3, 31) else panic("that's a date")

  // Once, when the rule is tightened.
  var title = "Earl Grey tea", baseline = Baseline.new()
  baseline.tolerate(validate(title), :through(last_day))

  // On each edit.
  for edited in ["Earl Grey", "Earl Grey tea"] {
    review = baseline.review(validate(edited), today)
    match review.verdict {
      :accepted(next) => (title, baseline) = (edited, next)
      :refused => for finding in review.objections() { Console.print("{finding}") }
    }
  }

  Console.print("{title} {json.encode(baseline)}")
}
```

The first edit is accepted, and the second can't undo it:

    max_length at $.title, excess 8: worsened from 4
    Earl Grey [{"rule":"max_length","location":"$.title","excess":4,"term":"2027-03-31"}]

**Give `review` all of the record's violations,** since one that's left out counts as fixed. **Read and save the record and its baseline in one transaction,** or an edit that races with another could use an allowance that's gone.

[demo/main.stet](demo/main.stet) follows an order with keyed lines through six edits, and prints [this](demo/expected.txt). Build it with `stet build demo/main.stet -o tmp/demo`.

## Baselines

| Call | What it does |
|-|-|
| `Baseline.new()` | Tolerates nothing. |
| `review(violations, today)` | Returns the `verdict`, `findings` with a status for each violation, and the allowances that are `fixed`. |
| `tolerate(violations, term)` | Grants allowances, `:through(date)` or `:forever`. This is how a baseline grows, so never call it for an edit. |
| `reschedule(rule, term)` | Moves the deadline of a rule's allowances. |
| `tightened(violations)` | Drops what's fixed and lowers what's improved, with no verdict. It's for an audit of data that has already changed. |
| `allowances()`, `count()` | List and count the allowances. |

You can give `tolerate` all that your validator reports. At each rule and location that it's given, it replaces the allowances with just those violations, pins included. If each of them could already have its own allowance that covers it, the term there is left alone, whether or not it has passed. Otherwise the shorter of the two terms applies. To move the deadline of what's already covered, or to lengthen any term, use `reschedule`. **A rule and location that has no allowance gets just the term that you give,** since the package can't know that a new location is an old one renamed. So see [Changing a key](#changing-a-key) before you change one.

| Status | The violation | The edit |
|-|-|-|
| `:inherited` | has the excess that its allowance permits, and the value too if that's pinned | may pass |
| `:improved(was)` | has less, and the allowance shrinks to match | may pass |
| `:worsened(was)` | has more | is refused |
| `:changed` | has the excess of a pinned allowance, but gives another value or none | is refused |
| `:expired(last_day)` | has an allowance whose last day has passed | is refused |
| `:new` | has no allowance | is refused |

An excess is a whole number from 0 up, in any unit, such as characters or cents. For a rule with no degrees, always use 1. Give a lower and an upper limit different rule names, or "2 too short" could become "2 too long".

## Saving and reading

Save a baseline with `json.encode`, and **read it with `json.decode_strict`,** which refuses an allowance that has any member but `rule`, `location`, `excess`, `term` and `pin`:

```stet
baseline = json.decode_strict<Baseline>(saved)
```

If it's a field of your own record, read that record strictly, or just the field, with `json.parse(saved).at("baseline").decode_strict<Baseline>()`.

**`json.decode` and `json.try_decode` skip a member that they don't know,** and the package can't stop them without giving up its binary form or the proof that a baseline reads back. They take a pin whose name is damaged, such as `"pim"`, for no pin, and that allowance then covers any value. So does any other reader that ignores unknown names. No reader can notice a pin that's been removed whole, since that's how an unpinned allowance is saved.

## Pins

An excess can't tell one bad email from another. So give a violation the value that broke the rule, and its allowance is *pinned* to that value:

```stet
fn validate(email: Str) -> List<Violation> {
  if email.contains("@") { return [] }
  location = Location.root().member("email")
  [Violation { rule: "format", location, excess: 1, pin: Pin.of(email) }]
}
```

Import `Pin` along with `Violation`. If your validator reports JSON Pointers, [let a locator find the value](#let-a-locator-find-the-value) instead. Once "bob at x" is tolerated, an edit may keep it or fix it, but one that replaces it with "\<script>" is refused:

    format at $.email, excess 1: changed

A pinned allowance covers less excess whatever the value, and its full excess only with its own value. An accepted edit pins each allowance to the value that's there now, or unpins it if the violation gives none. So stored baselines gain pins as their records are edited, and until then they cover any value.

If `tightened` finds a changed value, the allowance keeps its old pin, so you can restore the old value while the term lasts. **That's only sure if the value has its rule and location to itself,** or if those that share them are all pinned and none was removed or improved. An audit can't tell which of several values became which. The unchanged ones keep their allowances. For each other violation it keeps one of the other allowances, in the order that `allowances()` lists them: the largest excess first, then the unpinned, and then by the text of their pins. It drops the rest. Those that it keeps meet those violations from the worst down, and one that covers its violation takes on that excess and pin.

So say that "bob at x" and "ann at y" are tolerated at `$.emails`, and an audit finds only "bob at z". It keeps Ann's pin, `sha256:d644…`, since that's listed before Bob's, `sha256:da12…`. Restoring Bob's address is then refused, and bringing back Ann's is accepted. To avoid this, give each value a location of its own, such as `$.bob` and `$.ann`, or a keyed item's.

`Pin.of` takes any value that can be written as JSON, including a `json.Tree`, and values are compared as JSON: 1 is 1.0 but isn't "1", and a list's order matters but that of an object's members doesn't. Null is a value, and differs from giving none. A value is pinned just as you give it. So **if it holds a keyed list, let a locator pin it,** or sort that list by its keys first, or give no value. Otherwise reordering the list changes the value.

A pin is the SHA-256 of the value's JSON, and the value isn't kept:

    [{"rule":"format","location":"$.email","excess":1,"term":"2027-03-31","pin":"sha256:da122860642d03e63e852049ef57b15f95ad16ee79b32fdd955ba2cf0b19c3e6"}]

**A hash doesn't hide a value that can be guessed.** Anyone who can read a baseline can try likely emails, phone numbers or birth dates until one matches, and can see which records share a value. So guard a baseline as you do its record. A list item's key is still spelled out in its location, even if it's also the value.

## Locations

Name a list's item by its key, and its allowances follow it wherever it moves: `Location.root().member("lines").item(line.sku).member("quantity")`. For a list with no keys, use `position(index)`.

If your validator reports JSON Pointers, declare the keyed lists, and let a locator look up the keys in the record:

```stet
var keys = Keys.new()
keys.add("/lines", ["/sku"])
keys.add("/lines/*/taxes", ["/region/code", "/year"])  // A key of two parts, in a nested list.
keys.add("/parcels", ["/box", "/size"], optional: ["/size"])  // A parcel may have no size.
keys.add("/tags", [""])  // Each value is its own key.
keys.add("/**/children", ["/id"])  // At any depth.

var locator = keys.locator(json.parse(`{"lines":[{"sku":"A-1","quantity":25}]}`).tree())
Console.print("{locator.locate("/lines/0/quantity")}")  // $.lines["A-1"].quantity
```

A key can be any JSON value. `locate` refuses a pointer that leads to or into an item whose key can't be read. Other items don't matter.

| `locate` fails with | If a part of the key |
|-|-|
| `:missing_key_part(pointer, part)` | is missing, and isn't optional. A part that's present and null isn't missing. |
| `:keyed_list_in_key(pointer, part)` | holds a keyed list or is inside one, even if that list is empty or the part is optional. Reordering that list would change the key. |

If a missing key is a violation that you want to tolerate, name that part in `optional` as well. It then counts as null where it's missing, as in `$.lines[null].sku`.

These limits remain:
- **Items with equal keys can trade violations,** since they share a location. Each violation still needs an allowance of its own, but an edit may fix one of those items and break another. Items that lack the same optional part can have equal keys too.
- **A misspelled optional part isn't noticed.** It counts as null in every item, so look out for a `null` in your locations.
- **A list whose own path is misspelled is followed by position,** like any list that isn't declared. Its locations look like `$.lines[#0]`, and its allowances stay at those positions when the items move.

## Let a locator find the value

Give a locator the rule, the pointer and the excess, and it returns the whole violation, pinned to what the record has at that pointer:

```stet
var keys = Keys.new()
keys.add("/lines", ["/sku"])

var locator = keys.locator(json.parse(`{"lines":[{"sku":"B","code":"p q"}]}`).tree())
violation = locator.violation("pattern", "/lines/0/code", 1)  // At $.lines["B"].code, pinned to "p q".
```

Its location is the one that `locate` gives, and the same pointers are refused, with the same errors. For a rule that you don't want pinned, keep using `locate`. Use one locator for all of a record's violations, so that a large value is only hashed once.

The pointer may lead to any value, and the empty pointer means the whole record. A null that's present is a value. If the pointer leads to nothing, as for a missing required field, the violation has no value, so its allowance is unpinned and covers any.

**Pinning an object pins every field in it,** at any depth. While the violation lasts, an edit to any of those fields is refused as changed unless it lowers the excess, even if the field has nothing to do with the rule. With the empty pointer, that's every field of the record. Some validators report a missing field at its parent's pointer, so use `locate` for such a rule, or point at the field itself.

A locator gives a value the same pin as `Pin.of` does, so the pins that you made by hand keep working. The exception is a value that is or holds a keyed list. A locator sorts those lists by their keys first, with numbers by size and texts by their bytes, so reordering them changes nothing. **A hand-made pin of such a value only matches if you sorted it the same way.** If you didn't, tolerate it again by the steps below.

## Changing a key

Declaring a list as keyed, or changing its key, can change the locations inside it and the pins of the values that hold it. **Don't just tolerate those violations again.** At a new location the old deadline doesn't apply, so `:forever` would mean forever, and the old allowance would stay behind. Instead, for each stored record, in one transaction:

1. Validate the stored record under the new keys, for all of its violations.
2. Give those and its baseline to the function below, which you can copy. Import `Term` for it.
3. Save the result in place of the baseline.

```stet
fn rekeyed(stored: Baseline, violations: [Violation]) -> Baseline {
  var shortest = Map<Text, Term>()
  for each in stored.allowances() {
    if shortest.get(each.rule) is some(:through(last_day)) and each.term.covers(last_day) {
      continue
    }

    shortest[each.rule] = each.term
  }

  var baseline = Baseline.new()
  for rule, lasting in shortest {
    baseline.tolerate(violations.filter(each => each.rule == rule), lasting)
  }

  baseline
}
```

It starts from a new baseline, and gives each rule's violations the shortest term that the rule had in the old one, even if that has passed. So where a rule had several terms, some deadlines come sooner. A rule that had no allowance gets none.

**Do this before any edit, audit or `tolerate` of that record under the new keys.** An edit or an audit takes an allowance at an old location for fixed, and its deadline is dropped with it. Like any `tolerate`, these steps accept the record as it stands, so first restore any value that an audit found changed.

## What's proved

The proofs cover calls that return, and trust your validator to report every violation. The laws are in [laws/](laws). Three gaps apply throughout:
- **Violations of one rule at one location can stand in for each other,** as happens when items have equal keys. An edit that fixes one may add another, if the freed allowance covers it. If the new one is less bad, it may have any value, even one that was fixed before.
- **The proofs compare pins and locations, and not values and keys.** That different values get different pins, and different keys get different locations, is only tested.
- **Reading the text of a pointer or a declaration is only tested.** The proofs about locators start from what was read.

**Verdicts**
- An edit is accepted exactly when each violation can have its own unexpired allowance that covers it, at its rule and location. The order of the violations doesn't matter, and a record with none is always accepted.
- The baseline that an accepted edit returns has one allowance for each remaining violation, of just its excess and pin. No series of edits adds an allowance, raises one or changes its term, and nor does `tightened`.
- `tolerate` grants just the violations that it's given, with their pins, and puts off no deadline at a rule and location that has one. A new baseline accepts those violations while their term lasts.
- At each rule and location, `tolerate` leaves the term alone if the violations there were all covered already. Otherwise it gives them the shorter of the old term and the new.
- Tolerating takes nothing back. An edit that would have been accepted still is, if at each rule and location it has either no violations or just those that were tolerated.
- `reschedule` gives all of one rule's allowances the new term, and changes nothing else.
- `rekeyed`, from [Changing a key](#changing-a-key), gives each allowance the shortest term that its rule had, wherever that was. Its allowances are just the violations that it's given, of the rules that had any.

**Pins**
- At its full excess, a pinned allowance covers no pin but its own. Where no allowance at a rule and location is pinned, the values there make no difference to the verdict.
- No series of accepted edits and audits lets in an edit that would have been refused before them.
- Where the violations at a rule and location are all covered, `tightened` leaves one allowance for each, of just its excess and pin. Where they aren't, an unchanged violation keeps its allowance, and each other allowance that's left is an old one or matches a violation. Pins never affect which excesses are kept.

**Histories,** made of edits, `tightened`, `tolerate`, `reschedule`, and saving and reading JSON, in any order
- What an accepted edit or `tightened` found to be fixed can't return, and what it found improved can't slip back, unless you `tolerate` that rule at that location again.
- With the same exception, a value that an accepted edit pinned can't be swapped for another that's as bad. Nor can one that `tightened` pinned, if the violations at that rule and location were all covered.
- A violation that's past its last day is refused until you `reschedule` its rule. Tolerating it again only helps once its old allowance is gone, or at another location.

**What a user is shown**
- There's one finding for each violation, in order. The edit is accepted exactly when all of them are inherited or improved, and `objections` lists the others.
- Each status is true. An inherited, improved, worsened or changed violation has an unexpired allowance of its own, whose excess is the one that's shown. An inherited one's is unpinned or has its pin, and a changed one's has another. An expired one shows its allowance's last day, which has passed.
- At each rule and location, if there are more violations than allowances, just the extra ones are new. If there are fewer, just the extra allowances are fixed. The fixed ones are the baseline's own, in order, and none of them is a finding's allowance.
- A violation with just the excess and pin of an allowance has first claim on it. So a record whose violations are just its allowances shows each as inherited or expired, and nothing as fixed.

**Keys**
- A pointer only gets a location if each keyed item on its way has every part of its key that isn't optional, and no part holds a keyed list or is inside one. A key is refused for no other reason.
- Each part of a key is the item's own value there. It's only read as null if it is null, or is optional and missing.

**A locator's violations**
- `violation` refuses just the pointers that `locate` does, and otherwise gives that location, with your rule and excess. Its answer doesn't depend on what the locator was asked before.
- The violation has a pin exactly when the pointer leads to a value, so an absent value never gets null's pin. Its allowance is unpinned, though, and covers null or any other value.
- If the value holds no keyed list, the pin is `Pin.of` that value. Otherwise it's the pin of a copy whose keyed lists are reordered, and have the same sizes and the same items. That a repeated item keeps its count is only tested.
- If a new baseline tolerates one such violation that has a value, it accepts that rule and excess again only for a value with the same pin, and never for an absent one. For other baselines, the rules under Pins apply.

**Reordering**
- A locator gives a value the same location wherever its keyed items move, as long as they keep their keys, and a pointer that's refused stays refused. That holds for any record and any declarations, whatever the locator was asked before. Reordering a keyed list inside an item never changes that item's key, or whether it can be read.
- So if a new baseline tolerates a record's violations, an edit that only reorders its keyed lists is accepted while the term lasts, with everything inherited and nothing fixed. That's as long as the same violations are reported at the items' new places, with the same pins.
- **That the pins do stay the same is only tested** where a locator pins a value that is or holds a keyed list.
- These proofs don't reach locations that you build by hand, where it's for you to use `item` and not `position`.

**Saving**
- Every baseline that `json.encode` writes is read back as an equal one by `json.decode_strict`, `json.decode` and `json.try_decode`.
- `allowances` lists just the baseline's allowances, sorted. Reading such a list, in any order, adds, loses and changes none, and a list with two terms for one rule and location is refused.

**Size**
- No location is longer than 1,024 bytes, however long a record's names and keys are, or however deep it's nested.

## What's only tested

- Splitting a pointer into its steps, what `Keys.add` makes of a declaration and its optional parts, and which error a refused pointer gets. Tests shuffle generated records of any shape under generated declarations, and compare each location or error with one made by hand.
- How a location is spelled: that different paths and different keys get different locations, that 1 and 1.0 are one key, and how a long key or path is hashed.
- How a value becomes a pin: that values which are equal as JSON get the same one, and that others don't.
- That reordering the keyed lists in a value never changes the pin that a locator gives it, the order that they're sorted in, and that `violation` fails with the same error as `locate`. Tests compare the pins of generated records with slow models.
- Which allowance each violation gets, where several share a rule and a location: that as many as possible are covered, that the earlier of two equal ones is inherited first, which of the old pins an audit keeps, and when the old values can then be restored. Tests also compare generated histories of every call with a slow model.
- The exact text of a saved baseline, and that other kinds of damage to it, such as a malformed pin or an unknown member, are refused by `json.decode_strict`.
- `count`, and the wording of findings and errors.
- That calls don't panic. One known case does: a key or a value whose JSON takes 1 GiB or more.
- Memory. What a locator holds stays in proportion to its record. With 20,000 keyed items under a name of 100,000 letters, and a violation in each, test/memory.stet takes about 11 MB.
- Speed. test/large.stet locates, twice tolerates, saves, reads and twice reviews 200,000 violations in one or two seconds, whether they're in 20,000 records or in one. It does the like in about two seconds for 200,000 different values at one location. A locator makes 20,000 violations at one text of a million letters, twice, and they're tolerated and reviewed, in under a tenth of a second.
- The speed of nested keyed lists, in test/nested.stet and test/nested_shapes.stet. Whatever its keys are, a record of 1 MB that's 100 levels deep is sorted and pinned in under a second. A locator does that sorting once, and keeps the sorted copy, as soon as it pins any value that holds a keyed list and is more than six levels deep. But values that are inside one another are each hashed in full, keyed or not. So with a violation at each of 48 nested lists, 1 MB takes two to five seconds, and with 96 it takes three to eight.
