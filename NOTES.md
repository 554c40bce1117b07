# Notes

## Open questions
None.

## Rules that must always hold
1. An edit that adds a violation, makes one worse, swaps a pinned value for another that's as bad, or keeps a violation past its last day is refused. Any other edit is accepted.
2. Neither an accepted edit nor an audit enlarges or loosens the baseline: no more allowances, no larger excess, no later last day, and nothing accepted that would have been refused before.
3. A violation that was fixed can't return under its old allowance, and one that was improved can't slip back.
4. One allowance covers only one occurrence.
5. Reordering keyed list items creates no new violations. It changes neither a violation's location, nor whether its pointer is refused, nor the pin that a locator gives it.
6. Each status is true of its violation, and each allowance either goes to one violation or is reported as fixed.
7. Tolerating never puts off the deadline at a rule and location that has allowances, and never changes the term at one whose violations were all covered already. Anywhere else it gives just the term that it's given, even if the location is an old one renamed.
8. Following README.md's steps for changing a key never puts off a deadline, and leaves no old allowance behind.
9. At its full excess, a pinned allowance covers no value but its own, whether a program or a locator made the pin. To a locator, the same value with its keyed lists reordered isn't another.
10. `Pin.of` pins a value just as it's given, keyed lists included, and a locator gives that same pin to a value that holds no keyed list.
11. A locator never takes an absent value for null. It gives a pin exactly when the pointer leads to a value, and it reads a part of a key as null only if it is null, or is optional and missing.
12. A baseline, a listed allowance and a finding's text never show a value.
13. A baseline that's saved reads back as it was, and one that an earlier version saved still opens, even if it's from before there were pins.
14. A pin whose name is damaged is never taken for no pin, when a baseline is read as README.md says.
15. What a locator holds stays in proportion to its record, however long the record's names are.
16. No choice of keys makes a record slow to pin: the time stays close to that of hashing the values that are reported.

## Other rules
- A refused edit doesn't shrink the baseline, even if it also fixes something, since the record still has that violation.
- An expired violation blocks every edit that doesn't remove it, even one that improves it or doesn't touch it.
- Occurrences of one rule at one location are counted, and compared by excess. So an edit that fixes one and adds another is accepted if that's less bad, or as bad where the allowance is unpinned.
- An edit that changes an item's key makes it a new item. So a line that's given its missing optional key has to be rid of its other violations in the same edit.
- The allowances for one rule at one location share a term. A saved baseline that gives them different terms, or leaves a term out, is refused.
- A violation that's worse or changed, and also past its last day, is reported as expired.
- An expired allowance stays until its violation is fixed, so it works again if it's rescheduled, or if a review is given an earlier date.
- Among occurrences at one location, an unchanged one is inherited, and as many others as possible are covered. It's unchanged if it has an allowance's excess and pin, or neither has a pin.
- Of two occurrences that are equal, the earlier one is inherited first, and the later one is the new one. Two that differ only in value take turns in the order of their pins, so the order that they're reported in changes nothing.
- In Stet's binary format, an unpinned allowance is written with a pin of none, so a build from before there were pins can't read a new baseline.
- A saved pin that's null is refused, so that a pin that's lost isn't read as no pin.
- Before a locator pins a value, it sorts each keyed list in it by its key's parts, in turn. Numbers come first, by their nearest floats and then their JSON. Texts follow, by their bytes, and then any other values, by their JSON, including numbers too large for a float. A missing part counts as null for this, and items with equal keys go by their own JSON.
- A hand-made pin of a value that holds a keyed list only matches a locator's if the list was sorted that way, since rule 5 comes first. Otherwise the value is reported as changed until it's tolerated again.
- A pointer to a value that holds an item whose key can't be read isn't refused, and that item is pinned with the rest.
- An optional part of a key that's missing has no value, though it counts as null in the location.
- Keys are compared as JSON values: 1 is 1.0, but isn't "1". Text is compared exactly, with no folding of case or accents.
- The order of an unkeyed list in a key matters, and that of an object's members doesn't. With no parts, all of a list's items share a location.
- A part is missing if its pointer leads to nothing, as /product/id does where the product is null, and /members/0 does where there's no such list.
- If a pointer's way has several parts that can't be read, the error names the first one of the outermost item.
- `Keys.add` refuses an optional part that isn't one of the key's parts.
- Marking a part of a key as optional changes no location.
- `Location.item` takes a tuple, a list or a set as a key's parts, in its order. So `["a"]` is the same key as `"a"`, and a set has to be sorted first.
- A key of more than 256 bytes, counting its brackets and quotes, is written as its SHA-256 hash. So is the start of a location of more than 1,024 bytes, and one that was saved in full is shortened as it's read.
- If several declarations match a list, the first applies. An item of a keyed list is only matched by `*`, and never by its index.
- A pointer may lead to something absent, such as a required field, but one to an absent item of a keyed list is refused. If the list itself is absent, the index is taken for a member's name.
- A pointer that writes a list's index with a leading zero, as in /lines/01, is refused, as RFC 6901 says.
