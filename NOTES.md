# Notes

## Open questions
None.

## Rules that must always hold
1. An edit that adds a violation, makes one worse, swaps a pinned value for another that's as bad, or keeps a violation past its last day is refused. Any other edit is accepted.
2. Neither an accepted edit nor an audit enlarges or loosens the baseline: no more allowances, no larger excess, no later last day, and nothing accepted that would have been refused before.
3. A violation that was fixed can't return under its old allowance, and one that was improved can't slip back.
4. One allowance covers only one occurrence.
5. Reordering keyed list items creates no new violations. It changes neither a violation's location, nor whether its pointer is refused, nor the pin that a locator gives it.
6. Each status is true of its violation, and each allowance either goes to one violation or is reported as fixed.
7. Tolerating never puts off the deadline at a rule and location that has allowances, and never changes the term at one whose violations were all covered already. Anywhere else it gives just the term that it's given, even if the location is an old one renamed.
8. Following README.md's steps for changing a key never puts off a deadline, and leaves no old allowance behind.
9. At its full excess, a pinned allowance covers no value but its own, whether a program or a locator made the pin. To a locator, the same value with its keyed lists reordered isn't another.
10. `Pin.of` pins a value just as it's given, keyed lists included, and a locator gives that same pin to a value that holds no keyed list.
11. A locator never takes an absent value for null. It gives a pin exactly when the pointer leads to a value, and it reads a part of a key as null only if it is null, or is optional and missing.
12. A baseline, a listed allowance and a finding's text never show a value.
13. A baseline that's saved reads back as it was, and one that an earlier version saved still opens, even if it's from before there were pins.
14. A pin whose name is damaged is never taken for no pin, when a baseline is read as README.md says.
15. What a locator holds stays in proportion to its record, however long the record's names are.
16. No choice of keys makes a record slow to pin: the time stays close to that of hashing the values that are reported.

## Other rules
- A refused edit doesn't shrink the baseline, even if it also fixes something, since the record still has that violation.
- An expired violation blocks every edit that doesn't remove it, even one that improves it or doesn't touch it. It's reported as expired even if it's also worse or changed.
- An expired allowance stays until its violation is fixed, so it works again if it's rescheduled, or if a review is given an earlier date.
- Among occurrences at one rule and location, as many as possible are covered. Just those beyond the number of allowances are new, and just the allowances beyond the number of occurrences are fixed.
- Of two occurrences that are equal, the earlier one is inherited first, and the later one is the new one. Two that differ only in value take turns in the order of their pins, so the order that they're reported in changes nothing.
- Findings are in the order of their violations. `allowances()` and `fixed` go by rule, then by location, then with the largest excess first, then the unpinned, and then by the text of their pins.
- At each rule and location, an audit leaves a violation that has just an allowance's excess and pin with that allowance. It keeps one of the other allowances for each other violation, in the order that they're listed. Those meet the violations from the worst down, and one that covers its violation takes on that excess and pin.
- The allowances for one rule at one location share a term. A saved baseline is refused if it gives them different terms, leaves a term out, or has a pin that's null. The order of its list doesn't matter.
- In Stet's binary format, an unpinned allowance is written with a pin of none, so a build from before there were pins can't read a new baseline.
- An edit that changes an item's key makes it a new item. So a line that's given its missing optional key has to be rid of its other violations in the same edit.
- Keys are compared as JSON values, as pins are. Text is compared exactly, with no folding of case or accents. With no parts, all of a list's items share a location.
- `Location.item` takes a tuple, a list or a set as a key's parts, in its order. So `["a"]` is the same key as `"a"`, and a set has to be sorted first.
- A key of more than 256 bytes, counting its brackets and quotes, is written as its SHA-256 hash. So is the start of a location of more than 1,024 bytes, and one that was saved in full is shortened as it's read.
- If several declarations match a list, the first applies. An item of a keyed list is only matched by `*`, and never by its index.
- A part is missing if its pointer leads to nothing, as /product/id does where the product is null, and /members/0 does where there's no such list.
- Marking a part of a key as optional changes no location, and `Keys.add` refuses an optional part that isn't one of the key's parts.
- If a pointer's way has several parts that can't be read, the error names the first one of the outermost item.
- A pointer may lead to something absent, such as a required field, but one to an absent item of a keyed list is refused. If the list itself is absent, the index is taken for a member's name.
- A pointer that writes a list's index with a leading zero, as in /lines/01, is refused, as RFC 6901 says.
- A pointer to a value that holds an item whose key can't be read isn't refused, and that item is pinned with the rest.
- Before a locator pins a value, it sorts each keyed list in it by its key's parts, in turn. Numbers come first, by their nearest floats and then their JSON. Texts follow, by their bytes, and then any other values, by their JSON, including numbers too large for a float. A missing part counts as null for this, and items with equal keys go by their own JSON.
