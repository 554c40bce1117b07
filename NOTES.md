# Notes

## Open questions
None.

## Rules that must always hold
1. An edit that adds a violation, makes one worse or keeps one past its last day is refused. Any other edit is accepted.
2. Accepting an edit never enlarges or loosens the baseline: no more allowances, no larger excess and no later last day.
3. A violation that was fixed can't return under its old allowance, and one that was improved can't slip back.
4. One allowance covers only one occurrence.
5. Reordering keyed list items creates no new violations. It changes neither a violation's location nor whether its pointer is refused.
6. A baseline that's saved reads back as it was.
7. Each status is true of its violation, and each allowance either goes to one violation or is reported as fixed.
8. A locator never reads a part of a key as null unless it is null, or is optional and missing.
9. Tolerating never puts off a deadline, and never changes the term at a rule and location whose violations were all covered already.

## Other rules
- A refused edit doesn't shrink the baseline, even if it also fixes something, since the record still has that violation.
- An expired violation blocks every edit that doesn't remove it, even one that improves it or doesn't touch it.
- Occurrences of one rule at one location are counted, and compared by excess. So an edit that fixes one and adds another that's no worse is accepted.
- An edit that changes an item's key makes it a new item. So a line that's given its missing optional key has to be rid of its other violations in the same edit.
- The allowances for one rule at one location share a term. A saved baseline that gives them different terms, or leaves a term out, is refused.
- A violation that's both worse and past its last day is reported as expired.
- An expired allowance stays until its violation is fixed, so it works again if it's rescheduled, or if a review is given an earlier date.
- Among occurrences at one location, an unchanged one is inherited, and as many others as possible count as improved. Of two that are equal, the later one is the new one.
- Keys are compared as JSON values: 1 is 1.0, but isn't "1". Text is compared exactly, with no folding of case or accents.
- The order of an unkeyed list in a key matters, and that of an object's members doesn't. With no parts, all of a list's items share a location.
- A part is missing if its pointer leads to nothing, as /product/id does where the product is null, and /members/0 does where there's no such list.
- If a pointer's way has several parts that can't be read, the error names the first one of the outermost item.
- `Keys.add` refuses an optional part that isn't one of the key's parts.
- Changing a list's declared key changes its locations, so their violations have to be tolerated again. Marking a part as optional changes none.
- `Location.item` takes a tuple, a list or a set as a key's parts, in its order. So `["a"]` is the same key as `"a"`, and a set has to be sorted first.
- A key of more than 256 bytes, counting its brackets and quotes, is written as its SHA-256 hash. So is the start of a location of more than 1,024 bytes, and one that was saved in full is shortened as it's read.
- If several declarations match a list, the first applies. An item of a keyed list is only matched by `*`, and never by its index.
- A pointer may lead to something absent, such as a required field, but one to an absent item of a keyed list is refused. If the list itself is absent, the index is taken for a member's name.
- A pointer that writes a list's index with a leading zero, as in /lines/01, is refused, as RFC 6901 says.
