# Reviews

## 2027-01-07, at 30e6fa2

One bug, which is about time. I found no wrong verdict, location or pin.

### What I tried
- 20,000 generated records under generated declarations, with 340,000 pointers, against a model that I wrote from README.md and NOTES.md. Every location, pin and error matched. After each record's keyed lists and members were shuffled, its edit was accepted and its baseline was unchanged.
- 8,000 histories of eight calls at one location, with many ties, against a search of every way to hand out the allowances. The verdicts, the numbers covered and the baselines agreed, and each baseline read back from JSON.
- Odd values and edges: huge exponents, -0, control characters, escaped and empty names, the years 0 and 9999, and an excess of 2^56.
- Size: an object of 200,000 members, 9,990 levels of nesting, and a key or an item of 1 MB among 2,000 small ones. Each took 0.2 s or less.

### Bug: a record of 200 KB takes three minutes to pin, if its nested keyed lists have equal keys
**Input.** The record is within the JSON reader's default limits. Each of its lists has duplicate ids, and is reported once for that.

```stet
var record = `{"id":0,"data":[` + List.filled(100_000, "1").join(",") + "]}"
for _ in 0..48 { record = `{"id":0,"children":[` + `{"id":0},`.repeat(19) + record + "]}" }

var keys = Keys.new()
keys.add("/**/children", ["/id"])
var locator = keys.locator(json.parse(record).tree())
for depth in 0..48 {
  _ = locator.violation("unique_ids", "/children/19".repeat(depth) + "/children", 1)
}
```

**The right answer** is 48 violations in a few seconds at most. The same record with distinct ids takes under a second, and README.md gave about four seconds for 49 such lists with equal keys around five times as many bytes. Ordinary records are unlikely to look like this, but anyone who can submit an edit can send one, and the time is spent before the edit can be refused.

**What it did,** in an optimized build:

| Levels | Ones | Record | With equal ids | With distinct ids |
|-|-|-|-|-|
| 48 | 100,000 | 209 KB | 184 s | 0.8 s |
| 48 | 50,000 | 109 KB | 103 s | 0.4 s |
| 10 | 500,000 | 1 MB | 45 s | 0.6 s |

In the last of those, the one violation at /children takes 8 s by itself.

### For the owner to decide
I saw each of these, and none breaks a written rule. A locator makes the violations, and /lines is keyed by /sku.

1. **An edit that fixes only some of a value's violations is refused.** Tolerate two of banned_word at /notes in `{"notes":"darn heck"}`, each of excess 1, as in the ticket's case 7. In `{"notes":"darn"}`, the one that's left is changed. One violation whose excess is the count would let that edit in.
2. **An allowance for an absent value covers any value.** Tolerate a rule at /email in `{}`. The same report is inherited in `{"email":"<script>"}`, and in `{"email":null}`. Once null is accepted, going back to `{}` is refused as changed.
3. **Items with equal keys can bring back what was fixed.** Two lines with sku A have the quantities 15 and 13, at excesses 5 and 3. Remove the 13, and then change the 15 to 13, and it's accepted as improved from 5. So is one edit that removes the 15 and swaps the 13 for another value of excess 3. The 15 can also move from one of those lines to the other.
4. **A misspelled declaration isn't noticed, and pins don't help.** With /line for /lines, or an optional /skew for /sku, a tolerated quantity of 15 passes from line A to line B. With /line, a plain reordering is also refused as new.
5. **A rule about a keyed list's order can't be pinned.** Tolerate "sorted" at /lines with the skus B, A, C, and the order C, B, A is inherited.
6. **Swapping two duplicates can be refused.** If a validator reports a duplicate key at the later item, /lines/1, and the two items differ, then swapping them shows as changed. Pointing at /lines/1/sku avoids that.
7. **A long name above a keyed list costs memory for each item.** With /**/children keyed by /id, a record of 350 KB has 20,000 children under one name of 100,000 letters. A violation in each child takes 1.9 GB and 8 s, though the caller keeps neither the pointers nor the violations.
8. **Texts that differ only in half a surrogate pair share a pin,** since `json.parse` reads both halves as U+FFFD. So a tolerated `"a\ud83d"` can be swapped for `"a\ud83e"`.

## 2027-01-07, at 51e1811

A second review of the same code, which looks where the first didn't. It found one bug: following README.md's advice can lose a deadline. The first review's bug is still open.

### What I tried
All of it went through programs that added the package with `stet add`.
- 1,500 generated records with keyed lists of up to 300 items, and 85,000 pointers, against a model in Python. The keys had many ties, up to three parts, and numbers that round to one float. Each record was parsed, and also rebuilt with `put`, `remove` and `sort`. Every location and pin matched.
- A server that keeps baselines in Stet's store. Of ten edits at once, each of which would have undone the others' fixes, one was accepted. The baseline was the same after a restart.
- Saved baselines that were cut short, doubled, null or out of range, or that repeated a member. All were refused. A binary baseline from before there were pins still opens.
- Changing a list's key once its violations are tolerated, and switching from pins of typed values to a locator's.
- Size: flat lists of 50,000 equal keys around one item of 1 MB, trees with a violation at each of up to 170,000 nodes, 1,000 declarations, and numbers of a million digits. Each took 7 s or less.
- README.md's first example and the demo print what they should.

### Bug: changing a nested list's key, as README.md advises, makes a deadline endless
**Input.** The record is never edited:

    {"children":[{"id":1,"name":"a","children":[{"id":2,"name":"z"},{"id":3,"name":"y"}]}]}

1. Key /\*\*/children by /name. Let a locator make max_items at /children/0/children, with excess 1, and tolerate it through 2027-03-31. A review on 2027-04-01 refuses it as expired.
2. Key /\*\*/children by /id instead. README.md, under "Let a locator find the value", says that if you change how the lists in a pinned value are keyed, you should tolerate the stored record's violations again, and that "a term of `:forever` leaves their deadline as it was". So make the violation again, and tolerate it with `:forever`.
3. Review it on 2027-04-01.

**The right answer** is `expired after 2027-03-31`, by that sentence and by rule 9 in NOTES.md, "Tolerating never puts off a deadline". NOTES.md says that a new key changes locations, but nothing warns that their deadlines are lost.

**What it did.** It accepted the edit, with `max_items at $.children[1].children, excess 1: inherited`. It reported the old allowance as fixed, and the baseline that it returned has only this one, with `"term":"forever"`. A violation at the outer list, /children, did keep its deadline, so a trial on that wouldn't show the loss.

### More on the first review's bug
Pinning nested keyed lists is also slow with no equal keys, if each key holds the next list. Both records are within the JSON reader's default limits, and have one violation, at the empty pointer.
- Key /\*\*/children by /id. Start with `{"id":0,"data":[…]}` holding 500,000 ones, and wrap it 32 times as `{"id":{"children":[RECORD,{"id":1},…,{"id":19}]}}`. That's 1 MB and takes 17 s, against 0.06 s if the lists are beside the ids and not in them.
- Key /\*\* by `[""]`. Start with a list of 300,000 ones, and wrap it 95 times as `[RECORD,[0],…,[18]]`. That's 608 KB and takes 33 s.

### For the owner to decide
I saw each of these. They're numbered on from the first review's.

9. **A saved pin whose name is damaged is read as no pin.** Tolerate "bob at x", and change `"pin"` to `"pim"` or `"Pin"` in the saved text. `json.decode` reads it without complaint, and "\<script>" is then inherited. A null pin and a misspelled `"term"` are both refused. `json.decode_strict` refuses `"pim"` too, but README.md doesn't mention it.
10. **A hand-made pin of a typed value may not survive the switch to a locator,** though the ticket asks that it should. Decode `{"width":9,"note":null}` into a record with an optional note, pin that record by hand, and tolerate it. The null isn't written, so a locator's violation in the unedited JSON is refused as changed. The pins also differ for 0.10000000000000001 or 9007199254740993 read as an F64. README.md gives keyed lists as the only exception.
11. **A Set's pin depends on the order that it was filled in,** as does that of a Map with number keys. `Pin.of(Set.of([1, 2]))` isn't `Pin.of(Set.of([2, 1]))`, though the sets are equal. NOTES.md only warns of this for keys.
12. **An audit may keep the wrong one of two pins.** Tolerate "bob at x" and "ann at y" at one location. Remove Ann, mistype Bob, and call `tightened`. Restoring "bob at x" is then refused, and bringing back "ann at y" is accepted. README.md says that you can restore the old value.
13. **Very deep keyed lists take minutes to locate,** if a program raises the JSON reader's `max_depth`. With /\*\*/children keyed by /id, a chain of 4,900 children is 108 KB. Calling `locate` for the id at each level takes 245 s and 1 GB, against 1.5 s with no declaration. A chain of 2,000 takes 18 s, and one that fits the default limit takes no time.
