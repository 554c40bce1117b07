# Reviews

## 2027-01-07, at 30e6fa2

One bug, which is about time. I found no wrong verdict, location or pin.

### What I tried
- 20,000 generated records under generated declarations, with 340,000 pointers, against a model that I wrote from README.md and NOTES.md. Every location, pin and error matched. After each record's keyed lists and members were shuffled, its edit was accepted and its baseline was unchanged.
- 8,000 histories of eight calls at one location, with many ties, against a search of every way to hand out the allowances. The verdicts, the numbers covered and the baselines agreed, and each baseline read back from JSON.
- Odd values and edges: huge exponents, -0, control characters, escaped and empty names, the years 0 and 9999, and an excess of 2^56.
- Size: an object of 200,000 members, 9,990 levels of nesting, and a key or an item of 1 MB among 2,000 small ones. Each took 0.2 s or less.

### Bug: a record of 200 KB takes three minutes to pin, if its nested keyed lists have equal keys
**Input.** The record is within the JSON reader's default limits. Each of its lists has duplicate ids, and is reported once for that.

```stet
var record = `{"id":0,"data":[` + List.filled(100_000, "1").join(",") + "]}"
for _ in 0..48 { record = `{"id":0,"children":[` + `{"id":0},`.repeat(19) + record + "]}" }

var keys = Keys.new()
keys.add("/**/children", ["/id"])
var locator = keys.locator(json.parse(record).tree())
for depth in 0..48 {
  _ = locator.violation("unique_ids", "/children/19".repeat(depth) + "/children", 1)
}
```

**The right answer** is 48 violations in a few seconds at most. The same record with distinct ids takes under a second, and README.md gave about four seconds for 49 such lists with equal keys around five times as many bytes. Ordinary records are unlikely to look like this, but anyone who can submit an edit can send one, and the time is spent before the edit can be refused.

**What it did,** in an optimized build:

| Levels | Ones | Record | With equal ids | With distinct ids |
|-|-|-|-|-|
| 48 | 100,000 | 209 KB | 184 s | 0.8 s |
| 48 | 50,000 | 109 KB | 103 s | 0.4 s |
| 10 | 500,000 | 1 MB | 45 s | 0.6 s |

In the last of those, the one violation at /children takes 8 s by itself.

### For the owner to decide
I saw each of these, and none breaks a written rule. A locator makes the violations, and /lines is keyed by /sku.

1. **An edit that fixes only some of a value's violations is refused.** Tolerate two of banned_word at /notes in `{"notes":"darn heck"}`, each of excess 1, as in the ticket's case 7. In `{"notes":"darn"}`, the one that's left is changed. One violation whose excess is the count would let that edit in.
2. **An allowance for an absent value covers any value.** Tolerate a rule at /email in `{}`. The same report is inherited in `{"email":"<script>"}`, and in `{"email":null}`. Once null is accepted, going back to `{}` is refused as changed.
3. **Items with equal keys can bring back what was fixed.** Two lines with sku A have the quantities 15 and 13, at excesses 5 and 3. Remove the 13, and then change the 15 to 13, and it's accepted as improved from 5. So is one edit that removes the 15 and swaps the 13 for another value of excess 3. The 15 can also move from one of those lines to the other.
4. **A misspelled declaration isn't noticed, and pins don't help.** With /line for /lines, or an optional /skew for /sku, a tolerated quantity of 15 passes from line A to line B. With /line, a plain reordering is also refused as new.
5. **A rule about a keyed list's order can't be pinned.** Tolerate "sorted" at /lines with the skus B, A, C, and the order C, B, A is inherited.
6. **Swapping two duplicates can be refused.** If a validator reports a duplicate key at the later item, /lines/1, and the two items differ, then swapping them shows as changed. Pointing at /lines/1/sku avoids that.
7. **A long name above a keyed list costs memory for each item.** With /**/children keyed by /id, a record of 350 KB has 20,000 children under one name of 100,000 letters. A violation in each child takes 1.9 GB and 8 s, though the caller keeps neither the pointers nor the violations.
8. **Texts that differ only in half a surrogate pair share a pin,** since `json.parse` reads both halves as U+FFFD. So a tolerated `"a\ud83d"` can be swapped for `"a\ud83e"`.
