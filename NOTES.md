# Notes

## Open questions
SPEC.md leaves these open. Each has the answer that the package gives today.

- **Does a refused edit shrink the baseline, if it also fixes something?** No. The edit isn't stored, so the record still has that violation and still needs its allowance. For data that has changed whatever the verdict, as in an audit, `tightened` gives the smaller baseline.
- **Does an expired violation block an edit that doesn't touch it, or that improves it?** Yes. After its last day, only an edit that removes it is accepted.
- **What if occurrences can't be told apart,** as when two items have the same key? They're counted, and compared by excess. So an edit that fixes one and adds another that's no worse, for the same rule at the same location, is accepted.

## Rules that must always hold
1. An edit that adds a violation, makes one worse or keeps one past its last day is refused. Any other edit is accepted.
2. Accepting an edit never enlarges or loosens the baseline: no more allowances, no larger excess and no later last day.
3. A violation that was fixed can't return under its old allowance, and one that was improved can't slip back.
4. One allowance covers only one occurrence.
5. Reordering keyed list items creates no new violations.
