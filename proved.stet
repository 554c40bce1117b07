// The package's laws, with a file in laws/ for each subject. A law about several calls is a
// function that makes them, and a claim about one call is on that function itself. This module is
// only here for its proofs, and the package's users can't import it.

part laws/verdicts, laws/pins, laws/histories, laws/rekeying, laws/saving
part laws/keys, laws/located_values, laws/reordering

import json { Tree }
import time { Date }
import ./keys {
  KeyedList, PartValue, declaration, has_keyed_list, location_at, part_at, stays_refused,
  tokens_follow, tokens_for_proof, trail_to, value_of,
}
import ./pairing
import ./ratchet {
  Baseline, Excess, Keys, Level, Mark, Pin, Site, Term, Violation, found_at, marks_at, occurrences,
}
import ./sorting { is_reordering }
import ./term
import ./trees { child_at, value_at }

// An edit, as the laws submit it. In a series of them, the days needn't be in order.
pub data Edit { violations: List<Violation>, day: Date }

fn submit(edit baseline: Baseline, change: Edit) -> Bool {
  :accepted(next) = baseline.review(change.violations, change.day).verdict else return false
  baseline = next
  true
}
