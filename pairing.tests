fn unpinned(excesses: [Excess]) -> List<Mark> { excesses.map(excess => Mark { excess }) }

// The excesses of the partners, and of the allowances that are unused.
fn pair_excesses(found: [Excess], allowed: [Excess]) -> (List<Excess?>, List<Excess>) {
  Pairing { partners, unused } = pair(unpinned(found), unpinned(allowed))
  (partners.map(partner => partner?.excess), unused.map(mark => mark.excess))
}

test "an exact match keeps its own allowance" {
  expect pair_excesses([5], [10, 5]) == ([5], [10])
  expect pair_excesses([12, 10], [10]) == ([none, 10], [])
  expect pair_excesses([12, 10], [10, 5]) == ([5, 10], [])
  expect pair_excesses([5, 4], [10, 5]) == ([5, 10], [])
}

test "one large allowance doesn't cover two small occurrences" {
  expect pair_excesses([1, 1], [100]) == ([100, none], [])
}

test "either list may be empty" {
  expect pair_excesses([], [3]) == ([], [3])
  expect pair_excesses([3], []) == ([none], [])
}

test "a pinned allowance goes to its own value, even if an unpinned one would do" {
  (open, a, b) =
    (Mark { excess: 5 }, Mark { excess: 5, pin: Pin.of("A") }, Mark { excess: 5, pin: Pin.of("B") })
  expect pair([a], [open, a]) == Pairing { partners: [a], unused: [open] }
  expect pair([b], [open, a]) == Pairing { partners: [open], unused: [a] }
}

type Small = Excess where it <= 4
type Value = a | b | c
type Few = List<(Small, Value?)> where it.size <= 5

fn worst_first(samples: Few) -> List<Mark> {
  var marks = samples.map(((excess, value)) => Mark { excess, pin: value.map(v => Pin.of(v.name)) })
  sort_worst_first(edit marks)
  marks
}

fn is_covered(found: Mark, allowance: Mark) -> Bool {
  if found.excess != allowance.excess { return found.excess < allowance.excess }
  allowance.pin is none or allowance.pin == found.pin
}

// Tries every way of handing out the allowances.
fn most_covered(found: [Mark], allowed: [Mark]) -> Int {
  mark = found.first() else return 0
  var most = most_covered(found[1..], allowed)
  for index, allowance in allowed {
    if not is_covered(mark, allowance) { continue }
    var others = copy allowed
    others.remove(index)
    most = max(most, 1 + most_covered(found[1..], others))
  }

  most
}

test "each allowance is used once, and no other pairing covers more" (a: Few, b: Few) {
  (found, allowed) = (worst_first(a), worst_first(b))
  Pairing { partners, unused } = pair(found, allowed)
  used = partners.filter_map(partner => partner)
  var all = used + unused
  sort_worst_first(edit all)
  expect all == allowed and used.size == min(found.size, allowed.size)

  var covered = 0
  for index, partner in partners {
    if partner is some(allowance) and is_covered(found[index], allowance) { covered += 1 }
  }

  expect covered == most_covered(found, allowed)
  expect can_cover(found, allowed) == (covered == found.size)
}

test "what's still needed is never looser, and is what was found if that's covered" (
  a: Few,
  b: Few,
) {
  (found, allowed) = (worst_first(a), worst_first(b))
  kept = still_needed(found, allowed)
  expect most_covered(kept, allowed) == kept.size
  expect (kept == found) == (most_covered(found, allowed) == found.size)
  expect kept.map(mark => mark.excess)
    == List.filled_by(min(found.size, allowed.size), i => min(found[i].excess, allowed[i].excess))
}
