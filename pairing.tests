test "an unchanged occurrence keeps its own allowance" {
  expect pair([5], [10, 5]) == Pairing { partners: [5], unused: [10] }
  expect pair([12, 10], [10]) == Pairing { partners: [none, 10], unused: [] }
  expect pair([12, 10], [10, 5]) == Pairing { partners: [5, 10], unused: [] }
  expect pair([5, 4], [10, 5]) == Pairing { partners: [5, 10], unused: [] }
}

test "one large allowance doesn't cover two small occurrences" {
  expect pair([1, 1], [100]) == Pairing { partners: [100, none], unused: [] }
}

test "either list may be empty" {
  expect pair([], [3]) == Pairing { partners: [], unused: [3] }
  expect pair([3], []) == Pairing { partners: [none], unused: [] }
}

type Small = Excess where it <= 4
type Few = List<Small> where it.size <= 5

fn worst_first(excesses: Few) -> List<Excess> { excesses.sorted().reversed().map(n => Excess(n)) }

// Tries every way of handing out the allowances.
fn most_covered(found: [Excess], allowed: [Excess]) -> Int {
  excess = found.first() else return 0
  var most = most_covered(found[1..], allowed)
  for index, allowance in allowed {
    if allowance < excess { continue }
    var others = copy allowed
    others.remove(index)
    most = max(most, 1 + most_covered(found[1..], others))
  }

  most
}

test "each allowance is used once, and no other pairing covers more" (a: Few, b: Few) {
  (found, allowed) = (worst_first(a), worst_first(b))
  Pairing { partners, unused } = pair(found, allowed)
  used = partners.filter_map(partner => partner)
  expect (used + unused).sorted() == allowed.sorted()
  expect used.size == min(found.size, allowed.size)

  var covered = 0
  for index, partner in partners {
    if partner is some(allowance) and allowance >= found[index] { covered += 1 }
  }

  expect covered == most_covered(found, allowed)
}
