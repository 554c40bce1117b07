// Decides which allowance belongs to which occurrence, where a rule is broken several times at one
// location. Such occurrences differ only in their excess.

// How far a value is beyond its rule's limit, in a unit of the rule's choosing. More is worse.
pub type Excess = Int where it >= 0

pub data Pairing {
  // For each occurrence, the excess that its allowance permits, or none if it didn't get one.
  partners: List<Excess?>,

  // The allowances that no occurrence got.
  unused: List<Excess>,
}

// Covers as many occurrences as possible, and gives the others what they've outgrown. Both lists
// have the worst first.
pub fn pair(found: [Excess], allowed: [Excess]) -> Pairing {
  proved require is_worst_first(found), is_worst_first(allowed)
  claim result.partners.size == found.size
  claim covers_all(result.partners, found) == fits(found, allowed) by {
    fits_by_rank(found, allowed)
  }

  claim uses_each_once(result.partners, result.unused, allowed) and is_worst_first(result.unused)
  claim result.partners.count(partner => partner is none) == max(found.size - allowed.size, 0)
  claim result.unused.size == max(allowed.size - found.size, 0)
  claim keeps_unchanged(result.partners, result.unused, found)

  covered = cover(found, allowed)
  var partners = List<Excess?>(), outgrown = 0
  for rank, partner in covered.partners {
    invariant partners.size == rank

    invariant every excess: Excess {
      partners.count(each => each == excess)
        == covered.partners[..rank].count(each => each == excess)
          + covered.unused[..outgrown].count_of(excess)
    }

    invariant partners.count(each => each is none) + outgrown
      == covered.partners[..rank].count(each => each is none)
    invariant outgrown == covered.unused.size or partners.count(each => each is none) == 0
    invariant every i in 0..rank {
      partners[i] == covered.partners[i]
        or (covered.partners[i] is none and partners[i] is some(was) and covered.unused.has(was))
    }

    if partner is none and outgrown < covered.unused.size {
      partners.push(covered.unused[outgrown])
      outgrown += 1
    } else {
      partners.push(partner)
    }
  }

  Pairing { partners, unused: copy covered.unused[outgrown..] }
}

// Gives each occurrence the tightest free allowance that covers it. That leaves an unchanged
// occurrence with its own allowance, so the blame falls on what changed.
fn cover(found: [Excess], allowed: [Excess]) -> Pairing {
  proved require is_worst_first(found), is_worst_first(allowed)
  claim result.partners.size == found.size
  claim (every partner in result.partners { partner is not none }) == ranks_fit(found, allowed)
  claim every rank, partner in result.partners {
    if partner is some(was) { was >= found[rank] } else { all_below(result.unused, found[rank]) }
  }

  claim uses_each_once(result.partners, result.unused, allowed) and is_worst_first(result.unused)
  claim result.partners.count(partner => partner is none)
    == found.size - allowed.size + result.unused.size
  claim keeps_unchanged(result.partners, result.unused, found)

  // `free` has the untaken allowances of allowed[..next], which all cover the current occurrence.
  var partners = List<Excess?>(), free = List<Excess>(), next = 0
  for rank, excess in found {
    invariant if rank > 0 {
      every each in free { each >= found[rank - 1] }
    } else {
      next == 0 and free.size == 0
    }

    invariant if rank > 0 and next > 0 { allowed[next - 1] >= found[rank - 1] }

    // An occurrence only goes uncovered if every allowance that's left is too tight for it.
    invariant every i, partner in partners {
      if partner is some(was) {
        was >= found[i]
      } else {
        all_below(free, found[i]) and (next == allowed.size or allowed[next] < found[i])
      }
    }

    invariant if every partner in partners { partner is not none } {
      free.size == next - rank and every i in 0..rank { found[i] <= allowed[i] }
    }

    invariant partners.size == rank and next <= allowed.size
    invariant rank == 0 or next == allowed.size or allowed[next] < found[rank - 1]

    // Each allowance that has been reached is taken or free, and the last free one is the tightest.
    invariant uses_each_once(partners, free, allowed[..next]) and is_worst_first(free)

    while next < allowed.size and allowed[next] >= excess {
      free.push(allowed[next])
      next += 1
    }

    partners.push(free.pop())
  }

  free.extend(allowed[next..])
  Pairing { partners, unused: free }
}

// Whether each occurrence can have an allowance of its own. Both lists have the worst first.
pub fn can_cover(found: [Excess], allowed: [Excess]) -> Bool {
  proved require is_worst_first(found), is_worst_first(allowed)
  claim result == fits(found, allowed) by { fits_by_rank(found, allowed) }

  found.size <= allowed.size and every rank, excess in found { excess <= allowed[rank] }
}

// Returns the allowances that are left when none may be worse, or more numerous, than what was
// found. All three lists have the worst first.
pub fn still_needed(found: [Excess], allowed: [Excess]) -> List<Excess> {
  proved require is_worst_first(found), is_worst_first(allowed)
  claim is_worst_first(result) and result.size == min(found.size, allowed.size)
  claim every level: Int {
    at_least(result, level) == min(at_least(found, level), at_least(allowed, level))
  }

  List.filled_by(min(found.size, allowed.size), rank => min(found[rank], allowed[rank]))
}

// The claims above are written in terms of these definitions, which are never compiled.

pub spec fn is_worst_first(excesses: [Excess]) -> Bool {
  every j in 0..excesses.size {
    every i in 0..j { excesses[i] >= excesses[j] }
  }
}

pub spec fn at_least(excesses: [Excess], level: Int) -> Int {
  excesses.count(excess => excess >= level)
}

// There are enough allowances at every level of excess for each occurrence to have its own.
pub spec fn fits(found: [Excess], allowed: [Excess]) -> Bool {
  every level: Int { at_least(found, level) <= at_least(allowed, level) }
}

pub spec fn covers_all(partners: [Excess?], found: [Excess]) -> Bool {
  partners.size == found.size
    and every rank, partner in partners { partner is some(was) and was >= found[rank] }
}

// Each allowance is either one occurrence's partner or unused.
pub spec fn uses_each_once(partners: [Excess?], unused: [Excess], allowed: [Excess]) -> Bool {
  every excess: Excess {
    partners.count(partner => partner == excess) + unused.count_of(excess)
      == allowed.count_of(excess)
  }
}

// An occurrence only goes without an allowance of just its excess if those all went to its equals.
pub spec fn keeps_unchanged(partners: [Excess?], unused: [Excess], found: [Excess]) -> Bool {
  partners.size <= found.size and every i in 0..partners.size {
    partners[i] == found[i]
      or (not unused.has(found[i])
        and every j in 0..partners.size { partners[j] != found[i] or found[j] == found[i] })
  }
}

spec fn all_below(excesses: [Excess], level: Int) -> Bool {
  every excess in excesses { excess < level }
}

spec fn ranks_fit(found: [Excess], allowed: [Excess]) -> Bool {
  found.size <= allowed.size and every rank, excess in found { excess <= allowed[rank] }
}

// In a sorted list, the items that reach a level are the first ones.
proof fn count_is_rank(excesses: [Excess], level: Int) {
  require is_worst_first(excesses)
  claim 0 <= at_least(excesses, level) <= excesses.size
  claim every rank, excess in excesses { (excess >= level) == (rank < at_least(excesses, level)) }
}

proof fn fits_by_rank(found: [Excess], allowed: [Excess]) {
  require is_worst_first(found), is_worst_first(allowed)
  claim fits(found, allowed) == ranks_fit(found, allowed)

  if ranks_fit(found, allowed) {
    prove every level: Int { at_least(found, level) <= at_least(allowed, level) } by {
      count_is_rank(found, level)
      count_is_rank(allowed, level)
    }
  }

  if fits(found, allowed) {
    prove every rank in 0..found.size { rank < allowed.size and found[rank] <= allowed[rank] } by {
      count_is_rank(found, found[rank])
      count_is_rank(allowed, found[rank])
    }
  }
}

// There's only one way to put the worst first.
pub proof fn has_one_order(a: [Excess], b: [Excess]) {
  require is_worst_first(a), is_worst_first(b), is_permutation(a, b)
  claim a == b

  fits_by_rank(a, b)
  fits_by_rank(b, a)
}
