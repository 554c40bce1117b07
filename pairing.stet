// Decides which allowance belongs to which occurrence, where a rule is broken several times at one
// location. Such occurrences differ only in their marks. One is an exact match if it has an
// allowance of just its mark. The others are inexact, whether they're better, worse, changed or
// new.

part proofs/pairing

import ./pin { Pin }

// How far a value is beyond its rule's limit, in a unit of the rule's choosing. More is worse.
pub type Excess = Int where it >= 0

// What's left of a violation or an allowance, once its rule and its location are known.
pub data Mark { excess: Excess, pin: Pin? = none }

// The largest excess at which an allowance covers any value at all.
fn Mark.open_limit(self) -> Int {
  if @pin is none { @excess } else { @excess - 1 }
}

pub fn Mark.covers(self, found: Mark) -> Bool {
  claim result == @permits(found)

  found == self or found.excess <= @open_limit()
}

// Puts the worst first. Among those of one excess, the unpinned come first, and then the rest in
// order of their pins.
pub fn Mark.is_before(self, other: Mark) -> Bool {
  claim result == not other.may_precede(self)

  if @excess != other.excess { return @excess > other.excess }
  later = other.pin else return false
  earlier = @pin else return true
  earlier < later
}

pub fn sort_worst_first(edit marks: List<Mark>) {
  claim is_worst_first(marks) and is_permutation(marks, old marks)

  marks.sort_with((a, b) => a.is_before(b))
}

pub data Pairing {
  // For each occurrence, its allowance, or none if it didn't get one.
  partners: List<Mark?>,

  // The allowances that no occurrence got.
  unused: List<Mark>,
}

// Leaves an exact match with its own allowance, so the blame falls on what the edit touched. Both
// lists have the worst first.
pub fn pair(found: [Mark], allowed: [Mark]) -> Pairing {
  proved require is_worst_first(found), is_worst_first(allowed)
  claim result.partners.size == found.size
  claim covers_all(result.partners, found) == fits(found, allowed)
  claim uses_each_once(result.partners, result.unused, allowed) and is_worst_first(result.unused)
  claim result.partners.count(partner => partner is none) == max(found.size - allowed.size, 0)
  claim result.unused.size == max(allowed.size - found.size, 0)
  claim keeps_exact_matches(result.partners, result.unused, found)

  split = set_aside_exact(found, allowed)
  others = pair_inexact(split.inexact, split.spare)
  var partners = found.map(mark => some(mark))
  for done, rank in split.ranks {
    invariant every i in 0..found.size { split.ranks[..done].has(i) or partners[i] == found[i] }
    invariant every mark: Mark {
      partners.count(each => each == mark) + split.inexact[..done].count_of(mark)
        == found.count_of(mark) + others.partners[..done].count(each => each == mark)
    }

    invariant partners.count(each => each is none)
      == others.partners[..done].count(each => each is none)

    prove not split.ranks[..done].has(rank)
    partners[rank] = others.partners[done]
  }

  proof merging_keeps_pairs(found, split, others, partners)
  Pairing { partners, unused: others.unused }
}

data Split {
  // The occurrences that have an allowance of just their mark.
  exact: List<Mark>,

  // The other occurrences, and where each is in the list that was given.
  inexact: List<Mark>,
  ranks: List<Size>,

  // The other allowances.
  spare: List<Mark>,
}

// Of two equal occurrences, the earlier is matched first. All the lists have the worst first.
fn set_aside_exact(found: [Mark], allowed: [Mark]) -> Split {
  proved require is_worst_first(found), is_worst_first(allowed)
  claim is_worst_first(result.inexact) and is_worst_first(result.spare)
  claim is_permutation(result.exact + result.inexact, found)
  claim is_permutation(result.exact + result.spare, allowed)
  claim have_none_alike(result.inexact, result.spare) and result.has_ranks_in(found)
  claim fits(found, allowed) == ranks_fit(result.inexact, result.spare) by {
    exact_matches_cancel(found, allowed, result)
  }

  var exact = List<Mark>(), inexact = List<Mark>(), ranks = List<Size>()
  var spare = List<Mark>(), next = 0
  for rank, mark in found {
    invariant next <= allowed.size and ranks.size == inexact.size
    invariant every i, each in ranks { each < rank and found[each] == inexact[i] }
    invariant is_worst_first(inexact) and is_worst_first(spare)
    invariant is_permutation(exact + inexact, found[..rank])
    invariant is_permutation(exact + spare, allowed[..next])
    invariant have_none_alike(inexact, spare)

    // What one list has passed over comes before all that's left of the other.
    invariant every each in inexact { next == allowed.size or not allowed[next].may_precede(each) }
    invariant every each in spare { rank == found.size or not found[rank].may_precede(each) }

    while next < allowed.size and allowed[next].is_before(mark) {
      spare.push(allowed[next])
      next += 1
    }

    if next < allowed.size and allowed[next] == mark {
      exact.push(mark)
      next += 1
    } else {
      inexact.push(mark)
      ranks.push(rank)
    }
  }

  spare.extend(allowed[next..])
  Split { exact, inexact, ranks, spare }
}

// Covers as many occurrences as possible, and gives the others what they've outgrown.
fn pair_inexact(found: [Mark], allowed: [Mark]) -> Pairing {
  proved require is_worst_first(found), is_worst_first(allowed), have_none_alike(found, allowed)
  claim result.partners.size == found.size
  claim covers_all(result.partners, found) == ranks_fit(found, allowed)
  claim uses_each_once(result.partners, result.unused, allowed) and is_worst_first(result.unused)
  claim result.partners.count(partner => partner is none) == max(found.size - allowed.size, 0)
  claim result.unused.size == max(allowed.size - found.size, 0)

  covered = cover(found, allowed)
  prove every mark in covered.unused { allowed.has(mark) } by { prove allowed.count_of(mark) > 0 }
  prove have_none_alike(found, covered.unused)
  var partners = List<Mark?>(), outgrown = 0
  for rank, partner in covered.partners {
    invariant partners.size == rank

    invariant every mark: Mark {
      partners.count(each => each == mark)
        == covered.partners[..rank].count(each => each == mark)
          + covered.unused[..outgrown].count_of(mark)
    }

    invariant partners.count(each => each is none) + outgrown
      == covered.partners[..rank].count(each => each is none)
    invariant outgrown == covered.unused.size or partners.count(each => each is none) == 0
    invariant every i in 0..rank {
      partners[i] == covered.partners[i]
        or (covered.partners[i] is none and partners[i] is some(was) and covered.unused.has(was))
    }

    if partner is none and outgrown < covered.unused.size {
      partners.push(covered.unused[outgrown])
      outgrown += 1
    } else {
      partners.push(partner)
    }
  }

  prove every i in 0..found.size {
    covered.partners[i] is not none or not (partners[i] is some(was) and was.permits(found[i]))
  }

  Pairing { partners, unused: copy covered.unused[outgrown..] }
}

// Gives each occurrence the tightest free allowance that would cover it whatever its value.
fn cover(found: [Mark], allowed: [Mark]) -> Pairing {
  proved require is_worst_first(found), is_worst_first(allowed)
  claim result.partners.size == found.size
  claim (every partner in result.partners { partner is not none }) == ranks_fit(found, allowed)
  claim every rank, partner in result.partners {
    if partner is some(was) {
      was.open_limit() >= found[rank].excess
    } else {
      all_below(result.unused, found[rank].excess)
    }
  }

  claim uses_each_once(result.partners, result.unused, allowed) and is_worst_first(result.unused)
  claim result.partners.count(partner => partner is none)
    == found.size - allowed.size + result.unused.size

  // `free` has the untaken allowances of allowed[..next], which all cover the current occurrence.
  var partners = List<Mark?>(), free = List<Mark>(), next = 0
  for rank, mark in found {
    invariant if rank > 0 {
      every each in free { each.open_limit() >= found[rank - 1].excess }
    } else {
      next == 0 and free.size == 0
    }

    invariant if rank > 0 and next > 0 { allowed[next - 1].open_limit() >= found[rank - 1].excess }

    // An occurrence only goes uncovered if every allowance that's left is too tight for it.
    invariant every i, partner in partners {
      if partner is some(was) {
        was.open_limit() >= found[i].excess
      } else {
        all_below(free, found[i].excess)
          and (next == allowed.size or allowed[next].open_limit() < found[i].excess)
      }
    }

    invariant if every partner in partners { partner is not none } {
      free.size == next - rank and every i in 0..rank { found[i].excess <= allowed[i].open_limit() }
    }

    invariant partners.size == rank and next <= allowed.size
    invariant rank == 0
      or next == allowed.size
      or allowed[next].open_limit() < found[rank - 1].excess

    // Each allowance that has been reached is taken or free, and the last free one is the tightest.
    invariant uses_each_once(partners, free, allowed[..next]) and is_worst_first(free)

    while next < allowed.size and allowed[next].open_limit() >= mark.excess {
      free.push(allowed[next])
      next += 1
    }

    partners.push(free.pop())
  }

  free.extend(allowed[next..])
  Pairing { partners, unused: free }
}

// Whether each occurrence can have an allowance of its own. Both lists have the worst first.
pub fn can_cover(found: [Mark], allowed: [Mark]) -> Bool {
  proved require is_worst_first(found), is_worst_first(allowed)
  claim result == fits(found, allowed)

  Split { inexact, spare, .. } = set_aside_exact(found, allowed)
  inexact.size <= spare.size and every rank, mark in inexact { spare[rank].covers(mark) }
}

// Returns the allowances that are left when none may be worse, or more numerous, than what was
// found. One only takes on an occurrence's pin if it covers that occurrence. All three lists have
// the worst first.
pub fn still_needed(found: [Mark], allowed: [Mark]) -> List<Mark> {
  proved require is_worst_first(found), is_worst_first(allowed)
  claim is_worst_first(result) and result.size == min(found.size, allowed.size)
  claim is_tightened(result, found, allowed)

  Split { exact, inexact, spare, .. } = set_aside_exact(found, allowed)
  others = List.filled_by(
    min(inexact.size, spare.size),
    rank => if spare[rank].covers(inexact[rank]) { inexact[rank] } else { spare[rank] },
  )

  proof tightening_by_rank(others, inexact, spare)
  spec parts = (exact, others)
  var kept = exact + others
  sort_worst_first(edit kept)
  proof tightening_keeps_exact_matches(kept, found, allowed, parts.0, parts.1, inexact, spare)
  kept
}

// The claims above are written in terms of these definitions, which are never compiled.

// An allowance covers less excess whatever the value, and its own excess unless it's pinned to
// another value.
pub spec fn Mark.permits(self, found: Mark) -> Bool {
  found.excess < @excess or (found.excess == @excess and (@pin is none or @pin == found.pin))
}

pub spec fn Mark.may_precede(self, other: Mark) -> Bool {
  if @excess != other.excess { return @excess > other.excess }
  if @pin is some(earlier) { other.pin is some(later) and earlier <= later } else { true }
}

pub spec fn is_worst_first(marks: [Mark]) -> Bool {
  every j in 0..marks.size {
    every i in 0..j { marks[i].may_precede(marks[j]) }
  }
}

// A height at which marks are counted. They reach it with at least its excess, except for the
// pinned ones of just that excess that it leaves out. So an allowance reaches each level that an
// occurrence that it covers does.
pub spec data Level { excess: Int, left_out: List<Mark> }

// The level that takes no notice of pins.
pub spec fn Level.of(excess: Int) -> Level { Level { excess, left_out: [] } }

pub spec fn Mark.reaches(self, level: Level) -> Bool {
  @excess > level.excess
    or (@excess == level.excess and (@pin is none or not level.left_out.has(self)))
}

pub spec fn at_least(marks: [Mark], level: Level) -> Int {
  marks.count(mark => mark.reaches(level))
}

// There are enough allowances at every level for each occurrence to have its own.
pub spec fn fits(found: [Mark], allowed: [Mark]) -> Bool {
  every level: Level { at_least(found, level) <= at_least(allowed, level) }
}

// What an audit may leave of the allowances.
pub spec fn is_tightened(kept: [Mark], found: [Mark], allowed: [Mark]) -> Bool {
  opaque

  fits(kept, allowed)
    and (every excess: Int {
      at_least(kept, Level.of(excess))
        == min(at_least(found, Level.of(excess)), at_least(allowed, Level.of(excess)))
    })
    and (if fits(found, allowed) { is_permutation(kept, found) })
    // An exact match keeps its allowance, and no mark is made up.
    and every mark: Mark {
      min(found.count_of(mark), allowed.count_of(mark))
        <= kept.count_of(mark)
        <= max(found.count_of(mark), allowed.count_of(mark))
    }
}

pub spec fn covers_all(partners: [Mark?], found: [Mark]) -> Bool {
  partners.size == found.size
    and every rank, partner in partners { partner is some(was) and was.permits(found[rank]) }
}

// Each allowance is either one occurrence's partner or unused.
pub spec fn uses_each_once(partners: [Mark?], unused: [Mark], allowed: [Mark]) -> Bool {
  every mark: Mark {
    partners.count(partner => partner == mark) + unused.count_of(mark) == allowed.count_of(mark)
  }
}

// An occurrence only goes without an allowance of just its mark if those all went to its equals.
pub spec fn keeps_exact_matches(partners: [Mark?], unused: [Mark], found: [Mark]) -> Bool {
  partners.size <= found.size and every i in 0..partners.size {
    partners[i] == found[i]
      or (not unused.has(found[i])
        and every j in 0..partners.size { partners[j] != found[i] or found[j] == found[i] })
  }
}

// `fits` asks for no more than it should: it holds if the allowances can be handed out in any way
// that gives each occurrence one that covers it.
pub proof fn own_allowances_fit(found: [Mark], handed_out: [Mark], allowed: [Mark]) {
  require is_permutation(handed_out, allowed), found.size <= handed_out.size
  require every rank, mark in found { handed_out[rank].permits(mark) }
  claim fits(found, allowed)

  prove every level: Level { at_least(found, level) <= at_least(allowed, level) } by {
    permitted_ranks_reach(found, handed_out, level)
  }
}
