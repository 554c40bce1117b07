// The definitions and lemmas that only serve the proofs about pairing.

part of pairing

spec fn have_none_alike(found: [Mark], allowed: [Mark]) -> Bool {
  every mark in found {
    every other in allowed { mark != other }
  }
}

spec fn all_below(marks: [Mark], excess: Int) -> Bool {
  every mark in marks { mark.open_limit() < excess }
}

spec fn ranks_fit(found: [Mark], allowed: [Mark]) -> Bool {
  found.size <= allowed.size
    and every rank, mark in found { mark.excess <= allowed[rank].open_limit() }
}

spec fn is_rising(ranks: [Size]) -> Bool {
  every j in 0..ranks.size {
    every i in 0..j { ranks[i] < ranks[j] }
  }
}

spec fn Split.has_ranks_in(self, found: [Mark]) -> Bool {
  @ranks.size == @inexact.size
    and is_rising(@ranks)
    and every i, rank in @ranks { rank < found.size and found[rank] == @inexact[i] }
}

// If the marks that reach a level are the first ones, their count is the rank of the next.
proof fn count_is_rank(marks: [Mark], level: Level) {
  require every j in 0..marks.size {
    every i in 0..j { marks[i].reaches(level) or not marks[j].reaches(level) }
  }

  claim 0 <= at_least(marks, level) <= marks.size
  claim every rank, mark in marks { mark.reaches(level) == (rank < at_least(marks, level)) }
}

proof fn permitted_ranks_reach(found: [Mark], allowed: [Mark], level: Level) {
  require found.size <= allowed.size, every rank, mark in found { allowed[rank].permits(mark) }
  claim at_least(found, level) <= at_least(allowed, level)
  decreases found.size

  if found.size > 0 { permitted_ranks_reach(found[1..], allowed[1..], level) }
}

proof fn fits_by_rank(found: [Mark], allowed: [Mark]) {
  require is_worst_first(found), is_worst_first(allowed), have_none_alike(found, allowed)
  claim fits(found, allowed) == ranks_fit(found, allowed)

  if fits(found, allowed) {
    prove every rank in 0..found.size {
      rank < allowed.size and found[rank].excess <= allowed[rank].open_limit()
    } by {
      // Each pinned allowance is for some other value, so this level leaves them all out.
      level = Level { excess: found[rank].excess, left_out: allowed }
      count_is_rank(found, level)
      count_is_rank(allowed, level)
    }
  }
}

pub proof fn fitting_has_cover(found: [Mark], allowed: [Mark], mark: Mark) {
  require fits(found, allowed), found.has(mark)
  claim any each in allowed { each.permits(mark) }

  level = Level { excess: mark.excess, left_out: allowed.filter(each => each != mark) }
  prove every each in allowed { each.permits(mark) or not each.reaches(level) }
}

pub proof fn unpinned_fit_by_excess(found: [Mark], allowed: [Mark]) {
  require every mark in allowed { mark.pin is none }
  claim fits(found, allowed) == every excess: Int {
    at_least(found, Level.of(excess)) <= at_least(allowed, Level.of(excess))
  }

  prove every level: Level {
    at_least(found, level) <= at_least(found, Level.of(level.excess))
      and at_least(allowed, level) == at_least(allowed, Level.of(level.excess))
  }
}

proof fn counts_add(whole: [Mark], a: [Mark], b: [Mark]) {
  require is_permutation(a + b, whole)
  claim every level: Level {
    at_least(whole, level) == at_least(a, level) + at_least(b, level)
  }

  claim every mark: Mark { whole.count_of(mark) == a.count_of(mark) + b.count_of(mark) }
}

// Nothing is lost by giving each exact match its own allowance.
proof fn exact_matches_cancel(found: [Mark], allowed: [Mark], split: Split) {
  require is_permutation(split.exact + split.inexact, found)
  require is_permutation(split.exact + split.spare, allowed)
  require is_worst_first(split.inexact), is_worst_first(split.spare)
  require have_none_alike(split.inexact, split.spare)
  claim fits(found, allowed) == ranks_fit(split.inexact, split.spare)

  counts_add(found, split.exact, split.inexact)
  fits_by_rank(split.inexact, split.spare)
}

// What's true of the inexact occurrences' partners is true once they're among the exact ones.
proof fn merging_keeps_pairs(found: [Mark], split: Split, others: Pairing, partners: [Mark?]) {
  require split.has_ranks_in(found), have_none_alike(split.inexact, split.spare)
  require uses_each_once(others.partners, others.unused, split.spare)
  require partners.size == found.size, others.partners.size == split.ranks.size
  require every i, rank in split.ranks { partners[rank] == others.partners[i] }
  require every i in 0..found.size { split.ranks.has(i) or partners[i] == found[i] }
  claim covers_all(partners, found) == covers_all(others.partners, split.inexact)
  claim keeps_exact_matches(partners, others.unused, found)
}

proof fn tightening_by_rank(kept: [Mark], found: [Mark], allowed: [Mark]) {
  require is_worst_first(found), is_worst_first(allowed), have_none_alike(found, allowed)
  require kept.size == min(found.size, allowed.size)
  require every rank, mark in kept {
    mark == if allowed[rank].permits(found[rank]) { found[rank] } else { allowed[rank] }
  }

  claim is_tightened(kept, found, allowed)

  own_allowances_fit(kept, allowed, allowed)
  fits_by_rank(found, allowed)
  prove if fits(found, allowed) { kept == found }
  prove every excess: Int {
    at_least(kept, Level.of(excess))
      == min(at_least(found, Level.of(excess)), at_least(allowed, Level.of(excess)))
  } by {
    count_is_rank(found, Level.of(excess))
    count_is_rank(allowed, Level.of(excess))
    count_is_rank(kept, Level.of(excess))
  }

  prove every mark: Mark {
    min(found.count_of(mark), allowed.count_of(mark)) == 0
      and kept.count_of(mark) <= found.count_of(mark) + allowed.count_of(mark)
  } by {
    picks_by_rank(kept, found, allowed, mark)
  }
}

proof fn picks_by_rank(kept: [Mark], a: [Mark], b: [Mark], mark: Mark) {
  require kept.size <= min(a.size, b.size)
  require every rank, each in kept { each == a[rank] or each == b[rank] }
  claim kept.count_of(mark) <= a.count_of(mark) + b.count_of(mark)
  decreases kept.size

  if kept.size > 0 { picks_by_rank(kept[1..], a[1..], b[1..], mark) }
}

proof fn tightening_keeps_exact_matches(
  kept: [Mark],
  found: [Mark],
  allowed: [Mark],
  exact: [Mark],
  others: [Mark],
  inexact: [Mark],
  spare: [Mark],
) {
  require is_permutation(exact + others, kept), is_permutation(exact + inexact, found)
  require is_permutation(exact + spare, allowed), is_tightened(others, inexact, spare)
  claim is_tightened(kept, found, allowed)

  counts_add(kept, exact, others)
  counts_add(found, exact, inexact)
  counts_add(allowed, exact, spare)
}

// If one had another partner, too few would be left to have the allowances of its mark.
pub proof fn exact_matches_keep_their_own(
  partners: [Mark?],
  unused: [Mark],
  found: [Mark],
  allowed: [Mark],
) {
  require partners.size == found.size, is_permutation(found, allowed)
  require uses_each_once(partners, unused, allowed), keeps_exact_matches(partners, unused, found)
  claim every i, mark in found { partners[i] == mark }
}

// An audit doesn't depend on the order in which the occurrences were found.
pub proof fn tightens_in_any_order(kept: [Mark], sorted: [Mark], found: [Mark], allowed: [Mark]) {
  require is_tightened(kept, sorted, allowed), is_permutation(sorted, found)
  claim is_tightened(kept, found, allowed)
}

pub proof fn tightened_needs_no_more(kept: [Mark], found: [Mark], allowed: [Mark], level: Level) {
  require is_tightened(kept, found, allowed)
  claim if level.left_out.size == 0 or fits(found, allowed) {
    at_least(kept, level) <= at_least(found, level)
  }

  prove if level.left_out.size == 0 { level == Level.of(level.excess) }
}

// Nothing is left where nothing was found, or where nothing was allowed.
pub proof fn tightens_to_nothing(found: [Mark], allowed: [Mark]) {
  require found.size == 0 or allowed.size == 0
  claim is_tightened([], found, allowed)
}

// There's only one way to put the worst first.
pub proof fn has_one_order(a: [Mark], b: [Mark]) {
  require is_worst_first(a), is_worst_first(b), is_permutation(a, b)
  claim a == b
  decreases a.size

  if a.size > 0 {
    prove b.has(a[0]) and a.has(b[0])
    has_one_order(a[1..], b[1..])
  }
}
