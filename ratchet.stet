// Lets records keep the violations that they're known to have, and refuses new or worsened ones.

pub module

part review, saving, proofs/review

import time { Date }
import ./keys
import ./location
import ./pairing
import ./pin
import ./pointer
import ./term

pub type Excess = pairing.Excess
pub type Keys = keys.Keys
pub type Location = location.Location
pub type Locator = keys.Locator
pub type Pin = pin.Pin
pub type PointerError = pointer.PointerError
pub type Term = term.Term

// Callers only need these to state claims.
pub type Level = pairing.Level
pub type Mark = pairing.Mark

// One occurrence of a broken rule. If a rule has no degrees, give it the same excess every time.
// To give the value that broke the rule, write `pin: Pin.of(value)`.
pub data Violation { rule: Text, location: Location, excess: Excess, pin: Pin? = none }

// Permits one occurrence of a violation, with this excess or less. If it has a pin, only that value
// may have the full excess.
pub data Allowance { rule: Text, location: Location, excess: Excess, term: Term, pin: Pin? = none }

// The violations that one record is allowed to keep. Store it with that record.
pub type Baseline { grants: Map<Site, Grant> }

pub Baseline is Equal

// An allowance only applies at its own site.
pub data Site { rule: Text, location: Location }

pub Site is Ordered

// The allowances at one site, with the worst first. They share a term, since nothing could say
// which of the site's occurrences had which last day.
type Grant { marks: List<Mark>, term: Term }
  claim @marks.size > 0 and pairing.is_worst_first(@marks)

Grant is Equal

fn Violation.site(self) -> Site {
  claim result.rule == @rule and result.location == @location

  Site { rule: @rule, location: @location }
}

fn Allowance.site(self) -> Site {
  claim result.rule == @rule and result.location == @location

  Site { rule: @rule, location: @location }
}

fn Violation.mark(self) -> Mark {
  claim result.excess == @excess and result.pin == @pin

  Mark { excess: @excess, pin: @pin }
}

fn Allowance.mark(self) -> Mark {
  claim result.excess == @excess and result.pin == @pin

  Mark { excess: @excess, pin: @pin }
}

fn Site.allowance(self, mark: Mark, term: Term) -> Allowance {
  Allowance { rule: @rule, location: @location, excess: mark.excess, term, pin: mark.pin }
}

// Each site's marks, with the worst first.
fn marks_by_site(violations: [Violation]) -> Map<Site, List<Mark>> {
  claim every _, marks in result { marks.size > 0 and pairing.is_worst_first(marks) }
  claim every site: Site {
    is_permutation(result.get(site) else [], found_at(violations, site))
  }

  claim every site: Site {
    every level: Level {
      occurrences(violations, site, level) == pairing.at_least(result.get(site) else [], level)
    }
  }

  claim every site: Site {
    result.has(site) == (occurrences(violations, site, Level.of(0)) > 0)
  }

  var by_site = Map<Site, List<Mark>>()
  for done, violation in violations {
    invariant every site: Site {
      (by_site.get(site) else []) == found_at(violations[..done], site)
    }

    by_site.get_or_insert(violation.site(), []).push(violation.mark())
  }

  for _, edit marks in by_site { pairing.sort_worst_first(edit marks) }
  by_site
}

// Tolerates nothing, which is right for a record that's being created.
pub fn Baseline.new() -> Baseline {
  claim every site: Site {
    result.room(site, Level.of(0)) == 0 and result.term_at(site) is none
  }

  Baseline { grants: Map() }
}

// Grants an allowance for each violation. Call it with what a stored record breaks when a rule is
// tightened, and never with the results of an edit, since this is how a baseline grows.
//
// These replace any allowances for the same rule and location, pins included, so a second call adds
// nothing. If the earlier allowances already cover them, the term is left alone, even if it has
// passed. If not, the shorter of the two terms applies, so a second call can't put off a deadline.
// A rule and location that had no allowance gets just this term, even if a new key has renamed it.
pub fn Baseline.tolerate(edit self, violations: [Violation], wanted: Term) {
  claim every site: Site {
    every level: Level {
      @room(site, level)
        == if occurrences(violations, site, Level.of(0)) > 0 {
          occurrences(violations, site, level)
        } else {
          (old self).room(site, level)
        }
    }
  }

  claim every site: Site {
    is_permutation(
      @allowed(site),
      if occurrences(violations, site, Level.of(0)) > 0 {
        found_at(violations, site)
      } else {
        (old self).allowed(site)
      },
    )
  }

  claim every site: Site {
    @term_at(site)
      == if (old self).has_room_for(violations, site) {
        (old self).term_at(site)
      } else {
        term.shorter((old self).term_at(site) else :forever, wanted)
      }
  }

  by_site = marks_by_site(violations)
  for site, marks in by_site {
    invariant every other: Site {
      @grants.get(other)?.term
        == if by_site.has(other)
            and not _rest.has(other)
            and not (old self).has_room_for(violations, other) {
              term.shorter((old self).term_at(other) else :forever, wanted)
            } else {
              (old self).term_at(other)
            }
    }

    invariant every other: Site {
      @grants.get(other)?.marks
        == if by_site.has(other) and not _rest.has(other) {
          by_site.get(other)
        } else {
          (old @grants).get(other)?.marks
        }
    }

    prove (old self).has_room_for(violations, site) == pairing.fits(marks, (old self).allowed(site))
    prove pairing.at_least(marks, Level.of(0)) > 0
    lasting = match @grants.get(site) {
      some(earlier) if pairing.can_cover(marks, earlier.marks) => earlier.term
      some(earlier) => term.shorter(earlier.term, wanted)
      none => wanted
    }

    @grants[site] = Grant { marks, term: lasting }
  }
}

// Gives all of a rule's allowances a new term, which may be longer, even if they've expired.
pub fn Baseline.reschedule(edit self, rule: Str, wanted: Term) {
  claim every site: Site { @allowed(site) == (old self).allowed(site) }
  claim every site: Site {
    every level: Level { @room(site, level) == (old self).room(site, level) }
  }

  claim every site: Site {
    @term_at(site)
      == if site.rule == rule and (old self).room(site, Level.of(0)) > 0 {
        wanted
      } else {
        (old self).term_at(site)
      }
  }

  for site, edit grant in @grants {
    if site.rule == rule { grant.term = wanted }
  }
}

// The number of allowances.
pub fn Baseline.count(self) -> Int { @grants.map((_, grant) => grant.marks.size).sum() }

// Lists the allowances by rule, then by location, and then with the worst first. Among those that
// are otherwise equal, the unpinned come first, and then the rest in order of their pins.
pub fn Baseline.allowances(self) -> List<Allowance> {
  claim @is_listed_by(result) and is_in_order(result)

  var allowances = List<Allowance>()
  sites = @grants.keys().sorted()
  for done, site in sites {
    invariant every each in allowances { @term_at(each.site()) == each.term }
    invariant every other: Site {
      marks_at(allowances, other) == if sites[..done].has(other) { @allowed(other) } else { [] }
    }

    invariant is_in_order(allowances)
      and every each in allowances { sites[..done].has(each.site()) }

    grant = @grants[site]
    prove every each in allowances { each.site() < site }
    prove not sites[..done].has(site)
    spec earlier = allowances
    for rank, mark in grant.marks {
      invariant is_in_order(allowances)
      invariant every each in allowances { sites[..done + 1].has(each.site()) }
      invariant every each in allowances {
        each.site() < site
          or (each.site() == site and rank > 0 and each.mark().may_precede(grant.marks[rank - 1]))
      }

      invariant every each in allowances { @term_at(each.site()) == each.term }
      invariant every other: Site {
        marks_at(allowances, other)
          == if other == site { grant.marks[..rank] } else { marks_at(earlier, other) }
      }

      allowances.push(site.allowance(mark, grant.term))
    }
  }

  allowances
}

// Returns the baseline without the allowances that these violations no longer need, and with the
// others cut down to the excess that remains. `review` does this for an edit that it accepts, so
// only call it for a record that has changed whatever the verdict, as an audit finds. An allowance
// whose value has changed keeps its pin, so the old value can be restored. But where values share a
// rule and a location, and one was removed or improved, the pin that's kept may be another's.
pub fn Baseline.tightened(self, violations: [Violation]) -> Baseline {
  claim every site: Site {
    pairing.is_tightened(result.allowed(site), found_at(violations, site), @allowed(site))
  }

  claim result.is_within(self)

  var grants = Map<Site, Grant>()
  by_site = marks_by_site(violations)
  for site, found in by_site {
    invariant every other: Site {
      grants.has(other) == (@grants.has(other) and by_site.has(other) and not _rest.has(other))
    }

    invariant every other, kept in grants { @term_at(other) == kept.term }
    invariant every other, kept in grants {
      pairing.is_tightened(kept.marks, found_at(violations, other), @allowed(other))
    }

    grant = @grants.get(site) else continue
    marks = pairing.still_needed(found, grant.marks)
    proof pairing.tightens_in_any_order(marks, found, found_at(violations, site), grant.marks)
    grants[site] = Grant { marks, term: grant.term }
  }

  prove every site: Site {
    grants.has(site) or pairing.is_tightened([], found_at(violations, site), @allowed(site))
  } by {
    if not grants.has(site) {
      pairing.tightens_to_nothing(found_at(violations, site), @allowed(site))
    }
  }

  Baseline { grants }
}

// The package's claims are written in terms of these definitions, which are never compiled.

// The marks of the violations that are at this site.
pub spec fn found_at(violations: [Violation], site: Site) -> [Mark] {
  violations.filter(each => each.site() == site).map(each => each.mark())
}

// How many of the violations are at this site, and reach this level.
pub spec fn occurrences(violations: [Violation], site: Site, level: Level) -> Int {
  pairing.at_least(found_at(violations, site), level)
}

// How many of the allowances are at this site, and reach this level.
pub spec fn Baseline.room(self, site: Site, level: Level) -> Int { room_in(@grants, site, level) }

spec fn room_in(grants: Map<Site, Grant>, site: Site, level: Level) -> Int {
  if grants.get(site) is some(grant) { pairing.at_least(grant.marks, level) } else { 0 }
}

// The marks of the allowances at this site, with the worst first.
pub spec fn Baseline.allowed(self, site: Site) -> [Mark] { @grants.get(site)?.marks else [] }

pub spec fn marks_at(allowances: [Allowance], site: Site) -> [Mark] {
  allowances.filter(each => each.site() == site).map(each => each.mark())
}

// By rule, then by location, and then with the worst first.
pub spec fn is_in_order(allowances: [Allowance]) -> Bool {
  has_worst_first(allowances)
    and every i in 1..allowances.size { allowances[i - 1].site() <= allowances[i].site() }
}

spec fn has_worst_first(allowances: [Allowance]) -> Bool {
  every j in 0..allowances.size {
    every i in 0..j {
      allowances[i].site() != allowances[j].site()
        or allowances[i].mark().may_precede(allowances[j].mark())
    }
  }
}

// The list has just this baseline's allowances, each with its term.
pub spec fn Baseline.is_listed_by(self, allowances: [Allowance]) -> Bool {
  (every site: Site { marks_at(allowances, site) == @allowed(site) })
    and every each in allowances { @term_at(each.site()) == each.term }
}

pub spec fn Baseline.term_at(self, site: Site) -> Term? { @grants.get(site)?.term }

// Each of the site's violations can have an allowance of its own that covers it.
pub spec fn Baseline.has_room_for(self, violations: [Violation], site: Site) -> Bool {
  every level: Level { occurrences(violations, site, level) <= @room(site, level) }
}

// Each of the site's violations can have an allowance of its own that covers it and hasn't expired.
pub spec fn Baseline.permits(self, violations: [Violation], site: Site, today: Date) -> Bool {
  (occurrences(violations, site, Level.of(0)) == 0
      or (@term_at(site) is some(lasting) and term.lasts(lasting, today)))
    and @has_room_for(violations, site)
}

// This has no more allowances than the other at any site or level, and no other terms.
pub spec fn Baseline.is_within(self, other: Baseline) -> Bool {
  every site: Site {
    (@term_at(site) is none or @term_at(site) == other.term_at(site))
      and every level: Level { @room(site, level) <= other.room(site, level) }
  }
}

// This has one allowance for each violation, of just its mark, and no others.
pub spec fn Baseline.holds_just(self, violations: [Violation]) -> Bool {
  every site: Site { is_permutation(@allowed(site), found_at(violations, site)) }
}
