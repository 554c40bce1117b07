// Lets records keep the violations that they're known to have, and refuses new or worsened ones.

pub module

import json { Json }
import time { Date }
import ./keys
import ./location
import ./pairing
import ./pointer
import ./term

pub type Excess = pairing.Excess
pub type Keys = keys.Keys
pub type Location = location.Location
pub type PointerError = pointer.PointerError
pub type Term = term.Term

// One occurrence of a broken rule. If a rule has no degrees, give it the same excess every time.
pub data Violation { rule: Text, location: Location, excess: Excess }

// Permits one occurrence of a violation, with this excess or less.
pub data Allowance { rule: Text, location: Location, excess: Excess, term: Term }

pub Allowance is Json

// The violations that one record is allowed to keep. Store it with that record.
pub type Baseline { grants: Map<Site, Grant> }

pub Baseline is Equal

// It's saved as its sorted list of allowances, so equal baselines are saved as the same text.
pub Baseline is StandIn {
  fn stand_in(self) -> List<Allowance> { @allowances() }

  // To choose one of two terms would either put off a deadline or bring one forward.
  rejection = "must have one term for each rule and location"

  fn from_stand_in(take allowances: List<Allowance>) -> Baseline? {
    var grants = Map<Site, Grant>()
    for site, group in allowances.group_by(allowance => allowance.site()) {
      lasting = group[0].term
      if group.any(allowance => allowance.term != lasting) { return none }
      excesses = group.map(allowance => allowance.excess).sorted_by(excess => -excess)
      grants[site] = Grant { excesses, term: lasting }
    }

    Baseline { grants }
  }
}

// What a review decided about one violation. `was` is the excess that its allowance permits.
pub type Status =
  | inherited
  | improved(was: Excess)
  | worsened(was: Excess)
  | expired(last_day: Date)
  | new

pub data Finding { violation: Violation, status: Status }

// An accepted edit comes with the baseline to store in place of the old one. After a refused edit,
// the record is as it was, so it keeps its old baseline.
pub type Verdict = accepted(Baseline) | refused

pub data Review {
  verdict: Verdict,

  // One for each violation, in the order that they were given.
  findings: List<Finding>,

  // The allowances whose violations the edit removes, in the order of `Baseline.allowances`.
  fixed: List<Allowance>,
}

// An allowance only applies at its own site.
pub data Site { rule: Text, location: Location }

pub Site is Ordered

// The allowances at one site, with the worst first. They share a term, since nothing could say
// which of the site's occurrences had which last day.
type Grant { excesses: List<Excess>, term: Term }
  claim pairing.is_worst_first(@excesses)

Grant is Equal

fn Violation.site(self) -> Site { Site { rule: @rule, location: @location } }

fn Allowance.site(self) -> Site { Site { rule: @rule, location: @location } }

fn Site.allowance(self, excess: Excess, term: Term) -> Allowance {
  Allowance { rule: @rule, location: @location, excess, term }
}

// Each site's excesses, with the worst first.
fn excesses_by_site(violations: [Violation]) -> Map<Site, List<Excess>> {
  claim every _, excesses in result { excesses.size > 0 and pairing.is_worst_first(excesses) }
  claim every site: Site {
    every level: Int {
      occurrences(violations, site, level)
        == if result.get(site) is some(excesses) { pairing.at_least(excesses, level) } else { 0 }
    }
  }

  var by_site = Map<Site, List<Excess>>()
  for done, violation in violations {
    invariant every site: Site {
      every level: Int {
        occurrences(violations[..done], site, level)
          == if by_site.get(site) is some(excesses) { pairing.at_least(excesses, level) } else { 0 }
      }
    }

    by_site.get_or_insert(violation.site(), []).push(violation.excess)
  }

  for _, edit excesses in by_site { excesses.sort_by(excess => -excess) }
  by_site
}

// Tolerates nothing, which is right for a record that's being created.
pub fn Baseline.new() -> Baseline {
  claim every site: Site { result.room(site, 0) == 0 }

  Baseline { grants: Map() }
}

// Grants an allowance for each violation. Call it with what a stored record breaks when a rule is
// tightened, and never with the results of an edit, since this is how a baseline grows.
//
// These replace any allowances for the same rule and location, so a second call adds nothing. They
// keep the earlier allowances' term if it's shorter, so a second call can't put off a deadline.
pub fn Baseline.tolerate(edit self, violations: [Violation], wanted: Term) {
  claim every site: Site {
    every level: Int {
      @room(site, level)
        == if occurrences(violations, site, 0) > 0 {
          occurrences(violations, site, level)
        } else {
          (old self).room(site, level)
        }
    }
  }

  claim every site: Site {
    @term_at(site)
      == if occurrences(violations, site, 0) > 0 {
        term.shorter((old self).term_at(site) else :forever, wanted)
      } else {
        (old self).term_at(site)
      }
  }

  by_site = excesses_by_site(violations)
  for site, excesses in by_site {
    invariant every other: Site {
      @grants.get(other)?.term
        == if by_site.has(other) and not _rest.has(other) {
          term.shorter((old self).term_at(other) else :forever, wanted)
        } else {
          (old self).term_at(other)
        }
    }

    invariant every other: Site {
      @grants.get(other)?.excesses
        == if by_site.has(other) and not _rest.has(other) {
          by_site.get(other)
        } else {
          (old @grants).get(other)?.excesses
        }
    }

    earlier = @grants.get(site)?.term else :forever
    @grants[site] = Grant { excesses, term: term.shorter(earlier, wanted) }
  }
}

// Gives all of a rule's allowances a new term, which may be longer, even if they've expired.
pub fn Baseline.reschedule(edit self, rule: Str, wanted: Term) {
  for site, edit grant in @grants {
    if site.rule == rule { grant.term = wanted }
  }
}

// The number of allowances.
pub fn Baseline.count(self) -> Int { @grants.map((_, grant) => grant.excesses.size).sum() }

// Lists the allowances by rule, then by location, and then with the worst first.
pub fn Baseline.allowances(self) -> List<Allowance> {
  var allowances = List<Allowance>()
  for site in @grants.keys().sorted() {
    grant = @grants[site]
    for excess in grant.excesses { allowances.push(site.allowance(excess, grant.term)) }
  }

  allowances
}

// Returns the baseline without the allowances that these violations no longer need, and with the
// others cut down to the excess that remains. `review` does this for an edit that it accepts, so
// only call it for a record that has changed whatever the verdict, as an audit finds.
pub fn Baseline.tightened(self, violations: [Violation]) -> Baseline {
  claim every site: Site {
    every level: Int {
      result.room(site, level) == min(@room(site, level), occurrences(violations, site, level))
    }
  }

  claim every site: Site {
    result.term_at(site) is none or result.term_at(site) == @term_at(site)
  }

  var grants = Map<Site, Grant>()
  by_site = excesses_by_site(violations)
  for site, found in by_site {
    invariant every other: Site {
      grants.has(other) == (@grants.has(other) and by_site.has(other) and not _rest.has(other))
    }

    invariant every other, kept in grants { @term_at(other) == kept.term }
    invariant every other, kept in grants {
      every level: Int {
        pairing.at_least(kept.excesses, level)
          == min(@room(other, level), occurrences(violations, other, level))
      }
    }

    grant = @grants.get(site) else continue
    excesses = pairing.still_needed(found, grant.excesses)
    grants[site] = Grant { excesses, term: grant.term }
  }

  Baseline { grants }
}

// Judges an edit by all the violations that the record would have after it. Any that's left out
// counts as fixed.
pub fn Baseline.review(self, violations: [Violation], today: Date) -> Review {
  claim (result.verdict is :accepted(_)) == every site: Site { @permits(violations, site, today) }
  claim (result.verdict is :accepted(_))
    == every finding in result.findings { finding.status.is_tolerated() }
  claim result.findings.size == violations.size
  claim every index, finding in result.findings { finding.violation == violations[index] }
  claim if result.verdict is :accepted(next) {
    next.is_within(self) and next.holds_just(violations)
  }

  var findings = violations.map(violation => Finding { violation, status: :new })
  var fixed = List<Allowance>()
  by_site = entries_by_site(violations)
  for site, grant in @grants {
    invariant findings.size == violations.size
    invariant every index, finding in findings { finding.violation == violations[index] }
    invariant every index, finding in findings {
      if not @grants.has(violations[index].site()) { finding.status is :new }
    }

    invariant every other: Site {
      if @grants.has(other) and not _rest.has(other) {
        all_tolerated(findings, other) == @permits(violations, other, today)
      }
    }

    entries = (by_site.get(site) else []).sorted_by(entry => -entry.excess)
    prove lists_site(entries, violations, site)
    spec earlier = findings
    unused = grant.judge(entries, today, edit findings)
    prove every index, finding in findings {
      violations[index].site() == site or finding == earlier[index]
    }

    prove every other: Site {
      other == site or all_tolerated(findings, other) == all_tolerated(earlier, other)
    }

    prove all_tolerated(findings, site)
      == every entry in entries { findings[entry.index].status.is_tolerated() }
    prove all_tolerated(findings, site) == @permits(violations, site, today)
    for excess in unused { fixed.push(site.allowance(excess, grant.term)) }
  }

  prove every site: Site {
    all_tolerated(findings, site) == @permits(violations, site, today)
  }

  fixed.sort_by(allowance => allowance.site())
  is_accepted = findings.all(finding => finding.status.is_tolerated())
  prove if not is_accepted {
    any finding in findings { not all_tolerated(findings, finding.violation.site()) }
  }

  Review {
    verdict: if is_accepted { :accepted(@tightened(violations)) } else { :refused },
    findings,
    fixed,
  }
}

// A violation's excess, and its place in the list that's being reviewed.
data Entry { index: Size, excess: Excess }

fn entries_by_site(violations: [Violation]) -> Map<Site, List<Entry>> {
  claim every site: Site { lists_site(result.get(site) else [], violations, site) }

  var by_site = Map<Site, List<Entry>>()
  for index, violation in violations {
    invariant every site: Site {
      lists_site(by_site.get(site) else [], violations[..index], site)
    }

    by_site.get_or_insert(violation.site(), []).push(Entry { index, excess: violation.excess })
  }

  by_site
}

// Sets the status of each of a site's entries, which have the worst first. Returns the allowances
// that none of them needs.
fn Grant.judge(self, entries: [Entry], today: Date, edit findings: [Finding]) -> List<Excess> {
  proved require every j in 0..entries.size {
    every i in 0..j { entries[i].excess >= entries[j].excess }
  }

  proved require has_no_repeats(entries), every entry in entries { entry.index < findings.size }
  claim every index, finding in findings { finding.violation == (old findings)[index].violation }
  claim every index, finding in findings {
    finding == (old findings)[index] or any entry in entries { entry.index == index }
  }

  claim (every entry in entries { findings[entry.index].status.is_tolerated() })
    == ((entries.size == 0 or lasts(@term, today)) and every level: Int {
      entries.count(entry => entry.excess >= level) <= pairing.at_least(@excesses, level)
    })

  found = entries.map(entry => entry.excess)
  prove every level: Int {
    pairing.at_least(found, level) == entries.count(entry => entry.excess >= level)
  }

  paired = pairing.pair(found, @excesses)
  for rank, entry in entries {
    invariant every i in 0..rank {
      findings[entries[i].index].status.is_tolerated()
        == (lasts(@term, today) and paired.partners[i] is some(was) and was >= found[i])
    }

    findings[entry.index].status = status_of(entry.excess, paired.partners[rank], @term, today)
  }

  paired.unused
}

fn status_of(excess: Excess, allowed: Excess?, lasting: Term, today: Date) -> Status {
  was = allowed else return :new

  // This comes first, since going back to the old excess wouldn't help any more.
  if lasting is :through(last_day) and not lasting.covers(today) { return :expired(last_day) }
  if excess > was { :worsened(was) } else if excess < was { :improved(was) } else { :inherited }
}

pub fn Status.is_tolerated(self) -> Bool {
  match self {
    :inherited | :improved(_) => true
    :worsened(_) | :expired(_) | :new => false
  }
}

// The findings that stand in the edit's way. There are none if it was accepted.
pub fn Review.objections(self) -> List<Finding> {
  @findings.filter(finding => not finding.status.is_tolerated())
}

pub Finding is Shown {
  fn text(self) -> Text {
    Violation { rule, location, excess } = @violation
    outcome = match @status {
      :inherited => "inherited"
      :improved(was) => "improved from {was}"
      :worsened(was) => "worsened from {was}"
      :expired(last_day) => "expired after {last_day}"
      :new => "new"
    }

    "{rule} at {location}, excess {excess}: {outcome}"
  }
}

// The claims above are written in terms of these definitions, which are never compiled.

// How many of the violations are at this site, with at least this excess.
pub spec fn occurrences(violations: [Violation], site: Site, level: Int) -> Int {
  violations.count(
    each => each.rule == site.rule and each.location == site.location and each.excess >= level
  )
}

// How many of the allowances are at this site, and permit at least this excess.
pub spec fn Baseline.room(self, site: Site, level: Int) -> Int { room_in(@grants, site, level) }

spec fn room_in(grants: Map<Site, Grant>, site: Site, level: Int) -> Int {
  if grants.get(site) is some(grant) { pairing.at_least(grant.excesses, level) } else { 0 }
}

pub spec fn Baseline.term_at(self, site: Site) -> Term? { @grants.get(site)?.term }

// Each of the site's violations can have an allowance of its own that covers it and hasn't expired.
pub spec fn Baseline.permits(self, violations: [Violation], site: Site, today: Date) -> Bool {
  (occurrences(violations, site, 0) == 0
      or (@term_at(site) is some(lasting) and lasts(lasting, today)))
    and every level: Int { occurrences(violations, site, level) <= @room(site, level) }
}

pub spec fn lasts(lasting: Term, today: Date) -> Bool {
  if lasting is :through(last_day) { today <= last_day } else { true }
}

// This has no more allowances than the other at any site or level of excess, and no other terms.
pub spec fn Baseline.is_within(self, other: Baseline) -> Bool {
  every site: Site {
    (@term_at(site) is none or @term_at(site) == other.term_at(site))
      and every level: Int { @room(site, level) <= other.room(site, level) }
  }
}

// This has one allowance for each violation, of just its excess, and no others.
pub spec fn Baseline.holds_just(self, violations: [Violation]) -> Bool {
  every site: Site {
    every level: Int { @room(site, level) == occurrences(violations, site, level) }
  }
}

spec fn all_tolerated(findings: [Finding], site: Site) -> Bool {
  every finding in findings {
    if finding.violation.site() == site { finding.status.is_tolerated() }
  }
}

spec fn has_no_repeats(entries: [Entry]) -> Bool {
  every j in 0..entries.size {
    every i in 0..j { entries[i].index != entries[j].index }
  }
}

// There's one entry for each of the site's violations, and no other.
spec fn lists_site(entries: [Entry], violations: [Violation], site: Site) -> Bool {
  has_no_repeats(entries)
    and (every entry in entries {
      entry.index < violations.size and violations[entry.index].site() == site
    })
    and (every index, violation in violations {
      if violation.site() == site {
        any entry in entries { entry.index == index }
      }
    })
    and every level: Int {
      entries.count(entry => entry.excess >= level) == occurrences(violations, site, level)
    }
}
