// Judges an edit against a baseline.

part of ratchet

// What a review decided about one violation. `was` is the excess that its allowance permits.
pub type Status =
  | inherited
  | improved(was: Excess)
  | worsened(was: Excess)
  | expired(last_day: Date)
  | new

pub data Finding { violation: Violation, status: Status }

// An accepted edit comes with the baseline to store in place of the old one. After a refused edit,
// the record is as it was, so it keeps its old baseline.
pub type Verdict = accepted(Baseline) | refused

pub data Review {
  verdict: Verdict,

  // One for each violation, in the order that they were given.
  findings: List<Finding>,

  // The allowances whose violations the edit removes, in the order of `Baseline.allowances`.
  fixed: List<Allowance>,
}

// Judges an edit by all the violations that the record would have after it. Any that's left out
// counts as fixed.
pub fn Baseline.review(self, violations: [Violation], today: Date) -> Review {
  claim (result.verdict is :accepted(_)) == every site: Site { @permits(violations, site, today) }
  claim (result.verdict is :accepted(_))
    == every finding in result.findings { finding.status is :inherited | :improved(_) }
  claim result.findings.size == violations.size
  claim every index, finding in result.findings { finding.violation == violations[index] }
  claim if result.verdict is :accepted(next) {
    next.is_within(self) and next.holds_just(violations)
  }

  var findings = violations.map(violation => Finding { violation, status: :new })
  var fixed = List<Allowance>()
  by_site = entries_by_site(violations)
  for site, grant in @grants {
    invariant findings.size == violations.size
    invariant every index, finding in findings { finding.violation == violations[index] }
    invariant every index, finding in findings {
      if not @grants.has(violations[index].site()) { finding.status is :new }
    }

    invariant every other: Site {
      if @grants.has(other) and not _rest.has(other) {
        all_tolerated(findings, other) == @permits(violations, other, today)
      }
    }

    entries = (by_site.get(site) else []).sorted_by(entry => -entry.excess)
    prove lists_site(entries, violations, site)
    spec earlier = findings
    unused = grant.judge(entries, today, edit findings)
    prove every index, finding in findings {
      violations[index].site() == site or finding == earlier[index]
    }

    prove every other: Site {
      other == site or all_tolerated(findings, other) == all_tolerated(earlier, other)
    }

    prove all_tolerated(findings, site)
      == every entry in entries { findings[entry.index].status.is_tolerated() }
    prove all_tolerated(findings, site) == @permits(violations, site, today)
    for excess in unused { fixed.push(site.allowance(excess, grant.term)) }
  }

  prove every site: Site {
    all_tolerated(findings, site) == @permits(violations, site, today)
  }

  fixed.sort_by(allowance => allowance.site())
  is_accepted = findings.all(finding => finding.status.is_tolerated())
  prove if not is_accepted {
    any finding in findings { not all_tolerated(findings, finding.violation.site()) }
  }

  Review {
    verdict: if is_accepted { :accepted(@tightened(violations)) } else { :refused },
    findings,
    fixed,
  }
}

// A violation's excess, and its place in the list that's being reviewed.
data Entry { index: Size, excess: Excess }

fn entries_by_site(violations: [Violation]) -> Map<Site, List<Entry>> {
  claim every site: Site { lists_site(result.get(site) else [], violations, site) }

  var by_site = Map<Site, List<Entry>>()
  for index, violation in violations {
    invariant every site: Site {
      lists_site(by_site.get(site) else [], violations[..index], site)
    }

    by_site.get_or_insert(violation.site(), []).push(Entry { index, excess: violation.excess })
  }

  by_site
}

// Sets the status of each of a site's entries, which have the worst first. Returns the allowances
// that none of them needs.
fn Grant.judge(self, entries: [Entry], today: Date, edit findings: [Finding]) -> List<Excess> {
  proved require every j in 0..entries.size {
    every i in 0..j { entries[i].excess >= entries[j].excess }
  }

  proved require has_no_repeats(entries), every entry in entries { entry.index < findings.size }
  claim every index, finding in findings { finding.violation == (old findings)[index].violation }
  claim every index, finding in findings {
    finding == (old findings)[index] or any entry in entries { entry.index == index }
  }

  claim (every entry in entries { findings[entry.index].status.is_tolerated() })
    == ((entries.size == 0 or term.lasts(@term, today)) and every level: Int {
      entries.count(entry => entry.excess >= level) <= pairing.at_least(@excesses, level)
    })

  found = entries.map(entry => entry.excess)
  prove every level: Int {
    pairing.at_least(found, level) == entries.count(entry => entry.excess >= level)
  }

  paired = pairing.pair(found, @excesses)
  for rank, entry in entries {
    invariant every i in 0..rank {
      findings[entries[i].index].status.is_tolerated()
        == (term.lasts(@term, today) and paired.partners[i] is some(was) and was >= found[i])
    }

    findings[entry.index].status = status_of(entry.excess, paired.partners[rank], @term, today)
  }

  paired.unused
}

fn status_of(excess: Excess, allowed: Excess?, lasting: Term, today: Date) -> Status {
  was = allowed else return :new

  // This comes first, since going back to the old excess wouldn't help any more.
  if lasting is :through(last_day) and not lasting.covers(today) { return :expired(last_day) }
  if excess > was { :worsened(was) } else if excess < was { :improved(was) } else { :inherited }
}

pub fn Status.is_tolerated(self) -> Bool {
  match self {
    :inherited | :improved(_) => true
    :worsened(_) | :expired(_) | :new => false
  }
}

// The findings that stand in the edit's way. There are none if it was accepted.
pub fn Review.objections(self) -> List<Finding> {
  @findings.filter(finding => not finding.status.is_tolerated())
}

pub Finding is Shown {
  fn text(self) -> Text {
    Violation { rule, location, excess } = @violation
    outcome = match @status {
      :inherited => "inherited"
      :improved(was) => "improved from {was}"
      :worsened(was) => "worsened from {was}"
      :expired(last_day) => "expired after {last_day}"
      :new => "new"
    }

    "{rule} at {location}, excess {excess}: {outcome}"
  }
}

// These definitions only serve the proof of `review`.

spec fn all_tolerated(findings: [Finding], site: Site) -> Bool {
  every finding in findings {
    if finding.violation.site() == site { finding.status.is_tolerated() }
  }
}

spec fn has_no_repeats(entries: [Entry]) -> Bool {
  every j in 0..entries.size {
    every i in 0..j { entries[i].index != entries[j].index }
  }
}

// There's one entry for each of the site's violations, and no other.
spec fn lists_site(entries: [Entry], violations: [Violation], site: Site) -> Bool {
  has_no_repeats(entries)
    and (every entry in entries {
      entry.index < violations.size and violations[entry.index].site() == site
    })
    and (every index, violation in violations {
      if violation.site() == site {
        any entry in entries { entry.index == index }
      }
    })
    and every level: Int {
      entries.count(entry => entry.excess >= level) == occurrences(violations, site, level)
    }
}
