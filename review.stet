// Judges an edit against a baseline.

part of ratchet

// What a review decided about one violation. `was` is the excess that its allowance permits. A
// changed one has just that excess, but doesn't give the value that the allowance is pinned to.
pub type Status =
  | inherited
  | improved(was: Excess)
  | worsened(was: Excess)
  | changed
  | expired(last_day: Date)
  | new

pub data Finding { violation: Violation, status: Status }

// An accepted edit comes with the baseline to store in place of the old one. After a refused edit,
// the record is as it was, so it keeps its old baseline.
pub type Verdict = accepted(Baseline) | refused

pub data Review {
  verdict: Verdict,

  // One for each violation, in the order that they were given.
  findings: List<Finding>,

  // The allowances whose violations the edit removes, in the order of `Baseline.allowances`.
  fixed: List<Allowance>,
}

// Judges an edit by all the violations that the record would have after it. Any that's left out
// counts as fixed.
pub fn Baseline.review(self, violations: [Violation], today: Date) -> Review {
  claim (result.verdict is :accepted(_)) == every site: Site { @permits(violations, site, today) }
  claim (result.verdict is :accepted(_))
    == every finding in result.findings { finding.status is :inherited | :improved(_) }
  claim result.findings.size == violations.size
  claim every index, finding in result.findings { finding.violation == violations[index] }
  claim if result.verdict is :accepted(next) {
    next.is_within(self) and next.holds_just(violations)
  }

  // What a user is shown is true: each status, and the list of what's fixed.
  claim every site: Site { @is_explained_by(result.findings, result.fixed, site, today) }

  claim every each in result.fixed { @term_at(each.site()) == each.term }
  claim is_in_order(result.fixed)

  var findings = violations.map(violation => Finding { violation, status: :new })
  var fixed = List<Allowance>()
  by_site = entries_by_site(violations)
  for site, grant in @grants {
    invariant findings.size == violations.size
    invariant every index, finding in findings { finding.violation == violations[index] }
    invariant every index, finding in findings {
      if not @grants.has(violations[index].site()) or _rest.has(violations[index].site()) {
        finding.status is :new
      }
    }

    invariant every other: Site {
      if @grants.has(other) and not _rest.has(other) {
        all_tolerated(findings, other) == @permits(violations, other, today)
      }
    }

    invariant every each in fixed {
      @term_at(each.site()) == each.term and not _rest.has(each.site())
    }

    invariant has_worst_first(fixed)
    invariant every other: Site {
      if @grants.has(other) and not _rest.has(other) {
        @is_explained_by(findings, fixed, other, today)
      } else {
        marks_at(fixed, other).size == 0
      }
    }

    var entries = copy by_site.get(site) else []
    entries.sort_with((a, b) => a.mark.is_before(b.mark))
    prove lists_site(entries, violations, site)
    spec earlier = findings
    unused = grant.judge(entries, today, edit findings)
    prove every index, finding in findings {
      violations[index].site() == site or finding == earlier[index]
    }

    prove every other: Site {
      other == site or all_tolerated(findings, other) == all_tolerated(earlier, other)
    }

    prove all_tolerated(findings, site)
      == every entry in entries { findings[entry.index].status.is_tolerated() }
    prove all_tolerated(findings, site) == @permits(violations, site, today)
    proof entries_find_site(entries, violations, findings, site)
    proof explains_in_any_order(
      findings_of(entries, findings),
      findings_at(findings, site),
      unused,
      unused,
      grant.marks,
      grant.term,
      today,
    )
    prove every other: Site {
      other == site or findings_at(findings, other) == findings_at(earlier, other)
    } by {
      if other != site { same_at_site(findings, earlier, other) }
    }

    spec fixed_earlier = fixed
    for rank, mark in unused {
      invariant every each in fixed { @term_at(each.site()) == each.term }
      invariant fixed.size == fixed_earlier.size + rank
        and fixed[..fixed_earlier.size] == fixed_earlier
      invariant every i in fixed_earlier.size..fixed.size {
        fixed[i].site() == site and fixed[i].mark() == unused[i - fixed_earlier.size]
      }

      invariant every other: Site {
        marks_at(fixed, other)
          == if other == site { unused[..rank] } else { marks_at(fixed_earlier, other) }
      }

      fixed.push(site.allowance(mark, grant.term))
    }
  }

  prove every site: Site {
    all_tolerated(findings, site) == @permits(violations, site, today)
  }

  prove every site: Site { @is_explained_by(findings, fixed, site, today) } by {
    if not @grants.has(site) { explains_new(findings_at(findings, site), today) }
  }

  spec unsorted = fixed
  fixed.sort_by(allowance => allowance.site())
  prove every site: Site { @is_explained_by(findings, fixed, site, today) } by {
    sorting_keeps_marks(unsorted, fixed, site)
    explains_in_any_order(
      findings_at(findings, site),
      findings_at(findings, site),
      marks_at(unsorted, site),
      marks_at(fixed, site),
      @allowed(site),
      @term_at(site) else :forever,
      today,
    )
  }

  is_accepted = findings.all(finding => finding.status.is_tolerated())
  prove if not is_accepted {
    any finding in findings { not all_tolerated(findings, finding.violation.site()) }
  }

  prove every site: Site {
    if is_accepted { pairing.fits(found_at(violations, site), @allowed(site)) }
  } by {
    prove if is_accepted {
      all_tolerated(findings, site) and @has_room_for(violations, site)
    }
  }

  Review {
    verdict: if is_accepted { :accepted(@tightened(violations)) } else { :refused },
    findings,
    fixed,
  }
}

// A violation's mark, and its place in the list that's being reviewed.
data Entry { index: Size, mark: Mark }

fn entries_by_site(violations: [Violation]) -> Map<Site, List<Entry>> {
  claim every site: Site { lists_site(result.get(site) else [], violations, site) }

  var by_site = Map<Site, List<Entry>>()
  for index, violation in violations {
    invariant every site: Site {
      lists_site(by_site.get(site) else [], violations[..index], site)
    }

    by_site.get_or_insert(violation.site(), []).push(Entry { index, mark: violation.mark() })
  }

  by_site
}

// Sets the status of each of a site's entries, which have the worst first. Returns the allowances
// that none of them needs.
fn Grant.judge(self, entries: [Entry], today: Date, edit findings: [Finding]) -> List<Mark> {
  proved require every j in 0..entries.size {
    every i in 0..j { entries[i].mark.may_precede(entries[j].mark) }
  }

  proved require has_no_repeats(entries), every entry in entries { entry.index < findings.size }
  claim every index, finding in findings { finding.violation == (old findings)[index].violation }
  claim every index, finding in findings {
    finding == (old findings)[index] or any entry in entries { entry.index == index }
  }

  claim (every entry in entries { findings[entry.index].status.is_tolerated() })
    == ((entries.size == 0 or term.lasts(@term, today)) and every level: Level {
      entries.count(entry => entry.mark.reaches(level)) <= pairing.at_least(@marks, level)
    })

  claim pairing.is_worst_first(result)
  claim if every entry in entries { (old findings)[entry.index].violation.mark() == entry.mark } {
    explains(findings_of(entries, findings), result, @marks, @term, today)
  }

  found = entries.map(entry => entry.mark)
  prove every level: Level {
    pairing.at_least(found, level) == entries.count(entry => entry.mark.reaches(level))
  }

  paired = pairing.pair(found, @marks)
  for rank, entry in entries {
    invariant every i in 0..rank {
      findings[entries[i].index].status.is_tolerated()
        == (term.lasts(@term, today) and paired.partners[i] is some(was) and was.permits(found[i]))
    }

    findings[entry.index].status = status_of(entry.mark, paired.partners[rank], @term, today)
  }

  prove if every entry in entries { (old findings)[entry.index].violation.mark() == entry.mark } {
    explains(findings_of(entries, findings), paired.unused, @marks, @term, today)
  } by {
    pairing_explains(
      findings_of(entries, findings),
      found,
      paired.partners,
      paired.unused,
      @marks,
      @term,
      today,
    )
  }

  paired.unused
}

fn status_of(found: Mark, allowed: Mark?, lasting: Term, today: Date) -> Status {
  was = allowed else return :new

  // This comes first, since going back to the old excess wouldn't help any more.
  if lasting is :through(last_day) and not lasting.covers(today) { return :expired(last_day) }
  if found.excess > was.excess { return :worsened(was.excess) }
  if found.excess < was.excess { return :improved(was.excess) }
  if was.covers(found) { :inherited } else { :changed }
}

pub fn Status.is_tolerated(self) -> Bool {
  match self {
    :inherited | :improved(_) => true
    :worsened(_) | :changed | :expired(_) | :new => false
  }
}

// The findings that stand in the edit's way. There are none if it was accepted.
pub fn Review.objections(self) -> List<Finding> {
  claim result
    == @findings.filter(finding => finding.status is :worsened(_) | :changed | :expired(_) | :new)

  @findings.filter(finding => not finding.status.is_tolerated())
}

pub Finding is Shown {
  fn text(self) -> Text {
    Violation { rule, location, excess, .. } = @violation
    outcome = match @status {
      :inherited => "inherited"
      :improved(was) => "improved from {was}"
      :worsened(was) => "worsened from {was}"
      :changed => "changed"
      :expired(last_day) => "expired after {last_day}"
      :new => "new"
    }

    "{rule} at {location}, excess {excess}: {outcome}"
  }
}

// The claims of `review` say what a user is shown in terms of these definitions.

pub spec fn Baseline.is_explained_by(
  self,
  findings: [Finding],
  fixed: [Allowance],
  site: Site,
  today: Date,
) -> Bool {
  explains(
    findings_at(findings, site),
    marks_at(fixed, site),
    @allowed(site),
    @term_at(site) else :forever,
    today,
  )
}

pub spec fn findings_at(findings: [Finding], site: Site) -> [Finding] {
  findings.filter(finding => finding.violation.site() == site)
}

// The status is true of a violation that has this allowance, or has none.
pub spec fn Finding.is_true(self, partner: Mark?, lasting: Term, today: Date) -> Bool {
  allowed = partner else return @status is :new
  (excess, lasts) = (@violation.excess, term.lasts(lasting, today))
  has_allowed_value = allowed.pin is none or allowed.pin == @violation.pin
  match @status {
    :inherited => lasts and excess == allowed.excess and has_allowed_value
    :improved(was) => lasts and was == allowed.excess and excess < was
    :worsened(was) => lasts and was == allowed.excess and excess > was
    :changed => lasts and excess == allowed.excess and not has_allowed_value
    :expired(last_day) => lasting == :through(last_day) and last_day < today
    :new => false
  }
}

// A finding doesn't show its allowance's pin, so this says which allowance each one had.
pub spec data Account { findings: List<Finding>, partners: List<Mark?> }

pub spec fn Account.is_true(
  self,
  fixed: [Mark],
  allowed: [Mark],
  lasting: Term,
  today: Date,
) -> Bool {
  @partners.size == @findings.size
    and (every i, finding in @findings { finding.is_true(@partners[i], lasting, today) })
    and pairing.uses_each_once(@partners, fixed, allowed)
    and pairing.keeps_exact_matches(@partners, fixed, @findings.map(each => each.violation.mark()))
}

// One site's findings, and its allowances that are reported as fixed, are a true account of what
// became of the allowances that it had.
pub spec fn explains(
  findings: [Finding],
  fixed: [Mark],
  allowed: [Mark],
  lasting: Term,
  today: Date,
) -> Bool {
  opaque

  // Violations are new, or allowances fixed, just as far as they outnumber the others.
  findings.count(finding => finding.status is :new) == max(findings.size - allowed.size, 0)
    and fixed.size == max(allowed.size - findings.size, 0)
    and any account: Account {
      is_permutation(account.findings, findings) and account.is_true(fixed, allowed, lasting, today)
    }
}
