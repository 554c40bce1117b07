// The definitions and lemmas that only serve the proofs about `review`.

part of ratchet

spec fn all_tolerated(findings: [Finding], site: Site) -> Bool {
  every finding in findings {
    if finding.violation.site() == site { finding.status.is_tolerated() }
  }
}

spec fn has_no_repeats(entries: [Entry]) -> Bool {
  every j in 0..entries.size {
    every i in 0..j { entries[i].index != entries[j].index }
  }
}

// There's one entry for each of the site's violations, and no other.
spec fn lists_site(entries: [Entry], violations: [Violation], site: Site) -> Bool {
  has_no_repeats(entries)
    and (every entry in entries {
      entry.index < violations.size
        and violations[entry.index].site() == site
        and violations[entry.index].mark() == entry.mark
    })
    and (every index, violation in violations {
      if violation.site() == site {
        any entry in entries { entry.index == index }
      }
    })
    and every level: Level {
      entries.count(entry => entry.mark.reaches(level)) == occurrences(violations, site, level)
    }
}

spec fn findings_of(entries: [Entry], findings: [Finding]) -> [Finding] {
  require every entry in entries { entry.index < findings.size }

  entries.map(entry => findings[entry.index])
}

// At a site with no allowances, everything is new.
proof fn explains_new(findings: [Finding], today: Date) {
  require every finding in findings { finding.status is :new }
  claim explains(findings, [], [], :forever, today)

  account = Account { findings, partners: findings.map(_ => none) }
  prove account.is_true([], [], :forever, today)
}

proof fn explains_in_any_order(
  findings: [Finding],
  other_findings: [Finding],
  fixed: [Mark],
  other_fixed: [Mark],
  allowed: [Mark],
  lasting: Term,
  today: Date,
) {
  require is_permutation(findings, other_findings), is_permutation(fixed, other_fixed)
  require explains(findings, fixed, allowed, lasting, today)
  claim explains(other_findings, other_fixed, allowed, lasting, today)
}

proof fn sorting_keeps_marks(a: [Allowance], b: [Allowance], site: Site) {
  require is_permutation(a, b)
  claim is_permutation(marks_at(a, site), marks_at(b, site))
}

// Judging one site leaves the findings of another alone.
proof fn same_at_site(a: [Finding], b: [Finding], site: Site) {
  require a.size == b.size,
    every i in 0..a.size {
      a[i] == b[i] or (a[i].violation.site() != site and b[i].violation.site() != site)
    }

  claim findings_at(a, site) == findings_at(b, site)
}

// A site's entries lead to each of its findings once.
proof fn entries_find_site(
  entries: [Entry],
  violations: [Violation],
  findings: [Finding],
  site: Site,
) {
  require lists_site(entries, violations, site), findings.size == violations.size
  require every index, finding in findings { finding.violation == violations[index] }
  claim is_permutation(findings_of(entries, findings), findings_at(findings, site))

  prove every finding: Finding {
    findings_of(entries, findings).count_of(finding)
      == findings_at(findings, site).count_of(finding)
  } by {
    count_by_entries(entries, findings, site, finding, findings.size)
  }
}

proof fn count_by_entries(
  entries: [Entry],
  findings: [Finding],
  site: Site,
  wanted: Finding,
  done: Int,
) {
  require 0 <= done <= findings.size, has_no_repeats(entries)
  require every entry in entries {
    entry.index < findings.size and findings[entry.index].violation.site() == site
  }

  require every index, finding in findings {
    if finding.violation.site() == site {
      any entry in entries { entry.index == index }
    }
  }

  claim entries.count(entry => entry.index < done and findings[entry.index] == wanted)
    == findings_at(findings[..done], site).count_of(wanted)
  decreases done

  if done > 0 {
    count_by_entries(entries, findings, site, wanted, done - 1)
    if entries.find_where(entry => entry.index == done - 1) is some(at) {
      count_differs_at(
        entries,
        at,
        entry => entry.index < done and findings[entry.index] == wanted,
        entry => entry.index < done - 1 and findings[entry.index] == wanted,
      )
    }
  }
}

// What `pair` claims of partners is true of the statuses that are made from them.
proof fn pairing_explains(
  findings: [Finding],
  found: [Mark],
  partners: [Mark?],
  unused: [Mark],
  allowed: [Mark],
  lasting: Term,
  today: Date,
) {
  require findings.size == found.size, partners.size == found.size
  require every i, finding in findings {
    finding.violation.mark() == found[i]
      and finding.status == status_of(found[i], partners[i], lasting, today)
  }

  require pairing.uses_each_once(partners, unused, allowed), pairing.is_worst_first(unused)
  require partners.count(partner => partner is none) == max(found.size - allowed.size, 0)
  require unused.size == max(allowed.size - found.size, 0),
    pairing.keeps_exact_matches(partners, unused, found)
  claim explains(findings, unused, allowed, lasting, today)

  prove Account { findings, partners }.is_true(unused, allowed, lasting, today)
}

internal proof fn nothing_changed(
  baseline: Baseline,
  violations: [Violation],
  review: Review,
  today: Date,
) {
  require baseline.holds_just(violations),
    review.findings.map(finding => finding.violation) == violations
  require every site: Site {
    baseline.is_explained_by(review.findings, review.fixed, site, today)
  }

  claim review.fixed.size == 0
  claim every finding in review.findings { finding.status is :inherited | :expired(_) }

  prove every site: Site {
    shows_no_change(findings_at(review.findings, site), marks_at(review.fixed, site))
  } by {
    site_is_unchanged(baseline, violations, review, site, today)
  }

  prove every each in review.fixed { marks_at(review.fixed, each.site()).size > 0 }
}

spec fn shows_no_change(findings: [Finding], fixed: [Mark]) -> Bool {
  fixed.size == 0 and every finding in findings { finding.status is :inherited | :expired(_) }
}

proof fn site_is_unchanged(
  baseline: Baseline,
  violations: [Violation],
  review: Review,
  site: Site,
  today: Date,
) {
  require baseline.holds_just(violations),
    review.findings.map(finding => finding.violation) == violations
  require baseline.is_explained_by(review.findings, review.fixed, site, today)
  claim shows_no_change(findings_at(review.findings, site), marks_at(review.fixed, site))

  findings = findings_at(review.findings, site)
  allowed = baseline.allowed(site)
  marks_of_findings(review.findings, site)
  explains_no_change(
    findings,
    marks_at(review.fixed, site),
    allowed,
    baseline.term_at(site) else :forever,
    today,
  )
}

proof fn marks_of_findings(findings: [Finding], site: Site) {
  claim findings_at(findings, site).map(finding => finding.violation.mark())
    == found_at(findings.map(finding => finding.violation), site)
  decreases findings.size

  if findings.size > 0 { marks_of_findings(findings[..findings.size - 1], site) }
}

proof fn explains_no_change(
  findings: [Finding],
  fixed: [Mark],
  allowed: [Mark],
  lasting: Term,
  today: Date,
) {
  require explains(findings, fixed, allowed, lasting, today)
  require is_permutation(findings.map(finding => finding.violation.mark()), allowed)
  claim shows_no_change(findings, fixed)

  prove every account: Account {
    if is_permutation(account.findings, findings)
        and account.is_true(fixed, allowed, lasting, today) {
      every finding in findings { finding.status is :inherited | :expired(_) }
    }
  } by {
    found = account.findings.map(each => each.violation.mark())
    pairing.exact_matches_keep_their_own(account.partners, fixed, found, allowed)
  }
}
