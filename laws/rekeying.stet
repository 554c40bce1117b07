// Changing a list's key puts off no deadline, and leaves no old allowance behind.

part of proved

// README.md's steps for changing a key, so keep the two alike. `violations` are the stored
// record's, under the new keys.
pub fn rekeyed(stored: Baseline, violations: [Violation]) -> Baseline {
  // Wherever a violation has moved to, it's allowed on no day that its old allowance wasn't.
  claim every was: Site {
    every now: Site {
      if was.rule == now.rule
          and stored.term_at(was) is some(before)
          and result.term_at(now) is some(after) {
        every day: Date { term.lasts(before, day) or not term.lasts(after, day) }
      }
    }
  }

  // Nor is a term made up.
  claim every now: Site {
    result.term_at(now) is none or any was: Site {
      was.rule == now.rule and stored.term_at(was) == result.term_at(now)
    }
  }

  // The allowances are just the violations of the rules that had any, so no old one is left.
  claim every now: Site {
    if any was: Site { was.rule == now.rule and stored.term_at(was) is not none } {
      is_permutation(result.allowed(now), found_at(violations, now))
    } else {
      result.allowed(now).size == 0
    }
  }

  var shortest = Map<Text, Term>()
  allowances = stored.allowances()
  for done, each in allowances {
    invariant every seen in allowances[..done] {
      shortest.get(seen.rule) is some(kept)
        and every day: Date { term.lasts(seen.term, day) or not term.lasts(kept, day) }
    }

    invariant every rule, kept in shortest {
      any seen in allowances { seen.rule == rule and seen.term == kept }
    }

    if shortest.get(each.rule) is some(:through(last_day)) and each.term.covers(last_day) {
      continue
    }

    shortest[each.rule] = each.term
  }

  var baseline = Baseline.new()
  for rule, lasting in shortest {
    invariant every site: Site {
      if shortest.has(site.rule) and not _rest.has(site.rule) {
        is_permutation(baseline.allowed(site), found_at(violations, site))
          and (baseline.term_at(site) is none or baseline.term_at(site) == shortest.get(site.rule))
      } else {
        baseline.term_at(site) is none
      }
    }

    proof one_rule_found(violations, rule)
    baseline.tolerate(violations.filter(each => each.rule == rule), lasting)
  }

  prove every site: Site {
    stored.term_at(site) is none
      or any each in allowances { each.rule == site.rule and stored.term_at(site) == each.term }
  } by {
    prove stored.term_at(site) is none or marks_at(allowances, site).size > 0
  }

  baseline
}

proof fn one_rule_found(violations: [Violation], rule: Str) {
  claim every site: Site {
    found_at(violations.filter(each => each.rule == rule), site)
      == if site.rule == rule { found_at(violations, site) } else { [] }
  }

  if violations.size > 0 { one_rule_found(violations[..violations.size - 1], rule) }
}
