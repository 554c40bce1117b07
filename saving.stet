// How a baseline is written and read, as JSON or in any other format.

part of ratchet

import json { Json }

// A pin that's been blanked mustn't be read as no pin, which would cover any value. Only
// `json.decode_strict` refuses one whose name is damaged. No option makes `json.decode` do that,
// and a reader of our own would lose the proof that a baseline reads back.
pub Allowance is Json { null_is_none = false }

// It's saved as its sorted list of allowances, so equal baselines are saved as the same text.
pub Baseline is StandIn {
  // Two baselines with the same list are equal, and no call shows the order of their sites.
  is_lossless = true

  fn stand_in(self) -> List<Allowance> {
    claim if Baseline.from_stand_in(result) returns read_back { read_back == self } by {
      list_reads_back(self, result)
    }

    @allowances()
  }

  // To choose one of two terms would either put off a deadline or bring one forward.
  rejection = "must have one term for each rule and location"

  fn from_stand_in(take allowances: List<Allowance>) -> Baseline? {
    claim (result is not none) == every a in allowances {
      every b in allowances { a.site() != b.site() or a.term == b.term }
    }

    // Whatever the list's order, no allowance is added, lost or changed.
    claim if result is some(baseline) {
      (every site: Site {
        is_permutation(baseline.allowed(site), marks_at(allowances, site))
      }) and every each in allowances { baseline.term_at(each.site()) == each.term }
    }

    var grants = Map<Site, Grant>()
    groups = allowances.group_by(allowance => allowance.site())
    for site, group in groups {
      invariant every other: Site {
        grants.has(other) == (groups.has(other) and not _rest.has(other))
      }

      invariant every other, grant in grants {
        is_permutation(grant.marks, marks_at(allowances, other))
      }

      invariant every each in allowances {
        if grants.get(each.site()) is some(grant) { grant.term == each.term }
      }

      lasting = group[0].term
      if group.any(allowance => allowance.term != lasting) { return none }
      var marks = group.map(allowance => allowance.mark())
      pairing.sort_worst_first(edit marks)
      prove group == allowances.filter(each => each.site() == site)
      prove group.map(allowance => allowance.mark()) == marks_at(allowances, site)
      prove is_permutation(marks, marks_at(allowances, site))
      grants[site] = Grant { marks, term: lasting }
    }

    Baseline { grants }
  }
}

proof fn list_reads_back(baseline: Baseline, allowances: List<Allowance>) {
  require baseline.is_listed_by(allowances)
  claim if Baseline.from_stand_in(allowances) returns read_back { read_back == baseline }

  if Baseline.from_stand_in(allowances) returns some(read_back) {
    prove every site: Site { read_back.allowed(site) == baseline.allowed(site) } by {
      pairing.has_one_order(read_back.allowed(site), baseline.allowed(site))
    }

    prove every site: Site { read_back.term_at(site) == baseline.term_at(site) }
  }
}
