// How a baseline is written and read, as JSON or in any other format.

part of ratchet

import json { Json }

pub Allowance is Json

// It's saved as its sorted list of allowances, so equal baselines are saved as the same text.
pub Baseline is StandIn {
  fn stand_in(self) -> List<Allowance> { @allowances() }

  // To choose one of two terms would either put off a deadline or bring one forward.
  rejection = "must have one term for each rule and location"

  fn from_stand_in(take allowances: List<Allowance>) -> Baseline? {
    var grants = Map<Site, Grant>()
    for site, group in allowances.group_by(allowance => allowance.site()) {
      lasting = group[0].term
      if group.any(allowance => allowance.term != lasting) { return none }
      excesses = group.map(allowance => allowance.excess).sorted_by(excess => -excess)
      grants[site] = Grant { excesses, term: lasting }
    }

    Baseline { grants }
  }
}
