// Which values an allowance covers.

part of proved

// A bad value is never swapped for another that's as bad. A violation only gets in if its site has
// an allowance that's larger, or that's as large and either unpinned or pinned to that very value.
pub fn accepts_value(baseline: Baseline, change: Edit, index: Size) -> Bool {
  require index < change.violations.size

  spec given = change.violations[index]
  claim if result {
    any mark in baseline.allowed(Site { rule: given.rule, location: given.location }) {
      mark.excess > given.excess
        or (mark.excess == given.excess and (mark.pin is none or mark.pin == given.pin))
    }
  }

  is_accepted = baseline.review(change.violations, change.day).verdict is :accepted(_)
  spec site = Site { rule: given.rule, location: given.location }
  spec mark = Mark { excess: given.excess, pin: given.pin }

  prove if is_accepted {
    any each in baseline.allowed(site) { each.permits(mark) }
  } by {
    pairing.fitting_has_cover(found_at(change.violations, site), baseline.allowed(site), mark)
  }

  is_accepted
}

// At a site with no pins, values make no difference to whether there's room.
pub proof fn unpinned_ignores_values(baseline: Baseline, violations: [Violation], site: Site) {
  require every mark in baseline.allowed(site) { mark.pin is none }
  claim baseline.has_room_for(violations, site) == every excess: Int {
    occurrences(violations, site, Level.of(excess)) <= baseline.room(site, Level.of(excess))
  }

  pairing.unpinned_fit_by_excess(found_at(violations, site), baseline.allowed(site))
}
