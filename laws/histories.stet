// What no series of calls can do to a baseline.

part of proved

// Every call that makes a record's next baseline from its last.
pub type Step =
  | submit(Edit)
  | audit(List<Violation>)
  | tolerate(List<Violation>, Term)
  | reschedule(rule: Text, wanted: Term)
  | save_and_read

spec fn tolerates(step: Step, site: Site) -> Bool {
  step is :tolerate(violations, _) and occurrences(violations, site, Level.of(0)) > 0
}

spec fn reschedules(step: Step, site: Site) -> Bool {
  step is :reschedule(rule, _) and rule == site.rule
}

// Whatever else happens to a baseline, only tolerating a site's violations gives it more room or a
// new allowance, and only that or rescheduling its rule changes its term. So no series of
// edits enlarges or loosens a baseline.
pub fn take_steps(edit baseline: Baseline, steps: [Step]) {
  claim succeeds
  claim every site: Site {
    if not steps.any(step => tolerates(step, site)) {
      every level: Level {
        baseline.room(site, level) <= (old baseline).room(site, level)
      }
    }
  }

  claim every site: Site {
    if not steps.any(step => tolerates(step, site) or reschedules(step, site)) {
      baseline.term_at(site) is none or baseline.term_at(site) == (old baseline).term_at(site)
    }
  }

  for done, step in steps {
    invariant every site: Site {
      if not steps[..done].any(each => tolerates(each, site)) {
        every level: Level {
          baseline.room(site, level) <= (old baseline).room(site, level)
        }
      }
    }

    invariant every site: Site {
      if not steps[..done].any(each => tolerates(each, site) or reschedules(each, site)) {
        baseline.term_at(site) is none or baseline.term_at(site) == (old baseline).term_at(site)
      }
    }

    match step {
      :submit(change) => _ = submit(edit baseline, change)
      :audit(violations) => baseline = baseline.tightened(violations)
      :tolerate(violations, wanted) => baseline.tolerate(violations, wanted)
      :reschedule(rule, wanted) => baseline.reschedule(rule, wanted)
      :save_and_read => baseline = json.decode<Baseline>(json.encode(baseline))
    }
  }
}

// At each site that the steps don't tolerate again, the later violations are no more and no worse,
// and no value has been swapped for one that's as bad.
spec fn stays_fixed(earlier: [Violation], between: [Step], later: [Violation]) -> Bool {
  every site: Site {
    if not between.any(step => tolerates(step, site)) {
      every level: Level {
        occurrences(later, site, level) <= occurrences(earlier, site, level)
      }
    }
  }
}

// What an accepted edit fixed can't return, and what it improved can't slip back.
pub fn accepts_both(take start: Baseline, first: Edit, between: [Step], last: Edit) -> Bool {
  claim if succeeds and result { stays_fixed(first.violations, between, last.violations) }

  var baseline = start
  if not submit(edit baseline, first) { return false }
  take_steps(edit baseline, between)
  submit(edit baseline, last)
}

// Nor can what an audit found to be fixed or improved. But where it found a violation that wasn't
// covered, the old value may be restored, so there this is only about excesses.
pub fn accepts_after_audit(
  start: Baseline,
  found: [Violation],
  between: [Step],
  last: Edit,
) -> Bool {
  claim every site: Site {
    if succeeds and result and not between.any(step => tolerates(step, site)) {
      every level: Level {
        if level.left_out.size == 0 or start.has_room_for(found, site) {
          occurrences(last.violations, site, level) <= occurrences(found, site, level)
        }
      }
    }
  }

  var baseline = start.tightened(found)
  prove every site: Site {
    every level: Level {
      if level.left_out.size == 0 or start.has_room_for(found, site) {
        baseline.room(site, level) <= occurrences(found, site, level)
      }
    }
  } by {
    pairing.tightened_needs_no_more(
      baseline.allowed(site),
      found_at(found, site),
      start.allowed(site),
      level,
    )
  }

  take_steps(edit baseline, between)
  submit(edit baseline, last)
}

// Once a site's last day has passed, its violations are refused until its rule is rescheduled, or
// they're tolerated again.
pub fn accepts_late(take start: Baseline, between: [Step], last: Edit, site: Site) -> Bool {
  claim if succeeds
      and result
      and (old start).term_at(site) is some(:through(last_day))
      and last_day < last.day {
    occurrences(last.violations, site, Level.of(0)) == 0
      or between.any(step => tolerates(step, site) or reschedules(step, site))
  }

  var baseline = start
  take_steps(edit baseline, between)
  submit(edit baseline, last)
}

// No series of edits and audits lets in an edit that would have been refused before them.
pub fn lets_more_in(start: Baseline, between: [Step], last: Edit) -> Bool {
  claim if succeeds and between.all(step => step is :submit(_) | :audit(_) | :save_and_read) {
    not result
  }

  was_refused = start.review(last.violations, last.day).verdict is :refused
  var baseline = start
  take_steps(edit baseline, between)
  submit(edit baseline, last) and was_refused
}
