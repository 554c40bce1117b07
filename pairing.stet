// Decides which allowance belongs to which occurrence, where a rule is broken several times at one
// location. Such occurrences differ only in their excess.

// How far a value is beyond its rule's limit, in a unit of the rule's choosing. More is worse.
pub type Excess = Int where it >= 0

pub data Pairing {
  // For each occurrence, the excess that its allowance permits, or none if it didn't get one.
  partners: List<Excess?>,

  // The allowances that no occurrence got.
  unused: List<Excess>,
}

// Both lists have to be sorted with the worst first.
//
// Each occurrence gets the tightest free allowance that covers it. That covers as many as possible,
// and leaves an unchanged occurrence with its own allowance, so the blame falls on what changed.
pub fn pair(found: [Excess], allowed: [Excess]) -> Pairing {
  // `free` has the untaken allowances of allowed[..next], which all cover the current occurrence.
  var partners = List<Excess?>(), free = List<Excess>(), next = 0
  for excess in found {
    while next < allowed.size and allowed[next] >= excess {
      free.push(allowed[next])
      next += 1
    }

    partners.push(free.pop())
  }

  // What's left is too tight for any uncovered occurrence, so those have outgrown it.
  free.extend(allowed[next..])
  var outgrown = 0
  for edit partner in partners {
    if partner is none and outgrown < free.size {
      partner = free[outgrown]
      outgrown += 1
    }
  }

  Pairing { partners, unused: copy free[outgrown..] }
}

// Returns the allowances that are left when none may be worse, or more numerous, than what was
// found. All three lists have the worst first.
pub fn still_needed(found: [Excess], allowed: [Excess]) -> List<Excess> {
  List.filled_by(min(found.size, allowed.size), rank => min(found[rank], allowed[rank]))
}
