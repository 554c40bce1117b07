// Numbers the paths into a record, so that a cache needn't hold a copy of a long name for each
// value that's under it.

pub type Place = Size

// The empty path.
pub const top: Place = 0

// A proof's own lists have no limit on their size, but one that's in a record does.
pub data Route { tokens: List<Text> }

pub type Places {
  // Each path is known by its parent's number and its last token.
  numbers: Map<(Place, Text), Place> = Map(),
  routes: ProofOnly<List<Route>> = proof_only([Route { tokens: [] }]),
}
  claim @routes.size == @numbers.size + 1 and @routes[top].tokens.size == 0
  claim every (parent, token), place in @numbers {
    parent < @routes.size
      and place < @routes.size
      and @routes[place].tokens == @routes[parent].tokens + [token]
  }

pub spec fn Places.route(self, place: Place) -> Route? { @routes.get(place) }

pub fn Places.new() -> Places { Places {} }

// This is none if the path has no number yet.
pub fn Places.find(self, tokens: [Text]) -> Place? {
  claim if result is some(found) { @route(found)?.tokens == tokens }

  var place = top
  for token in tokens { place = try @numbers.get((place, token)) }

  place
}

// Numbers the path if it's new. `start` is the place of its first `depth` tokens.
pub fn Places.add(edit self, tokens: [Text], start: Place = top, depth: Size = 0) -> Place {
  proved require depth <= tokens.size, @route(start)?.tokens == tokens[..depth]
  claim @route(result)?.tokens == tokens
  claim @routes.size >= old @routes.size and every i, route in old @routes { @routes[i] == route }

  var place = start
  for done in depth..tokens.size {
    invariant @route(place)?.tokens == tokens[..done]
    invariant @routes.size == @numbers.size + 1
    invariant every (parent, token), each in @numbers {
      parent < @routes.size
        and each < @routes.size
        and @routes[each].tokens == @routes[parent].tokens + [token]
    }

    next = @numbers.size + 1
    place = @numbers.get_or_insert((place, tokens[done]), next)
    if place == next {
      @routes = proof_only(@routes + [Route { tokens: tokens[..done + 1] }])
    }
  }

  place
}
