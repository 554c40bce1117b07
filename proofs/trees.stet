// Says what tokens lead to, for the claims about trees and about locators.

part of trees

// What a pointer's tokens lead to, if anything.
pub spec fn value_at(record: Tree, tokens: [Text]) -> Tree? {
  token = tokens.last() else return record
  child_at(try value_at(record, tokens[..tokens.size - 1]), token)
}

pub spec fn child_at(parent: Tree, token: Str) -> Tree? {
  if parent is :list(items) { items.get(try pointer.index(token)) } else { parent.get(token) }
}

pub spec fn token_of(parent: Tree, index: Int) -> Str {
  if parent is :object(fields) and fields.names.get(index) is some(name) { name } else { "{index}" }
}

pub proof fn first_step(value: Tree, tokens: [Text]) {
  require tokens.size > 0
  claim if child_at(value, tokens[0]) is some(inner) {
    identical(value_at(value, tokens), value_at(inner, tokens[1..]))
  } else {
    value_at(value, tokens) is none
  }

  decreases tokens.size

  if tokens.size > 1 { first_step(value, tokens[..tokens.size - 1]) }
}
