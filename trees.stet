// Finds the values inside a JSON value by a pointer's tokens. It knows nothing of keys.

part proofs/trees

import json { Tree }
import ./pointer

// The item or the member that one token leads to, if there is one.
pub fn child(value: Tree, token: Str) -> read Tree? {
  claim identical(result, child_at(value, token))

  if value is :list(items) { items.get(try pointer.index(token)) } else { value.get(token) }
}

// A list's items, or an object's values.
pub fn children(value: Tree) -> [Tree] {
  claim every index, inner in result { identical(child_at(value, token_of(value, index)), inner) }
  claim every token: Text {
    child_at(value, token) is none
      or any index in 0..result.size { token == token_of(value, index) }
  }

  match value {
    :list(items) => items
    :object(fields) => fields.values
    else => []
  }
}

// The token that leads to `children(value)[index]`.
pub fn token_at(value: Tree, index: Size) -> Text {
  claim result == token_of(value, index)

  if value is :object(fields) { fields.names[index] } else { "{index}" }
}

pub fn descendant(value: Tree, tokens: [Text]) -> read Tree? {
  var inner: read Tree = value
  for token in tokens { inner = try child(inner, token) }
  inner
}
