// Writes the JSON that a value will have once it's sorted.

part of sorting

// A sorted value's JSON. Once that's part of its parent's, only its place there is kept.
type Spelling = unknown | own(Text) | in_parent(from: Size, to: Size)

fn Spelling.text(self, around: Str) -> Str? {
  match self {
    :unknown => none
    :own(text) => text
    :in_parent(from, to) => around[from..to]
  }
}

// What `canonical.spelled` would give for the value, once it's sorted. To call that would spell a
// nested list again for each list around it.
fn Layout.spelled(edit self, value: Tree, around: Str) -> Text {
  if @spelling.text(around) is some(known) { return known }
  var text = ""
  @write(value, edit text)
  @spelling = :own(text)
  text
}

fn Layout.write(edit self, value: Tree, edit out: Text) {
  if @spelling is :own(text) { return out.add(text) }
  (start, values) = (out.size, children(value))
  names = if value is :object(fields) {
    fields.names.map(name => canonical.spelled(name))
  } else {
    []
  }

  var indexes = copy (@order?.indexes else List<Size>.filled_by(values.size, index => index))

  // Members go by their names as they're written, without the closing quote.
  if value is :object(_) {
    indexes.sort_by(index => names[index][..names[index].size - 1])
  }

  out.push(if value is :object(_) { '{' } else { '[' })
  for done, index in indexes {
    if done > 0 { out.push(',') }
    if value is :object(_) { out.add("{names[index]}:") }
    if edit @inner.get(token_at(value, index)) is some(inner) {
      from = out.size - start
      inner.write(values[index], edit out)
      inner.spelling = :in_parent(from, out.size - start)
    } else {
      out.add(canonical.spelled(values[index]))
    }
  }

  out.push(if value is :object(_) { '}' } else { ']' })
}
