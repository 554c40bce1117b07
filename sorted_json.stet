// Writes the JSON that a value will have once it's sorted, for the ranking to compare.
//
// This has to match `canonical.spelled` of the sorted value byte for byte, or items would change
// places and saved pins would stop matching. sorted_json.tests compares the two. It's a second
// writer because that one would spell a nested list again for each list around it, while this keeps
// what it has written.

part of sorting

// The JSON that's been written for a value. Once that's part of its parent's, only its place there
// is kept. So inside a value that has its own, every layout's is in its parent's.
type Spelling = unknown | own(Text) | in_parent(from: Size, to: Size)

// The JSON of a value that isn't part of any other JSON yet.
fn Layout.spelled(edit self, value: Tree) -> Text {
  if @spelling is :own(text) { return text }
  var text = ""
  @write(value, edit text)
  @spelling = :own(text)
  text
}

// The JSON of what `tokens` lead to in such a value before it's sorted, if that has a layout.
fn Layout.spelled_at(edit self, value: Tree, tokens: [Text]) -> Text? {
  if @spelling is :own(text) { return try @excerpt(text, tokens) }
  token = tokens.first() else return @spelled(value)
  edit inner = @inner.get(token) else return none
  inner.spelled_at(try child(value, token), tokens[1..])
}

// The same, cut out of the JSON of the whole value.
fn Layout.excerpt(self, whole: Str, tokens: [Text]) -> Str? {
  var layout: read Layout = self, text = whole
  for token in tokens {
    layout = try layout.inner.get(token)
    :in_parent(from, to) = layout.spelling else panic("it was written with its parent")
    text = text[from..to]
  }

  text
}

fn Layout.write(edit self, value: Tree, edit out: Text) {
  if @spelling is :own(text) { return out.add(text) }
  (start, values) = (out.size, children(value))
  names = if value is :object(fields) {
    fields.names.map(name => canonical.spelled(name))
  } else {
    []
  }

  var indexes = copy (@order?.indexes else List<Size>.filled_by(values.size, index => index))

  // Members go by their names as they're written, without the closing quote.
  if value is :object(_) {
    indexes.sort_by(index => names[index][..names[index].size - 1])
  }

  out.push(if value is :object(_) { '{' } else { '[' })
  for done, index in indexes {
    if done > 0 { out.push(',') }
    if value is :object(_) { out.add("{names[index]}:") }
    if edit @inner.get(token_at(value, index)) is some(inner) {
      from = out.size - start
      inner.write(values[index], edit out)
      inner.spelling = :in_parent(from, out.size - start)
    } else {
      out.add(canonical.spelled(values[index]))
    }
  }

  out.push(if value is :object(_) { '}' } else { ']' })
}
