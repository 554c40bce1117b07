// Reads JSON Pointers (RFC 6901), such as /lines/0/sku, which is how most validators say where.

pub type PointerError =
  | malformed(Text)
  | no_such_item(Text)
  | no_such_part(Text)
  | missing_key_part(pointer: Text, part: Text)
  | keyed_list_in_key(pointer: Text, part: Text)

pub PointerError is Shown {
  fn text(self) -> Text {
    match self {
      :malformed(pointer) => "\"{pointer}\" should be empty or a path such as /lines/0/sku"
      :no_such_item(pointer) => "\"{pointer}\" names a list item that the record doesn't have"
      :no_such_part(part) => "\"{part}\" is marked as optional, but isn't one of the key's parts"
      :missing_key_part(pointer, part) =>
        "\"{pointer}\" reaches an item whose key's part \"{part}\" is missing"
      :keyed_list_in_key(pointer, part) =>
        "\"{pointer}\" reaches an item whose key's part \"{part}\" "
          + "holds a keyed list or is inside one"
    }
  }
}

// The empty pointer has no tokens, and means the whole value.
pub fn tokens(pointer: Str) -> List<Text> fails PointerError {
  if pointer.is_empty() { return [] }
  rest = pointer.strip_prefix("/") else fail :malformed(pointer)
  if rest.count("~") != rest.count("~0") + rest.count("~1") { fail :malformed(pointer) }
  rest.split('/').map(token => unescaped(token))
}

fn unescaped(token: Str) -> Text {
  if not token.has('~') { return token }

  // In the other order, ~01 would become / and not ~1.
  token.replace("~1", "/").replace("~0", "~")
}

// An index has no leading zeros. If 01 were item 1, a pattern that names item 1 would miss it, and
// the keyed lists inside that item would silently be followed by position.
pub fn index(token: Str) -> Size? {
  claim every n: Size { (result == n) == (token == "{n}") } by { one_decimal(token) }

  if token.size > 1 and token.starts_with("0") { return none }
  Size.of(try token.parse_digits(10))
}
