test "a pointer is split at its slashes, and then unescaped" {
  expect tokens("").is_empty()
  expect tokens("/") == [""]
  expect tokens("/lines/0//é") == ["lines", "0", "", "é"]
  expect tokens("/a~1b/m~0n/~01") == ["a/b", "m~n", "~1"]
}

test "other text is refused" {
  text = each("lines/0", "#/lines", "/a~", "/a~2", "/~~0")
  expect tokens(text) fails :malformed(_)
}

test "any name can be escaped" (name: Text) {
  expect tokens("/" + name.replace("~", "~0").replace("/", "~1")) == [name]
}

test index {
  "0"                       => 0
  "12"                      => 12
  "10"                      => 10
  "01"                      => none
  "00"                      => none
  ""                        => none
  "-"                       => none
  "-1"                      => none
  "99999999999999999999999" => none
}

test "an error names its pointer" {
  expect "{PointerError.malformed("sku")}" == `"sku" should be empty or a path such as /lines/0/sku`
  expect "{PointerError.no_such_item("/a/9")}"
    == `"/a/9" names a list item that the record doesn't have`
  expect "{PointerError.no_such_part("/sise")}"
    == `"/sise" is marked as optional, but isn't one of the key's parts`
}
