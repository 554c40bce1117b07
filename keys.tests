test "a declaration that could never match is refused" {
  var keys = Keys.new()
  expect keys.add("lines", ["/sku"]) fails :malformed("lines")
  expect keys.add("/lines", ["sku"]) fails :malformed("sku")
  expect keys.add("/a/**/b", ["/id"]) fails :malformed("/a/**/b")
  expect keys.lists.is_empty()
}

test "only a part of the key can be optional" {
  var keys = Keys.new()
  expect keys.add("/lines", ["/sku", "/size"], optional: ["/sise"]) fails :no_such_part("/sise")
  expect keys.add("/lines", [], optional: [""]) fails :no_such_part("")
  expect keys.lists.is_empty()
}
