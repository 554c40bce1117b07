import ./tests/helpers { keyed, locator_for }

fn located(record: Str, at: Str) -> Text {
  var keys = keyed("/lines", ["/sku"])
  keys.add("/lines/*/taxes", ["/region/code", "/year"])
  keys.add("/lines/0/notes", [""])
  keys.add("/pair/1", [""])
  keys.add("/tags", [""])
  keys.add("/bag", [])
  keys.add("/notes", ["/id"], optional: ["/id"])
  keys.add("/**/children", ["/id"])
  keys.add("/children", ["/name"])
  var locator = locator_for(record, keys)
  "{locator.locate(at)}"
}

test "an item of a keyed list is named by its key" {
  order = `{"lines":[{"sku":"A"},{"sku":"B","taxes":[{"region":{"code":"eu"},"year":2027.0}]}]}`
  expect located(order, "") == "$"
  expect located(order, "/lines") == "$.lines"
  expect located(order, "/lines/1/taxes/0/rate") == `$.lines["B"].taxes["eu",2027].rate`
  expect located(`{"tags":["a",true]}`, "/tags/1") == "$.tags[true]"
  expect located(`{"bag":["a","b"]}`, "/bag/1") == "$.bag[]"
}

test "other lists are followed by position, and a number may be a member's name" {
  expect located(`{"steps":["a"]}`, "/steps/3") == "$.steps[#3]"
  expect located(`{"old":{"tags":["a"]}}`, "/old/tags/0") == "$.old.tags[#0]"
  expect located(`{"lines":{"0":1}}`, "/lines/0") == "$.lines.0"
  expect located("\{}", "/lines/0") == "$.lines.0"
}

test "a pattern can name a position, but not in a keyed list" {
  expect located(`{"pair":[["a"],["b"]]}`, "/pair/0/0") == "$.pair[#0][#0]"
  expect located(`{"pair":[["a"],["b"]]}`, "/pair/1/0") == `$.pair[#1]["b"]`
  expect located(`{"lines":[{"sku":"A","notes":["x"]}]}`, "/lines/0/notes/0")
    == `$.lines["A"].notes[#0]`
}

test "a pattern can match at any depth, and the first match applies" {
  tree = `{"children":[{"id":1,"name":"a","children":[{"id":2}]}]}`
  expect located(tree, "/children/0/children/0") == "$.children[1].children[2]"
}

test "items that lack an optional key share a location, wherever they stand" {
  order = `{"notes":[{},{"id":null},7]}`
  expect located(order, "/notes/{each(0..3)}/id") == "$.notes[null].id"
}

test "a keyed list is noticed however deep in a key it is" {
  order = `{"lines":[{"sku":{"children":[1,2]}},{"sku":[0,{"a":{"children":[]}}]}]}`
  expect located(order, "/lines/{each(0, 1)}/sku") fails PointerError.keyed_list_in_key(_, "/sku")
}

test "a key may be a list, or an object whose members are in any order" {
  order = `{"lines":[{"sku":[1,2]},{"sku":{"a":1,"b":[]}},{"sku":{"b":[],"a":1.0}}]}`
  expect located(order, "/lines/0/sku") == "$.lines[[1,2]].sku"
  expect located(order, "/lines/{each(1, 2)}/sku") == `$.lines[{"a":1,"b":[]}].sku`
}

test "a pointer to a keyed item that isn't there is refused" {
  at = each("/lines/1", "/lines/-", "/lines/sku")
  expect located(`{"lines":[{"sku":"A"}]}`, at) fails PointerError.no_such_item(_)
}

test "a position that's spelled another way can't get past a pattern" {
  expect located(`{"pair":[["a"],["b"]]}`, "/pair/01/0") fails PointerError.no_such_item(_)
  expect located(`{"pair":{"01":1}}`, "/pair/01") == "$.pair.01"
}

test "a key is the same as one that's given by hand" (sku: Text, number: Int) {
  order = "\{\"lines\":[\{\"sku\":{json.quote(sku)}},\{\"sku\":{number}}]}"
  lines = Location.root().member("lines")
  expect located(order, "/lines/0") == "{lines.item(sku)}"
  expect located(order, "/lines/1") == "{lines.item(number)}"
}

test "a locator doesn't mix up the items that it has met" {
  record = `[{"id":1,"a":[{"id":2}]},{"id":1,"a":[{"id":3}]}]`
  var locator = locator_for(record, keyed("/**", ["/id"]))
  expect ["/0/a/0", "/1/a/0", "/0/a/0"].map(at => "{locator.locate(at)}")
    == ["$[1].a[2]", "$[1].a[3]", "$[1].a[2]"]
}

test "a long path isn't copied into each violation that's under it" {
  name = "x".repeat(25_000)
  parent = `{"id":"` + "x".repeat(250) + `","children":[`
  (record, at) = each(
    ("\{\"{name}\":[0]}", "/{name}/0"),
    (parent.repeat(47) + `{"id":0}` + "]}".repeat(47), "/children/0".repeat(47)),
  )
  expect located(record, at).size < 2_000
}

test "a locator doesn't mix up the values that it has pinned, and only remembers large ones" {
  record = `{"a/b":"a long text","a":{"b":"another long text"},"a long name":[1,2]}`
  var locator = locator_for(record, Keys.new())
  for _ in 0..2 {
    expect ["/a~1b", "/a/b", "/a long name/0", "/a/c"].map(
      at => locator.violation("bad", at, 1).pin
    ) == [Pin.of("a long text"), Pin.of("another long text"), Pin.of(1), none]
  }

  expect locator.cached_pins.values() == [Pin.of("a long text"), Pin.of("another long text")]
}
