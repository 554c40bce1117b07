// What a locator does with an item whose key can't be read.

import json
import ratchet { Baseline, Keys, Locator, PointerError, Violation }
import ./helpers { keyed, locator_for, today }

const odd_lines: Text =
  `{"lines":[{"quantity":25},{"sku":null,"quantity":12},{"sku":"jam","quantity":11},7]}`

fn refusal(edit locator: Locator, at: Str) -> PointerError? {
  _ = locator.locate(at) catch error { return error }
  none
}

test "a misspelled key is refused" {
  var locator = locator_for(`{"lines":[{"sku":"tea","quantity":25}]}`, keyed("/lines", ["/skew"]))
  at = each("/lines/0/quantity", "/lines/0")
  expect refusal(edit locator, at) == :missing_key_part(at, "/skew")
  expect refusal(edit locator, at).map(error => "{error}")
    == "\"{at}\" reaches an item whose key's part \"/skew\" is missing"
  expect "{locator.locate("/lines")}" == "$.lines"
}

test "only the items on a pointer's way need their keys, and null isn't missing" {
  var locator = locator_for(odd_lines, keyed("/lines", ["/sku"]))
  for at in ["/lines/0/quantity", "/lines/0/sku", "/lines/3"] {
    expect refusal(edit locator, at) == :missing_key_part(at, "/sku")
  }

  expect "{locator.locate("/lines/1/quantity")}" == "$.lines[null].quantity"
  expect "{locator.locate("/lines/2/quantity")}" == `$.lines["jam"].quantity`
}

test "a part is missing if a step on the way to it is null, or is past a list's end" {
  (order, part) = each(
    (`{"lines":[{"product":null}]}`, "/product/id"),
    (`{"lines":[{"codes":["a"]}]}`, "/codes/1"),
    (`{"lines":[{"a":{"b":1}}]}`, "/a~1b"),
  )
  var locator = locator_for(order, keyed("/lines", [part]))
  expect refusal(edit locator, "/lines/0") == :missing_key_part("/lines/0", part)
}

test "a value isn't taken for null because it's empty or out of range" {
  sku = each(`""`, `"null"`, "[]", "[null]", "\{}", "false", "0", "1e999", "-1e999", "1e-999")
  var locator =
    locator_for("\{\"lines\":[\{\"sku\":{sku}},\{\"sku\":null}]}", keyed("/lines", ["/sku"]))
  expect locator.locate("/lines/0") != locator.locate("/lines/1")
}

test "one part can be optional while another isn't" {
  var locator = locator_for(
    `{"lines":[{"sku":"tea"},{"size":2}]}`,
    keyed("/lines", ["/sku", "/size"], optional: ["/size"]),
  )
  expect "{locator.locate("/lines/0")}" == `$.lines["tea",null]`
  expect refusal(edit locator, "/lines/1") == :missing_key_part("/lines/1", "/sku")
}

test "an optional part that's missing counts as null, as it does in saved baselines" {
  var locator = locator_for(odd_lines, keyed("/lines", ["/sku"], optional: ["/sku"]))
  expect "{locator.locate("/lines/0/sku")}" == "$.lines[null].sku"

  baseline = json.decode_strict<Baseline>(
    `[{"rule":"max_quantity","location":"$.lines[null].quantity","excess":15,"term":"forever"}]`
  )
  location = locator.locate("/lines/0/quantity")
  review = baseline.review([Violation { rule: "max_quantity", location, excess: 15 }], today())
  expect review.verdict == :accepted(baseline) and review.findings[0].status is :inherited
}

fn group_keys(parts: [Str], optional: [Str] = []) -> Keys {
  var keys = keyed("/groups", parts, optional)
  keys.add("/groups/*/members", [""])
  keys
}

const groups: Text =
  `{"groups":[{"name":"red","size":25,"members":["ann"]},{"name":"blue","size":3,"members":[]}]}`

test "a part that holds a keyed list or is inside one is refused, even if it's optional" {
  part = each("/members", "/members/0", "")
  at = each("/groups/0/size", "/groups/1/size")
  var locator = locator_for(groups, group_keys([part], optional: each([], [part])))
  expect refusal(edit locator, at) == :keyed_list_in_key(at, part)
}

test "the message gives the pointer, the part and the reason" {
  var locator = locator_for(groups, group_keys(["/name", "/members/0"]))
  expect refusal(edit locator, "/groups/1/size").map(error => "{error}")
    == `"/groups/1/size" reaches an item whose key's part "/members/0" `
      + "holds a keyed list or is inside one"
}

test "a part is missing if the keyed list that it would hold or be in is absent" {
  (record, part) = (`{"groups":[{"size":25}]}`, each("/members", "/members/0"))
  var strict = locator_for(record, group_keys([part]))
  var lenient = locator_for(record, group_keys([part], optional: [part]))
  expect refusal(edit strict, "/groups/0") == :missing_key_part("/groups/0", part)
  expect "{lenient.locate("/groups/0")}" == "$.groups[null]"
}

test "an item may hold a keyed list outside its key" {
  var locator = locator_for(groups, group_keys(["/name"]))
  expect "{locator.locate("/groups/0/members/0")}" == `$.groups["red"].members["ann"]`
}

test "a misspelled optional part or list isn't noticed, as README.md warns" {
  order = `{"lines":[{"sku":"tea"},{"sku":"jam"}]}`
  var by_null = locator_for(order, keyed("/lines", ["/skew"], optional: ["/skew"]))
  expect "{by_null.locate("/lines/{each(0, 1)}")}" == "$.lines[null]"

  var by_position = locator_for(order, keyed("/lnes", ["/sku"]))
  expect "{by_position.locate("/lines/1")}" == "$.lines[#1]"
}
