import json { Tree }
import ./tests/helpers { bobs_pin }

fn pin_of_json(source: Str) -> Pin { Pin.of(json.parse(source).tree()) }

test "a pin is the hash of its value's JSON" {
  expect "{Pin.of("bob at x")}" == bobs_pin
  expect "{pin_of_json(`{"b": 2.0, "a": 1}`)}"
    == "sha256:43258cff783fe7036d8a43033f830adfc60ec037382473548ac742b888292777"
  expect "{Pin.of(Tree.null)}"
    == "sha256:74234e98afe7498fb5daf1f36ac2d78acc339464f950703b8c019892f982b90b"
}

test "values are compared as JSON" {
  expect Pin.of(1) == Pin.of(1.0) and Pin.of(1) != Pin.of("1")
  expect Pin.of([1, 2]) != Pin.of([2, 1]) and Pin.of(["a"]) != Pin.of("a")
  expect pin_of_json(`[{"a":1,"b":{"c":2,"d":3}}]`) == pin_of_json(`[{"b":{"d":3,"c":2},"a":1}]`)
  expect pin_of_json(`"\u00e9"`) == Pin.of("é")
  expect pin_of_json("9007199254740993") != pin_of_json("9007199254740992")
}

test "a value may be nested deeply, or be any float" (number: F64) {
  var value = Tree.null
  for _ in 0..300 { value = :list([value]) }
  expect Pin.of(value) != Pin.of([value])
  expect Pin.of(number) != Pin.of(Tree.null)
}

test "a pin reads back" (value: Text) { expect Pin.read("{Pin.of(value)}") == Pin.of(value) }

test "no other text is a pin" {
  good = "{Pin.of("bob at x")}"
  bad = each(
    "",
    "sha256:da12",
    good + "0",
    good + "\n",
    good.trim_prefix("sha256:"),
    good.replace("sha256", "sha512"),
    good.replace("sha256", "SHA256"),
    good.replace("da12", "DA12"),
    good.replace("c3e6", "c3eg"),
    good.replace("c3e6", "c3é"),
  )
  expect Pin.read(bad) is none
}
