test "a location prints as a path" {
  line = Location.root().member("lines").item("A-1")
  expect "{Location.root()}" == "$"
  expect "{line.member("notes").position(0)}" == `$.lines["A-1"].notes[#0]`
  expect "{Location.root().member("first name").member("")}" == `$."first name".""`
  expect "{Location.root().item(7).item(("eu", 2))}" == `$[7]["eu",2]`
}

test "a key is compared by its value and its type" {
  root = Location.root()
  expect root.item(1.0) == root.item(1)
  expect root.item("1") != root.item(1)
  expect root.item(1) != root.position(1)
  expect root.item(("a", "b")) != root.item(`a","b`)
}

test "a long key is written as its hash" {
  root = Location.root()
  expect "{root.item("x".repeat(252))}" == `$["` + "x".repeat(252) + `"]`
  expect "{root.item("x".repeat(253))}"
    == "$[sha256:50484437e3edf75f8afbc43f294b7378d0b75b8db42f4fcb525fd9a9ee9f4570]"
  expect root.item("x".repeat(999) + "a") != root.item("x".repeat(999) + "b")
}

test "the start of a long path is written as its hash" {
  root = Location.root()
  expect "{root.member("x".repeat(1022))}" == "$." + "x".repeat(1022)
  expect "{root.member("x".repeat(1023))}"
    == "$(sha256:3abf3206ba02a842c6a22585e8aed0bb0d1e71e780c7c68de0259300f38e0d44)"
      + "x".repeat(513)
}

test "every character of a long path counts" {
  (usual, odd) = each(("x", "y"), ("é", "è"), ("🍵", "🍯"))
  var seen = Set<Location>()
  for at in 0..1500 {
    seen.add(Location.root().member(usual.repeat(at) + odd + usual.repeat(1499 - at)))
  }

  expect seen.size == 1500
}

test "any float can be a key" (key: F64) {
  root = Location.root()
  expect root.item(key) != root and root.item(0.0 / 0.0) != root.item(F64.infinity())
}

type Step = member(Text) | text_key(Text) | number_key(Int) | position(Size)

fn follow(steps: [Step]) -> Location {
  var location = Location.root()
  for step in steps {
    location = match step {
      :member(name) => location.member(name)
      :text_key(key) => location.item(key)
      :number_key(key) => location.item(key)
      :position(index) => location.position(index)
    }
  }

  location
}

test "different paths are different locations" (a: List<Step>, b: List<Step>) {
  expect (follow(a) == follow(b)) == (a == b)
}

test "a name or a key can't pose as several steps" {
  var steps: List<Step> = [:number_key(0), :position(0)]
  for text in ["", "a", "0", "#0", "a.a", `"a"`, `a"."a`, `a["a"]`, `a"]["a`, "a[0]", "a\\"] {
    steps.push(:member(text))
    steps.push(:text_key(text))
  }

  var seen = Set<Location>()
  for first in steps {
    seen.add(follow([first]))
    for second in steps { seen.add(follow([first, second])) }
  }

  expect seen.size == steps.size + steps.size * steps.size
}

test "a long path that was saved in full is read as the same location" (sizes: List<u16>) {
  var built = Location.root(), full = "$"
  for index, size in sizes {
    name = "é" + "x🍵".repeat(size % 500)
    built = built.member(name).item(size).position(index)
    full.add(".\"{name}\"[{size}][#{index}]")
  }

  expect Location.read(full) == built and Location.read("{built}") == built
}
