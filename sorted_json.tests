import random
import ./tests/helpers { any_tree, keyed }

// The tokens of this layout and of each one that's inside it.
fn Layout.paths(self) -> List<List<Text>> {
  var paths: List<List<Text>> = [[]]
  for token, inner in @inner { paths += inner.paths().map(path => [token] + path) }
  paths
}

test "it writes what canonical.spelled does, whatever it has written before" (seed: Int) {
  var rng = random.new(seed)
  value = Tree.list([:list([any_tree(rng.below(400), edit rng)])])
  sorted = Sorted.of(keyed(each("/**", "/**/0"), each([], ["/id"], ["/0/1"])), value, [])

  var layout = copy sorted.layout, paths = layout.paths()
  rng.shuffle(edit paths)
  for path in paths + paths {
    expect layout.spelled_at(value, path) == canonical.spelled(sorted.find(path))
    expect layout.spelled_at(value, path + ["absent"]) is none
  }
}
