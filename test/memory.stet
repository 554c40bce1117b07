// A locator doesn't keep a copy of a long name for each item that's under it.

import json
import ../tests/helpers { keyed, locator_for }
import ./usage { peak_megabytes }

const max_megabytes = 200

fn main() {
  start = Clock.monotonic()
  name = "x".repeat(100_000)
  children = List.filled_by(20_000, id => json.object().put("id", id).finish())
  record = "\{\"{name}\":\{\"children\":[{children.join(",")}]}}"

  var locator = locator_for(record, keyed("/**/children", ["/id"]))
  for index in 0..children.size {
    _ = locator.violation("bad", "/{name}/children/{index}/id", 1)
  }

  (megabytes, ms) = (peak_megabytes(), (Clock.monotonic() - start).ms())
  Console.print("20,000 keyed items under one long name: {megabytes} MB, {ms} ms")
  if megabytes >= max_megabytes { panic("it should take under {max_megabytes} MB") }
}
