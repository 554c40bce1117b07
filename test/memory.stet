// A locator doesn't keep a copy of a long name for each item that's under it.

import json
import ratchet { Keys }
import unix { Process }

const max_megabytes = 200

fn main() {
  start = Clock.monotonic()
  name = "x".repeat(100_000)
  children = List.filled_by(20_000, id => json.object().put("id", id).finish())
  record = "\{\"{name}\":\{\"children\":[{children.join(",")}]}}"

  var keys = Keys.new()
  keys.add("/**/children", ["/id"])
  var locator = keys.locator(json.parse(record).tree())
  for index in 0..children.size {
    _ = locator.violation("bad", "/{name}/children/{index}/id", 1)
  }

  :ok(_, _, peak) = Process.resource_usage() else panic("the peak should be known")
  (megabytes, ms) = (peak / 1_000_000, (Clock.monotonic() - start).ms())
  Console.print("20,000 keyed items under one long name: {megabytes} MB, {ms} ms")
  if megabytes >= max_megabytes { panic("it should take under {max_megabytes} MB") }
}
