// Whatever a locator is asked, it holds no more than a few copies of each name in its record.

import bytes
import json
import ./helpers { keyed, locator_for }

// What's put around the record so far. Each list has other items too, and `keyless` has no ids.
type Layer = name | keyed | keyless | unkeyed
type Layers = List<Layer> where it.size <= 10
type NameSize = Int where 1 <= it <= 2000

// A name is in the record, its sorted copy, its layout, its JSON and the places, each rounded up.
const max_growth = 8

data Sample { record: Text, pointers: List<Text> }

fn Sample.inside(self, layer: Layer, name: Str) -> Sample {
  (before, after, step) = match layer {
    :name => ("\{\"{name}\":", Text("}"), "/{name}")
    :keyed => (
      Text(`{"children":[{"id":0,"in":`),
      "}" + `,{"id":1}`.repeat(9) + "]}",
      Text("/children/0/in"),
    )
    :keyless => (Text(`{"children":[`), ",7".repeat(9) + "]}", Text("/children/0"))
    :unkeyed => (Text("["), ",7".repeat(9) + "]", Text("/0"))
  }

  others = List.filled_by(10, index => step.replace("0", "{index}"))
  Sample { record: before + @record + after, pointers: others + @pointers.map(at => step + at) }
}

// The sizes of a record, and of its locator once that's been asked for what's there and what isn't.
fn sizes(layers: [Layer], name: Str) -> (Int, Int) {
  var sample = Sample { record: json.quote("a long value".repeat(500)), pointers: [""] }
  for layer in layers { sample = sample.inside(layer, name) }

  var locator = locator_for(sample.record, keyed("/**/children", ["/id"]))
  for at in sample.pointers {
    for asked in [at, "{at}/{name}/absent"] {
      _ = locator.violation("bad", asked, 1) catch _ {}
    }
  }

  (sample.record.size, bytes.memory_size(locator) else panic("a locator can be measured"))
}

test "longer names add to a locator in proportion" (layers: Layers, name_size: NameSize) {
  (short_record, short_locator) = sizes(layers, "x")
  (long_record, long_locator) = sizes(layers, "x".repeat(name_size))

  // One more byte may be enough to round up the room for that JSON, which is most of the record.
  expect long_locator - short_locator
    <= max_growth * (long_record - short_record) + short_record / 4
}

test "nor does a long name add to each of the large values that are under it" {
  layers = List.filled(30, Layer.unkeyed) + [Layer.name]
  expect sizes(layers, "x".repeat(2001)).1 - sizes(layers, "x").1 <= max_growth * 2000
}
