// However a record's keyed lists are nested, and whatever their keys are, pinning costs little more
// than hashing each value that's reported, and sorting the record a few times.

import json { Tree }
import ratchet { Pin }
import ../tests/helpers { keyed }
import ./usage { cpu_micros }

// The text around each level of a record, and the pointer from one level to the next.
data Nest { before: Text, after: Text, step: Text, levels: Size }

fn nests() -> List<Nest> {
  (equal, distinct) =
    (`,{"id":0}`.repeat(19), List.filled_by(19, id => ",\{\"id\":{id + 1}}").join(""))
  [
    Nest { before: `{"id":0,"in":[`, after: equal + "]}", step: "/in/0", levels: 47 },
    Nest { before: `{"id":0,"in":[`, after: distinct + "]}", step: "/in/0", levels: 47 },
    Nest { before: `{"id":[`, after: distinct + "]}", step: "/id/0", levels: 47 },
    Nest { before: "[", after: ",[[0]]".repeat(19) + "]", step: "/0", levels: 90 },
  ]
}

// What's innermost: a long list, a wide object, and lists whose halves are alike all the way down.
fn cores() -> List<Text> {
  var halves = "1"
  for _ in 0..5 { halves = "[{halves},{halves}]" }
  [
    "[" + List.filled_by(10_000, index => "{index * 7 % 10}").join(",") + "]",
    "\{" + List.filled_by(2000, index => "\"{index * 7 % 2000}\":[]").join(",") + "}",
    "[" + List.filled(160, halves).join(",") + "]",
  ]
}

// Makes a violation at each pointer that isn't refused, and returns the time as a percentage of
// what's allowed.
fn cost(record: Tree, key: [Str], pointers: [Text]) -> Int {
  var locator = keyed("/**", key, optional: key).locator(record), made = 0
  start = cpu_micros()
  for at in pointers {
    _ = locator.violation("bad", at, 1) catch :keyed_list_in_key(_, _) { continue }
    made += 1
  }

  middle = cpu_micros()
  for _ in 0..5 * made + 100 { _ = Pin.of(record) }
  100 * (middle - start) / (cpu_micros() - middle)
}

fn main() {
  keys: List<List<Str>> = [[], [""], ["/id"], ["/0", "/id/0"]]
  var worst = 0
  for n, nest in nests() {
    pointers = List.filled_by(nest.levels + 1, depth => nest.step.repeat(depth))
    for c, core in cores() {
      text = nest.before.repeat(nest.levels) + core + nest.after.repeat(nest.levels)
      record = json.parse(text).tree()
      for k, key in keys {
        percent =
          cost(record, key, if (n + c + k) % 2 == 0 { pointers } else { pointers.reversed() })
        if percent > 100 {
          Console.print("Nest {n}, core {c} and key {k} take {percent}% of what's allowed")
          panic("it should be quicker")
        }

        worst = max(worst, percent)
      }
    }
  }

  Console.print("The slowest shape takes {worst}% of what's allowed")
}
