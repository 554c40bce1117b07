// Pins records whose keyed lists are nested as deep as the JSON reader allows.

import ../tests/helpers { keyed, locator_for }
import ./usage { cpu_micros }

fn ones(count: Size) -> Text { "[" + List.filled(count, "1").join(",") + "]" }

// Makes a violation at each pointer. The first has to have this pin.
fn measure(title: Str, list: Str, key: Str, record: Str, pointers: [Text], pin: Str) {
  start = cpu_micros()
  var locator = locator_for(record, keyed(list, [key]))
  pins = pointers.filter_map(at => locator.violation("bad", at, 1).pin)
  ms = (cpu_micros() - start) / 1000
  Console.print("{title}: {ms} ms")
  if "{pins[0]}" != "sha256:{pin}" { panic("the pin should be as it always was") }
  if ms > 5000 { panic("it should take a few seconds at most") }
}

fn measure_equal_keys() {
  var record = `{"id":0,"data":` + ones(100_000) + "}"
  for _ in 0..48 {
    record = `{"id":0,"children":[` + `{"id":0},`.repeat(19) + record + "]}"
  }

  measure(
    "A violation at each of 48 nested lists with equal keys",
    "/**/children",
    "/id",
    record,
    List.filled_by(48, depth => "/children/19".repeat(depth) + "/children"),
    "fa67f177548bfcb22aec4515251ccf06d62552243e94332f61074b05e8309029",
  )
}

fn measure_lists_in_keys() {
  others = List.filled_by(19, index => ",\{\"id\":{index + 1}}").join("")
  var record = `{"id":0,"data":` + ones(500_000) + "}"
  for _ in 0..32 { record = `{"id":{"children":[` + record + others + "]}}" }
  measure(
    "32 lists that are each in the last one's key",
    "/**/children",
    "/id",
    record,
    [""],
    "f9bd81add0fcce8eb6827c323d4c5a8b9402c122ef2e3ecfce30b848288f3b04",
  )
}

fn measure_own_keys() {
  others = List.filled_by(19, index => ",[{index}]").join("")
  var record = ones(300_000)
  for _ in 0..95 { record = "[{record}{others}]" }
  measure(
    "96 nested lists whose items are their own keys",
    "/**",
    "",
    record,
    [""],
    "a0a68a221fbd5952d3bdda4b266a9a4702da9c18a4fc8270ee1f3f40498ae90b",
  )
}

fn main() {
  measure_own_keys()
  measure_lists_in_keys()
  measure_equal_keys()
}
