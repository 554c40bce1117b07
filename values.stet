// Pins a violation to what its pointer leads to in the record.

part of keys

// Makes the violation that a validator reports, at the location that `locate` gives, and pins it to
// the value that's there. It has no pin if the pointer leads to nothing.
pub fn Locator.violation(edit self, rule: Str, at: Str, excess: Excess) -> Violation
    fails PointerError {
  location = @locate(at)
  Violation { rule, location, excess, pin: @pin(pointer.tokens(at)) }
}

fn Locator.pin(self, tokens: [Text]) -> Pin? {
  var value: read Tree = @record
  for token in tokens { value = try child(value, token) }
  Pin.of(value)
}
