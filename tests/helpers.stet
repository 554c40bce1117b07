// The helpers that both tests and scripts use. A script can't import those in helpers.tests.

import json
import ratchet { Keys, Locator }

// Declares one keyed list. Others can be added to the result.
pub fn keyed(list: Str, parts: [Str], optional: [Str] = []) -> Keys {
  var keys = Keys.new()
  keys.add(list, parts, optional)
  keys
}

pub fn locator_for(record: Str, keys: Keys) -> Locator { keys.locator(json.parse(record).tree()) }
