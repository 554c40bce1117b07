// What the scripts measure of their own process.

import unix { Process }

// Scripts run side by side, so the clock would count the others' work too.
pub fn cpu_micros() -> Int {
  :ok(user, system, _) = Process.resource_usage() else panic("the usage should be known")
  user + system
}

pub fn peak_megabytes() -> Int {
  :ok(_, _, peak) = Process.resource_usage() else panic("the usage should be known")
  peak / 1_000_000
}
