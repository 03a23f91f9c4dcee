// What the scripts in this folder share. It has no main, so it isn't run as one of them.

import io

pub data BrokenRule { rule: Text }

// Fails the script, and names the rule, unless it holds.
pub fn insist(rule: Str, holds: Bool) {
  if not holds { fail BrokenRule { rule } }
}

// Returns the most bytes that the program has held, or none if the system doesn't say.
pub fn peak_memory() -> Int? {
  status = io.read("/proc/self/status") catch io.Error { reason: :missing, .. } { return none }
  line = try status.split('\n').first_where(line => line.starts_with("VmHWM:"))
  1024 * (try (try line.words().get(1)).to_int())
}
