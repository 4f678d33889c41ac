// Measures the memory that a sort adds. A process has only one peak, so each input needs a run of
// its own.

import unix { Process }

// The most memory that this process has had so far.
pub fn peak_bytes() -> Int {
  :ok(_, _, bytes) = Process.resource_usage() else panic("the peak can't be read")
  bytes
}

// How much more than the input the peak has grown by, as a percentage of the input's size. `before`
// is the peak from before the input was made.
pub fn percent_added(before: Int, input_bytes: Int) -> Int {
  (peak_bytes() - before) * 100 / max(input_bytes, 1) - 100
}

// Prints both percentages, and returns the exit code.
pub fn verdict(title: Str, used: Int, allowed: Int) -> u8 {
  Console.print("{title}: {used}% more, of {allowed}% allowed")
  if used <= allowed { 0 } else { 1 }
}
