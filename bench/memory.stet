// Sorts one input, and fails if that took more memory than it's allowed.
//
//     memory COUNT SHAPE LIMIT PERCENT
//
// The sort may add PERCENT of the input's size to the process's peak memory.

import ./arguments { Arguments }
import ./footprint
import ./shapes { Shape }
import ./trial

// test/memory.sh also builds this with records of 1 KB. They aren't a choice here, since
// `stet prove` takes minutes over each type of record.
const payload_words = 0
const record_bytes = 16 + 8 * payload_words

fn main() -> u8 {
  Arguments { count, input, limit, percent } = arguments.from_command_line() else return usage()
  shape = Shape.from_name(input) else return usage()
  allowed = percent else return usage()

  before = footprint.peak_bytes()
  _ = trial.run<payload_words>(count, shape, limit)
  used = footprint.percent_added(before, count * record_bytes)
  footprint.verdict("{count} of {record_bytes} bytes, {shape.name}, limit {limit}", used, allowed)
}

fn usage() -> u8 {
  Log.line("usage: memory COUNT SHAPE LIMIT PERCENT")
  2
}
