// Sorts one input, and fails if that took more memory than it's allowed.
//
//     memory COUNT SHAPE LIMIT PERCENT
//
// The sort may add PERCENT of the input's size to the process's peak memory. A process has only one
// peak, so each input needs a run of its own.

import samplesort { Limit }

import ./shapes { Shape }
import ./trial { peak_bytes }

// test/memory.sh also builds this with records of 1 KB. They aren't a choice here, since
// `stet prove` takes minutes over each type of record.
const payload_words = 0
const record_bytes = 16 + 8 * payload_words

data Arguments { count: Size, shape: Shape, limit: Limit, percent: Int }

fn read_arguments() -> Arguments? {
  [count, shape, limit, percent] = Env.args() else return none
  Arguments {
    count: try Size.of(try count.to_int()),
    shape: try Shape.from_name(shape),
    limit: try Limit.of(try limit.to_int()),
    percent: try percent.to_int(),
  }
}

fn main() -> u8 {
  Arguments { count, shape, limit, percent } = read_arguments() else {
    Log.line("usage: memory COUNT SHAPE LIMIT PERCENT")
    return 2
  }

  before = peak_bytes()
  _ = trial.run<payload_words>(count, shape, limit)
  used = (peak_bytes() - before) * 100 / max(count * record_bytes, 1) - 100
  Console.print(
    "{count} of {record_bytes} bytes, {shape.name}, limit {limit}: {used}% more, of {percent}% allowed"
  )
  if used <= percent { 0 } else { 1 }
}
