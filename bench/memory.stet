// Sorts one input, and fails if that took more memory than it's allowed.
//
//     memory WIDTH COUNT SHAPE LIMIT PERCENT
//
// The sort may add PERCENT of the input's size to the process's peak memory. A process has only one
// peak, so each input needs a run of its own.

import samplesort { Limit }
import unix { Process }

import ./shapes { Shape }
import ./trial

// Wide records dwarf the sort's tables, so what's measured is the copies of them.
table Width | bytes: Size {
  narrow    | 16
  wide      | 1024
}

data Arguments { width: Width, count: Size, shape: Shape, limit: Limit, percent: Int }

fn read_arguments() -> Arguments? {
  [width, count, shape, limit, percent] = Env.args() else return none
  Arguments {
    width: try Width.from_name(width),
    count: try Size.of(try count.to_int()),
    shape: try Shape.from_name(shape),
    limit: try Limit.of(try limit.to_int()),
    percent: try percent.to_int(),
  }
}

fn peak_bytes() -> Int {
  :ok(_, _, bytes) = Process.resource_usage() else panic("the peak can't be read")
  bytes
}

fn main() -> u8 {
  Arguments { width, count, shape, limit, percent } = read_arguments() else {
    Log.line("usage: memory WIDTH COUNT SHAPE LIMIT PERCENT")
    return 2
  }

  before = peak_bytes()
  _ = match width {
    :narrow => trial.run<0>(count, shape, limit)
    :wide => trial.run<126>(count, shape, limit)
  }

  used = (peak_bytes() - before) * 100 / max(count * width.bytes, 1) - 100
  Console.print(
    "{count} {width.name}, {shape.name}, limit {limit}: {used}% more, of {percent}% allowed"
  )
  if used <= percent { 0 } else { 1 }
}
