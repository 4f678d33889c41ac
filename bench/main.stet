// Times the sort on 16-byte records, and checks its output exactly.
//
//     bench COUNT SHAPE [LIMIT]
//
// SHAPE is one of those in shapes.stet, or `all`. Reports go to standard output, and are the same
// on every run. Times go to standard error.

import samplesort { Limit }

import ./shapes { Shape }
import ./trial

data Arguments { count: Size, shapes: List<Shape>, limit: Limit }

fn read_arguments() -> Arguments? {
  words = Env.args()
  [count, shape, ..] = words else return none
  if words.size > 3 { return none }
  Arguments {
    count: try Size.of(try count.to_int()),
    shapes: if shape == "all" { copy Shape.all } else { [try Shape.from_name(shape)] },
    limit: if words.size == 3 {
      try Limit.of(try words[2].to_int())
    } else {
      samplesort.default_limit
    },
  }
}

fn main() -> u8 {
  arguments = read_arguments() else {
    Log.line("usage: bench COUNT SHAPE [LIMIT], where SHAPE may be all")
    return 2
  }

  for shape in arguments.shapes {
    outcome = trial.run<0>(arguments.count, shape, arguments.limit)
    Log.line("{shape.name}: {outcome.time}")
    Console.print("{shape.name} ({outcome.fingerprint().hex(16)}): {outcome.report}")
  }

  0
}
