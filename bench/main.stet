// Times the sort on 16-byte records, and checks its output exactly.
//
//     bench COUNT SHAPE [LIMIT]
//
// SHAPE is one of those in shapes.stet, or `all`. Reports go to standard output, and are the same
// on every run. Times go to standard error.

import ./arguments { Arguments }
import ./shapes { Shape }
import ./trial

fn main() -> u8 {
  Arguments { count, input, limit, percent: none } =
    arguments.from_command_line() else return usage()

  chosen: List<Shape> = if input == "all" {
    copy Shape.all
  } else {
    [Shape.from_name(input) else return usage()]
  }

  for shape in chosen {
    outcome = trial.run<0>(count, shape, limit)
    Log.line("{shape.name}: {outcome.time}")
    Console.print("{shape.name} ({outcome.fingerprint().hex(16)}): {outcome.report}")
  }

  0
}

fn usage() -> u8 {
  Log.line("usage: bench COUNT SHAPE [LIMIT], where SHAPE may be all")
  2
}
