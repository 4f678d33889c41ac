// Prints how many threads a long parallel loop really gets, by counting those in the process.

import cores
import io
import parallel
import unix { Process }

fn main() {
  hashes = parallel.filled_by(1024, start => {
    var hash = start
    for n in 0..100_000 { hash = hash *% hash +% n }
    hash
  })

  // Only Linux lists a process's threads. Elsewhere, this takes it that the CPUs cap them.
  count = if Process.system() == :linux {
    io.list_names("/proc/self/task").size
  } else {
    min(cores.count(), Process.cpu_count())
  }

  // The hash is printed so that the loop has to run.
  Console.print("{count} {hashes.max() else 0}")
}
