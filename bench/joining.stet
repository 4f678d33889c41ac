// Times the joining of small buckets, for each kind of key, and checks its output exactly.
//
//     joining ROUNDS
//
// Each round adds ten buckets to the report. Times go to standard error. Its calls are also what
// has `stet prove` prove the joining for each kind of key.

import samplesort { Bucket, PartsBucket, PartsReport, Report }

const limit = 100
const min_size = 10

// In each round, buckets join forward, join backward, and have no room on either side.
const round_sizes = [50, 3, 3, 95, 9, 40, 500, 5, 96, 500]
const joined_sizes = [56, 95, 49, 500, 5, 96, 500]

data WrongResult {}

fn main() -> u8 {
  [word] = Env.args() else return usage()
  rounds = u32.of(word.to_int() else return usage()) else return usage()

  given = in_rounds(round_sizes, rounds)
  wanted = in_rounds(joined_sizes, rounds)
  Console.print("{given.size.with_commas()} buckets become {wanted.size.with_commas()}")

  report = Report { buckets: given, limit, resplit_count: 0 }
  start = Clock.monotonic()
  joined = report.with_small_joined(min_size)
  Log.line("an Int: {Clock.monotonic() - start}")
  if joined.buckets != wanted { fail WrongResult {} }

  time_parts<1>(given, wanted)
  time_parts<2>(given, wanted)
  time_parts<3>(given, wanted)
  time_parts<4>(given, wanted)
  0
}

fn usage() -> u8 {
  Log.line("usage: joining ROUNDS")
  2
}

// A record's key is its position, except in a bucket that's over the limit.
fn in_rounds(sizes: [Int], rounds: u32) -> List<Bucket> {
  var buckets = List<Bucket>(), start = 0
  for _ in 0..rounds {
    for size in sizes {
      high = if size > limit { start } else { start + size - 1 }
      buckets.push(Bucket { start, size, low: start, high, depth: 1 })
      start += size
    }
  }

  buckets
}

fn time_parts<n>(given: [Bucket], wanted: [Bucket]) {
  report = PartsReport<n> { buckets: in_parts<n>(given), limit, resplit_count: 0 }
  start = Clock.monotonic()
  joined = report.with_small_joined(min_size)
  Log.line("[Int; {n}]: {Clock.monotonic() - start}")
  if joined.buckets != in_parts<n>(wanted) { fail WrongResult {} }
}

fn in_parts<n>(buckets: [Bucket]) -> List<PartsBucket<n>> {
  buckets.map(bucket => {
    Bucket { start, size, low, high, depth } = bucket
    PartsBucket<n> { start, size, low: [low; n], high: [high; n], depth }
  })
}
