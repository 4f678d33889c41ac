// Finishes a bucket that's in order of one part of its keys, by sorting each run of records that
// tie in that part.

import parallel

import ./distribution { Settings }
import ./insertion
import ./parts { Part }

// A task has at least this many records, and only whole runs. So threads share even one bucket.
const stretch_size = 4096

// How many records ahead to fetch. A large input's buckets have left the cache by now.
const read_ahead = 128

// The records have to agree in the parts before `part`, and be in order of that one.
pub fn sort<T: Plain, n>(
  edit records: [T],
  part: Part<n>,
  settings: Settings,
  key: pure fn(T) -> [Int; n],
) {
  if part + 1 == n { return }
  if records.size <= stretch_size { return sort_here(edit records, part, settings, key) }
  bounds = stretch_bounds(records, part, key)
  parallel.parts(edit records, bounds, (_, edit stretch) => {
    sort_here(edit stretch, part, settings, key)
  })
}

// Returns where each task's records start, and then where the last ones end.
fn stretch_bounds<T: Plain, n>(
  records: [T],
  part: Part<n>,
  key: pure fn(T) -> [Int; n],
) -> List<Int> {
  var bounds: List<Int> = [0], end = 0
  while end < records.size {
    end = run_end(records, min(end + stretch_size, records.size) - 1, part, key)
    bounds.push(end)
  }

  bounds
}

// Does what `sort` does, one run after another.
fn sort_here<T: Plain, n>(
  edit records: [T],
  part: Part<n>,
  settings: Settings,
  key: pure fn(T) -> [Int; n],
) {
  require part + 1 < n

  var start = next_tie(records, 0, part, key)
  while start < records.size {
    end = run_end(records, start, part, key)
    sort_run(edit records[start..end], part + 1, settings, key)
    start = next_tie(records, end, part, key)
  }
}

// Returns the first place from `start` whose record ties with the next, or else the end.
inline fn next_tie<T: Plain, n>(
  records: [T],
  start: Size,
  part: Part<n>,
  key: pure fn(T) -> [Int; n],
) -> Size {
  for at in start + 1..records.size {
    records.prefetch(at + read_ahead)
    if parts.pick(key(records[at - 1]), part) == parts.pick(key(records[at]), part) {
      return at - 1
    }
  }

  records.size
}

// Returns where the records that tie with the one at `start` end.
inline fn run_end<T: Plain, n>(
  records: [T],
  start: Size,
  part: Part<n>,
  key: pure fn(T) -> [Int; n],
) -> Size {
  require start < records.size

  shared = parts.pick(key(records[start]), part)
  var end = start + 1
  while end < records.size and parts.pick(key(records[end]), part) == shared {
    records.prefetch(end + read_ahead)
    end += 1
  }

  end
}

// Sorts records that agree in the parts before `part`.
fn sort_run<T: Plain, n>(
  edit records: [T],
  part: Part<n>,
  settings: Settings,
  key: pure fn(T) -> [Int; n],
) {
  if records.size <= insertion.limit { return insertion.sort(edit records, key) }
  _ = parts.sort_by_one(edit records, part, settings, key)
  sort(edit records, part, settings, key)
}
