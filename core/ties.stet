// Finishes a bucket that's in order of one part of its keys, by sorting each run of records that
// tie in that part.

part proofs/ties

import parallel

import ./distribution { Settings }
import ./insertion
import ./order { are_bounds, ascends, is_cut, keeps }
import ./parts { Part, agree, ascend_in }

// A task has at least this many records, and only whole runs. So threads share even one bucket.
const stretch_size = 4096

// How many records ahead to fetch. A large input's buckets have left the cache by now.
const read_ahead = 128

// Whether `after` is the stable sort of `before`.
pub spec fn is_sort_of<T: Exact, n>(after: [T], before: [T], key: fn(T) -> [Int; n]) -> Bool {
  opaque

  claim if result { after.size == before.size }

  ascends(after, key) and keeps(after, before, key)
}

// This is `ascend_in`, kept closed so that the parallel loop's proof doesn't search inside it.
spec fn is_in_part_order<T: Exact, n>(records: [T], part: Int, key: fn(T) -> [Int; n]) -> Bool {
  opaque
  ascend_in(records, part, key)
}

internal fn sort<T: Plain, n>(
  edit records: [T],
  part: Part<n>,
  settings: Settings,
  key: pure fn(T) -> [Int; n],
) {
  proved require ascend_in(records, part, key)
  claim is_sort_of(records, old records, key)

  proof if part + 1 == n { is_own_sort(records, key) }
  if part + 1 == n { return }
  if records.size <= stretch_size { return sort_here(edit records, part, settings, key) }
  bounds = stretch_bounds(records, part, key)
  prove every k in 0..bounds.size - 1 {
    is_in_part_order(records[bounds[k]..bounds[k + 1]], part, key)
  } by {
    stretch_is_in_part_order(records, bounds[k], bounds[k + 1], part, key)
  }

  sort_stretches(edit records, bounds, part, settings, key)
  proof stretches_combine(records, old records, bounds, bounds.size - 1, key)
}

fn sort_stretches<T: Plain, n>(
  edit records: [T],
  bounds: [Int],
  part: Part<n>,
  settings: Settings,
  key: pure fn(T) -> [Int; n],
) {
  proved require are_bounds(bounds), bounds[bounds.size - 1] <= records.size
  proved require every k in 0..bounds.size - 1 {
    is_in_part_order(records[bounds[k]..bounds[k + 1]], part, key)
  }

  claim every k in 0..bounds.size - 1 {
    is_sort_of(records[bounds[k]..bounds[k + 1]], (old records)[bounds[k]..bounds[k + 1]], key)
  }

  parallel.parts(edit records, bounds, (_number, edit stretch) => {
    invariant records.size == old records.size and every k in 0.._number {
      is_sort_of(records[bounds[k]..bounds[k + 1]], (old records)[bounds[k]..bounds[k + 1]], key)
    }

    prove identical(stretch, (old records)[bounds[_number]..bounds[_number + 1]])

    // allow(deep-input): there is one level for each part of the key.
    sort_here(edit stretch, part, settings, key)
  })
}

// Returns where each task's records start, and then where the last ones end.
fn stretch_bounds<T: Plain, n>(
  records: [T],
  part: Part<n>,
  key: pure fn(T) -> [Int; n],
) -> List<Int> {
  proved require ascend_in(records, part, key)
  claim are_bounds(result) and result[0] == 0 and result[result.size - 1] == records.size
  claim every bound in result { is_cut(records, bound, key) }

  var bounds: List<Int> = [0], end = 0
  while end < records.size {
    invariant are_bounds(bounds)
      and bounds[0] == 0
      and bounds[bounds.size - 1] == end <= records.size
    invariant every bound in bounds { is_cut(records, bound, key) }
    decreases records.size - end

    end = run_end(records, min(end + stretch_size, records.size) - 1, part, key)
    proof parts.change_is_cut(records, end, part, key)
    bounds.push(end)
  }

  bounds
}

// Does what `sort` does, one run after another.
fn sort_here<T: Plain, n>(
  edit records: [T],
  part: Part<n>,
  settings: Settings,
  key: pure fn(T) -> [Int; n],
) {
  proved require is_in_part_order(records, part, key)
  claim is_sort_of(records, old records, key)

  spec given = records
  prove ascend_in(given, part, key)
  proof is_own_sort(given[..0], key)
  var done = 0
  while done < records.size {
    invariant 0 <= done <= records.size and records.size == given.size and is_cut(given, done, key)
    invariant every at in done..records.size { identical(records[at], given[at]) }
    invariant is_sort_of(records[..done], given[..done], key)
    decreases records.size - done

    start = next_tie(records, done, part, key)
    end = run_end(records, start, part, key)
    proof run_is_next(given, done, start, end, part, key)
    prove identical(records[done..start], given[done..start])
    proof sort_extends(records, given, done, start, key)
    prove identical(records[start..end], given[start..end])
    spec was = records
    sort_run(edit records[start..end], part + 1, settings, key) catch _ { parts.too_deep() }
    prove identical(records[..start], was[..start])
    proof sort_extends(records, given, start, end, key)
    done = end
  }
}

// Returns the first place from `start` whose record ties with the next, or else the last place.
inline fn next_tie<T: Plain, n>(
  records: [T],
  start: Size,
  part: Part<n>,
  key: pure fn(T) -> [Int; n],
) -> Size {
  require start < records.size
  claim start <= result < records.size
  claim every i in start..result { key(records[i])[part] != key(records[i + 1])[part] }

  for at in start + 1..records.size {
    invariant every i in start..at - 1 { key(records[i])[part] != key(records[i + 1])[part] }

    records.prefetch(at + read_ahead)
    if parts.pick(key(records[at - 1]), part) == parts.pick(key(records[at]), part) {
      return at - 1
    }
  }

  records.size - 1
}

// Returns where the records that tie with the one at `start` end.
inline fn run_end<T: Plain, n>(
  records: [T],
  start: Size,
  part: Part<n>,
  key: pure fn(T) -> [Int; n],
) -> Size {
  require start < records.size
  claim start < result <= records.size
  claim every i in start..result { key(records[i])[part] == key(records[start])[part] }
  claim result == records.size or key(records[result])[part] != key(records[result - 1])[part]

  shared = parts.pick(key(records[start]), part)
  var end = start + 1
  while end < records.size and parts.pick(key(records[end]), part) == shared {
    invariant start < end <= records.size
      and every i in start..end { key(records[i])[part] == shared }

    records.prefetch(end + read_ahead)
    end += 1
  }

  end
}

// Sorts records that agree in the first `agreed` parts.
fn sort_run<T: Plain, n>(
  edit records: [T],
  agreed: Size,
  settings: Settings,
  key: pure fn(T) -> [Int; n],
) {
  proved require agree(records, agreed, key)
  claim if succeeds { is_sort_of(records, old records, key) }
  max_depth parts.max_count

  proof if agreed >= n { is_own_sort(records, key) }
  part = Part<n>.of(agreed) else return
  if records.size <= insertion.limit { return insertion.sort(edit records, key) }
  _ = parts.sort_by_one(edit records, part, settings, key)
  spec divided = records
  sort(edit records, part, settings, key)
  proof order.keeps_twice(records, divided, old records, key)
}
