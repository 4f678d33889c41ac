// Copies records that are far from the cache, and shares such copies among threads.

import parallel

import ./order { flattened }

// How far ahead to fetch, in records and in the short pieces of a bucket.
const records_ahead = 64
const pieces_ahead = 4

// Each task copies this many of those short pieces.
const pieces_per_task = 512

// Fetching both sides ahead makes this quicker than `copy_from`.
pub simd fn copy_records<T: Plain>(source: [T], edit target: [T]) {
  require source.size == target.size
  claim identical(target, source)

  for i, record in source {
    source.prefetch(i + records_ahead)
    target.prefetch(i + records_ahead)
    target[i] = record
  }
}

// Whether the `size` records at `at` in `target` are those at `start` in `source`.
pub spec fn is_copy<T: Exact>(target: [T], at: Int, source: [T], start: Int, size: Int) -> Bool {
  size >= 0
    and 0 <= at <= target.size - size
    and 0 <= start <= source.size - size
    and identical(target[at..at + size], source[start..start + size])
}

// Where a page starts in the list before it's copied, and where its copy starts.
pub data PageCopy { source: Size, target: Size }

// Whether any of the copies writes to a place.
pub spec fn overwrites(copies: [PageCopy], page_size: Int, at: Int) -> Bool {
  any page in copies { page.target <= at < page.target + page_size }
}

// Copies pages from between `start` and `end` to other parts of the list.
pub fn copy_pages<T: Plain>(
  copies: [PageCopy],
  page_size: Size,
  edit records: [T],
  start: Size,
  end: Size,
) {
  require start <= end <= records.size
  claim every page in copies {
    is_copy(records, page.target, old records, page.source, page_size)
  }

  claim every at in 0..records.size {
    identical(records[at], (old records)[at]) or overwrites(copies, page_size, at)
  }

  sorted = by_target(copies, page_size)
  middle = sorted.partition_point(page => page.target < start)
  (down, up) = (sorted[..middle], sorted[middle..])
  copy_sorted(down, page_size, records[start..end], start, edit records[..start], 0)
  copy_sorted(up, page_size, records[start..end], start, edit records[end..], end)
}

spec fn are_apart(copies: [PageCopy], page_size: Int) -> Bool {
  every j in 0..copies.size {
    every i in 0..j { copies[i].target + page_size <= copies[j].target }
  }
}

fn by_target(copies: [PageCopy], page_size: Size) -> List<PageCopy> {
  claim are_apart(result, page_size)
  claim (every page in copies { result.has(page) }) and every page in result { copies.has(page) }

  var sorted = copy copies
  sorted.sort_by_int(page => page.target)
  for k in 1..sorted.size {
    if sorted[k].target - sorted[k - 1].target < page_size {
      panic("no two pages are copied to one place")
    }
  }

  sorted
}

// `source` and `target` are the parts of the list that begin at `source_start` and `target_start`.
fn copy_sorted<T: Plain>(
  copies: [PageCopy],
  page_size: Size,
  source: [T],
  source_start: Size,
  edit target: [T],
  target_start: Size,
) {
  proved require are_apart(copies, page_size)
  claim every page in copies {
    is_copy(target, page.target - target_start, source, page.source - source_start, page_size)
  }

  claim every at in 0..target.size {
    identical(target[at], (old target)[at]) or overwrites(copies, page_size, target_start + at)
  }

  if copies.is_empty() { return }
  bounds = copies.map(page => page.target - target_start) + [target.size]
  parallel.parts(edit target, bounds, (number, edit part) => {
    copy_records(
      source[copies[number].source - source_start..][..page_size],
      edit part[..page_size],
    )
  })
}

// Copies long pieces one after another, with a task for each.
internal fn flatten_pages<T: Plain>(pieces: [[T]], edit target: [T]) {
  proved require flattened(pieces).size == target.size
  claim identical(target, flattened(pieces))

  bounds = piece_bounds(pieces)
  parallel.parts(edit target, bounds, (number, edit part) => {
    invariant number < bounds.size
      and identical(target[..bounds[number]], flattened(pieces[..number]))

    copy_records(pieces[number], edit part)
  })
}

fn piece_bounds<T: Plain>(pieces: [[T]]) -> List<Int> {
  claim result.size == pieces.size + 1
  claim every number in 0..result.size { result[number] == flattened(pieces[..number]).size }

  var bounds: List<Int> = [0]
  for number, piece in pieces { bounds.push(bounds[number] + piece.size) }

  bounds
}

// Copies the pieces one after another, on several threads if there are many.
internal fn flatten<T: Plain>(pieces: [[T]], edit target: [T]) {
  proved require flattened(pieces).size == target.size
  claim identical(target, flattened(pieces))

  bounds = batch_bounds(pieces)
  parallel.parts(edit target, bounds, (number, edit part) => {
    invariant number < bounds.size
      and identical(target[..bounds[number]], flattened(pieces[..batch_start(pieces.size, number)]))

    (start, end) = (batch_start(pieces.size, number), batch_start(pieces.size, number + 1))
    proof order.flattened_between(pieces, start, end)
    flatten_here(pieces[start..end], edit part)
  })
}

// The first piece that a task copies.
fn batch_start(piece_count: Size, number: Size) -> Size {
  min(min(number, piece_count) * pieces_per_task, piece_count)
}

// Returns where each task's pieces go, and then where the last one ends.
fn batch_bounds<T: Plain>(pieces: [[T]]) -> List<Int> {
  claim result.size > 0 and batch_start(pieces.size, result.size - 1) == pieces.size
  claim every number in 0..result.size {
    result[number] == flattened(pieces[..batch_start(pieces.size, number)]).size
  }

  var bounds: List<Int> = [0], size = 0
  for at, piece in pieces {
    invariant size == flattened(pieces[..at]).size
    invariant bounds.size
      == 1 + if at == pieces.size { at.ceil_div(pieces_per_task) } else { at / pieces_per_task }

    size += piece.size
    if (at + 1) % pieces_per_task == 0 or at + 1 == pieces.size { bounds.push(size) }
  }

  bounds
}

// Copies the pieces one after another, on this thread.
internal simd fn flatten_here<T: Plain>(pieces: [[T]], edit target: [T]) {
  proved require flattened(pieces).size == target.size
  claim identical(target, flattened(pieces))

  var at = 0
  for number, piece in pieces {
    invariant 0 <= at <= target.size and identical(target[..at], flattened(pieces[..number]))

    later = pieces.get(number + pieces_ahead) else piece
    edit place = target[at..at + piece.size]
    for i, record in piece {
      later.prefetch(i)
      place.prefetch(i + records_ahead)
      place[i] = record
    }

    at += piece.size
  }
}
