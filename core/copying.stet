// Copies records that are far from the cache, and shares such copies among threads.

import parallel

// How many tasks share a list of copies.
pub const task_count = 32

// How far ahead to fetch, in records and in the short pieces of a bucket.
const records_ahead = 64
const pieces_ahead = 4

// Each task joins this many pieces.
const pieces_joined = 512

// Fetching both sides ahead makes this quicker than `copy_from`.
pub simd fn copy_records<T: Plain>(source: [T], edit target: [T]) {
  require source.size == target.size

  for i, record in source {
    source.prefetch(i + records_ahead)
    target.prefetch(i + records_ahead)
    target[i] = record
  }
}

// Where a page starts in the list that it's copied from, and in the one that it's copied to.
pub data PageCopy { source: Size, target: Size }

pub fn copy_pages<T: Plain>(
  take copies: List<PageCopy>,
  page_size: Size,
  source: [T],
  edit target: [T],
) {
  if copies.is_empty() { return }
  copies.sort_by_int(page => page.target)
  batches = copies.chunks(copies.size.ceil_div(task_count)).list()
  bounds = batches.map(batch => Int(batch[0].target)) + [target.size]
  parallel.parts(edit target, bounds, (number, edit part) => {
    for page in batches[number] {
      start = page.target - bounds[number]
      copy_records(source[page.source..][..page_size], edit part[start..start + page_size])
    }
  })
}

// Copies the pieces one after another, on several threads if there are many.
pub fn join<T: Plain>(pieces: [[T]], edit target: [T]) {
  batches = pieces.chunks(pieces_joined).list()
  var bounds: List<Int> = [0]
  for number, batch in batches { bounds.push(bounds[number] + batch.sum(piece => piece.size)) }
  parallel.parts(edit target, bounds, (number, edit part) => join_here(batches[number], edit part))
}

simd fn join_here<T: Plain>(pieces: [[T]], edit target: [T]) {
  var at = 0
  for number, piece in pieces {
    later = pieces.get(number + pieces_ahead) else piece
    edit place = target[at..at + piece.size]
    for i, record in piece {
      later.prefetch(i)
      place.prefetch(i + records_ahead)
      place[i] = record
    }

    at += piece.size
  }
}
