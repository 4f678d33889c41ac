// Copies records that are far from the cache, and shares such copies among threads.

import parallel

import ./order { joined }

// How many tasks share a list of copies.
pub const task_count = 32

// How far ahead to fetch, in records and in the short pieces of a bucket.
const records_ahead = 64
const pieces_ahead = 4

// Each task joins this many pieces.
const pieces_joined = 512

// Fetching both sides ahead makes this quicker than `copy_from`.
pub simd fn copy_records<T: Plain>(source: [T], edit target: [T]) {
  require source.size == target.size
  claim identical(target, source)

  for i, record in source {
    source.prefetch(i + records_ahead)
    target.prefetch(i + records_ahead)
    target[i] = record
  }
}

// Where a page starts in the list that it's copied from, and in the one that it's copied to.
pub data PageCopy { source: Size, target: Size }

pub fn copy_pages<T: Plain>(
  take copies: List<PageCopy>,
  page_size: Size,
  source: [T],
  edit target: [T],
) {
  if copies.is_empty() { return }
  copies.sort_by_int(page => page.target)
  batches = copies.chunks(copies.size.ceil_div(task_count)).list()
  bounds = batches.map(batch => Int(batch[0].target)) + [target.size]
  parallel.parts(edit target, bounds, (number, edit part) => {
    for page in batches[number] {
      start = page.target - bounds[number]
      copy_records(source[page.source..][..page_size], edit part[start..start + page_size])
    }
  })
}

// Copies the pieces one after another, on several threads if there are many.
pub fn join<T: Plain>(pieces: [[T]], edit target: [T]) {
  proved require joined(pieces).size == target.size
  claim identical(target, joined(pieces))

  bounds = batch_bounds(pieces)
  parallel.parts(edit target, bounds, (number, edit part) => {
    invariant number < bounds.size
      and identical(target[..bounds[number]], joined(pieces[..batch_start(pieces.size, number)]))

    (start, end) = (batch_start(pieces.size, number), batch_start(pieces.size, number + 1))
    proof order.joined_between(pieces, start, end)
    join_here(pieces[start..end], edit part)
  })
}

// The first piece that a task joins.
fn batch_start(piece_count: Size, number: Size) -> Size {
  min(min(number, piece_count) * pieces_joined, piece_count)
}

// Returns where each task's pieces go, and then where the last one ends.
fn batch_bounds<T: Plain>(pieces: [[T]]) -> List<Int> {
  claim result.size > 0 and batch_start(pieces.size, result.size - 1) == pieces.size
  claim every number in 0..result.size {
    result[number] == joined(pieces[..batch_start(pieces.size, number)]).size
  }

  var bounds: List<Int> = [0], size = 0
  for at, piece in pieces {
    invariant size == joined(pieces[..at]).size
    invariant bounds.size
      == 1 + if at == pieces.size { at.ceil_div(pieces_joined) } else { at / pieces_joined }
    invariant every number in 0..bounds.size {
      bounds[number] == joined(pieces[..batch_start(pieces.size, number)]).size
    }

    proof order.joined_around(pieces, at)
    size += piece.size
    if (at + 1) % pieces_joined == 0 or at + 1 == pieces.size { bounds.push(size) }
  }

  bounds
}

// Copies the pieces one after another, on this thread.
pub simd fn join_here<T: Plain>(pieces: [[T]], edit target: [T]) {
  proved require joined(pieces).size == target.size
  claim identical(target, joined(pieces))

  var at = 0
  for number, piece in pieces {
    invariant 0 <= at <= target.size and identical(target[..at], joined(pieces[..number]))

    proof order.joined_around(pieces, number)
    later = pieces.get(number + pieces_ahead) else piece
    edit place = target[at..at + piece.size]
    for i, record in piece {
      invariant every k in 0..i { identical(place[k], piece[k]) }

      later.prefetch(i)
      place.prefetch(i + records_ahead)
      place[i] = record
    }

    at += piece.size
  }
}
