// Writes the waves of buckets, and sorts each bucket that's within the size limit on the way.

part proofs/filling

import parallel

import ./catalog { gathered }
import ./clearing
import ./copying
import ./keys
import ./order { ascends, keeps }
import ./radix
import ./schedule { Board }
import ./spare { Index }
import ./store { Store }
import ./waves { Wave, covers }

// Whether a bucket has its own records, which are sorted unless there are too many.
pub spec fn is_filled<T: Exact>(bucket: [T], members: [T], limit: Int, key: fn(T) -> Int) -> Bool {
  keeps(bucket, members, key) and (bucket.size > limit or ascends(bucket, key))
}

// Whether a bucket is in its place, where no page can move.
pub spec fn is_written<T: Plain>(
  bucket: Int,
  index: Index<T>,
  store: Store<T>,
  records: [T],
  limit: Int,
  key: fn(T) -> Int,
) -> Bool {
  0 <= bucket < index.bounds.size - 1
    and store.is_reserved(records, index.bounds[bucket], index.bounds[bucket + 1])
    and (index.bounds[bucket] == index.bounds[bucket + 1]
      or is_filled(
        records[index.bounds[bucket]..index.bounds[bucket + 1]],
        gathered(index.entries, bucket),
        limit,
        key,
      ))
}

// Writes the waves of buckets, which the board numbers from `first_number`.
internal fn write_groups<T: Plain>(
  bucket_waves: [Wave],
  first_number: Size,
  index: Index<T>,
  edit board: Board,
  edit store: Store<T>,
  edit records: [T],
  limit: Size,
  key: pure fn(T) -> Int,
) {
  proved require index.describes(store, records, key),
    every wave in bucket_waves { wave.fits(index.bounds) }
  claim every bucket in 0..index.routes.groups.size {
    if covers(bucket_waves, bucket)
        or is_written(bucket, index, old store, old records, limit, key) {
      is_written(bucket, index, store, records, limit, key)
    }
  }

  for number, wave in bucket_waves {
    invariant store.is_sound(records) and store.follows(old store)

    spec (was, had) = (store, records)
    clearing.clear(wave, first_number + number, edit board, edit store, edit records)
    write_buckets(wave, index, edit store, edit records, limit, key)
    clearing.release(first_number + number, edit board, edit store, records)
    prove every bucket in 0..index.routes.groups.size {
      if covers(bucket_waves[..number + 1], bucket)
          or is_written(bucket, index, old store, old records, limit, key) {
        is_written(bucket, index, store, records, limit, key)
      }
    } by {
      if bucket < wave.first or bucket >= wave.end {
        prove is_written(bucket, index, was, had, limit, key)
        still_reserved(
          store,
          was,
          records,
          had,
          index.bounds[bucket],
          index.bounds[bucket + 1],
          wave.start,
          wave.start + wave.size,
        )
      }
    }
  }
}

// Writes one wave's buckets. No page that's still needed may be in their way.
internal fn write_buckets<T: Plain>(
  wave: Wave,
  index: Index<T>,
  edit store: Store<T>,
  edit records: [T],
  limit: Size,
  key: pure fn(T) -> Int,
) {
  proved require index.describes(store, records, key), wave.fits(index.bounds)
  claim store.is_sound(records) and store.follows(old store)
  claim (old store).keeps_output(records, old records, wave.start, wave.start + wave.size)
  claim every bucket in wave.first..wave.end {
    is_written(bucket, index, store, records, limit, key)
  }

  (start, end) = (wave.start, wave.start + wave.size)
  if start == end { return }
  store.reserve_output(start, end, records)
  fill_all(
    wave,
    index,
    store,
    records[..start],
    edit records[start..end],
    records[end..],
    limit,
    key,
  )
}

// Fills a wave's buckets, each on a thread of its own.
fn fill_all<T: Plain>(
  wave: Wave,
  index: Index<T>,
  store: Store<T>,
  before: [T],
  edit target: [T],
  after: [T],
  limit: Size,
  key: pure fn(T) -> Int,
) {
  proved require store.is_readable(before, after)
  proved require index.is_sound(store.spare, key), wave.fits(index.bounds), target.size == wave.size
  claim every bucket in wave.first..wave.end {
    is_filled(
      target[index.bounds[bucket] - wave.start..index.bounds[bucket + 1] - wave.start],
      gathered(index.entries, bucket),
      limit,
      key,
    )
  }

  bounds = index.bounds[wave.first..wave.end + 1].map(bound => bound - wave.start)
  parallel.parts(edit target, bounds, (number, edit place) => {
    invariant target.size == wave.size and every bucket in wave.first..wave.first + number {
      is_filled(
        target[index.bounds[bucket] - wave.start..index.bounds[bucket + 1] - wave.start],
        gathered(index.entries, bucket),
        limit,
        key,
      )
    }

    fill(wave.first + number, index, store, before, edit place, after, limit, key)
  })
}

fn fill<T: Plain>(
  bucket: Size,
  index: Index<T>,
  store: Store<T>,
  before: [T],
  edit place: [T],
  after: [T],
  limit: Size,
  key: pure fn(T) -> Int,
) {
  proved require store.is_readable(before, after), index.is_sound(store.spare, key)
  proved require bucket < index.routes.groups.size
    and place.size == gathered(index.entries, bucket).size
  claim is_filled(place, gathered(index.entries, bucket), limit, key)

  if place.is_empty() { return }
  dividers = index.routes.dividers
  proof dividers.members_belong(index.input, bucket, key)
  pieces = store.read(index.pieces_of(bucket, store), before, after)
  if bucket == index.routes.dominant?.bucket { return copying.flatten_pages(pieces, edit place) }
  if place.size > limit or dividers.only_key(bucket) is not none {
    return copying.flatten(pieces, edit place)
  }

  range = dividers.between(bucket) else keys.range_of_pieces(pieces, key)
  radix.sort(pieces, edit place, range, key)
}
