// Writes the output from the spare array, and sorts the buckets that are within the size limit.
//
// It goes in waves, each of which first moves the pages that are in its way, and then gathers its
// records on all threads. In place, the dominant key's records are written first
// (core/dominant_run.stet), and then the other buckets (core/filling.stet).

part proofs/draining

import ./catalog { gathered }
import ./dominant_run { Run }
import ./filling { is_filled, is_written }
import ./order { flattened }
import ./pages { contents_of }
import ./schedule { Board }
import ./spare { Index, Spare }
import ./store { Store }
import ./waves { Wave }

// Writes every bucket to its place. One that's over the limit is left in its first order.
internal fn drain<T: Plain>(
  take scattered: Spare<T>,
  edit records: [T],
  limit: Size,
  key: pure fn(T) -> Int,
) {
  proved require scattered.is_sound(records, key)
  spec bounds = (old scattered).index.bounds
  claim every bucket in 0..bounds.size - 1 {
    is_filled(
      records[bounds[bucket]..bounds[bucket + 1]],
      scattered.index.routes.dividers.members(scattered.index.input, bucket, key),
      limit,
      key,
    )
  }

  Spare { index, store: first_store } = take scattered
  var store = take first_store
  if index.layout.is_in_place() {
    drain_in_place(index, edit store, edit records, limit, key)
  } else {
    filling.write_buckets(
      Wave.new(0, index.routes.groups.size, index.bounds),
      index,
      edit store,
      edit records,
      limit,
      key,
    )
  }
}

fn drain_in_place<T: Plain>(
  index: Index<T>,
  edit store: Store<T>,
  edit records: [T],
  limit: Size,
  key: pure fn(T) -> Int,
) {
  proved require index.describes(store, records, key)
  claim every bucket in 0..index.routes.groups.size {
    is_written(bucket, index, store, records, limit, key)
  }

  run = dominant_run.find(index, store, key)
  center = run.center(store)
  step = max(records.size / index.layout.wave_count / store.page_size, 1)
  var page_waves = waves.of_pages(run.bounds, step)
  var bucket_waves = waves.of_groups(index.routes, index.bounds)
  waves.sort_outward(edit page_waves, center)
  waves.sort_outward(edit bucket_waves, center)

  var board = board_for(page_waves, bucket_waves, run, index, store)
  dominant_run.write(run, page_waves, edit board, edit store, edit records)
  proof if index.routes.dominant is some(dominant) {
    run_is_written(dominant.bucket, run, index, store, records, limit, key)
  }

  filling.write_groups(
    bucket_waves,
    page_waves.size,
    index,
    edit board,
    edit store,
    edit records,
    limit,
    key,
  )
}

// Says where each page is, and which wave uses it. The dominant key's waves are numbered first.
fn board_for<T: Plain>(
  page_waves: [Wave],
  bucket_waves: [Wave],
  run: Run,
  index: Index<T>,
  store: Store<T>,
) -> Board {
  var wave_of_group = List<Size>.filled(index.routes.groups.size, 0)
  for number, wave in bucket_waves {
    wave_of_group[index.routes.groups[wave.first]] = page_waves.size + number
  }

  var planned = List.filled_by(index.page_groups.size, number => {
    group = index.page_groups[number] else return schedule.Page { slot: none, wave: 0 }
    schedule.Page { slot: store.places[number].slot_number(), wave: wave_of_group[group] }
  })

  for number, wave in page_waves {
    for piece in run.pieces[wave.first..wave.end] {
      planned[piece.address / store.page_size].wave = number
    }
  }

  spans = (page_waves + bucket_waves).map(wave => wave.span(store.page_size, store.slot_count()))
  Board.new(spans, planned, store.slot_count())
}
