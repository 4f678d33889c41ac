// Writes the output from the spare array, and sorts the buckets that are within the size limit.
//
// It goes in waves, each of which first moves the pages that are in its way, and then gathers its
// records on all threads. In place, the dominant key's records are written before any others.

import ./catalog { gathered }
import ./clearing
import ./copying { is_copy }
import ./filling { is_filled, is_written }
import ./order { are_bounds, flattened }
import ./pages { Piece, contents_of }
import ./schedule { Board }
import ./spare { Index, Spare }
import ./store { Store }
import ./trading
import ./waves { Wave, covers }

// The dominant key's pages in order, and where each goes in the output and the last one ends.
type Run { pieces: List<Piece>, bounds: List<Int> }

// Writes every bucket to its place. One that's over the limit is left in its first order.
internal fn drain<T: Plain>(
  take scattered: Spare<T>,
  edit records: [T],
  limit: Size,
  key: pure fn(T) -> Int,
) {
  proved require scattered.is_sound(records, key)
  spec bounds = (old scattered).index.bounds
  claim every bucket in 0..bounds.size - 1 {
    is_filled(
      records[bounds[bucket]..bounds[bucket + 1]],
      scattered.index.routes.dividers.members(scattered.index.input, bucket, key),
      limit,
      key,
    )
  }

  Spare { index, store: first_store } = take scattered
  var store = take first_store
  if index.layout.is_in_place() {
    drain_in_place(index, edit store, edit records, limit, key)
  } else {
    filling.write_buckets(
      Wave.new(0, index.routes.groups.size, index.bounds),
      index,
      edit store,
      edit records,
      limit,
      key,
    )
  }
}

fn drain_in_place<T: Plain>(
  index: Index<T>,
  edit store: Store<T>,
  edit records: [T],
  limit: Size,
  key: pure fn(T) -> Int,
) {
  proved require index.describes(store, records, key)
  claim every bucket in 0..index.routes.groups.size {
    is_written(bucket, index, store, records, limit, key)
  }

  run = dominant_run(index, store, key)
  center = run.center(store)
  step = max(records.size / index.layout.wave_count / store.page_size, 1)
  var page_waves = waves.of_pages(run.bounds, step)
  var bucket_waves = waves.of_groups(index.routes, index.bounds)
  waves.sort_outward(edit page_waves, center)
  waves.sort_outward(edit bucket_waves, center)

  var board = board_for(page_waves, bucket_waves, run, index, store)
  write_run(run, page_waves, edit board, edit store, edit records)
  proof if index.routes.dominant is some(dominant) {
    run_is_written(dominant.bucket, run, index, store, records, limit, key)
  }

  filling.write_groups(
    bucket_waves,
    page_waves.size,
    index,
    edit board,
    edit store,
    edit records,
    limit,
    key,
  )
}

spec fn Run.is_sound<T: Exact>(self, spare: [T], record_count: Int) -> Bool {
  @bounds.size == @pieces.size + 1
    and are_bounds(@bounds)
    and @bounds[@pieces.size] <= record_count
    and every k in 0..@pieces.size {
      @bounds[k + 1] - @bounds[k] == @pieces[k].size
        and @pieces[k].contents(spare).size == @pieces[k].size
    }
}

// It's empty if no key is dominant.
fn dominant_run<T: Plain>(index: Index<T>, store: Store<T>, _key: pure fn(T) -> Int) -> Run {
  proved require index.is_sound(store.spare, _key)
  claim result.is_sound(store.spare, index.input.size)
  claim if index.routes.dominant is some(dominant) {
    result.bounds[0] == index.bounds[dominant.bucket]
      and identical(
        flattened(contents_of(result.pieces, store.spare)),
        gathered(index.entries, dominant.bucket),
      )
  }

  dominant = index.routes.dominant else return Run { pieces: [], bounds: [0] }
  pieces = index.pieces_of(dominant.bucket, store)
  spec contents = contents_of(pieces, store.spare)
  var bounds: List<Int> = [index.bounds[dominant.bucket]]
  for k, piece in pieces {
    invariant bounds[k] == bounds[0] + flattened(contents[..k]).size

    bounds.push(bounds[k] + piece.size)
  }

  Run { pieces, bounds }
}

// The dominant key's records close up toward this place from both sides. If its waves spread out
// from here, each one's pages are still further out, and none of them is moved twice.
fn Run.center<T: Plain>(self, store: Store<T>) -> Size {
  var center = @bounds[0]
  for k, piece in @pieces {
    start = @bounds[k]
    if store.place_of(piece) is :slot(slot) and slot * store.page_size <= start { center = start }
  }

  center
}

// Says where each page is, and which wave uses it. The dominant key's waves are numbered first.
fn board_for<T: Plain>(
  page_waves: [Wave],
  bucket_waves: [Wave],
  run: Run,
  index: Index<T>,
  store: Store<T>,
) -> Board {
  var wave_of_group = List<Size>.filled(index.routes.groups.size, 0)
  for number, wave in bucket_waves {
    wave_of_group[index.routes.groups[wave.first]] = page_waves.size + number
  }

  var planned = List.filled_by(index.page_groups.size, number => {
    group = index.page_groups[number] else return schedule.Page { slot: none, wave: 0 }
    schedule.Page { slot: store.places[number].slot_number(), wave: wave_of_group[group] }
  })

  for number, wave in page_waves {
    for piece in run.pieces[wave.first..wave.end] {
      planned[piece.address / store.page_size].wave = number
    }
  }

  spans = (page_waves + bucket_waves).map(wave => wave.span(store.page_size, store.slot_count()))
  Board.new(spans, planned, store.slot_count())
}

spec fn Run.is_written<T: Plain>(self, k: Int, store: Store<T>, records: [T]) -> Bool {
  0 <= k < @pieces.size
    and k + 1 < @bounds.size
    and store.is_reserved(records, @bounds[k], @bounds[k + 1])
    and identical(records[@bounds[k]..@bounds[k + 1]], @pieces[k].contents(store.spare))
}

fn write_run<T: Plain>(
  run: Run,
  page_waves: [Wave],
  edit board: Board,
  edit store: Store<T>,
  edit records: [T],
) {
  proved require store.is_sound(records),
    run.is_sound(store.spare, records.size),
    every wave in page_waves { wave.fits(run.bounds) }
  claim store.is_sound(records) and store.follows(old store)
  claim every k in 0..run.pieces.size {
    if covers(page_waves, k) { run.is_written(k, store, records) }
  }

  for number, wave in page_waves {
    invariant store.is_sound(records) and store.follows(old store)

    write_pages(wave, number, run, edit board, edit store, edit records)
    clearing.release(number, edit board, edit store, records)
  }
}

// Writes some of the dominant key's pages. If it can, it moves the pages in their way as it goes.
fn write_pages<T: Plain>(
  wave: Wave,
  number: Size,
  run: Run,
  edit board: Board,
  edit store: Store<T>,
  edit records: [T],
) {
  proved require store.is_sound(records),
    run.is_sound(store.spare, records.size),
    wave.fits(run.bounds)
  claim store.is_sound(records) and store.follows(old store)
  claim (old store).keeps_output(records, old records, wave.start, wave.start + wave.size)
  claim every k in wave.first..wave.end { run.is_written(k, store, records) }

  (pieces, bounds) = (run.pieces[wave.first..wave.end], run.bounds[wave.first..wave.end + 1])
  plan = trading.plan(pieces.map(piece => store.place_of(piece)), bounds, store.page_size)
  if plan is some(steps) { note_trades(steps, pieces, store.page_size, edit board) }
  clearing.clear(wave, number, edit board, edit store, edit records)
  if plan is some(steps) {
    store.trade(edit records, pieces, steps)
  } else {
    copy_pieces(pieces, bounds, edit store, edit records)
  }
}

fn note_trades(steps: [trading.Step], pieces: [Piece], page_size: Size, edit board: Board) {
  require steps.size == pieces.size, page_size > 0

  for k, step in steps {
    if step.traded is some(start) {
      _ = board.trade(start / page_size, partner: pieces[k].address / page_size)
    }
  }
}

// Copies each piece to its place between `bounds`.
fn copy_pieces<T: Plain>(pieces: [Piece], bounds: [Int], edit store: Store<T>, edit records: [T]) {
  require bounds.size == pieces.size + 1
  proved require store.is_sound(records), are_bounds(bounds), bounds[pieces.size] <= records.size
  proved require every k in 0..pieces.size {
    bounds[k + 1] - bounds[k] == pieces[k].size
      and pieces[k].contents(store.spare).size == pieces[k].size
  }

  claim store.is_sound(records)
    and store.follows(old store)
    and (old store).keeps_output(records, old records, bounds[0], bounds[pieces.size])
  claim every at in bounds[0]..bounds[pieces.size] { store.is_output(at) }
  claim every k in 0..pieces.size {
    is_copy(records, bounds[k], pieces[k].contents(store.spare), 0, pieces[k].size)
  }

  proof order.flattened_at_bounds(contents_of(pieces, store.spare), bounds)
  store.write(edit records, bounds[0], bounds[pieces.size], (reader, source, edit target) => {
    copying.flatten_pages(reader.read(pieces, source), edit target)
  })
}

proof fn run_is_written<T: Plain>(
  bucket: Int,
  run: Run,
  index: Index<T>,
  store: Store<T>,
  records: [T],
  limit: Int,
  key: fn(T) -> Int,
) {
  require index.describes(store, records, key),
    index.routes.is_dominant(bucket),
    run.is_sound(store.spare, records.size)
  require run.bounds[0] == index.bounds[bucket],
    identical(flattened(contents_of(run.pieces, store.spare)), gathered(index.entries, bucket))
  require every k in 0..run.pieces.size { run.is_written(k, store, records) }
  claim is_written(bucket, index, store, records, limit, key)

  run_so_far(run, store, records, run.pieces.size)
  index.routes.dividers.members_belong(index.input, bucket, key)
}

proof fn run_so_far<T: Plain>(run: Run, store: Store<T>, records: [T], count: Int) {
  require run.is_sound(store.spare, records.size), 0 <= count <= run.pieces.size
  require every k in 0..run.pieces.size { run.is_written(k, store, records) }
  claim store.is_reserved(records, run.bounds[0], run.bounds[count])
  claim identical(
    records[run.bounds[0]..run.bounds[count]],
    flattened(contents_of(run.pieces, store.spare)[..count]),
  )
  decreases count

  if count > 0 { run_so_far(run, store, records, count - 1) }
}
