// Writes the dominant key's records, for a sort in place. They need no sorting and fill pages of
// their own, so they're copied a page at a time.

import ./catalog { gathered }
import ./clearing
import ./copying { is_copy }
import ./order { are_bounds, flattened }
import ./pages { Piece, contents_of }
import ./schedule { Board }
import ./spare { Index }
import ./store { Store }
import ./trading
import ./waves { Wave, covers }

// The dominant key's pages in order, and where each goes in the output and the last one ends.
pub data Run { pieces: List<Piece>, bounds: List<Int> }

pub spec fn Run.is_sound<T: Exact>(self, spare: [T], record_count: Int) -> Bool {
  @bounds.size == @pieces.size + 1
    and are_bounds(@bounds)
    and @bounds[@pieces.size] <= record_count
    and every k in 0..@pieces.size {
      @bounds[k + 1] - @bounds[k] == @pieces[k].size
        and @pieces[k].contents(spare).size == @pieces[k].size
    }
}

// Returns the run, which is empty if no key is dominant.
internal fn find<T: Plain>(index: Index<T>, store: Store<T>, _key: pure fn(T) -> Int) -> Run {
  proved require index.is_sound(store.spare, _key)
  claim result.is_sound(store.spare, index.input.size)
  claim if index.routes.dominant is some(dominant) {
    result.bounds[0] == index.bounds[dominant.bucket]
      and identical(
        flattened(contents_of(result.pieces, store.spare)),
        gathered(index.entries, dominant.bucket),
      )
  }

  dominant = index.routes.dominant else return Run { pieces: [], bounds: [0] }
  pieces = index.pieces_of(dominant.bucket, store)
  spec contents = contents_of(pieces, store.spare)
  var bounds: List<Int> = [index.bounds[dominant.bucket]]
  for k, piece in pieces {
    invariant bounds[k] == bounds[0] + flattened(contents[..k]).size

    bounds.push(bounds[k] + piece.size)
  }

  Run { pieces, bounds }
}

// The dominant key's records close up toward this place from both sides. If its waves spread out
// from here, each one's pages are still further out, and none of them is moved twice.
pub fn Run.center<T: Plain>(self, store: Store<T>) -> Size {
  var center = @bounds[0]
  for k, piece in @pieces {
    start = @bounds[k]
    if store.place_of(piece) is :slot(slot) and slot * store.page_size <= start { center = start }
  }

  center
}

pub spec fn Run.is_written<T: Plain>(self, k: Int, store: Store<T>, records: [T]) -> Bool {
  0 <= k < @pieces.size
    and k + 1 < @bounds.size
    and store.is_reserved(records, @bounds[k], @bounds[k + 1])
    and identical(records[@bounds[k]..@bounds[k + 1]], @pieces[k].contents(store.spare))
}

// Writes the run in waves, which the board numbers from 0.
internal fn write<T: Plain>(
  run: Run,
  page_waves: [Wave],
  edit board: Board,
  edit store: Store<T>,
  edit records: [T],
) {
  proved require store.is_sound(records),
    run.is_sound(store.spare, records.size),
    every wave in page_waves { wave.fits(run.bounds) }
  claim store.is_sound(records) and store.follows(old store)
  claim every k in 0..run.pieces.size {
    if covers(page_waves, k) { run.is_written(k, store, records) }
  }

  for number, wave in page_waves {
    invariant store.is_sound(records) and store.follows(old store)

    write_pages(wave, number, run, edit board, edit store, edit records)
    clearing.release(number, edit board, edit store, records)
  }
}

// Writes some of the dominant key's pages. If it can, it moves the pages in their way as it goes.
fn write_pages<T: Plain>(
  wave: Wave,
  number: Size,
  run: Run,
  edit board: Board,
  edit store: Store<T>,
  edit records: [T],
) {
  proved require store.is_sound(records),
    run.is_sound(store.spare, records.size),
    wave.fits(run.bounds)
  claim store.is_sound(records) and store.follows(old store)
  claim (old store).keeps_output(records, old records, wave.start, wave.start + wave.size)
  claim every k in wave.first..wave.end { run.is_written(k, store, records) }

  (pieces, bounds) = (run.pieces[wave.first..wave.end], run.bounds[wave.first..wave.end + 1])
  plan = trading.plan(pieces.map(piece => store.place_of(piece)), bounds, store.page_size)
  if plan is some(steps) { note_trades(steps, pieces, store.page_size, edit board) }
  clearing.clear(wave, number, edit board, edit store, edit records)
  if plan is some(steps) {
    store.trade(edit records, pieces, steps)
  } else {
    copy_pieces(pieces, bounds, edit store, edit records)
  }
}

fn note_trades(steps: [trading.Step], pieces: [Piece], page_size: Size, edit board: Board) {
  require steps.size == pieces.size, page_size > 0

  for k, step in steps {
    if step.traded is some(start) {
      _ = board.trade(start / page_size, partner: pieces[k].address / page_size)
    }
  }
}

// Copies each piece to its place between `bounds`.
fn copy_pieces<T: Plain>(pieces: [Piece], bounds: [Int], edit store: Store<T>, edit records: [T]) {
  require bounds.size == pieces.size + 1
  proved require store.is_sound(records), are_bounds(bounds), bounds[pieces.size] <= records.size
  proved require every k in 0..pieces.size {
    bounds[k + 1] - bounds[k] == pieces[k].size
      and pieces[k].contents(store.spare).size == pieces[k].size
  }

  claim store.is_sound(records)
    and store.follows(old store)
    and (old store).keeps_output(records, old records, bounds[0], bounds[pieces.size])
  claim every at in bounds[0]..bounds[pieces.size] { store.is_output(at) }
  claim every k in 0..pieces.size {
    is_copy(records, bounds[k], pieces[k].contents(store.spare), 0, pieces[k].size)
  }

  (start, end) = (bounds[0], bounds[pieces.size])
  if start == end { return }
  store.reserve_output(start, end, records)
  proof order.flattened_at_bounds(contents_of(pieces, store.spare), bounds)
  copy_between(pieces, store, records[..start], edit records[start..end], records[end..])
}

// The compiler sees that the list's three parts don't overlap only if each is an argument.
fn copy_between<T: Plain>(
  pieces: [Piece],
  store: Store<T>,
  before: [T],
  edit target: [T],
  after: [T],
) {
  proved require store.is_readable(before, after)
  proved require flattened(contents_of(pieces, store.spare)).size == target.size
  claim identical(target, flattened(contents_of(pieces, store.spare)))

  copying.flatten_pages(store.read(pieces, before, after), edit target)
}
