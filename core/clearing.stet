// Moves pages out of a wave's way before it's written, and frees its own pages afterward.

import ./schedule { Board }
import ./store { Store }
import ./waves { Wave }

// Moves the pages that are in a wave's way.
internal fn clear<T: Plain>(
  wave: Wave,
  number: Size,
  edit board: Board,
  edit store: Store<T>,
  edit records: [T],
) {
  proved require store.is_sound(records)
  claim store.is_sound(records)
    and store.follows(old store)
    and (old store).keeps_output(records, old records, 0, 0)

  span = wave.span(store.page_size, store.slot_count())
  store.make_moves(
    edit records,
    span.first * store.page_size,
    span.end * store.page_size,
    board.clear(number),
  )
}

// Frees the pages that a wave has used.
internal fn release<T: Plain>(number: Size, edit board: Board, edit store: Store<T>, records: [T]) {
  proved require store.is_sound(records)
  claim store.is_sound(records) and store.follows(old store)

  for page in board.finish(number) { store.release(page, records) }
}
