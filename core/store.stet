// Keeps track of the spare array's pages, while the output is written over the list they're in.
//
// The schedule only proposes where pages go. This checks each move and each read against a record
// of what every slot holds, so a bad schedule could cause a panic, but never a wrong answer.

import parallel

import ./copying { PageCopy, is_copy }
import ./order { flattened }
import ./pages { Piece, Place, contents_of }
import ./schedule { Move }
import ./trading { Step }

type Holding = page(u32) | nothing | output

pub type Store<T: Plain> {
  pub readonly page_size: Size,
  record_count: Size,
  pub readonly places: List<Place> = [],
  slots: List<Holding>,
  // Where the pages outside the input are: each stripe's overflow, or one page that was moved out.
  lists: List<List<T>> = [],
  // How many of those are overflows, which come first.
  overflow_count: Size = 0,
  // What all the pages hold, laid end to end.
  pub readonly spare: ProofOnly<List<T>> = proof_only([]),
} where page_size > 0, page_size.is_power_of_two()

// Whether every page that can be read has what was scattered to it.
pub spec fn Store.is_sound(self, records: [T]) -> Bool {
  @spare.size == @places.size * @page_size
    and @slots.size * @page_size <= records.size
    and @record_count == records.size
    and are_in_slots(@slots, records, @spare, @page_size)
    and are_in_lists(@places, @lists, @spare, @page_size)
}

spec fn are_in_slots<T: Exact>(slots: [Holding], records: [T], spare: [T], page_size: Int) -> Bool {
  every slot in 0..slots.size {
    if slots[slot] is :page(page) {
      is_copy(records, slot * page_size, spare, page * page_size, page_size)
    }
  }
}

spec fn are_in_lists<T: Exact>(
  places: [Place],
  lists: [List<T>],
  spare: [T],
  page_size: Int,
) -> Bool {
  every page in 0..places.size {
    if places[page] is :outside(list, start) {
      list < lists.size
        and (lists[list].size == 0
          or is_copy(lists[list], start, spare, page * page_size, page_size))
    }
  }
}

// Whether a place in the list is set aside for the output, so that no page can move there.
pub spec fn Store.is_output(self, at: Int) -> Bool {
  at >= 0 and (at / @page_size >= @slots.size or @slots[at / @page_size] is :output)
}

// The same, for all the places from `start` up to `end`.
pub spec fn Store.is_reserved(self, records: [T], start: Int, end: Int) -> Bool {
  0 <= start <= end <= records.size and every at in start..end { @is_output(at) }
}

spec fn Store.has_page_at(self, at: Int) -> Bool {
  at >= 0 and at / @page_size < @slots.size and @slots[at / @page_size] is :page(_)
}

// Whether it has the same pages as it had, and all the same room for the output.
pub spec fn Store.follows(self, before: Store<T>) -> Bool {
  @page_size == before.page_size
    and identical(@spare, before.spare)
    and @slots.size == before.slots.size
    and every slot in 0..@slots.size {
      if before.slots[slot] is :output { @slots[slot] is :output }
    }
}

// Whether the output is as it was, other than between `start` and `end`.
pub spec fn Store.keeps_output(self, after: [T], before: [T], start: Int, end: Int) -> Bool {
  after.size == before.size and every at in 0..after.size {
    not @is_output(at) or start <= at < end or identical(after[at], before[at])
  }
}

// Whether the pages can be read from `before` and `after`, which are the parts of the list on
// either side of what a wave is writing.
pub spec fn Store.is_readable(self, before: [T], after: [T]) -> Bool {
  after_start = @record_count - after.size
  are_in_lists(@places, @lists, @spare, @page_size) and every slot in 0..@slots.size {
    if @slots[slot] is :page(page) {
      start = slot * @page_size
      if start < after_start {
        is_copy(before, start, @spare, page * @page_size, @page_size)
      } else {
        is_copy(after, start - after_start, @spare, page * @page_size, @page_size)
      }
    }
  }
}

pub fn Store.new(page_size: Size, records: [T]) -> Store<T> {
  require page_size > 0, page_size.is_power_of_two()
  claim result.is_sound(records) and result.page_size == page_size and result.spare.size == 0

  Store {
    page_size,
    record_count: records.size,
    slots: List.filled(records.size / page_size, Holding.nothing),
  }
}

pub fn Store.slot_count(self) -> Size { @slots.size }

// How many records the pages have room for.
pub fn Store.size(self) -> Size { @places.size * @page_size }

pub fn Store.place_of(self, piece: Piece) -> Place { @places[piece.address / @page_size] }

// Adds a stripe's pages, which are in `slot_count` slots from `first_slot`, and then in `overflow`.
internal fn Store.add(
  edit self,
  records: [T],
  first_slot: Size,
  slot_count: Size,
  page_count: Size,
  take overflow: List<T>,
) {
  spec start = first_slot * old @page_size
  spec end = (first_slot + slot_count) * old @page_size
  proved require @is_sound(records), end <= records.size
  proved require page_count * @page_size == slot_count * @page_size + overflow.size
  claim @is_sound(records) and @page_size == old @page_size
  claim identical(@spare, old @spare + records[start..end] + overflow)

  (first_page, list) = (@places.size, @lists.size)
  @spare = proof_only(@spare + records[start..end] + overflow)
  @lists.push(overflow)
  @overflow_count = @lists.size
  for number in 0..page_count {
    invariant @places.size == first_page + number and @slots.size == old @slots.size

    if number < slot_count {
      @slots[first_slot + number] = :page(u32(@places.size))
      @places.push(:slot(first_slot + number))
    } else {
      @places.push(:outside(list, start: (number - slot_count) * @page_size))
    }
  }
}

// Returns the records that each piece holds.
internal fn Store.read(self, pieces: [Piece], before: [T], after: [T]) -> List<[T]> {
  proved require @is_readable(before, after)
  claim identical(result, contents_of(pieces, @spare))

  var found = List<[T]>()
  found.reserve_exact(pieces.size)
  for done, piece in pieces {
    invariant found.size == done
      and every k in 0..done { identical(found[k], pieces[k].contents(@spare)) }

    found.push(@read_piece(piece, before, after))
  }

  found
}

inline fn Store.read_piece(self, piece: Piece, before: [T], after: [T]) -> [T] {
  proved require @is_readable(before, after)
  claim identical(result, piece.contents(@spare))

  page = piece.address >> @page_size.trailing_zeros()
  offset = piece.address - page * @page_size
  whole = match @places[page] {
    :outside(list, start) => @lists[list][start..start + @page_size]
    :slot(slot) => {
      @confirm(page, slot)
      (start, after_start) = (slot * @page_size, @record_count - after.size)
      if start < after_start {
        before[start..start + @page_size]
      } else {
        after[start - after_start..start - after_start + @page_size]
      }
    }
  }

  whole[offset..offset + piece.size]
}

inline fn Store.confirm(self, page: Size, slot: Size) {
  if not (@slots[slot] is :page(held) and held == page) {
    panic("no page is overwritten before it's used")
  }
}

// Sets aside the slots that overlap some of the output. Any page that's still in one is lost, and
// the others can then be read from either side while that output is written.
internal fn Store.reserve_output(edit self, start: Size, end: Size, _records: [T]) {
  require start <= end
  proved require @is_sound(_records)
  claim @is_sound(_records) and @follows(old self)
  claim every at in start..end { @is_output(at) }
  claim every slot in 0..@slots.size {
    @slots[slot] is :output or @slots[slot] == (old @slots)[slot]
  }

  claim identical(@places, old @places) and identical(@lists, old @lists)
  claim if start < end <= _records.size { @is_readable(_records[..start], _records[end..]) }

  if start == end { return }
  (first, last) = (start / @page_size, (end - 1) / @page_size)
  for slot in first..min(last + 1, @slots.size) { @slots[slot] = :output }

  // Those slots now hold no page, so each page lies whole on one side of them.
  proof if end <= _records.size { @may_read(_records, start, end) }
}

// Moves pages out of the slots between `start` and `end`.
internal fn Store.make_moves(edit self, edit records: [T], start: Size, end: Size, moves: [Move]) {
  require start <= end <= records.size
  proved require @is_sound(records)
  claim @is_sound(records)
    and @follows(old self)
    and (old self).keeps_output(records, old records, 0, 0)

  var copies = List<PageCopy>(), arrivals = List<Arrival>(), leaving = List<Arrival>()
  for move in moves {
    invariant @is_sound(records) and @follows(old self) and copies.size == arrivals.size
    invariant every k in 0..copies.size {
      copies[k].target == arrivals[k].slot * @page_size
        and @is_vacant(arrivals[k].slot)
        and is_copy(records, copies[k].source, @spare, arrivals[k].page * @page_size, @page_size)
    }

    :slot(source) = @places[move.page] else panic("only a page in a slot is moved")
    @confirm(move.page, source)
    @vacate(source, records)
    if move.slot is some(slot) {
      @vacate(slot, records)
      copies.push(PageCopy { source: source * @page_size, target: slot * @page_size })
      arrivals.push(Arrival { page: move.page, slot })
    } else {
      leaving.push(Arrival { page: move.page, slot: source })
    }
  }

  @move_out(leaving, records)
  copying.copy_pages(copies, @page_size, edit records, start, end)
  prove every at in 0..records.size {
    identical(records[at], (old records)[at]) or @is_vacant(at / @page_size)
  }

  proof @is_unharmed(records, old records)

  @settle(arrivals, records)
}

// A page, and a slot that holds a copy of it.
type Arrival { page: Size, slot: Size }

spec fn Arrival.is_at<T: Exact>(self, records: [T], spare: [T], page_size: Int) -> Bool {
  is_copy(records, @slot * page_size, spare, @page * page_size, page_size)
}

spec fn Store.is_vacant(self, slot: Int) -> Bool {
  0 <= slot < @slots.size and @slots[slot] is :nothing
}

fn Store.vacate(edit self, slot: Size, _records: [T]) {
  proved require @is_sound(_records)
  claim @is_sound(_records) and @follows(old self) and @is_vacant(slot)
  claim every other in 0..@slots.size { other == slot or @slots[other] == (old @slots)[other] }
  claim identical(@places, old @places) and identical(@lists, old @lists)

  if @slots[slot] is :output { panic("no page is moved onto the output") }
  @slots[slot] = :nothing
}

fn Store.settle(edit self, arrivals: [Arrival], records: [T]) {
  proved require @is_sound(records),
    every arrival in arrivals { arrival.is_at(records, @spare, @page_size) }
  claim @is_sound(records) and @follows(old self)

  for arrival in arrivals {
    @vacate(arrival.slot, records)
    @slots[arrival.slot] = :page(u32(arrival.page))
    @places[arrival.page] = :slot(arrival.slot)
  }
}

// Copies each page from its slot to a list of its own.
fn Store.move_out(edit self, leaving: [Arrival], records: [T]) {
  proved require @is_sound(records),
    every page in leaving { page.is_at(records, @spare, @page_size) }
  claim @is_sound(records) and @follows(old self) and @slots == old @slots

  (page_size, first) = (@page_size, @lists.size)
  @lists.append(
    parallel.map(
      leaving,
      page => copy records[page.slot * page_size..page.slot * page_size + page_size],
    )
  )

  for k, page in leaving { @places[page.page] = :outside(list: first + k, start: 0) }
}

// Frees the memory of a page that's been used, unless it shares an overflow with other pages.
internal fn Store.release(edit self, page: Size, _records: [T]) {
  proved require @is_sound(_records)
  claim @is_sound(_records) and @follows(old self)

  if @places[page] is :outside(list, _) and list >= @overflow_count { @lists[list] = [] }
}

// Writes the pieces to the output by the steps of a plan, which moves the pages in their way.
internal fn Store.trade(edit self, edit records: [T], pieces: [Piece], steps: [Step]) {
  require steps.size == pieces.size, steps.size > 0
  spec start = steps[0].target
  spec end = steps[steps.size - 1].target + steps[steps.size - 1].size
  proved require @is_sound(records), trading.are_in_order(steps)
  proved require every k in 0..steps.size {
    steps[k].fits(@page_size) and steps[k].size == pieces[k].size
  }

  claim @is_sound(records)
    and @follows(old self)
    and (old self).keeps_output(records, old records, start, end)
  claim every at in start..end { @is_output(at) }
  claim every k in 0..steps.size {
    is_copy(records, steps[k].target, pieces[k].contents(@spare), 0, pieces[k].size)
  }

  arrivals = @traded_pages(pieces, steps, records)
  for done, step in steps {
    invariant @is_sound(records) and @follows(old self) and identical(@lists, old @lists)
    invariant every k in 0..done {
      if steps[k].place is :slot(slot) { @is_vacant(slot) }
    }

    if step.place is :slot(slot) { @vacate(slot, records) }
  }

  spec vacated = self
  last = steps[steps.size - 1]
  @reserve_output(steps[0].target, last.target + last.size, records)
  trading.run(steps, edit records, @lists)
  prove every at in 0..records.size {
    identical(records[at], (old records)[at])
      or start <= at < end
      or vacated.is_vacant(at / @page_size)
  } by {
    if steps.first_where(step => step.source_start <= at < step.source_end) is some(step)
        and step.place is :slot(slot) {
      slot_of(at, slot, @page_size)
    }
  }

  proof @is_unharmed(records, old records)

  @settle(arrivals, records)
}

// Whether a step reads the page that starts with the piece.
spec fn is_read_by<T: Exact>(
  step: Step,
  piece: Piece,
  records: [T],
  lists: [List<T>],
  spare: [T],
  page_size: Int,
) -> Bool {
  piece.size <= page_size and match step.place {
    :slot(_) => is_copy(records, step.source_start, spare, piece.address, page_size)
    :outside(list, start) => list < lists.size
      and (lists[list].size == 0 or is_copy(lists[list], start, spare, piece.address, page_size))
  }
}

spec fn is_traded_by<T: Exact>(
  step: Step,
  arrival: Arrival,
  records: [T],
  spare: [T],
  page_size: Int,
) -> Bool {
  step.source_start == arrival.slot * page_size
    and step.source_end == step.source_start + page_size
    and step.traded is some(start)
    and is_copy(records, start, spare, arrival.page * page_size, page_size)
}

// Checks that each step reads its piece, and returns where the pages that they trade will be.
fn Store.traded_pages(self, pieces: [Piece], steps: [Step], _records: [T]) -> List<Arrival> {
  require steps.size == pieces.size
  proved require @is_sound(_records), every step in steps { step.fits(@page_size) }
  claim every k in 0..steps.size {
    is_read_by(steps[k], pieces[k], _records, @lists, @spare, @page_size)
  }

  claim every arrival in result {
    any step in steps { is_traded_by(step, arrival, _records, @spare, @page_size) }
  }

  var arrivals = List<Arrival>()
  for done, step in steps {
    Piece { address, size } = pieces[done]
    page = address / @page_size
    if address != page * @page_size or size > @page_size or @places[page] != step.place {
      panic("a step copies the start of its own page")
    }

    :slot(slot) = step.place else continue
    @confirm(page, slot)
    if step.traded is some(start) and @slots[start / @page_size] is :page(traded) {
      arrivals.push(Arrival { page: Int(traded), slot })
    }
  }

  arrivals
}

proof fn slot_of(at: Int, slot: Int, page_size: Int) {
  require page_size > 0, slot >= 0, slot * page_size <= at < slot * page_size + page_size
  claim at / page_size == slot
}

// Writing where there's no page harms none.
proof fn Store.is_unharmed(self, after: [T], before: [T]) {
  require @is_sound(before), after.size == before.size
  require every at in 0..after.size { identical(after[at], before[at]) or not @has_page_at(at) }
  claim @is_sound(after)
}

// No page is in the output, so each is on one side of it.
proof fn Store.may_read(self, records: [T], start: Size, end: Size) {
  require @is_sound(records), start < end <= records.size
  require every at in start..end { @is_output(at) }
  claim @is_readable(records[..start], records[end..])

  prove every slot in 0..@slots.size {
    if @slots[slot] is :page(_) {
      slot * @page_size >= end or slot * @page_size + @page_size <= start
    }
  } by {
    at = max(slot * @page_size, start)
    if at < end and at < slot * @page_size + @page_size { slot_of(at, slot, @page_size) }
  }
}
