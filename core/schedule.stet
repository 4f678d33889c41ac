// Works out how to fill the output in place, while the list still holds pages of unsorted records.
//
// The list is cut into slots that each hold one page. The output is written in waves, each of which
// fills one span of it from its own pages. Before a wave, the pages in its span have to move out
// of the way, to slots whose pages have been used up, or failing that, outside the list.

// The slots from `first` up to `end`.
pub data Span { first: Size, end: Size } where first <= end

// A page that has no slot is outside the list. `wave` is the one that uses it.
pub data Page { slot: Size?, wave: Size }

pub data Move { page: Size, slot: Size? }

// Where each page is. Each wave in turn has to `clear` its slots, and then `finish`.
pub type Board {
  waves: List<Span>,
  pages: List<Page>,
  pages_by_wave: List<List<Size>>,
  // For each slot, the first wave that writes to it, and the page that it holds.
  deadlines: List<Size>,
  occupants: List<Size?>,
  // The empty slots, listed by their deadlines.
  holes: List<List<Size>>,
}

// `waves` has the slots that each wave writes to. Neighbors may share a slot.
pub fn Board.new(take waves: List<Span>, take pages: List<Page>, slot_count: Size) -> Board {
  var deadlines = List<Size>.filled(slot_count, 0)
  for wave, span in reverse waves { deadlines[span.first..span.end].fill(wave) }

  var occupants = List<Size?>.filled(slot_count, none)
  var pages_by_wave = List.filled(waves.size, List<Size>())
  for number, page in pages {
    pages_by_wave[page.wave].push(number)
    if page.slot is some(slot) { occupants[slot] = number }
  }

  var holes = List.filled(waves.size, List<Size>())
  for slot, occupant in occupants {
    if occupant is none { holes[deadlines[slot]].push(slot) }
  }

  Board { waves, pages, pages_by_wave, deadlines, occupants, holes }
}

// Gives the page in `slot`, if there is one, the slot of a page that the coming wave will use. The
// wave has to make that move itself, once it has read its page.
pub fn Board.trade(edit self, slot: Size, partner: Size) -> Move? {
  page = try @occupants[slot].take()
  @moved(page, @pages[partner].slot.take() else panic("a partner has a slot"))
}

// Frees the slots of the pages that a wave has used, and returns those pages.
pub fn Board.finish(edit self, wave: Size) -> List<Size> {
  used = @pages_by_wave[wave].take()
  for page in used {
    slot = @pages[page].slot else continue
    @occupants[slot] = none
    @holes[@deadlines[slot]].push(slot)
  }

  used
}

// Returns moves that take every page out of a wave's slots, to slots that only later waves write.
// Only as many go outside the list as there are no holes for. If possible, a page goes where it
// will be used before the slot is needed, so that it won't move again.
pub fn Board.clear(edit self, wave: Size) -> List<Move> {
  span = @waves[wave]
  var by_wave = List.filled(@holes.size, List<Size>()), excess = 0
  for edit occupant in @occupants[span.first..span.end] {
    page = occupant.take() else continue
    by_wave[@pages[page].wave].push(page)
    excess += 1
  }

  excess -= @holes[wave + 1..].sum(slots => slots.size)

  // The pages that are used last have the fewest holes to choose from, so they go first.
  var made = List<Move>(), unplaced = List<Size>()
  for used_at, edit pages in reverse by_wave {
    for deadline in used_at + 1..@holes.size { @fill_holes(deadline, edit pages, edit made) }
    while excess > 0 and pages.pop() is some(page) {
      made.push(@moved(page, none))
      excess -= 1
    }

    unplaced.extend(pages)
  }

  for deadline in reverse wave + 1..@holes.size { @fill_holes(deadline, edit unplaced, edit made) }
  made
}

fn Board.fill_holes(edit self, deadline: Size, edit pages: List<Size>, edit made: List<Move>) {
  while not pages.is_empty()
      and @holes[deadline].pop() is some(slot)
      and pages.pop() is some(page) {
    made.push(@moved(page, slot))
  }
}

fn Board.moved(edit self, page: Size, slot: Size?) -> Move {
  @pages[page].slot = slot
  if slot is some(target) { @occupants[target] = page }
  Move { page, slot }
}
