// Works out how to fill the output in place, while the list still holds pages of unsorted records.
//
// The list is cut into slots that each hold one page. The output is written in waves, each of which
// fills one span of it from its own pages. Before a wave, the pages in its span have to move out
// of the way, to slots whose pages have been used up, or failing that, outside the list.

// The slots from `first` up to `end`.
pub data Span { first: Size, end: Size } where first <= end

// A page that has no slot is outside the list. `wave` is the one that uses it.
pub data Page { slot: Size?, wave: Size }

pub data Move { page: Size, slot: Size? }

type Board {
  pages: List<Page>,
  // For each slot, the first wave that writes to it, and the page that it holds.
  deadlines: List<Size>,
  occupants: List<Size?>,
  // The empty slots, listed by their deadlines.
  holes: List<List<Size>>,
}

// Returns the moves to make before each wave, given the slots that each writes to. Neighboring
// waves may share a slot. No move is to a slot that this wave or an earlier one writes to.
pub fn moves(waves: [Span], take pages: List<Page>, slot_count: Size) -> List<List<Move>> {
  var used_by = List.filled(waves.size, List<Size>())
  for number, page in pages { used_by[page.wave].push(number) }

  var board = Board.new(waves, pages, slot_count), all = List<List<Move>>()
  for wave, span in waves {
    all.push(board.clear(span, wave))
    for number in used_by[wave] { board.use_up(number) }
  }

  all
}

fn Board.new(waves: [Span], take pages: List<Page>, slot_count: Size) -> Board {
  var deadlines = List<Size>.filled(slot_count, 0)
  for wave, span in reverse waves { deadlines[span.first..span.end].fill(wave) }

  var occupants = List<Size?>.filled(slot_count, none)
  for number, page in pages {
    if page.slot is some(slot) { occupants[slot] = number }
  }

  var holes = List.filled(waves.size, List<Size>())
  for slot, occupant in occupants {
    if occupant is none { holes[deadlines[slot]].push(slot) }
  }

  Board { pages, deadlines, occupants, holes }
}

fn Board.use_up(edit self, page: Size) {
  slot = @pages[page].slot else return
  @occupants[slot] = none
  @holes[@deadlines[slot]].push(slot)
}

// Moves every page out of a wave's span. Only as many go outside the list as there are no holes
// for. A page that can be put where it will be used before the slot is needed won't move again.
fn Board.clear(edit self, span: Span, wave: Size) -> List<Move> {
  var by_wave = List.filled(@holes.size, List<Size>()), excess = 0
  for edit occupant in @occupants[span.first..span.end] {
    page = occupant.take() else continue
    by_wave[@pages[page].wave].push(page)
    excess += 1
  }

  excess -= @holes[wave + 1..].sum(slots => slots.size)

  // The pages that are used last have the fewest holes to choose from, so they go first.
  var made = List<Move>(), unplaced = List<Size>()
  for used_at, edit pages in reverse by_wave {
    for deadline in used_at + 1..@holes.size { @fill_holes(deadline, edit pages, edit made) }
    while excess > 0 and pages.pop() is some(page) {
      made.push(@moved(page, none))
      excess -= 1
    }

    unplaced.extend(pages)
  }

  for deadline in reverse wave + 1..@holes.size { @fill_holes(deadline, edit unplaced, edit made) }
  made
}

fn Board.fill_holes(edit self, deadline: Size, edit pages: List<Size>, edit made: List<Move>) {
  while not pages.is_empty()
      and @holes[deadline].pop() is some(slot)
      and pages.pop() is some(page) {
    made.push(@moved(page, slot))
  }
}

fn Board.moved(edit self, page: Size, slot: Size?) -> Move {
  @pages[page].slot = slot
  if slot is some(target) { @occupants[target] = page }
  Move { page, slot }
}
