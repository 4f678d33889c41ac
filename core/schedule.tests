import random

data Cost { move_count: Size, most_outside: Size }

// Plays the moves and the waves, and checks that no page is overwritten before it's used.
fn played(waves: [Span], first_pages: [Page], slot_count: Size) -> Cost {
  var pages = copy first_pages, is_written = List.filled(slot_count, false)
  var cost = Cost { move_count: 0, most_outside: 0 }
  var board = Board.new(waves, pages, slot_count)
  for wave in 0..waves.size {
    made = board.clear(wave)
    is_written[waves[wave].first..waves[wave].end].fill(true)

    // The moves are made at the same time, so none may be to a slot that another is leaving.
    var taken = Set.of(pages.filter(page => page.wave >= wave).filter_map(page => page.slot))
    for move in made {
      source = pages[move.page].slot else panic("the page was outside already")
      expect waves[wave].first <= source < waves[wave].end
      if move.slot is some(slot) {
        expect not taken.has(slot)
        taken.add(slot)
      }

      pages[move.page].slot = move.slot
    }

    needed = pages.filter(page => page.wave >= wave)
    expect needed.filter_map(page => page.slot).all(slot => not is_written[slot])
    cost.move_count += made.size
    cost.most_outside = max(cost.most_outside, needed.count(page => page.slot is none))
    expect board.finish(wave).map(number => pages[number])
      == pages.filter(page => page.wave == wave)
  }

  cost
}

test "no page is lost, whatever the order of the pages and the waves" (count: u8, seed: Int) {
  var rng = random.new(seed), waves = List<Span>(), first = 0
  slot_count = Int(count) + 1
  while first < slot_count {
    end = min(first + 1 + rng.below(30), slot_count)
    waves.push(Span { first: max(first - rng.below(2), 0), end })
    first = end
  }

  rng.shuffle(edit waves)
  pages = List.filled_by(slot_count, slot => {
    Page { slot: if rng.chance(0.9) { slot } else { none }, wave: rng.below(waves.size) }
  })

  _ = played(waves, pages, slot_count)
}

// Twenty waves of fifty slots, in order.
fn cost_of_even_waves(wave_of: fn(Int) -> Int) -> Cost {
  waves = List.filled_by(20, wave => Span { first: wave * 50, end: wave * 50 + 50 })
  played(waves, List.filled_by(1000, slot => Page { slot, wave: wave_of(slot) }), 1000)
}

test "only one wave's worth of pages is ever outside the list" {
  expect cost_of_even_waves(slot => slot % 20).most_outside == 50
  expect cost_of_even_waves(slot => slot / 50).most_outside == 50
  expect cost_of_even_waves(slot => 19 - slot / 50).most_outside == 50
}

test "when the waves' pages are evenly mixed, little more than half of them move" {
  expect cost_of_even_waves(slot => slot % 20).move_count < 600
}

test "a page that's traded isn't moved again, and its new slot isn't a hole" {
  waves = List.filled_by(3, wave => Span { first: wave, end: wave + 1 })
  var board = Board.new(waves, [Page { slot: 0, wave: 2 }, Page { slot: 2, wave: 0 }], 3)
  expect board.trade(0, partner: 1) == Move { page: 0, slot: 2 }
  expect board.clear(0) == [] and board.finish(0) == [1]
  expect board.holes[2] == [] and board.occupants[2] == 0
}
