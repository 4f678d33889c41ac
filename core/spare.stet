// The spare array, through which records move to their buckets.
//
// It's held in pages. Threads each scatter a stripe of the input into pages, and for a large input
// nearly all of those lie in the stripe itself. The output is then written in waves, each of which
// first moves the pages that are in its way, and then gathers its buckets on all threads.

import parallel

import ./copying { PageCopy }
import ./directory { Directory }
import ./pages { Page, Place }
import ./routes { Routes }
import ./schedule { Board, Move, Span }
import ./stripes { Layout }
import ./trading

pub type Spare<T: Plain> {
  layout: Layout,
  routes: read Routes,
  // Slots are numbered through the whole list.
  pages: List<Page>,
  // Where the pages outside the input are: first each stripe's overflow, and then a list for each
  // page that had to be moved out.
  lists: List<List<T>>,
  // Each stripe's directory, and the number of its first page.
  directories: List<(Directory, Size)>,
  // Where each bucket starts in the output, and then where the last one ends.
  pub readonly bounds: List<Int>,
  // The pages of the dominant key in order, and where each of them starts and the last one ends.
  dominant_pages: List<Size>,
  dominant_bounds: List<Int>,
}

// A wave writes either some whole buckets, or some of the dominant key's pages.
type Work = buckets | dominant_pages

// It writes those from `first` up to `end`, to `size` places from `start`.
type Wave { work: Work, first: Size, end: Size, start: Size, size: Size }

fn Wave.new(work: Work, first: Size, end: Size, bounds: [Int]) -> Wave {
  Wave { work, first, end, start: bounds[first], size: bounds[end] - bounds[first] }
}

// The parts of the list that a wave doesn't write to, where the pages that it reads may be.
type Surroundings<T: Plain> { before: [T], after: [T], after_start: Size }

pub fn scatter<T: Plain>(
  edit records: [T],
  routes: Routes,
  layout: Layout,
  key: pure fn(T) -> Int,
) -> Spare<T> {
  from routes

  edges = List.filled_by(records.size.ceil_div(layout.stripe_size) + 1, number => {
    min(number * layout.stripe_size, records.size)
  })

  scattered = parallel.map_parts(edit records, edges, (_, edit stripe) => {
    stripes.scatter(edit stripe, routes, layout, key)
  })

  var all_pages = List<Page>(), lists = List<List<T>>(), directories = List<(Directory, Size)>()
  var bounds = List.filled(routes.groups.size + 1, 0)
  all_pages.reserve_exact(scattered.sum(stripe => stripe.page_groups.size))
  for stripe in take scattered {
    first_slot = edges[directories.size] / layout.page_size
    for bucket, count in stripe.directory.counts { bounds[bucket + 1] += count }
    directories.push((take stripe.directory, all_pages.size))
    for number, group in stripe.page_groups {
      place: Place = if number < stripe.slot_count and group is not none {
        :slot(first_slot + number)
      } else {
        :outside(list: lists.size, start: max(number - stripe.slot_count, 0) * layout.page_size)
      }

      all_pages.push(Page { group: group else 0, size: layout.page_size, place })
    }

    lists.push(take stripe.overflow)
  }

  for bucket in 1..bounds.size { bounds[bucket] += bounds[bucket - 1] }

  var dominant_pages = List<Size>(), dominant_bounds = List<Int>()
  if routes.dominant is some(dominant) {
    dominant_bounds.push(bounds[dominant.bucket])
    for (listed, first_page) in directories {
      var left = Int(listed.counts[dominant.bucket])
      for address in listed.blocks[
        listed.starts[dominant.bucket]..listed.starts[dominant.bucket + 1]
      ] {
        number = first_page + Int(address) / layout.page_size
        all_pages[number].size = min(left, layout.page_size)
        dominant_bounds.push(dominant_bounds[dominant_pages.size] + all_pages[number].size)
        dominant_pages.push(number)
        left -= layout.page_size
      }
    }
  }

  Spare {
    layout,
    routes,
    pages: all_pages,
    lists,
    directories,
    bounds,
    dominant_pages,
    dominant_bounds,
  }
}

// Writes every bucket to its place. The dominant key's is copied. For any other that isn't empty,
// `fill` is given its number, its records in their first order, and its place. The records come in
// pieces of at most a block.
pub fn Spare.drain<T: Plain>(take self, edit records: [T], fill: pure fn(Size, [[T]], edit [T])) {
  waves = @waves()
  slot_count = records.size / @layout.page_size
  spans = waves.map(wave => Span {
    first: wave.start / @layout.page_size,
    end: min((wave.start + wave.size).ceil_div(@layout.page_size), slot_count),
  })

  var board = Board.new(spans, @pages_with_waves(waves), slot_count)
  for number, wave in waves {
    traded = @plan_trades(wave, edit board)
    @make_moves(edit records, spans[number], board.clear(number))
    if traded is some(plan) {
      plan.run(edit records, @lists)
    } else {
      end = wave.start + wave.size
      @write(wave, records[..wave.start], edit records[wave.start..end], records[end..], fill)
    }

    for page in board.finish(number) {
      if @pages[page].place is :outside(list, _) and list >= @directories.size { @lists[list] = [] }
    }
  }
}

// If a wave can move the pages in its way as it goes, returns its plan and notes where they'll be.
fn Spare.plan_trades(edit self, wave: Wave, edit board: Board) -> trading.Plan? {
  if wave.work is :buckets { return none }
  numbers = @dominant_pages[wave.first..wave.end]
  bounds = @dominant_bounds[wave.first..wave.end + 1]
  plan = try trading.plan(numbers.map(number => @pages[number]), bounds, @layout.page_size)
  for trade in plan.trades() {
    partner = numbers[trade.partner]
    if board.trade(trade.slot, partner) is some(move) {
      @pages[move.page].place = @pages[partner].place
    }
  }

  plan
}

// Returns the waves in the order that they're written.
fn Spare.waves(self) -> List<Wave> {
  bucket_count = @routes.groups.size
  if not @layout.is_in_place() { return [Wave.new(:buckets, 0, bucket_count, @bounds)] }

  var waves = List<Wave>(), first = 0
  for group in @routes.groups.chunks_by(group => group) {
    wave = Wave.new(:buckets, first, first + group.size, @bounds)
    if first != @routes.dominant?.bucket and wave.size > 0 { waves.push(wave) }
    first = wave.end
  }

  step = max(@bounds[bucket_count] / @layout.wave_count / @layout.page_size, 1)
  for page in 0..@dominant_pages.size by step {
    end = min(page + step, @dominant_pages.size)
    waves.push(Wave.new(:dominant_pages, page, end, @dominant_bounds))
  }

  center = @dominant_center()
  waves.sort_by(wave => (wave.work is :buckets, (wave.start - center).abs()))
  waves
}

// The dominant key's records close up toward this place from both sides. If its waves spread out
// from here, each one's pages are still further out, and none of them is moved twice.
fn Spare.dominant_center(self) -> Int {
  var center = @dominant_bounds.first() else 0
  for number, page in @dominant_pages {
    start = @dominant_bounds[number]
    if @pages[page].place is :slot(slot) and slot * @layout.page_size <= start { center = start }
  }

  center
}

// Says where each page is, and which wave uses it.
fn Spare.pages_with_waves(self, waves: [Wave]) -> List<schedule.Page> {
  var wave_of_group = List<Size>.filled(@routes.groups.size, 0)
  for number, wave in waves {
    if wave.work is :buckets { wave_of_group[@routes.groups[wave.first]] = number }
  }

  var planned = @pages.map(page => schedule.Page {
    slot: page.place.slot_number(),
    wave: wave_of_group[page.group],
  })

  for number, wave in waves {
    if wave.work is :dominant_pages {
      for page in @dominant_pages[wave.first..wave.end] { planned[page].wave = number }
    }
  }

  planned
}

fn Spare.make_moves(edit self, edit records: [T], span: Span, moves: [Move]) {
  page_size = @layout.page_size
  var down = List<PageCopy>(), up = List<PageCopy>(), leaving = List<Size>()
  for move in moves {
    edit place = @pages[move.page].place
    :slot(old_slot) = place else panic("only a page in a slot is moved")
    source = (old_slot - span.first) * page_size
    slot = move.slot else {
      place = :outside(list: @lists.size + leaving.size, start: 0)
      leaving.push(source)
      continue
    }

    place = :slot(slot)
    if slot < span.first {
      down.push(PageCopy { source, target: slot * page_size })
    } else {
      up.push(PageCopy { source, target: (slot - span.end) * page_size })
    }
  }

  (start, end) = (span.first * page_size, span.end * page_size)
  copying.copy_pages(down, page_size, records[start..end], edit records[..start])
  copying.copy_pages(up, page_size, records[start..end], edit records[end..])
  @lists.append(parallel.map(leaving, source => copy records[start + source..][..page_size]))
}

fn Spare.write<T: Plain>(
  self,
  wave: Wave,
  before: [T],
  edit target: [T],
  after: [T],
  fill: pure fn(Size, [[T]], edit [T]),
) {
  source = Surroundings { before, after, after_start: before.size + target.size }
  if wave.work is :dominant_pages {
    return @copy_dominant(wave.first, wave.end, source, edit target)
  }

  bounds = @bounds[wave.first..wave.end + 1].map(bound => bound - wave.start)
  parallel.parts(edit target, bounds, (number, edit place) => {
    bucket = wave.first + number
    if bucket == @routes.dominant?.bucket {
      @copy_dominant(0, @dominant_pages.size, source, edit place)
    } else if not place.is_empty() {
      fill(bucket, @pieces(bucket, source), edit place)
    }
  })
}

fn Spare.copy_dominant(self, first: Size, end: Size, source: Surroundings<T>, edit target: [T]) {
  bounds = @dominant_bounds[first..end + 1].map(bound => bound - @dominant_bounds[first])
  parallel.parts(edit target, bounds, (number, edit place) => {
    copying.copy_records(@page_records(@dominant_pages[first + number], source), edit place)
  })
}

fn Spare.pieces(self, bucket: Size, source: Surroundings<T>) -> List<[T]> {
  Layout { page_size, block_size, .. } = @layout
  page_bits = page_size.trailing_zeros()
  var found = List<[T]>()
  found.reserve_exact((@bounds[bucket + 1] - @bounds[bucket]) / block_size + @directories.size)
  for (listed, first_page) in @directories {
    var left = Int(listed.counts[bucket])
    for address in listed.blocks[listed.starts[bucket]..listed.starts[bucket + 1]] {
      page = @page_records(first_page + (Int(address) >> page_bits), source)
      found.push(page[Int(address) & (page_size - 1)..][..min(left, block_size)])
      left -= block_size
    }
  }

  found
}

inline fn Spare.page_records(self, number: Size, source: Surroundings<T>) -> [T] {
  page = @pages[number]
  match page.place {
    :outside(list, start) => @lists[list][start..start + page.size]
    :slot(slot) => {
      start = slot * @layout.page_size
      if start < source.after_start {
        source.before[start..start + page.size]
      } else {
        source.after[start - source.after_start..][..page.size]
      }
    }
  }
}
