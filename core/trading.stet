// Writes the dominant key's pages to the output, and moves the pages in their way at the same time.
//
// A page that's in the way goes to the slot that the last of the key's pages was just copied from.
// Both that slot and the one that it leaves are then in the cache when they're written, which makes
// the move nearly free.

import parallel

import ./copying { PageCopy }
import ./pages { Page, Place }

// The page in `slot` goes to the slot of the one at `partner` in the wave's list.
pub data Trade { slot: Size, partner: Size }

// One page to copy to `target`, after making the trade that clears the way for it.
type Step { page: Page, target: Size, trade: Trade? }

// Each task edits a part of the output, and the part of the list that its pages are in. The bounds
// of those parts are places in the whole list.
pub type Plan {
  page_size: Size,
  tasks: List<List<Step>>,
  target_bounds: List<Int>,
  source_bounds: List<Int>,
}

// Plans the copying of `pages` to the places between `bounds`. It returns none unless the pages
// that have slots are in order, and all on one side of the slots that will be written.
pub fn plan(pages: [Page], bounds: [Int], page_size: Size) -> Plan? {
  require bounds.size == pages.size + 1, page_size > 0

  slots = pages.filter_map(page => page.place.slot_number())
  (first, last) = (try slots.first(), try slots.last())
  is_apart = (last + 1) * page_size <= bounds[0] or first * page_size >= bounds[pages.size]
  if not (is_apart and slots.is_sorted()) { return none }

  var result = Plan {
    page_size,
    tasks: [],
    target_bounds: [bounds[0]],
    source_bounds: [first * page_size],
  }

  var source_end = first * page_size
  task_size = pages.size.ceil_div(copying.task_count)
  for start in 0..pages.size by task_size {
    end = min(start + task_size, pages.size)
    result.tasks.push(List.filled_by(end - start, i => {
      number = start + i

      // No earlier page has written to this slot, and no other task will.
      slot = bounds[number].ceil_div(page_size)
      is_first_to_reach = slot * page_size < bounds[number + 1]
      is_own = (slot + 1) * page_size <= bounds[end]
      can_trade = is_first_to_reach and is_own and i > 0 and pages[number - 1].place is :slot(_)
      trade = if can_trade { some(Trade { slot, partner: number - 1 }) } else { none }
      Step { page: pages[number], target: bounds[number], trade }
    }))

    for page in pages[start..end] {
      if page.place is :slot(slot) { source_end = (slot + 1) * page_size }
    }

    result.target_bounds.push(bounds[end])
    result.source_bounds.push(source_end)
  }

  result
}

pub fn Plan.trades(self) -> List<Trade> {
  @tasks.flat_map(steps => steps.filter_map(step => step.trade))
}

// Any other page that's in the way has to have been moved. `lists` has the pages that have no slot.
pub fn Plan.run<T: Plain>(self, edit records: [T], lists: [List<T>]) {
  count = @tasks.size
  (target_start, target_end) = (@target_bounds[0], @target_bounds[count])
  (source_start, source_end) = (@source_bounds[0], @source_bounds[count])
  if target_end <= source_start {
    @run_tasks(
      0,
      count,
      edit records[..source_start][target_start..target_end],
      edit records[source_start..source_end],
      lists,
    )
  } else {
    @run_tasks(
      0,
      count,
      edit records[source_end..][target_start - source_end..target_end - source_end],
      edit records[source_start..source_end],
      lists,
    )
  }
}

// No parallel loop edits uneven parts of two lists, so this halves them both.
fn Plan.run_tasks<T: Plain>(
  self,
  first: Size,
  end: Size,
  edit target: [T],
  edit source: [T],
  lists: [List<T>],
) {
  require first < end
  decreases end - first

  if end - first == 1 { return @run_task(first, edit target, edit source, lists) }
  middle = (first + end) / 2
  target.edit_split(
    @target_bounds[middle] - @target_bounds[first],
    (edit low_target, edit high_target) => {
      source.edit_split(
        @source_bounds[middle] - @source_bounds[first],
        (edit low_source, edit high_source) => {
          _ = parallel.both_complete(
            () => @run_tasks(first, middle, edit low_target, edit low_source, lists),
            () => @run_tasks(middle, end, edit high_target, edit high_source, lists),
          )
        },
      )
    },
  )
}

fn Plan.run_task<T: Plain>(
  self,
  number: Size,
  edit target: [T],
  edit source: [T],
  lists: [List<T>],
) {
  (target_start, source_start) = (@target_bounds[number], @source_bounds[number])
  var last_read = 0
  for step in @tasks[number] {
    if step.trade is some(trade) {
      in_the_way = target[trade.slot * @page_size - target_start..][..@page_size]
      copying.copy_records(in_the_way, edit source[last_read..][..@page_size])
    }

    edit place = target[step.target - target_start..][..step.page.size]
    match step.page.place {
      :outside(list, start) => copying.copy_records(lists[list][start..][..place.size], edit place)
      :slot(slot) => {
        last_read = slot * @page_size - source_start
        copying.copy_records(source[last_read..][..place.size], edit place)
      }
    }
  }
}
