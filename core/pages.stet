// Shares out one stripe's room in pages, each for one group of buckets.
//
// A page goes in a slot of the stripe whose records have all been read, where it costs no memory
// and is still in the cache. If there's no such slot yet, it goes in the stripe's overflow list.

// A slot is a page's worth of the input. Pages that aren't in one are in some other list.
pub type Place = slot(Size) | outside(list: Size, start: Size)

pub fn Place.slot_number(self) -> Size? {
  if self is :slot(slot) { slot } else { none }
}

pub data Page { group: Size, size: Size, place: Place }

// Room for some records. `address` is its place in all the pages laid end to end. `at` is its place
// in the stripe, followed by the overflow.
pub data Room { address: Size, at: Size }

pub type Allocator {
  page_size: Size,
  // Where the overflow starts, in a Room's `at`.
  pub readonly overflow_start: Size,
  pub readonly overflow_size: Size = 0,
  used_slots: Size = 0,
  pages: List<Page> = [],
  // For each group, the room that follows what it was given last.
  next: List<Room>,
}

pub fn Allocator.new(page_size: Size, stripe_size: Size, group_count: Size) -> Allocator {
  require page_size.is_power_of_two()

  Allocator {
    page_size,
    overflow_start: stripe_size.round_up(page_size),
    next: List.filled(group_count, Room { address: 0, at: 0 }),
  }
}

// A group has to ask for the same size each time, and that has to divide a page. The first
// `free_size` records of the stripe may be overwritten.
pub inline fn Allocator.allocate(edit self, group: Size, size: Size, free_size: Size) -> Room {
  var room = @next[group]
  if room.address & (@page_size - 1) == 0 { room = @open(group, free_size) }
  @next[group] = Room { address: room.address + size, at: room.at + size }
  room
}

// Returns the pages, with the overflow as list 0. Each counts as full.
pub fn Allocator.finish(take self) -> List<Page> { take @pages }

fn Allocator.open(edit self, group: Size, free_size: Size) -> Room {
  address = @pages.size * @page_size
  if (@used_slots + 1) * @page_size <= free_size {
    @pages.push(Page { group, size: @page_size, place: :slot(@used_slots) })
    @used_slots += 1
    return Room { address, at: (@used_slots - 1) * @page_size }
  }

  start = @overflow_size
  @pages.push(Page { group, size: @page_size, place: :outside(list: 0, start) })
  @overflow_size += @page_size
  Room { address, at: @overflow_start + start }
}
