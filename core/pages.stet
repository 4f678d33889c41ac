// Shares out one stripe's room in pages, each for one group of buckets.
//
// The first pages lie in a list of their own, the stripe's head. That gives the reading enough of
// a lead that the rest can go in the stripe's own slots, from its start, over records that have
// been read. There they cost no memory, and are still in the cache.

// A slot is a page's worth of the input. Pages that aren't in one are in some other list.
pub type Place = slot(Size) | outside(list: Size, start: Size)

pub fn Place.slot_number(self) -> Size? {
  if self is :slot(slot) { slot } else { none }
}

pub data Page { group: Size, size: Size, place: Place }

// Room for some records. `address` is its place in all the pages laid end to end. `at` is its place
// in the stripe, followed by the head.
pub data Room { address: Size, at: Size }

pub type Allocator {
  page_size: Size where it > 0,
  stripe_size: Size,
  head_size: Size,
  pages: List<Page> = [],
  // For each group, the room that follows what it was given last.
  next: List<Room>,
}

pub fn Allocator.new(
  page_size: Size,
  stripe_size: Size,
  head_size: Size,
  group_count: Size,
) -> Allocator {
  require page_size.is_power_of_two(), head_size % page_size == 0

  Allocator {
    page_size,
    stripe_size,
    head_size,
    next: List.filled(group_count, Room { address: 0, at: 0 }),
  }
}

// A group has to ask for the same size each time, and that has to divide a page.
pub inline fn Allocator.allocate(edit self, group: Size, size: Size) -> Room {
  var room = @next[group]
  if room.address & (@page_size - 1) == 0 { room = @open(group) }
  @next[group] = Room { address: room.address + size, at: room.at + size }
  room
}

// Returns the pages, with the head as list 0. Each counts as full.
pub fn Allocator.finish(take self) -> List<Page> { take @pages }

fn Allocator.open(edit self, group: Size) -> Room {
  address = @pages.size * @page_size
  if address < @head_size {
    @pages.push(Page { group, size: @page_size, place: :outside(list: 0, start: address) })
    return Room { address, at: @stripe_size + address }
  }

  at = address - @head_size
  @pages.push(Page { group, size: @page_size, place: :slot(at / @page_size) })
  Room { address, at }
}
