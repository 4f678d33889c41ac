// Shares out one stripe's room in pages, each for one group of buckets.
//
// A page goes in a slot of the stripe whose records have all been read, where it costs no memory
// and is still in the cache. If there's no such slot yet, it goes in the stripe's overflow list.
// Addresses run through the stripe's slots, and then through the overflow.

// The addresses from `start` up to `end`.
pub data Room { start: u32, end: u32 }

pub spec fn Room.is_apart_from(self, other: Room) -> Bool {
  @end <= other.start or other.end <= @start
}

pub type Allocator {
  pub readonly page_size: Size,
  pub readonly overflow_start: Size,
  pub readonly overflow_size: Size = 0,
  // How much of the stripe has become pages.
  used_size: Size = 0,
  // Each page's group, in order of their addresses. A slot that isn't used has none.
  pub readonly page_groups: List<Size?>,
  // What's left of each group's last page.
  left: List<Room>,
} where page_size > 0
  claim @used_size <= @overflow_start
  claim @page_groups.size * @page_size == @overflow_start + @overflow_size
  claim every room in @left {
    is_in_pages(room, @used_size, @overflow_start, @overflow_size)
  }
  claim every j in 0..@left.size {
    every i in 0..j { @left[i].is_apart_from(@left[j]) }
  }

spec fn is_in_pages(room: Room, used_size: Int, overflow_start: Int, overflow_size: Int) -> Bool {
  room.start <= room.end
    and (room.end <= used_size
      or (overflow_start <= room.start and room.end <= overflow_start + overflow_size))
}

// Whether no part of a room can be given out any more.
pub spec fn Allocator.has_given(self, room: Room) -> Bool {
  is_in_pages(room, @used_size, @overflow_start, @overflow_size)
    and every rest in @left { rest.is_apart_from(room) }
}

pub fn Allocator.new(page_size: Size, slot_count: Size, group_count: Size) -> Allocator {
  require page_size > 0
  claim result.page_size == page_size
  claim result.overflow_start == slot_count * page_size and result.overflow_size == 0

  Allocator {
    page_size,
    overflow_start: slot_count * page_size,
    page_groups: List<Size?>.filled(slot_count, none),
    left: List.filled(group_count, Room { start: 0, end: 0 }),
  }
}

// The first `free_size` records of the stripe may be overwritten.
internal inline fn Allocator.allocate(edit self, group: Size, size: Size, free_size: Size) -> Room {
  require size <= @page_size
  proved require free_size <= @overflow_start
  claim result.end == result.start + size and @has_given(result)
  claim @page_size == old @page_size and @overflow_start == old @overflow_start
  claim @overflow_size >= old @overflow_size

  // No room is given twice.
  claim every room: Room {
    if (old self).has_given(room) { @has_given(room) and room.is_apart_from(result) }
  }

  if Int(@left[group].start) + size > @left[group].end { @open(group, free_size) }
  room = Room { start: @left[group].start, end: u32(Int(@left[group].start) + size) }
  @left[group].start = room.end
  room
}

fn Allocator.open(edit self, group: Size, free_size: Size) {
  require group < @left.size
  proved require free_size <= @overflow_start
  claim @left.size == old @left.size and @left[group].end == @left[group].start + @page_size
  claim @page_size == old @page_size and @overflow_start == old @overflow_start
  claim @overflow_size >= old @overflow_size
  claim every room: Room {
    if (old self).has_given(room) { @has_given(room) }
  }

  var start = @used_size
  if @page_size <= free_size - @used_size {
    @page_groups[@used_size / @page_size] = group
    @used_size += @page_size
  } else {
    start = @overflow_start + @overflow_size
    @page_groups.push(group)
    @overflow_size += @page_size
  }

  @left[group] = Room { start: u32(start), end: u32(start + @page_size) }
}

// A slot is a page's worth of the input. Pages that aren't in one are in some other list.
pub type Place = slot(Size) | outside(list: Size, start: Size)

pub fn Place.slot_number(self) -> Size? {
  if self is :slot(slot) { slot } else { none }
}

// Some records that are side by side in one page. `address` is their place in all the pages of all
// the stripes, laid end to end.
pub data Piece { address: Size, size: Size }

// What each piece holds, if `spare` is what all the pages hold.
pub spec fn contents_of<T: Exact>(pieces: [Piece], spare: [T]) -> [[T]] {
  pieces.map(piece => piece.contents(spare))
}

pub spec fn Piece.contents<T: Exact>(self, spare: [T]) -> [T] {
  if @address + @size <= spare.size { spare[@address..@address + @size] } else { [] }
}
