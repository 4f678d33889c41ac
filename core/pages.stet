// Holds one stripe's scattered records in pages, each for one group of buckets.
//
// A page goes in a slot of the stripe whose records have all been read, where it costs no memory
// and is still in the cache. If there's no such slot yet, it gets a list of its own.

pub type Place<T: Plain> = slot(Size) | outside(List<T>)

pub data Page<T: Plain> { group: Size, size: Size, place: Place<T> }

pub type Writer<T: Plain> {
  page_size: Size where it > 0,
  pages: List<Page<T>> = [],
  // For each group, its last page if that has room.
  open_pages: List<Size?>,
  used_slots: Size = 0,
}

pub fn Writer.new(page_size: Size, group_count: Size) -> Writer<T> {
  require page_size > 0

  Writer { page_size, open_pages: List.filled(group_count, none) }
}

// Adds records to a group's pages, and returns the first one's address, which is its place in all
// the pages laid end to end. `free` is the start of the stripe, as far as it may be overwritten.
pub inline fn Writer.append(edit self, group: Size, records: [T], edit free: [T]) -> Size {
  number = @open_pages[group] else @open(group, free.size)
  edit page = @pages[number]
  offset = page.size
  match edit page.place {
    :slot(slot) => free[slot * @page_size + offset..][..records.size].copy_from(records)
    :outside(list) => list.extend(records)
  }

  page.size += records.size
  if page.size == @page_size { @open_pages[group] = none }
  number * @page_size + offset
}

// How many records can be appended to a group at once.
pub fn Writer.room(self, group: Size) -> Size {
  if @open_pages[group] is some(number) { @page_size - @pages[number].size } else { @page_size }
}

pub fn Writer.finish(take self) -> List<Page<T>> { take @pages }

fn Writer.open(edit self, group: Size, free_size: Size) -> Size {
  if (@used_slots + 1) * @page_size <= free_size {
    @pages.push(Page { group, size: 0, place: :slot(@used_slots) })
    @used_slots += 1
  } else {
    var list = List<T>()
    list.reserve_exact(@page_size)
    @pages.push(Page { group, size: 0, place: :outside(list) })
  }

  @open_pages[group] = @pages.size - 1
  @pages.size - 1
}
