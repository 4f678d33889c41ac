// Counts one stripe of the input, and scatters its records by bucket.
//
// Each bucket fills one small block after another, which it takes from its group's page. Its blocks
// are listed in that order, which is what keeps equal keys in order. Records with the dominant key
// aren't classified, and fill whole pages.

import ./pages { Allocator, Page, Room }
import ./routes { Dominant, Routes }

// How many records are classified at a time, and how far ahead of those to fetch.
const batch_size = 256
const read_ahead = 256

// How many records ahead to fetch the page that the dominant key is filling.
const write_ahead = 32

pub data Layout {
  stripe_size: Size,
  page_size: Size,
  block_size: Size,
  // About how many waves the output is written in. With one, the input is left as it is till then.
  wave_count: Size where it > 0,
}
  where block_size.is_power_of_two(),
    page_size > 0,
    page_size % block_size == 0,
    stripe_size > 0,
    stripe_size % page_size == 0

// Whether pages may overwrite the input.
pub fn Layout.is_in_place(self) -> Bool { @wave_count > 1 }

// Bucket `b` has `counts[b]` records, in blocks at the addresses
// `blocks[starts[b]..starts[b + 1]]`. Only its last block may be short. The dominant key's bucket
// has no blocks.
pub data Directory { counts: List<u32>, starts: List<u32>, blocks: List<u32> }

pub data Stripe<T: Plain> { overflow: List<T>, pages: List<Page>, directory: Directory }

type Block { bucket: u16, address: u32 }

// The records of one batch that don't have the dominant key.
type Batch {
  size: Size where it <= batch_size = 0,
  keys: [Int; batch_size] = [0; batch_size],
  positions: [u8; batch_size] = [0; batch_size],
  buckets: [Int; batch_size] = [0; batch_size],
}

// A cursor is a place in the stripe followed by its overflow, as a Room's `at` is.
type Scatter<T: Plain> {
  routes: read Routes,
  layout: Layout,
  allocator: Allocator,
  overflow: List<T>,
  // Any record, to fill new pages of the overflow with.
  filler: T,
  blocks: List<Block> = [],
  // Where each bucket's next record goes. At a multiple of the block size, it needs a new block.
  cursors: List<Int>,
  // The dominant key's last page, where its next record goes, and where that page ends.
  dominant_page: Size = 0,
  dominant_cursor: Size = 0,
  dominant_end: Size = 0,
}

pub fn scatter<T: Plain>(
  edit records: [T],
  routes: Routes,
  layout: Layout,
  key: pure fn(T) -> Int,
) -> Stripe<T> {
  require records.size > 0

  var state = Scatter.new(records, routes, layout), batch = Batch {}
  for start in 0..records.size by batch_size {
    free = if layout.is_in_place() { start } else { 0 }
    if routes.dominant is some(dominant) {
      state.sift(dominant, edit records[..start][..free], records[start..], edit batch, key)
    } else {
      batch.list_all(records[start..], key)
    }

    routes.classify(batch.keys[..batch.size], edit batch.buckets[..batch.size])
    state.place(batch, edit records[..start][..free], records[start..])
  }

  state.finish(records.size)
}

fn Scatter.new(records: [T], routes: Routes, layout: Layout) -> Scatter<T> {
  from routes
  require records.size > 0

  // The pages can be ahead of the reading by a batch, and by what's unused in blocks and pages.
  bucket_count = routes.groups.size
  group_count = routes.groups[routes.groups.size - 1] + 1
  unused = bucket_count * (layout.block_size - 1) + (group_count + 1) * layout.page_size
  var overflow = List<T>()
  overflow.reserve_exact(unused + if layout.is_in_place() { batch_size } else { records.size })

  Scatter {
    routes,
    layout,
    allocator: Allocator.new(layout.page_size, records.size, group_count),
    overflow,
    filler: records[0],
    cursors: List.filled(bucket_count, 0),
  }
}

simd fn Batch.list_all<T: Plain>(edit self, unread: [T], key: pure fn(T) -> Int) {
  @size = min(unread.size, batch_size)
  for i in 0..@size {
    unread.prefetch(i + read_ahead)
    (@keys[i], @positions[i]) = (key(unread[i]), u8(i))
  }
}

// Goes through the next batch. Records with the dominant key are written to its pages, and the
// others are listed. `free` is the start of the stripe, as far as it may be overwritten.
simd fn Scatter.sift(
  edit self,
  dominant: Dominant,
  edit free: [T],
  unread: [T],
  edit batch: Batch,
  key: pure fn(T) -> Int,
) {
  batch.size = 0
  size = min(unread.size, batch_size)
  var done = 0
  while done < size {
    if @dominant_cursor == @dominant_end {
      page = @allocate(dominant.bucket, @layout.page_size, free.size)
      (@dominant_cursor, @dominant_end) = (page.at, page.at + @layout.page_size)
      @dominant_page = page.address / @layout.page_size
    }

    (at, end, offset) = (@dominant_cursor, @dominant_end, @allocator.overflow_start)
    edit room = if at < offset { free[at..end] } else { @overflow[at - offset..end - offset] }
    stop = min(size, done + room.size)
    @dominant_cursor += batch.sift(unread[..stop], done, dominant.key, edit room, key)
    done = stop
  }
}

// Sifts the records after the first `done`, and returns how many it has put in `room`. Each is
// written both ways and kept by one, since a branch would often be mispredicted.
inline fn Batch.sift<T: Plain>(
  edit self,
  records: [T],
  done: Size,
  dominant_key: Int,
  edit room: [T],
  key: pure fn(T) -> Int,
) -> Size {
  require @size <= done <= records.size <= batch_size, records.size - done <= room.size

  var used = 0, count = Int(@size)
  for i in done..records.size {
    records.prefetch(i + read_ahead)
    record = records[i]
    found = key(record)
    room.prefetch(used + write_ahead)
    room[used] = record
    (@keys[count], @positions[count]) = (found, u8(i))
    used += Int(found == dominant_key)
    count += Int(found != dominant_key)
  }

  @size = count
  used
}

// Writes each of a batch's records to its bucket's block.
simd fn Scatter.place(edit self, batch: Batch, edit free: [T], unread: [T]) {
  mask = @layout.block_size - 1
  for i in 0..batch.size {
    bucket = batch.buckets[i]
    var at = @cursors[bucket]
    if at & mask == 0 { at = @open_block(bucket, free.size) }
    @cursors[bucket] = at + 1
    record = unread[batch.positions[i]]
    if at < free.size {
      free[at] = record
      free.prefetch(at + 1)
    } else {
      @overflow[at - @allocator.overflow_start] = record
    }
  }
}

fn Scatter.open_block(edit self, bucket: Size, free_size: Size) -> Size {
  room = @allocate(bucket, @layout.block_size, free_size)
  @blocks.push(Block { bucket: u16(bucket), address: u32(room.address) })
  room.at
}

inline fn Scatter.allocate(edit self, bucket: Size, size: Size, free_size: Size) -> Room {
  room = @allocator.allocate(@routes.groups[bucket], size, free_size)
  @overflow.grow_to(@allocator.overflow_size, @filler)
  room
}

fn Scatter.finish(take self, record_count: Size) -> Stripe<T> {
  (starts, blocks) = by_bucket(@blocks, @routes.groups.size)
  var counts = List<u32>.filled(@routes.groups.size, 0), pages = (take @allocator).finish()
  for bucket, cursor in @cursors {
    unused = Int(cursor).round_up(@layout.block_size) - cursor
    counts[bucket] = u32((starts[bucket + 1] - starts[bucket]) * @layout.block_size - unused)
  }

  if @routes.dominant is some(dominant) {
    counts[dominant.bucket] = u32(record_count - counts.sum(count => Int(count)))
    pages[@dominant_page].size -= @dominant_end - @dominant_cursor
  }

  Stripe { overflow: take @overflow, pages, directory: Directory { counts, starts, blocks } }
}

// Returns a directory's starts and blocks.
fn by_bucket(written: [Block], bucket_count: Size) -> (List<u32>, List<u32>) {
  var starts = List<u32>.filled(bucket_count + 1, 0)
  for block in written { starts[block.bucket + 1] += 1 }
  for bucket in 1..starts.size { starts[bucket] += starts[bucket - 1] }

  var blocks = List<u32>.filled(written.size, 0), next = copy starts
  for block in written {
    blocks[next[block.bucket]] = block.address
    next[block.bucket] += 1
  }

  (starts, blocks)
}
