// Counts one stripe of the input, and scatters its records by bucket.
//
// Each bucket fills one small block after another, which it takes from its group's page. Its blocks
// are listed in that order, which is what keeps equal keys in order. Records with the dominant key
// aren't classified, and their blocks are whole pages.

part proofs/stripes

import ./directory { Block, Directory, Lane }
import ./order { flattened }
import ./pages { Allocator, Room }
import ./routes { Dominant, Routes }

// How many records are classified at a time, and how far ahead of those to fetch.
const batch_size = 256
const read_ahead = 256

// How many records ahead to fetch the page that the dominant key is filling.
const write_ahead = 32

pub data Layout {
  stripe_size: Size,
  page_size: Size,
  block_size: Size,
  // About how many waves the output is written in. With one, the input is left as it is till then.
  wave_count: Size where it > 0,
}
  where 0 < block_size <= page_size,
    page_size.is_power_of_two(),
    page_size % block_size == 0,
    stripe_size > 0,
    stripe_size % page_size == 0

// Whether pages may overwrite the input.
pub fn Layout.is_in_place(self) -> Bool { @wave_count > 1 }

pub spec fn block_size_of(bucket: Int, routes: Routes, layout: Layout) -> Int {
  if routes.dominant is some(dominant) and dominant.bucket == bucket {
    layout.page_size
  } else {
    layout.block_size
  }
}

pub fn Layout.block_size_for(self, bucket: Size, routes: Routes) -> Size {
  if bucket == routes.dominant?.bucket { @page_size } else { @block_size }
}

// Its pages are the stripe's first `slot_count` slots, and then those of the overflow.
pub data Stripe<T: Plain> {
  slot_count: Size,
  overflow: List<T>,
  page_groups: List<Size?>,
  directory: Directory,
  lanes: ProofOnly<List<Lane<T>>>,
}

// Whether the directory says where each bucket's records are. `after` is what's left in the stripe.
pub spec fn Stripe.is_sound(self, after: [T], routes: Routes, layout: Layout) -> Bool {
  @slot_count * layout.page_size <= after.size
    and @page_groups.size * layout.page_size == @slot_count * layout.page_size + @overflow.size
    and @lanes.size == routes.groups.size
    and @directory.counts.size == @lanes.size
    and every bucket in 0..@lanes.size {
      @lanes[bucket].size == block_size_of(bucket, routes, layout)
        and @directory.lists(bucket, @lanes[bucket])
        and @lanes[bucket].is_in(after[..@slot_count * layout.page_size] + @overflow)
    }
}

// Whether each bucket's lane has its records from `input`, in their order.
pub spec fn has_members<T: Plain>(
  lanes: [Lane<T>],
  input: [T],
  routes: Routes,
  key: fn(T) -> Int,
) -> Bool {
  every bucket in 0..lanes.size {
    identical(flattened(lanes[bucket].pieces), routes.dividers.members(input, bucket, key))
  }
}

// The records of one batch that don't have the dominant key.
type Batch {
  size: Size where it <= batch_size = 0,
  keys: [Int; batch_size] = [0; batch_size],
  positions: [u8; batch_size] = [0; batch_size],
  buckets: [Int; batch_size] = [0; batch_size],
}

// Whether the batch has just these records, from among the unread ones.
spec fn Batch.lists<T: Exact>(self, listed: [T], unread: [T], key: fn(T) -> Int) -> Bool {
  listed.size == @size and every i in 0..@size {
    @positions[i] < unread.size
      and identical(unread[@positions[i]], listed[i])
      and @keys[i] == key(listed[i])
  }
}

type Scatter<T: Plain> {
  allocator: Allocator,
  overflow: List<T>,
  // Any record, to fill new pages of the overflow with.
  filler: T,
  blocks: List<Block> = [],
  // What's left of each bucket's last block.
  cursors: List<Room>,
  lanes: ProofOnly<List<Lane<T>>>,
}

pub fn scatter<T: Plain>(
  edit records: [T],
  routes: Routes,
  layout: Layout,
  key: pure fn(T) -> Int,
) -> Stripe<T> {
  require records.size > 0
  claim result.is_sound(records, routes, layout)
    and has_members(result.lanes, old records, routes, key)
  claim layout.is_in_place() or identical(records, old records)

  slot_count = if layout.is_in_place() { records.size / layout.page_size } else { 0 }
  slots_end = slot_count * layout.page_size
  var state = Scatter.new(records, slot_count, routes, layout), batch = Batch {}, start = 0
  while start < records.size {
    // Pages only overwrite records that have been read.
    invariant 0 <= start <= records.size and identical(records[start..], (old records)[start..])
    invariant has_members(state.lanes, (old records)[..start], routes, key)

    (free, size) = (min(start, slots_end), min(records.size - start, batch_size))
    state.scatter_batch(
      edit records[..start][..free],
      records[start..],
      edit batch,
      routes,
      layout,
      key,
    )

    proof more_is_free(
      state,
      records[..free],
      records[..min(start + size, slots_end)],
      routes,
      layout,
    )
    start += size
  }

  state.finish(records, slot_count, routes, layout)
}

fn Scatter.new(records: [T], slot_count: Size, routes: Routes, layout: Layout) -> Scatter<T> {
  require records.size > 0
  claim result.allocator.overflow_start == slot_count * layout.page_size
  claim result.is_sound(records[..0], routes, layout)
  claim every lane in result.lanes { lane.pieces.size == 0 }

  // The pages can be ahead of the reading by a batch, and by what's unused in blocks and pages.
  bucket_count = routes.groups.size
  group_count = routes.groups[bucket_count - 1] + 1
  unused = bucket_count * (layout.block_size - 1) + (group_count + 1) * layout.page_size
  var overflow = List<T>()
  overflow.reserve_exact(unused + if layout.is_in_place() { batch_size } else { records.size })

  Scatter {
    allocator: Allocator.new(layout.page_size, slot_count, group_count),
    overflow,
    filler: records[0],
    cursors: List.filled(bucket_count, Room { start: 0, end: 0 }),
    lanes: proof_only(
      range_list(0, bucket_count).map(bucket => Lane<T> {
        size: block_size_of(bucket, routes, layout),
        rooms: [],
        pieces: [],
      })
    ),
  }
}

// `free` is the start of the stripe, as far as it may be overwritten.
fn Scatter.scatter_batch(
  edit self,
  edit free: [T],
  unread: [T],
  edit batch: Batch,
  routes: Routes,
  layout: Layout,
  key: pure fn(T) -> Int,
) {
  proved require @is_sound(free, routes, layout)
  claim @is_sound(free, routes, layout)
    and @allocator.overflow_start == old @allocator.overflow_start
  claim every bucket in 0..routes.groups.size {
    identical(
      flattened(@lanes[bucket].pieces),
      flattened((old @lanes)[bucket].pieces)
        + routes.dividers.members(unread[..min(unread.size, batch_size)], bucket, key),
    )
  }

  spec all = unread[..min(unread.size, batch_size)]
  listed = if routes.dominant is some(dominant) {
    @sift(dominant, edit free, unread, edit batch, routes, layout, key)
  } else {
    batch.list_all(unread, key)
  }

  prove every bucket in 0..routes.groups.size {
    identical(
      flattened(@lanes[bucket].pieces) + routes.dividers.members(listed, bucket, key),
      flattened((old @lanes)[bucket].pieces) + routes.dividers.members(all, bucket, key),
    )
  } by {
    if routes.dominant is some(dominant) { sifted_members(routes, dominant, all, bucket, key) }
  }

  routes.classify(batch.keys[..batch.size], edit batch.buckets[..batch.size])
  @place(batch, edit free, unread, routes, layout, listed, key)
}

simd fn Batch.list_all<T: Plain>(
  edit self,
  unread: [T],
  key: pure fn(T) -> Int,
) -> ProofOnly<List<T>> {
  claim identical(result, unread[..min(unread.size, batch_size)]) and @lists(result, unread, key)

  @size = min(unread.size, batch_size)
  for i in 0..@size {
    unread.prefetch(i + read_ahead)
    (@keys[i], @positions[i]) = (key(unread[i]), u8(i))
  }

  proof_only(unread[..@size])
}

// Goes through the next batch. Records with the dominant key are written to its pages, and the
// others are listed.
simd fn Scatter.sift(
  edit self,
  dominant: Dominant,
  edit free: [T],
  unread: [T],
  edit batch: Batch,
  routes: Routes,
  layout: Layout,
  key: pure fn(T) -> Int,
) -> ProofOnly<List<T>> {
  proved require @is_sound(free, routes, layout), dominant.bucket < routes.groups.size
  spec all = unread[..min(unread.size, batch_size)]
  claim @is_sound(free, routes, layout)
    and @allocator.overflow_start == old @allocator.overflow_start
  claim identical(result, other_keys(all, dominant.key, key)) and batch.lists(result, unread, key)
  claim @has_added(old self, dominant.bucket, order.with_key(all, dominant.key, key))

  batch.size = 0
  size = min(unread.size, batch_size)
  var done = 0, listed: ProofOnly<List<T>> = proof_only([])
  while done < size {
    invariant @is_sound(free, routes, layout)
      and @allocator.overflow_start == old @allocator.overflow_start
    invariant @has_added(
      old self,
      dominant.bucket,
      order.with_key(unread[..done], dominant.key, key),
    )
    decreases size - done

    if @cursors[dominant.bucket].start == @cursors[dominant.bucket].end {
      @open_block(dominant.bucket, free, routes, layout)
    }

    Room { start, end } = @cursors[dominant.bucket]
    offset = @allocator.overflow_start
    stop = min(size, done + end - start)
    spec (opened, was_free) = (self, free)
    used = if start < offset {
      batch.sift(unread, done, stop, dominant.key, edit free[start..end], edit listed, key)
    } else {
      batch.sift(
        unread,
        done,
        stop,
        dominant.key,
        edit @overflow[start - offset..end - offset],
        edit listed,
        key,
      )
    }

    spec added = if start < offset {
      free[start..end][..used]
    } else {
      @overflow[start - offset..end - offset][..used]
    }

    @cursors[dominant.bucket].start += u32(used)
    @lanes = proof_only(extended(@lanes, dominant.bucket, added))
    proof wrote_at_cursor(self, free, opened, was_free, dominant.bucket, added, routes, layout)
    proof order.with_key_appended(unread[..done], unread[done..stop], dominant.key, key)
    prove identical(unread[..stop], unread[..done] + unread[done..stop])
    done = stop
  }

  listed
}

// Sifts the records from `start` up to `end`, and returns how many it has put in `room`. Each is
// written both ways and kept by one, since a branch would often be mispredicted.
inline fn Batch.sift<T: Plain>(
  edit self,
  unread: [T],
  start: Size,
  end: Size,
  dominant_key: Int,
  edit room: [T],
  edit listed: ProofOnly<List<T>>,
  key: pure fn(T) -> Int,
) -> Size {
  require @size <= start <= end <= min(unread.size, batch_size), end - start <= room.size
  proved require identical(listed, other_keys(unread[..start], dominant_key, key))
    and @lists(listed, unread, key)
  claim identical(listed, other_keys(unread[..end], dominant_key, key))
    and @lists(listed, unread, key)
    and @size <= end
  claim result <= room.size
    and identical(room[..result], order.with_key(unread[start..end], dominant_key, key))

  var used = 0, count = Int(@size)
  for i in start..end {
    // The dominant key's records are in the room and the others are listed, both in their order.
    invariant identical(room[..used], order.with_key(unread[start..i], dominant_key, key))

    // The list also has the other keys from before `start`.
    invariant identical(listed, other_keys(unread[..i], dominant_key, key)) and listed.size == count

    unread.prefetch(i + read_ahead)
    record = unread[i]
    found = key(record)
    room.prefetch(used + write_ahead)
    room[used] = record
    (@keys[count], @positions[count]) = (found, u8(i))
    listed = proof_only(if found == dominant_key { listed } else { listed + [record] })
    used += Int(found == dominant_key)
    count += Int(found != dominant_key)
  }

  @size = count
  used
}

// Writes each of a batch's records to its bucket's block.
simd fn Scatter.place(
  edit self,
  batch: Batch,
  edit free: [T],
  unread: [T],
  routes: Routes,
  layout: Layout,
  listed: ProofOnly<List<T>>,
  key: pure fn(T) -> Int,
) {
  proved require @is_sound(free, routes, layout), batch.lists(listed, unread, key)
  proved require every i in 0..batch.size { routes.dividers.holds(batch.buckets[i], batch.keys[i]) }
  claim @is_sound(free, routes, layout)
    and @allocator.overflow_start == old @allocator.overflow_start
  claim every bucket in 0..routes.groups.size {
    identical(
      flattened(@lanes[bucket].pieces),
      flattened((old @lanes)[bucket].pieces) + routes.dividers.members(listed, bucket, key),
    )
  }

  for i in 0..batch.size {
    invariant every bucket in 0..routes.groups.size {
      identical(
        flattened(@lanes[bucket].pieces),
        flattened((old @lanes)[bucket].pieces) + routes.dividers.members(listed[..i], bucket, key),
      )
    }

    bucket = batch.buckets[i]
    if @cursors[bucket].start == @cursors[bucket].end { @open_block(bucket, free, routes, layout) }
    @put(bucket, unread[batch.positions[i]], edit free, routes, layout)
  }
}

inline fn Scatter.put(
  edit self,
  bucket: Size,
  record: T,
  edit free: [T],
  _routes: Routes,
  _layout: Layout,
) {
  proved require @is_sound(free, _routes, _layout),
    bucket < @cursors.size and @cursors[bucket].start < @cursors[bucket].end
  claim @is_sound(free, _routes, _layout)
    and @allocator.overflow_start == old @allocator.overflow_start
  claim @has_added(old self, bucket, [record])

  at = Int(@cursors[bucket].start)
  @cursors[bucket].start = u32.wrap(at + 1)
  if at < free.size {
    free[at] = record
    free.prefetch(at + 1)
  } else {
    @overflow[at - @allocator.overflow_start] = record
  }

  @lanes = proof_only(extended(@lanes, bucket, [record]))
  proof wrote_at_cursor(self, free, old self, old free, bucket, [record], _routes, _layout)
}

fn Scatter.open_block(edit self, bucket: Size, free: [T], routes: Routes, layout: Layout) {
  require bucket < @cursors.size
  proved require @is_sound(free, routes, layout), @cursors[bucket].start == @cursors[bucket].end
  claim @is_sound(free, routes, layout)
    and @allocator.overflow_start == old @allocator.overflow_start
  claim @cursors.size == old @cursors.size and @cursors[bucket].start < @cursors[bucket].end
  claim @has_added(old self, bucket, [])

  room =
    @allocator.allocate(routes.groups[bucket], layout.block_size_for(bucket, routes), free.size)
  @overflow.grow_to(@allocator.overflow_size, @filler)
  block = Block { bucket: u16(bucket), address: room.start }
  @blocks.push(block)
  @cursors[bucket] = room
  @lanes = proof_only(opened(@lanes, bucket, room))
  proof opened_block(self, old self, free, block, room, routes, layout)
}

fn Scatter.finish(
  take self,
  records: [T],
  slot_count: Size,
  routes: Routes,
  layout: Layout,
) -> Stripe<T> {
  proved require @allocator.overflow_start == slot_count * layout.page_size <= records.size
  proved require @is_sound(records[..@allocator.overflow_start], routes, layout)
  claim result.is_sound(records, routes, layout) and identical(result.lanes, @lanes)

  (starts, blocks) = directory.by_bucket(@blocks, @cursors.size)
  var counts = List<u32>()
  for bucket, cursor in @cursors {
    invariant counts.size == bucket
      and every done in 0..bucket { counts[done] == flattened(@lanes[done].pieces).size }

    proof counted(self, records[..@allocator.overflow_start], bucket, routes, layout)
    block_count = Int(starts[bucket + 1] - starts[bucket])
    counts.push(
      u32(block_count * layout.block_size_for(bucket, routes) - (cursor.end - cursor.start))
    )
  }

  proof finished(self, records[..@allocator.overflow_start], routes, layout)
  Stripe {
    slot_count,
    page_groups: @allocator.page_groups,
    lanes: @lanes,
    overflow: take @overflow,
    directory: Directory { counts, starts, blocks },
  }
}
