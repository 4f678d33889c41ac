// What stays true while a stripe is scattered, and why each step keeps it so.

part of stripes

spec fn Scatter.is_sound(self, free: [T], routes: Routes, layout: Layout) -> Bool {
  @allocator.page_size == layout.page_size
    and @overflow.size == @allocator.overflow_size
    and free.size <= @allocator.overflow_start
    and @cursors.size == routes.groups.size
    and @lanes.size == routes.groups.size
    and are_listed(@lanes, @cursors, @blocks, routes, layout)
    and are_apart(@lanes, @allocator)
    and are_stored(@lanes, free, @overflow, @allocator.overflow_start)
}

// Whether the list of blocks and the cursors agree with the lanes.
spec fn are_listed<T: Plain>(
  lanes: [Lane<T>],
  cursors: [Room],
  blocks: [Block],
  routes: Routes,
  layout: Layout,
) -> Bool {
  opaque
  cursors.size == lanes.size and every bucket in 0..lanes.size {
    lanes[bucket].size == block_size_of(bucket, routes, layout)
      and lanes[bucket].is_well_formed()
      and lanes[bucket].addresses() == directory.addresses_of(blocks, bucket)
      and is_cursor(cursors[bucket], lanes[bucket])
  }
}

spec fn is_cursor<T: Plain>(cursor: Room, lane: Lane<T>) -> Bool {
  last = lane.rooms.size - 1
  lane.pieces.size == lane.rooms.size
    and if last < 0 {
      cursor.start == cursor.end
    } else {
      cursor.start == lane.rooms[last].start + lane.pieces[last].size
        and cursor.end == lane.rooms[last].end
    }
}

// Whether no two blocks overlap, and no later one will.
spec fn are_apart<T: Plain>(lanes: [Lane<T>], allocator: Allocator) -> Bool {
  opaque
  every a in 0..lanes.size {
    every i in 0..lanes[a].rooms.size {
      allocator.has_given(lanes[a].rooms[i]) and every b in 0..lanes.size {
        every j in 0..lanes[b].rooms.size {
          (a == b and i == j) or lanes[a].rooms[i].is_apart_from(lanes[b].rooms[j])
        }
      }
    }
  }
}

// Whether every block still has the records that were written to it.
spec fn are_stored<T: Plain>(lanes: [Lane<T>], free: [T], overflow: [T], offset: Int) -> Bool {
  opaque
  every bucket in 0..lanes.size {
    lanes[bucket].rooms.size == lanes[bucket].pieces.size
      and every j in 0..lanes[bucket].rooms.size {
        is_stored(lanes[bucket].pieces[j], lanes[bucket].rooms[j].start, free, overflow, offset)
      }
  }
}

spec fn is_stored<T: Exact>(piece: [T], start: Int, free: [T], overflow: [T], offset: Int) -> Bool {
  every at in start..start + piece.size {
    if at < offset {
      0 <= at < free.size and identical(free[at], piece[at - start])
    } else {
      at - offset < overflow.size and identical(overflow[at - offset], piece[at - start])
    }
  }
}

// Whether one bucket has gained these records, and the others have none that are new.
spec fn Scatter.has_added(self, before: Scatter<T>, bucket: Int, added: [T]) -> Bool {
  @lanes.size == before.lanes.size and every other in 0..@lanes.size {
    if other == bucket {
      identical(flattened(@lanes[other].pieces), flattened(before.lanes[other].pieces) + added)
    } else {
      identical(flattened(@lanes[other].pieces), flattened(before.lanes[other].pieces))
    }
  }
}

spec fn other_keys<T: Exact>(records: [T], unwanted: Int, key: fn(T) -> Int) -> [T] {
  records.filter(record => key(record) != unwanted)
}

// The lanes, with an empty block added to one of them.
spec fn opened<T: Plain>(lanes: [Lane<T>], bucket: Int, room: Room) -> [Lane<T>] {
  if not (0 <= bucket < lanes.size) { return lanes }
  lane = lanes[bucket]
  lanes.with_item_at(bucket, Lane<T> {
    size: lane.size,
    rooms: lane.rooms + [room],
    pieces: lane.pieces + [List<T>()],
  })
}

// The lanes, with records added to the last block of one of them.
spec fn extended<T: Plain>(lanes: [Lane<T>], bucket: Int, added: [T]) -> [Lane<T>] {
  if not (0 <= bucket < lanes.size) or lanes[bucket].pieces.size == 0 { return lanes }
  lane = lanes[bucket]
  last = lane.pieces.size - 1
  lanes.with_item_at(bucket, Lane<T> {
    size: lane.size,
    rooms: lane.rooms,
    pieces: lane.pieces.with_item_at(last, lane.pieces[last] + added),
  })
}

// Setting the dominant key's records aside takes all of its bucket's, and none of any other's.
proof fn sifted_members<T: Plain>(
  routes: Routes,
  dominant: Dominant,
  records: [T],
  bucket: Int,
  key: fn(T) -> Int,
) {
  require routes.dominant == dominant

  spec others = routes.dividers.members(other_keys(records, dominant.key, key), bucket, key)
  claim if bucket == dominant.bucket {
    others.size == 0
      and identical(
        routes.dividers.members(records, bucket, key),
        order.with_key(records, dominant.key, key),
      )
  } else {
    identical(others, routes.dividers.members(records, bucket, key))
  }

  decreases records.size

  if records.size > 0 {
    last = records.size - 1
    sifted_members(routes, dominant, records[..last], bucket, key)
  }
}

proof fn more_is_free<T: Plain>(
  state: Scatter<T>,
  free: [T],
  more: [T],
  routes: Routes,
  layout: Layout,
) {
  require state.is_sound(free, routes, layout),
    free.size <= more.size <= state.allocator.overflow_start
  require identical(more[..free.size], free)
  claim state.is_sound(more, routes, layout)
}

// A block that's newly given overlaps no other, and leaves their records as they were.
proof fn opened_block<T: Plain>(
  after: Scatter<T>,
  before: Scatter<T>,
  free: [T],
  block: Block,
  room: Room,
  routes: Routes,
  layout: Layout,
) {
  spec bucket = Int(block.bucket)

  require before.is_sound(free, routes, layout), bucket < before.cursors.size
  require before.cursors[bucket].start == before.cursors[bucket].end
  require block.address == room.start,
    room.end == room.start + block_size_of(bucket, routes, layout)
  require after.blocks == before.blocks + [block],
    after.cursors == before.cursors.with_item_at(bucket, room)
  require identical(after.lanes, opened(before.lanes, bucket, room))
  require after.overflow.size >= before.overflow.size,
    identical(after.overflow[..before.overflow.size], before.overflow)
  require after.allocator.overflow_start == before.allocator.overflow_start,
    after.allocator.has_given(room)
  require every given: Room {
    if before.allocator.has_given(given) {
      after.allocator.has_given(given) and given.is_apart_from(room)
    }
  }

  claim are_listed(after.lanes, after.cursors, after.blocks, routes, layout) by {
    unfold are_listed(before.lanes, before.cursors, before.blocks, routes, layout)
  }

  claim are_apart(after.lanes, after.allocator)

  claim are_stored(after.lanes, free, after.overflow, after.allocator.overflow_start)

  claim every other in 0..before.lanes.size {
    identical(flattened(after.lanes[other].pieces), flattened(before.lanes[other].pieces))
  } by {
    prove identical(
      after.lanes[bucket].pieces[..before.lanes[bucket].pieces.size],
      before.lanes[bucket].pieces,
    )
  }
}

// Writing in what's left of one bucket's block harms no record that's already stored.
proof fn wrote_at_cursor<T: Plain>(
  after: Scatter<T>,
  free: [T],
  before: Scatter<T>,
  was_free: [T],
  bucket: Int,
  added: [T],
  routes: Routes,
  layout: Layout,
) {
  require before.is_sound(was_free, routes, layout), 0 <= bucket < before.cursors.size

  spec cursor = before.cursors[bucket]
  spec offset = before.allocator.overflow_start

  require cursor.start < cursor.end, cursor.start + added.size <= cursor.end
  require after.cursors == before.cursors.with_item_at(bucket, Room {
    start: u32(cursor.start + added.size),
    end: cursor.end,
  })

  require identical(after.lanes, extended(before.lanes, bucket, added))
  require after.blocks == before.blocks, identical(after.allocator, before.allocator)
  require free.size == was_free.size, after.overflow.size == before.overflow.size
  require every at in 0..free.size {
    cursor.start <= at < cursor.end or identical(free[at], was_free[at])
  }

  require every at in 0..after.overflow.size {
    cursor.start <= at + offset < cursor.end or identical(after.overflow[at], before.overflow[at])
  }

  require is_stored(added, cursor.start, free, after.overflow, offset)

  claim after.is_sound(free, routes, layout) and after.has_added(before, bucket, added)

  prove are_listed(after.lanes, after.cursors, after.blocks, routes, layout)

  prove are_apart(after.lanes, after.allocator)

  prove are_stored(after.lanes, free, after.overflow, offset) by {
    unfold are_stored(before.lanes, was_free, before.overflow, offset)
  }
}

proof fn counted<T: Plain>(
  state: Scatter<T>,
  free: [T],
  bucket: Int,
  routes: Routes,
  layout: Layout,
) {
  require state.is_sound(free, routes, layout), 0 <= bucket < state.cursors.size

  spec cursor = state.cursors[bucket]
  claim flattened(state.lanes[bucket].pieces).size
    == directory.addresses_of(state.blocks, bucket).size * block_size_of(bucket, routes, layout)
      - (cursor.end - cursor.start)

  lane = state.lanes[bucket]
  if lane.pieces.size > 0 { directory.lane_count(lane.pieces, lane.size) }
}

proof fn finished<T: Plain>(state: Scatter<T>, slots: [T], routes: Routes, layout: Layout) {
  require state.is_sound(slots, routes, layout), slots.size == state.allocator.overflow_start
  claim every bucket in 0..state.lanes.size {
    state.lanes[bucket].size == block_size_of(bucket, routes, layout)
      and state.lanes[bucket].is_well_formed()
      and state.lanes[bucket].addresses() == directory.addresses_of(state.blocks, bucket)
      and state.lanes[bucket].is_in(slots + state.overflow)
  }
}
