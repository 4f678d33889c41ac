// Lists the blocks that hold one stripe's records, by bucket.

import ./counting { below, is_next, tally }
import ./order { flattened }
import ./pages { Room }

pub data Block { bucket: u16, address: u32 }

// Bucket `b` has `counts[b]` records, in blocks at the addresses
// `blocks[starts[b]..starts[b + 1]]`. Only its last block may be short.
pub data Directory { counts: List<u32>, starts: List<u32>, blocks: List<u32> }

// What a proof knows of one bucket: the size of its blocks, where they are, and what's in each.
pub spec data Lane<T: Plain> { size: Int, rooms: List<Room>, pieces: List<List<T>> }

pub spec fn Lane.is_well_formed(self) -> Bool {
  @rooms.size == @pieces.size and every j in 0..@pieces.size {
    @rooms[j].end == @rooms[j].start + @size
      and @pieces[j].size <= @size
      and (j == @pieces.size - 1 or @pieces[j].size == @size)
  }
}

pub spec fn Lane.addresses(self) -> [u32] { @rooms.map(room => room.start) }

// Whether the lane's records are at their addresses in `image`, which is all of a stripe's pages.
pub spec fn Lane.is_in(self, image: [T]) -> Bool {
  @rooms.size == @pieces.size and every j in 0..@pieces.size {
    every at in @rooms[j].start..@rooms[j].start + @pieces[j].size {
      at < image.size and identical(image[at], @pieces[j][at - @rooms[j].start])
    }
  }
}

pub spec fn Directory.lists<T: Plain>(self, bucket: Int, lane: Lane<T>) -> Bool {
  0 <= bucket < @counts.size
    and bucket + 1 < @starts.size
    and @starts[bucket] <= @starts[bucket + 1] <= @blocks.size
    and @blocks[@starts[bucket]..@starts[bucket + 1]] == lane.addresses()
    and @counts[bucket] == flattened(lane.pieces).size
    and lane.is_well_formed()
}

// The addresses of a bucket's blocks, in the order that they were written.
pub spec fn addresses_of(written: [Block], bucket: Int) -> [u32] {
  written.filter(block => block.bucket == bucket).map(block => block.address)
}

// Returns a directory's starts and blocks.
pub fn by_bucket(written: [Block], bucket_count: Size) -> (List<u32>, List<u32>) {
  require written.size <= u32.max_value()
  spec starts = result.0
  claim starts.size == bucket_count + 1
  claim every bucket in 0..bucket_count {
    starts[bucket] <= starts[bucket + 1] <= result.1.size
      and result.1[starts[bucket]..starts[bucket + 1]] == addresses_of(written, bucket)
  }

  spec digits = written.map(block => Int(block.bucket))
  var next = List<u32>.filled(bucket_count + 1, 0)
  for done, block in written {
    invariant counting.is_tally(next, digits, done)

    next[block.bucket] += 1
  }

  counting.counts_to_starts(edit next, proof_only(digits))
  firsts = copy next
  proof counting.ranking_is_stable(digits)
  var blocks = List<u32>.filled(written.size, 0)
  for done, block in written {
    at = counting.take_place(edit next, block.bucket, proof_only(digits), proof_only(done))
    blocks[at] = block.address
  }

  prove every bucket in 0..bucket_count {
    firsts[bucket] <= firsts[bucket + 1] <= blocks.size
      and blocks[firsts[bucket]..firsts[bucket + 1]] == addresses_of(written, bucket)
  } by {
    ranked_blocks(blocks, written, digits, bucket, written.size)
  }

  (firsts, blocks)
}

proof fn ranked_blocks(blocks: [u32], written: [Block], digits: [Int], bucket: Int, done: Int) {
  require digits == written.map(block => Int(block.bucket)),
    blocks.size == written.size,
    0 <= done <= written.size
  require every k in 0..written.size {
    blocks.get(counting.ranking(digits)[k]) == written[k].address
  }

  claim below(digits, bucket) + tally(digits[..done], bucket) <= blocks.size
  claim blocks[below(digits, bucket)..below(digits, bucket) + tally(digits[..done], bucket)]
    == addresses_of(written[..done], bucket)
  decreases done

  if done > 0 { ranked_blocks(blocks, written, digits, bucket, done - 1) }
}

// How many records a lane has, given the room that's left in its last block.
pub proof fn lane_count<T: Exact>(pieces: [[T]], size: Int) {
  require pieces.size > 0, every j in 0..pieces.size - 1 { pieces[j].size == size }
  claim flattened(pieces).size == (pieces.size - 1) * size + pieces[pieces.size - 1].size
  decreases pieces.size

  if pieces.size > 1 { lane_count(pieces[..pieces.size - 1], size) }
}
