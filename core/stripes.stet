// Counts one stripe of the input, and scatters its records by bucket.
//
// Each bucket has a small buffer, which is written to its group's page as a block whenever it
// fills. A bucket's blocks are listed in the order that they were written, which is what keeps
// equal keys in order. Records with the dominant key skip all that, and go to pages of their own.

import ./classifier { Classifier }
import ./pages { Page, Writer }

// How many records are classified at a time, and how far ahead of those to fetch.
const batch_size = 256
const read_ahead = 512

// The key that has far more records than any other, and the bucket that it has to itself.
pub data Dominant { key: Int, bucket: Size }

// Where each key's records go.
pub type Routes {
  // It lacks the dominant key's splitter, so it doesn't count that key's bucket.
  classifier: Classifier,
  pub readonly dominant: Dominant?,
  // Each bucket's group. These rise from 0 in steps of 1, and the dominant key's bucket is alone.
  pub readonly groups: List<Size>,
}

pub fn Routes.new(splitters: [Int], dominant: Dominant?, take groups: List<Size>) -> Routes {
  require groups.size == splitters.size + 1

  others = splitters.filter(splitter => splitter != dominant?.key)
  Routes { classifier: Classifier.new(others), dominant, groups }
}

inline fn Routes.bucket_of(self, class: Size) -> Size {
  if @dominant is some(dominant) and class >= dominant.bucket { class + 1 } else { class }
}

pub data Layout {
  stripe_size: Size,
  page_size: Size,
  block_size: Size,
  // Whether pages may overwrite the input.
  is_in_place: Bool,
}
  where block_size.is_power_of_two(),
    page_size > 0,
    page_size % block_size == 0,
    stripe_size > 0,
    stripe_size % page_size == 0

// Bucket `b` has `counts[b]` records, in blocks at the addresses
// `blocks[starts[b]..starts[b + 1]]`. Only its last block may be short. The dominant key's bucket
// has no blocks.
pub data Directory { counts: List<u32>, starts: List<u32>, blocks: List<u32> }

pub data Stripe<T: Plain> { pages: List<Page<T>>, directory: Directory }

type Block { bucket: u16, address: u32 }

// What has been written so far.
type Output<T: Plain> { writer: Writer<T>, blocks: List<Block>, counts: List<u32> }

pub simd fn scatter<T: Plain>(
  edit records: [T],
  routes: Routes,
  layout: Layout,
  key: pure fn(T) -> Int,
) -> Stripe<T> {
  require records.size > 0

  block_size = layout.block_size
  class_count = routes.classifier.bucket_count
  var output = Output<T> {
    writer: Writer.new(layout.page_size, routes.groups[routes.groups.size - 1] + 1),
    blocks: [],
    counts: List.filled(routes.groups.size, 0),
  }

  var buffers = List.filled(class_count * block_size, records[0])
  var ends = List.filled_by(class_count, class => u32(class * block_size))
  var held = List.filled(batch_size, records[0])
  var keys = [0; batch_size], classes = [0; batch_size], positions = [u8(0); batch_size]
  for start in 0..records.size by batch_size {
    records.edit_split(start, (edit behind, edit ahead) => {
      edit free = behind[..if layout.is_in_place { start } else { 0 }]
      batch = ahead.first_items(batch_size)
      var count = batch.size
      if routes.dominant is some(dominant) {
        count = sift(ahead, dominant.key, edit held, edit keys, edit positions, key)
        output.add_dominant(held[..batch.size - count], dominant.bucket, routes, edit free)
      } else {
        for i, record in batch {
          ahead.prefetch(i + read_ahead)
          (keys[i], positions[i]) = (key(record), u8(i))
        }
      }

      routes.classifier.classify(keys[..count], edit classes[..count])
      var done = 0
      loop {
        done = fill_buffers(
          batch,
          positions[..count],
          classes[..count],
          done,
          edit buffers,
          edit ends,
          block_size,
        )
        if done == count { break }
        class = classes[done]
        output.add_block(
          buffers.chunk(class, block_size),
          block_size,
          routes.bucket_of(class),
          routes,
          edit free,
        )
        ends[class] = u32(class * block_size)
        done += 1
      }
    })
  }

  edit free = records[..if layout.is_in_place { records.size } else { 0 }]
  for class, end in ends {
    size = Int(end) - class * block_size
    if size > 0 {
      output.add_block(
        buffers.chunk(class, block_size),
        size,
        routes.bucket_of(class),
        routes,
        edit free,
      )
    }
  }

  directory = directory_of(output.blocks, take output.counts)
  Stripe { pages: (take output.writer).finish(), directory }
}

// Goes through the first batch of records. Those with the dominant key are copied to `held`, and
// the keys and positions of the others are listed. Returns how many others there are. Each record
// is written both ways and kept by one, since a branch would be mispredicted half of the time.
inline fn sift<T: Plain>(
  records: [T],
  dominant_key: Int,
  edit held: [T],
  edit keys: [Int; batch_size],
  edit positions: [u8; batch_size],
  key: pure fn(T) -> Int,
) -> Size {
  require held.size == batch_size

  var count = 0
  for i in 0..min(records.size, batch_size) {
    records.prefetch(i + read_ahead)
    found = key(records[i])
    held[i - count] = records[i]
    (keys[count], positions[count]) = (found, u8(i))
    count += Int(found != dominant_key)
  }

  count
}

// Copies records to their buffers, starting with the one listed at `from`. Stops at one that fills
// its buffer and returns where it's listed, or returns the number listed if none does.
inline fn fill_buffers<T: Plain>(
  batch: [T],
  positions: [u8],
  classes: [Int],
  from: Size,
  edit buffers: [T],
  edit ends: [u32],
  block_size: Size,
) -> Size {
  require classes.size == positions.size, block_size > 0

  for i in from..classes.size {
    end = Int(ends[classes[i]]) + 1
    buffers[end - 1] = batch[positions[i]]
    if end & (block_size - 1) == 0 { return i }
    buffers.prefetch(end)
    ends[classes[i]] = u32(end)
  }

  classes.size
}

// Only the first `size` records count, but the whole block is written so that none crosses a page.
inline fn Output.add_block(
  edit self,
  block: [T],
  size: Size,
  bucket: Size,
  routes: Routes,
  edit free: [T],
) {
  address = @writer.append(routes.groups[bucket], block, edit free)
  @blocks.push(Block { bucket: u16(bucket), address: u32(address) })
  @counts[bucket] += u32(size)
}

inline fn Output.add_dominant(
  edit self,
  records: [T],
  bucket: Size,
  routes: Routes,
  edit free: [T],
) {
  group = routes.groups[bucket]
  var rest = records
  while not rest.is_empty() {
    part = rest.first_items(@writer.room(group))
    _ = @writer.append(group, part, edit free)
    rest = rest[part.size..]
  }

  @counts[bucket] += u32(records.size)
}

fn directory_of(written: [Block], take counts: List<u32>) -> Directory {
  var starts = List<u32>.filled(counts.size + 1, 0)
  for block in written { starts[block.bucket + 1] += 1 }
  for bucket in 1..starts.size { starts[bucket] += starts[bucket - 1] }

  var blocks = List<u32>.filled(written.size, 0), next = copy starts
  for block in written {
    blocks[next[block.bucket]] = block.address
    next[block.bucket] += 1
  }

  Directory { counts, starts, blocks }
}
