// Chooses the keys that divide records into buckets, from a sample of them.

import random
import sorted/numbers

import ./keys { Range }

// With this many samples for each bucket, few buckets reach twice the size that was aimed for.
const samples_per_bucket = 16

// How many samples ahead to fetch.
const read_ahead = 16

// Each splitter is the highest key that its bucket may hold, and one more bucket follows the last.
// So `k - 1` and `k` give the key `k` a bucket of its own, with no test for equality.
pub type Splitters { pub readonly keys: List<Int> = [] }
  claim every j in 0..@keys.size {
    every i in 0..j { @keys[i] < @keys[j] }
  }

// Whether a key belongs in a bucket.
pub spec fn Splitters.holds(self, bucket: Int, key: Int) -> Bool {
  0 <= bucket <= @keys.size
    and Int.min_value() <= key <= Int.max_value()
    and (bucket == 0 or @keys[bucket - 1] < key)
    and (bucket == @keys.size or key <= @keys[bucket])
}

// The records that belong in a bucket, in their order.
pub spec fn Splitters.members<T: Exact>(self, records: [T], bucket: Int, key: fn(T) -> Int) -> [T] {
  records.filter(record => @holds(bucket, key(record)))
}

// With no splitters, there is one bucket.
pub fn Splitters.new() -> Splitters { Splitters {} }

pub fn Splitters.bucket_count(self) -> Int { @keys.size + 1 }

// Adds a splitter, unless it's there already.
pub fn Splitters.add(edit self, key: Int) {
  claim @keys.has(key) and every other in old @keys { @keys.has(other) }

  at = @keys.partition_point(splitter => splitter < key)
  if at == @keys.size or @keys[at] != key { @keys.insert(at, key) }
}

// Returns a bucket's key if it can only hold one, in which case it needs no sorting.
pub fn Splitters.only_key(self, bucket: Size) -> Int? {
  require bucket <= @keys.size
  claim if result is some(only) {
    every key: Int { @holds(bucket, key) == (key == only) }
  }

  high = if bucket < @keys.size { @keys[bucket] } else { Int.max_value() }
  is_alone = if bucket == 0 {
    high == Int.min_value()
  } else {
    @keys[bucket - 1] < high and @keys[bucket - 1] + 1 == high
  }

  if is_alone { high } else { none }
}

// Returns the keys that a bucket can hold, unless it's the first or the last, which are unbounded.
pub fn Splitters.between(self, bucket: Size) -> Range? {
  claim if result is some(range) {
    every key: Int { @holds(bucket, key) == (range.low <= key <= range.high) }
  }

  if not (0 < bucket < @keys.size) { return none }
  Range { low: @keys[bucket - 1] + 1, high: @keys[bucket] }
}

// Returns the sorted keys of a sample that's large enough for `bucket_count` buckets.
pub fn sample_keys<T: Plain>(
  records: [T],
  bucket_count: Size,
  key: pure fn(T) -> Int,
) -> List<Int> {
  require 0 < bucket_count <= records.size

  positions = sample_positions(records.size, bucket_count)
  var sample = List.filled_by(positions.size, i => {
    if positions.get(i + read_ahead) is some(later) { records.prefetch(later) }
    key(records[positions[i]])
  })

  numbers.sort_ints(edit sample)
  sample
}

// Aims for `bucket_count` buckets of equal size. There are at most twice that many splitters.
pub fn choose(sample: [Int], bucket_count: Size) -> Splitters {
  require bucket_count > 0

  from_sample(sample, share: sample.size.ceil_div(bucket_count))
}

// Returns how many of a sorted sample's keys are in each bucket.
pub fn Splitters.shares(self, sample: [Int]) -> List<Size> {
  var shares = List<Size>.filled(@bucket_count(), 0), bucket = 0
  for key in sample {
    while bucket < @keys.size and @keys[bucket] < key { bucket += 1 }
    shares[bucket] += 1
  }

  shares
}

// Returns a random position in each of some equal stretches, so that neither a long run of one key
// nor a repeating pattern misleads the sample. The seed is fixed, which makes reports repeatable.
pub fn sample_positions(record_count: Size, bucket_count: Size) -> List<Int> {
  count = min(bucket_count * samples_per_bucket, record_count)
  var rng = random.new(record_count)
  List.filled_by(count, i => {
    start = i * record_count / count
    end = (i + 1) * record_count / count
    start + rng.below(end - start)
  })
}

// Ends a bucket once it has its `share` of the sorted sample. A key that fills a share by itself
// is a common one, and gets its own bucket.
fn from_sample(sample: [Int], share: Size) -> Splitters {
  var splitters = Splitters {}, filled = 0
  for run in sample.chunks_by(key => key) {
    key = run[0]
    if run.size >= share and key > Int.min_value() { splitters.add(key - 1) }
    filled += run.size
    if filled >= share {
      splitters.add(key)
      filled = 0
    }
  }

  splitters
}

pub proof fn Splitters.members_appended<T: Exact>(
  self,
  a: [T],
  b: [T],
  bucket: Int,
  key: fn(T) -> Int,
) {
  claim identical(@members(a + b, bucket, key), @members(a, bucket, key) + @members(b, bucket, key))
}

pub proof fn Splitters.members_belong<T: Exact>(
  self,
  records: [T],
  bucket: Int,
  key: fn(T) -> Int,
) {
  claim every record in @members(records, bucket, key) { @holds(bucket, key(record)) }
}

// The first `count` buckets have every record up to their last splitter, so all of them have all.
pub proof fn Splitters.all_are_members<T: Exact>(
  self,
  records: [T],
  bounds: [Int],
  count: Int,
  key: fn(T) -> Int,
) {
  require 0 < count <= @keys.size + 1, bounds.size == @keys.size + 2, bounds[0] == 0
  require every record in records { Int.min_value() <= key(record) <= Int.max_value() }
  require every bucket in 0..@keys.size + 1 {
    bounds[bucket + 1] - bounds[bucket] == @members(records, bucket, key).size
  }

  claim bounds[count]
    == if count > @keys.size {
      records.size
    } else {
      records.count(record => key(record) <= @keys[count - 1])
    }

  decreases count

  if count > 1 { @all_are_members(records, bounds, count - 1, key) }
  @counted_members(records, count - 1, key)
}

proof fn Splitters.counted_members<T: Exact>(self, records: [T], bucket: Int, key: fn(T) -> Int) {
  require 0 <= bucket <= @keys.size,
    every record in records { Int.min_value() <= key(record) <= Int.max_value() }

  spec through = if bucket == @keys.size {
    records.size
  } else {
    records.count(record => key(record) <= @keys[bucket])
  }

  spec earlier = if bucket == 0 {
    0
  } else {
    records.count(record => key(record) <= @keys[bucket - 1])
  }

  claim @members(records, bucket, key).size == through - earlier

  decreases records.size

  if records.size > 0 { @counted_members(records[..records.size - 1], bucket, key) }
}
