// The plain sort and join that the fast code is compared with, and keys to try them on. It calls
// nothing of the package's.
import random

// The id is the record's place in the input, so no two records are alike.
pub data Record<K: Plain = Int> { key: K, id: Int }

pub fn numbered<K: Plain>(keys: [K]) -> List<Record<K>> {
  List.filled_by(keys.size, id => Record { key: keys[id], id })
}

// A record that's so wide that a sort's tables take little memory beside a copy of it.
pub const wide_bytes = 1024
pub data WideRecord { key: Int, payload: [u8; wide_bytes - 8] }

pub fn widened(keys: [Int]) -> List<WideRecord> {
  keys.map(key => WideRecord { key, payload: [0; wide_bytes - 8] })
}

// A merge sort, which takes from the earlier half when keys are equal.
pub fn sorted<K: Plain + Ordered>(records: [Record<K>]) -> List<Record<K>> {
  if records.size <= 1 { return copy records }
  left = sorted(records[..records.size / 2])
  right = sorted(records[records.size / 2..])

  var merged = List<Record<K>>(), i = 0, j = 0
  while i < left.size and j < right.size {
    if left[i].key <= right[j].key {
      merged.push(left[i])
      i += 1
    } else {
      merged.push(right[j])
      j += 1
    }
  }

  merged + left[i..] + right[j..]
}

// The positions of the buckets, of these sizes, that make up each bucket once the small ones are
// joined. Two buckets can join if their records are within the limit.
pub fn joined_groups(sizes: [Int], min_size: Int, limit: Int) -> List<List<Int>> {
  var groups = List<List<Int>>.filled_by(sizes.size, k => [k]), at = 0
  while at < groups.size {
    if size_of(groups[at], sizes) >= min_size {
      at += 1
    } else if at + 1 < groups.size and size_of(groups[at] + groups[at + 1], sizes) <= limit {
      next = groups.remove(at + 1)
      groups[at] += next
    } else if at > 0 and size_of(groups[at - 1] + groups[at], sizes) <= limit {
      small = groups.remove(at)
      at -= 1
      groups[at] += small
    } else {
      at += 1
    }
  }

  groups
}

fn size_of(group: [Int], sizes: [Int]) -> Int { group.sum(k => sizes[k]) }

pub type Shape =
  | uniform
  | half_one_key
  | all_equal
  | few_keys
  | dense
  | every_magnitude
  | nested_clusters
  | nested_outliers
  | extremes
  | ascending
  | descending

pub fn keys(shape: Shape, count: Size, seed: Int) -> List<Int> {
  var rng = random.new(seed)
  base = Int.wrap(rng.next()) / 2
  List.filled_by(count, i => match shape {
    :uniform => Int.wrap(rng.next())
    :half_one_key => if rng.chance(0.5) { base } else { Int.wrap(rng.next()) }
    :all_equal => base
    :few_keys => base + rng.below(5) * 1_000_003
    :dense => base + rng.below(count)
    :every_magnitude => Int.wrap(rng.next()) >> rng.below(64)
    :nested_clusters => Int.wrap(rng.next() & 0x8000_0100_0002_001f)
    :nested_outliers => if i < 16 { 1 << (62 - i % 4 * 14) } else { rng.below(200) }
    :extremes => [Int.min_value(), -1, Int.max_value() - 2][rng.below(3)] + rng.below(3)
    :ascending => base + i / 3
    :descending => base - i / 3
  })
}

// Keys of several parts, each with a shape of its own.
pub fn keys_of_parts<n>(shapes: [Shape; n], count: Size, seed: Int) -> List<[Int; n]> {
  var whole_keys = List<[Int; n]>.filled(count, [0; n])
  for part, shape in shapes {
    for i, key in keys(shape, count, seed +% part) { whole_keys[i][part] = key }
  }

  whole_keys
}

test "in the plain sort, the first part that differs decides" {
  records = numbered([[2, 5], [1, 9], [2, -1], [1, 9], [1, 3]])
  expect sorted(records).map(record => record.id) == [4, 1, 3, 2, 0]
}

test "the plain sort keeps equal keys in order" {
  expect sorted(numbered([5, -1, 5, 0, -1])).map(record => record.id) == [1, 4, 3, 0, 2]
}
