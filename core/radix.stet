// Sorts one bucket on one thread, from its pieces to its place in the output.
//
// The sort is stable. If the keys are close together, one counting pass does it. Otherwise two
// passes order the records' positions by just the top bits in which their keys may differ. Those
// bits have many more values than there are records, so usually few records are left out of order,
// and those are only a place or two from where they belong.

import ./keys { Range, distance }

// Up to this many records, an insertion sort is quicker than counting.
const insertion_limit = 24

// With wider digits, the places that a pass writes to no longer fit in the first-level cache. But
// one pass with a somewhat wider digit is still quicker than two.
const digit_bits = 10
const max_single_digit_bits = 13

// A record's position and one of its digits share a u32.
const position_bits = 32 - digit_bits
const low_mask = (1 << digit_bits) - 1
const position_mask = (1 << position_bits) - 1
pub const max_size = 1 << position_bits

// How far ahead to fetch: pieces that will be read, and places that will be written.
const pieces_ahead = 6
const write_ahead = 16

type Shift = Int where 0 <= it < 64
type DigitBits = Int where 1 <= it <= digit_bits
type Counts = [u32; 1 << digit_bits]

// The top bits of a key's distance from `origin`, which make two digits of `bits` each.
type Prefix { origin: Int, shift: Shift, bits: DigitBits }

inline fn Prefix.of(self, key: Int) -> u64 { distance(@origin, key) >> @shift }

// Every key has to be in `range`. The sort is quickest if that's not much wider than it need be.
pub fn sort<T: Plain>(pieces: [[T]], edit target: [T], range: Range, key: pure fn(T) -> Int) {
  require target.size <= max_size

  if target.size <= insertion_limit {
    var at = 0
    for piece in pieces {
      target[at..at + piece.size].copy_from(piece)
      at += piece.size
    }

    return insertion_sort(edit target, key)
  }

  width = range.bit_width()
  if width <= min(target.size.bit_width(), max_single_digit_bits) {
    return sort_by_one_digit(pieces, edit target, range, key)
  }

  // There are at least 16 prefixes for each record, unless the range or the cache forbids it.
  bits = min(min(width, target.size.bit_width() + 4).ceil_div(2), digit_bits)
  prefix = Prefix { origin: range.low, shift: max(width - 2 * bits, 0), bits }
  var lower: Counts = [0; 1 << digit_bits], upper: Counts = [0; 1 << digit_bits]
  var records = List<T>(), order = List<u32>.filled(target.size, 0)
  records.reserve_exact(target.size)
  gather(pieces, prefix, edit records, edit order, edit lower, edit upper, key)
  order_by_prefix(edit order, bits, edit lower, edit upper, target)

  done = copy_while_nearly_sorted(records, order, edit target, key)
  if done == target.size { return }
  for at in done..target.size { target[at] = records[order[at]] }
  _ = take records

  // allow(may-not-terminate): each level settles at least 10 of a key's 64 bits.
  sort_unordered_runs(edit target, prefix, key)
}

// Sorts records where they are.
pub fn sort_in_place<T: Plain>(edit records: [T], key: pure fn(T) -> Int) {
  if records.size <= insertion_limit { return insertion_sort(edit records, key) }
  source = copy records
  sort([source[..]], edit records, keys.range_of(source, key), key)
}

simd fn sort_by_one_digit<T: Plain>(
  pieces: [[T]],
  edit target: [T],
  range: Range,
  key: pure fn(T) -> Int,
) {
  origin = range.low
  var next = List<u32>.filled(range.high - origin + 1, 0)
  for number, piece in pieces {
    later = pieces.get(number + pieces_ahead) else piece
    for i, record in piece {
      later.prefetch(i)
      next[key(record) - origin] += 1
    }
  }

  counts_to_starts(edit next)
  for piece in pieces {
    for record in piece {
      digit = key(record) - origin
      at = next[digit]
      next[digit] = at + 1
      target.prefetch(Int(at) + 4)
      target[at] = record
    }
  }
}

// Copies the pieces to `records`, lists their prefixes, and counts the values of each digit.
simd fn gather<T: Plain>(
  pieces: [[T]],
  prefix: Prefix,
  edit records: List<T>,
  edit prefixes: [u32],
  edit lower: Counts,
  edit upper: Counts,
  key: pure fn(T) -> Int,
) {
  mask = (u64(1) << prefix.bits) - 1
  for number, piece in pieces {
    later = pieces.get(number + pieces_ahead) else piece
    edit listed = prefixes[records.size..records.size + piece.size]
    for i, record in piece {
      later.prefetch(i)
      found = prefix.of(key(record))
      (high, low) = (found >> prefix.bits, found & mask)
      upper[Int(high)] += 1
      lower[Int(low)] += 1
      listed[i] = u32((high << position_bits) | low)
    }

    records.extend(piece)
  }
}

// Replaces the prefixes with their positions, in order of the prefixes. It uses up the counts, and
// fetches `target` while the memory has nothing else to do.
simd fn order_by_prefix<T: Plain>(
  edit prefixes: [u32],
  bits: DigitBits,
  edit lower: Counts,
  edit upper: Counts,
  target: [T],
) {
  require prefixes.size <= max_size

  counts_to_starts(edit lower[..1 << bits])
  counts_to_starts(edit upper[..1 << bits])

  var entries = List<u32>.filled(prefixes.size, 0)
  for position, prefix in prefixes {
    at = lower[prefix & low_mask]
    lower[prefix & low_mask] = at + 1
    if prefixes.get(position + write_ahead) is some(later) {
      entries.prefetch(lower[later & low_mask])
    }

    entries[at] = (prefix & ~u32(position_mask)) | u32(position)
  }

  for i, entry in entries {
    at = upper[entry >> position_bits]
    upper[entry >> position_bits] = at + 1
    target.prefetch(i)
    if entries.get(i + write_ahead) is some(later) {
      prefixes.prefetch(upper[later >> position_bits])
    }

    prefixes[at] = entry & position_mask
  }
}

// Replaces each count with the sum of those before it.
fn counts_to_starts(edit counts: [u32]) {
  var total: u32 = 0
  for edit count in counts { (count, total) = (total, total + count) }
}

// Copies the records in the given order, inserting each before any that have higher keys. It stops
// at one that would have to go back a long way, and returns how many it copied.
simd fn copy_while_nearly_sorted<T: Plain>(
  records: [T],
  order: [u32],
  edit target: [T],
  key: pure fn(T) -> Int,
) -> Size {
  require order.size == target.size

  var highest = Int.min_value()
  for next, position in order {
    record = records[position]
    if key(record) >= highest {
      highest = key(record)
      target[next] = record
      continue
    }

    if next > insertion_limit and key(target[next - insertion_limit]) > key(record) { return next }
    insert(edit target, next, record, key)
  }

  target.size
}

// The records are in order of their prefixes, so only those that share one can be out of order.
fn sort_unordered_runs<T: Plain>(edit records: [T], prefix: Prefix, key: pure fn(T) -> Int) {
  var at = 1
  while at < records.size {
    if key(records[at]) < key(records[at - 1]) {
      shared = prefix.of(key(records[at]))
      var start = at - 1, end = at + 1
      while start > 0 and prefix.of(key(records[start - 1])) == shared { start -= 1 }
      while end < records.size and prefix.of(key(records[end])) == shared { end += 1 }
      sort_in_place(edit records[start..end], key)
      at = end
    }

    at += 1
  }
}

inline fn insertion_sort<T: Plain>(edit records: [T], key: pure fn(T) -> Int) {
  for next in 1..records.size { insert(edit records, next, records[next], key) }
}

// Adds a record to the first `size`, which are sorted, after any that have the same key.
inline fn insert<T: Plain>(edit records: [T], size: Size, record: T, key: pure fn(T) -> Int) {
  var at = size
  while at > 0 and key(records[at - 1]) > key(record) {
    records[at] = records[at - 1]
    at -= 1
  }

  records[at] = record
}
