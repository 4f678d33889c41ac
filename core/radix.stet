// Sorts one bucket on one thread, from its pieces to its place in the output.
//
// The sort is stable. If the keys are close together, one counting pass does it. Otherwise two
// passes order the records' positions by just the top bits in which their keys may differ. Those
// bits have many more values than there are records, so usually few records are left out of order,
// and those are only a place or two from where they belong.
//
// No record is copied to a buffer. The pieces are already the one spare copy that the sort may
// hold.

import ./keys { Range, distance }

// Up to this many records, an insertion sort is quicker than counting.
const insertion_limit = 24

// With wider digits, the places that a pass writes to no longer fit in the first-level cache. But
// one pass with a somewhat wider digit is still quicker than two.
const digit_bits = 10
const max_single_digit_bits = 13

// A record's position and one of its digits share a u32.
const position_bits = 32 - digit_bits
const low_mask = (1 << digit_bits) - 1
const position_mask = (1 << position_bits) - 1
pub const max_size = 1 << position_bits

// How far ahead to fetch: pieces that will be read, or read again, and places that will be written.
const pieces_ahead = 6
const cached_pieces_ahead = 2
const write_ahead = 16
const place_ahead = 24

type Shift = Int where 0 <= it < 64
type DigitBits = Int where 1 <= it <= digit_bits
type Counts = [u32; 1 << digit_bits]

// The top bits of a key's distance from `origin`, which make two digits of `bits` each.
type Prefix { origin: Int, shift: Shift, bits: DigitBits }

// There are at least 16 prefixes for each record, unless the range or the cache forbids it.
fn Prefix.new(range: Range, record_count: Size) -> Prefix {
  width = max(range.bit_width(), 1)
  bits = min(min(width, record_count.bit_width() + 4).ceil_div(2), digit_bits)
  Prefix { origin: range.low, shift: max(width - 2 * bits, 0), bits }
}

inline fn Prefix.of(self, key: Int) -> u64 { distance(@origin, key) >> @shift }

// Every key has to be in `range`. The sort is quickest if that's not much wider than it need be.
pub fn sort<T: Plain>(pieces: [[T]], edit target: [T], range: Range, key: pure fn(T) -> Int) {
  require target.size <= max_size

  if target.size <= insertion_limit {
    var at = 0
    for piece in pieces {
      target[at..at + piece.size].copy_from(piece)
      at += piece.size
    }

    return insertion_sort(edit target, key)
  }

  if range.bit_width() <= min(target.size.bit_width(), max_single_digit_bits) {
    return sort_by_one_digit(pieces, edit target, range, key)
  }

  prefix = Prefix.new(range, target.size)
  place(pieces, ranks_by_prefix(pieces, prefix, target, key), edit target)
  finish(edit target, prefix, key)
}

// Sorts records that have no spare copy yet, by making one.
pub fn sort_by_copying<T: Plain>(edit records: [T], key: pure fn(T) -> Int) {
  if records.size <= insertion_limit { return insertion_sort(edit records, key) }
  source = copy records
  sort([source[..]], edit records, keys.range_of(source, key), key)
}

// Sorts records where they are, which is slower but needs no copy.
fn sort_in_place<T: Plain>(edit records: [T], key: pure fn(T) -> Int) {
  require records.size <= max_size

  if records.size <= insertion_limit { return insertion_sort(edit records, key) }
  prefix = Prefix.new(keys.range_of(records, key), records.size)
  permute(edit records, ranks_by_prefix([records[..]], prefix, records, key))

  // allow(may-not-terminate): each level settles at least 10 of a key's 64 bits.
  finish(edit records, prefix, key)
}

simd fn sort_by_one_digit<T: Plain>(
  pieces: [[T]],
  edit target: [T],
  range: Range,
  key: pure fn(T) -> Int,
) {
  origin = range.low
  var next = List<u32>.filled(range.high - origin + 1, 0)
  for number, piece in pieces {
    later = pieces.get(number + pieces_ahead) else piece
    for i, record in piece {
      later.prefetch(i)
      next[key(record) - origin] += 1
    }
  }

  counts_to_starts(edit next)
  for piece in pieces {
    for record in piece {
      digit = key(record) - origin
      at = next[digit]
      next[digit] = at + 1
      target.prefetch(Int(at) + 4)
      target[at] = record
    }
  }
}

// Returns each record's place in order of the prefixes.
fn ranks_by_prefix<T: Plain>(
  pieces: [[T]],
  prefix: Prefix,
  target: [T],
  key: pure fn(T) -> Int,
) -> List<u32> {
  var lower: Counts = [0; 1 << digit_bits], upper: Counts = [0; 1 << digit_bits]
  var listed = List<u32>.filled(target.size, 0)
  list_prefixes(pieces, prefix, edit listed, edit lower, edit upper, key)
  rank(edit listed, prefix.bits, edit lower, edit upper, target)
  listed
}

// Lists the records' prefixes, and counts the values of each digit.
simd fn list_prefixes<T: Plain>(
  pieces: [[T]],
  prefix: Prefix,
  edit prefixes: [u32],
  edit lower: Counts,
  edit upper: Counts,
  key: pure fn(T) -> Int,
) {
  mask = (u64(1) << prefix.bits) - 1
  var done = 0
  for number, piece in pieces {
    later = pieces.get(number + pieces_ahead) else piece
    edit listed = prefixes[done..done + piece.size]
    for i, record in piece {
      later.prefetch(i)
      found = prefix.of(key(record))
      (high, low) = (found >> prefix.bits, found & mask)
      upper[Int(high)] += 1
      lower[Int(low)] += 1
      listed[i] = u32((high << position_bits) | low)
    }

    done += piece.size
  }
}

// Replaces each prefix with its place in their order. It uses up the counts, and fetches `target`
// while the memory has nothing else to do.
simd fn rank<T: Plain>(
  edit prefixes: [u32],
  bits: DigitBits,
  edit lower: Counts,
  edit upper: Counts,
  target: [T],
) {
  require prefixes.size <= max_size

  counts_to_starts(edit lower[..1 << bits])
  counts_to_starts(edit upper[..1 << bits])

  var entries = List<u32>.filled(prefixes.size, 0)
  for position, prefix in prefixes {
    at = lower[prefix & low_mask]
    lower[prefix & low_mask] = at + 1
    if prefixes.get(position + write_ahead) is some(later) {
      entries.prefetch(lower[later & low_mask])
    }

    entries[at] = (prefix & ~u32(position_mask)) | u32(position)
  }

  for i, entry in entries {
    at = upper[entry >> position_bits]
    upper[entry >> position_bits] = at + 1
    target.prefetch(i)
    if entries.get(i + write_ahead) is some(later) { prefixes.prefetch(later & position_mask) }
    prefixes[entry & position_mask] = at
  }
}

// Replaces each count with the sum of those before it.
fn counts_to_starts(edit counts: [u32]) {
  var total: u32 = 0
  for edit count in counts { (count, total) = (total, total + count) }
}

// Copies each record to the place that its rank gives.
simd fn place<T: Plain>(pieces: [[T]], ranks: [u32], edit target: [T]) {
  require ranks.size > 0

  var done = 0
  for number, piece in pieces {
    later = pieces.get(number + cached_pieces_ahead) else piece
    places = ranks[done..done + piece.size]
    for i, record in piece {
      later.prefetch(i)
      target.prefetch(ranks[min(done + i + place_ahead, ranks.size - 1)])
      target[places[i]] = record
    }

    done += piece.size
  }
}

// Moves each record to the place that its rank gives. Each swap puts one record there.
fn permute<T: Plain>(edit records: [T], take ranks: List<u32>) {
  for at in 0..records.size {
    while ranks[at] != at {
      home = Int(ranks[at])
      records.swap(at, home)
      ranks.swap(at, home)
    }
  }
}

// Sorts records that are in order of their prefixes.
fn finish<T: Plain>(edit records: [T], prefix: Prefix, key: pure fn(T) -> Int) {
  if prefix.shift == 0 or sort_if_nearly_sorted(edit records, key) { return }
  sort_unordered_runs(edit records, prefix, key)
}

// An insertion sort, which gives up at a record that would have to go back a long way.
simd fn sort_if_nearly_sorted<T: Plain>(edit records: [T], key: pure fn(T) -> Int) -> Bool {
  var highest = Int.min_value()
  for next in 0..records.size {
    if key(records[next]) >= highest {
      highest = key(records[next])
      continue
    }

    record = records[next]
    if next > insertion_limit and key(records[next - insertion_limit]) > key(record) {
      return false
    }

    insert(edit records, next, record, key)
  }

  true
}

// The records are in order of their prefixes, so only those that share one can be out of order.
fn sort_unordered_runs<T: Plain>(edit records: [T], prefix: Prefix, key: pure fn(T) -> Int) {
  var at = 1
  while at < records.size {
    if key(records[at]) < key(records[at - 1]) {
      shared = prefix.of(key(records[at]))
      var start = at - 1, end = at + 1
      while start > 0 and prefix.of(key(records[start - 1])) == shared { start -= 1 }
      while end < records.size and prefix.of(key(records[end])) == shared { end += 1 }
      sort_in_place(edit records[start..end], key)
      at = end
    }

    at += 1
  }
}

inline fn insertion_sort<T: Plain>(edit records: [T], key: pure fn(T) -> Int) {
  for next in 1..records.size { insert(edit records, next, records[next], key) }
}

// Adds a record to the first `size`, which are sorted, after any that have the same key.
inline fn insert<T: Plain>(edit records: [T], size: Size, record: T, key: pure fn(T) -> Int) {
  var at = size
  while at > 0 and key(records[at - 1]) > key(record) {
    records[at] = records[at - 1]
    at -= 1
  }

  records[at] = record
}
