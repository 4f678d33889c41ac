// Sorts one bucket on one thread. A bucket is small enough to stay in the processor's cache.
//
// The sort is stable. It orders the records by just the top bits in which their keys differ, in two
// counting passes. Those bits have many more values than there are records, so usually few records
// are left out of order, and only the runs that hold them are sorted further.

import ./keys { Range, distance }

// Up to this many records, an insertion sort is quicker than counting.
const insertion_limit = 24

// With wider digits, the places that a pass writes to no longer fit in the first-level cache.
const max_digit_bits = 10
const digit_values = 1 << max_digit_bits

// How many records ahead of a write to fetch. For 16-byte records, that's the next cache line.
const write_ahead = 4

type Shift = Int where 0 <= it < 64
type DigitBits = Int where 1 <= it <= max_digit_bits
type Counts = [u32; digit_values]

// Some of the bits of a key's distance from the bucket's lowest key.
type Digit { origin: Int, shift: Shift, bits: DigitBits }

inline fn Digit.of(self, key: Int) -> Int {
  Int((distance(@origin, key) >> @shift) & ((u64(1) << @bits) - 1))
}

// This digit, together with all the bits above it.
inline fn Digit.prefix_of(self, key: Int) -> u64 { distance(@origin, key) >> @shift }

pub fn sort<T: Plain>(edit records: [T], key: pure fn(T) -> Int) {
  require records.size <= u32.max_value()

  if records.size <= insertion_limit { return insertion_sort(edit records, key) }
  var scratch = List.filled(records.size, records[0])
  sort_by_digits(edit records, edit scratch, key)
}

fn sort_by_digits<T: Plain>(edit records: [T], edit scratch: [T], key: pure fn(T) -> Int) {
  require records.size > insertion_limit, scratch.size == records.size

  range = keys.range_of(records, key)
  if range.low == range.high { return }

  (lower, upper) = top_digits(range, records.size)
  var lower_counts: Counts = [0; digit_values], upper_counts: Counts = [0; digit_values]
  for record in records {
    lower_counts[lower.of(key(record))] += 1
    upper_counts[upper.of(key(record))] += 1
  }

  distribute(records, edit scratch, lower, edit lower_counts, key)
  distribute(scratch, edit records, upper, edit upper_counts, key)
  if lower.shift > 0 { sort_unordered_runs(edit records, edit scratch, lower, key) }
}

// Returns the two highest digits of the range, the lower one first. Between them they have at least
// 16 values for each record, unless the range or the cache doesn't allow that many.
fn top_digits(range: Range, record_count: Size) -> (Digit, Digit) {
  require range.low < range.high

  width = range.bit_width()
  bits = min(min(width, record_count.bit_width() + 4).ceil_div(2), max_digit_bits)
  shift = max(width - 2 * bits, 0)
  (Digit { origin: range.low, shift, bits }, Digit { origin: range.low, shift: shift + bits, bits })
}

// Copies the records in order of one digit, given how many have each of its values. It uses up
// the counts.
inline fn distribute<T: Plain>(
  source: [T],
  edit target: [T],
  digit: Digit,
  edit counts: Counts,
  key: pure fn(T) -> Int,
) {
  counts_to_starts(edit counts[..1 << digit.bits])
  for record in source {
    value = digit.of(key(record))
    at = counts[value]
    target.prefetch(Int(at) + write_ahead)
    target[at] = record
    counts[value] = at + 1
  }
}

// Replaces each count with the sum of those before it.
pub fn counts_to_starts(edit counts: [u32]) {
  var total: u32 = 0
  for edit count in counts { (count, total) = (total, total + count) }
}

// The records are in order of their prefixes, so only those that share one can be out of order.
inline fn sort_unordered_runs<T: Plain>(
  edit records: [T],
  edit scratch: [T],
  digit: Digit,
  key: pure fn(T) -> Int,
) {
  var at = 1
  while at < records.size {
    if key(records[at]) < key(records[at - 1]) {
      prefix = digit.prefix_of(key(records[at]))
      var start = at - 1, end = at + 1
      while start > 0 and digit.prefix_of(key(records[start - 1])) == prefix { start -= 1 }
      while end < records.size and digit.prefix_of(key(records[end])) == prefix { end += 1 }

      if end - start <= insertion_limit {
        insertion_sort(edit records[start..end], key)
      } else {
        // allow(may-not-terminate): each level settles at least 10 of a key's 64 bits.
        sort_by_digits(edit records[start..end], edit scratch[..end - start], key)
      }

      at = end
    }

    at += 1
  }
}

inline fn insertion_sort<T: Plain>(edit records: [T], key: pure fn(T) -> Int) {
  for next in 1..records.size {
    record = records[next]
    var at = next
    while at > 0 and key(records[at - 1]) > key(record) {
      records[at] = records[at - 1]
      at -= 1
    }

    records[at] = record
  }
}
