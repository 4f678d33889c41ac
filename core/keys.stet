// Arithmetic on keys, which may be any Int.

import ./order { is_within, flattened }

// The keys from `low` to `high`, including both.
pub data Range { low: Int, high: Int } where low <= high

// Returns `high - low`, which may be too large for an Int.
pub inline fn distance(low: Int, high: Int) -> u64 {
  claim if low <= high { result == high - low }

  u64.wrap(high) -% u64.wrap(low)
}

// The number of bits that it takes to tell the range's keys apart.
pub fn Range.bit_width(self) -> Int { distance(@low, @high).bit_width() }

// Returns the highest key in the lower half of the range.
pub fn Range.middle(self) -> Int {
  // Neither half is empty, and neither is more than half as wide.
  claim if @low < @high { @low <= result < @high }
  claim 2 * (result - @low) <= @high - @low and 2 * (@high - (result + 1)) <= @high - @low

  @low + Int(distance(@low, @high) / 2)
}

// Returns the lowest and the highest of the records' keys.
pub simd fn range_of<T: Plain>(records: [T], key: pure fn(T) -> Int) -> Range {
  require records.size > 0
  claim is_within(records, result.low, result.high, key)
  claim any record in records { key(record) == result.low }
  claim any record in records { key(record) == result.high }

  var low = key(records[0]), high = low
  for record in records {
    low = min(low, key(record))
    high = max(high, key(record))
  }

  Range { low, high }
}

internal fn range_of_pieces<T: Plain>(pieces: [[T]], key: pure fn(T) -> Int) -> Range {
  proved require flattened(pieces).size > 0
  claim is_within(flattened(pieces), result.low, result.high, key)

  var low = Int.max_value(), high = Int.min_value()
  for number, piece in pieces {
    invariant is_within(flattened(pieces[..number]), low, high, key)

    if piece.is_empty() { continue }
    range = range_of(piece, key)
    (low, high) = (min(low, range.low), max(high, range.high))
  }

  Range { low, high }
}
