// Sorts one bucket on one thread, from its pieces to its place in the output.
//
// The sort is stable. If the keys are close together, one counting pass does it. Otherwise two
// passes order the records' positions by just the top bits in which their keys may differ. Those
// bits have many more values than there are records, so usually few records are left out of order,
// and those are only a place or two from where they belong.
//
// `sort` copies no record to a buffer, since its pieces are already the one spare copy that may be
// held. `sort_by_copying` is for records that have no such copy yet, and makes it.

part proofs/radix

import ./copying
import ./counting { are_digits, is_next, is_ranking, is_tally, ranking }
import ./insertion
import ./keys { Range, distance }
import ./order { ascends, is_within, flattened, keeps }

// With wider digits, the places that a pass writes to no longer fit in the first-level cache. But
// one pass with a somewhat wider digit is still quicker than two.
const digit_bits = 10
const max_single_digit_bits = 13

// A record's position and one of its digits share a u32.
const position_bits = 32 - digit_bits
const low_mask = (1 << digit_bits) - 1
const position_mask = (1 << position_bits) - 1
pub const max_size = 1 << position_bits

// How far ahead to fetch: pieces that will be read, or read again, and places that will be written.
const pieces_ahead = 6
const cached_pieces_ahead = 2
const write_ahead = 16
const place_ahead = 24

// Each digit's records are written side by side, so a one-digit pass fetches just past the place
// that it's writing. Four records of 16 bytes reach the next cache line.
const same_digit_ahead = 4

type Shift = Int where 0 <= it < 64
type DigitBits = Int where 1 <= it <= digit_bits
type Counts = [u32; 1 << digit_bits]

// How far a loop moves on. As a type, it shows a caller's `must terminate` that the loop ends.
type Stride = Size where it > 0

// The top bits of a key's distance from `origin`, which make two digits of `bits` each.
type Prefix { origin: Int, shift: Shift, bits: DigitBits }

// There are at least 16 prefixes for each record, unless the range or the cache forbids it.
fn Prefix.new(range: Range, record_count: Size) -> Prefix {
  claim result.origin == range.low and result.value(range.high) < 1 << (2 * result.bits)
  claim result.shift == 0 or result.shift < range.bit_width()

  width = max(range.bit_width(), 1)
  bits = min(min(width, record_count.bit_width() + 4).ceil_div(2), digit_bits)
  Prefix { origin: range.low, shift: max(width - 2 * bits, 0), bits }
}

inline fn Prefix.of(self, key: Int) -> u64 {
  claim if @origin <= key { result == @value(key) }

  distance(@origin, key) >> @shift
}

spec fn Prefix.value(self, key: Int) -> Int {
  opaque
  (key - @origin) >> @shift
}

spec fn Prefix.values<T: Exact>(self, records: [T], key: fn(T) -> Int) -> [Int] {
  opaque

  claim result.size == records.size
  claim every k in 0..records.size { result[k] == @value(key(records[k])) }

  records.map(record => @value(key(record)))
}

// Whether the records are in order of their prefixes.
spec fn Prefix.orders<T: Exact>(self, records: [T], key: fn(T) -> Int) -> Bool {
  (every record in records { @origin <= key(record) }) and every j in 0..records.size {
    every i in 0..j { @value(key(records[i])) <= @value(key(records[j])) }
  }
}

// Whether each record has a prefix, which fits in the two digits.
spec fn Prefix.covers<T: Exact>(self, records: [T], key: fn(T) -> Int) -> Bool {
  (every record in records { @origin <= key(record) })
    and are_digits(@values(records, key), 1 << (2 * @bits))
}

// Every key has to be in `range`. The sort is quickest if that's not much wider than it need be.
internal fn sort<T: Plain>(pieces: [[T]], edit target: [T], range: Range, key: pure fn(T) -> Int) {
  require target.size <= max_size
  proved require flattened(pieces).size == target.size
  proved require is_within(flattened(pieces), range.low, range.high, key)
  claim ascends(target, key) and keeps(target, flattened(pieces), key)
  claim terminates
  claim never panics except ["deep recursion"]

  if target.size <= insertion.limit {
    copying.flatten_here(pieces, edit target)
    return insertion.sort(edit target, key)
  }

  if range.bit_width() <= min(target.size.bit_width(), max_single_digit_bits) {
    return sort_by_one_digit(pieces, edit target, range, key)
  }

  prefix = Prefix.new(range, target.size)
  ranks = ranks_by_prefix(pieces, prefix, target, key)
  place(pieces, ranks, edit target)
  proof ranked_by_prefix(target, flattened(pieces), numbers(ranks), prefix, key)
  spec placed = target
  finish(edit target, prefix, key)
  proof order.keeps_twice(target, placed, flattened(pieces), key)
}

// Sorts records that have no spare copy yet, by making one.
pub fn sort_by_copying<T: Plain>(edit records: [T], key: pure fn(T) -> Int) {
  require records.size <= max_size
  claim ascends(records, key) and keeps(records, old records, key)
  claim terminates
  claim never panics except ["deep recursion"]

  if records.size <= insertion.limit { return insertion.sort(edit records, key) }
  source = copy records
  sort([source[..]], edit records, keys.range_of(source, key), key)
}

// Sorts records where they are, which is slower but needs no copy.
//
// This calls `finish`, which calls `sort_run`, which calls this again. A caller's `must terminate`
// needs a measure that falls at each of those calls, but the number of bits left to sort falls only
// at the first, from `most_bits` to `prefix.shift`. So each bit counts as 3, one for each call, and
// `finish` adds 2 and `sort_run` 1 for the calls that are left before this one.
fn sort_in_place<T: Plain>(
  edit records: [T],
  range: Range,
  most_bits: Size,
  key: pure fn(T) -> Int,
) {
  require records.size <= max_size, range.bit_width() <= most_bits <= 64
  proved require is_within(records, range.low, range.high, key)
  claim ascends(records, key) and keeps(records, old records, key)
  claim terminates
  decreases 3 * most_bits

  if records.size <= insertion.limit { return insertion.sort(edit records, key) }
  prefix = Prefix.new(range, records.size)
  ranks = ranks_by_prefix([records[..]], prefix, records, key)
  spec places = numbers(ranks)
  permute(edit records, ranks)
  proof ranked_by_prefix(records, old records, places, prefix, key)
  if prefix.shift == 0 { return }

  spec placed = records
  finish(edit records, prefix, key)
  proof order.keeps_twice(records, placed, old records, key)
}

simd fn sort_by_one_digit<T: Plain>(
  pieces: [[T]],
  edit target: [T],
  range: Range,
  key: pure fn(T) -> Int,
) {
  require target.size <= max_size, range.bit_width() <= max_single_digit_bits
  proved require flattened(pieces).size == target.size
  proved require is_within(flattened(pieces), range.low, range.high, key)
  claim ascends(target, key) and keeps(target, flattened(pieces), key)

  origin = range.low
  spec records = flattened(pieces)
  spec var digits = List<Int>()
  var next = List<u32>.filled(range.high - origin + 1, 0)
  for number, piece in pieces {
    spec done = flattened(pieces[..number]).size

    invariant digits.size == done and is_tally(next, digits, digits.size)
    invariant every k in 0..done { digits[k] == key(records[k]) - origin }

    proof order.flattened_around(pieces, number)
    later = pieces.get(number + pieces_ahead) else piece
    for i, record in piece {
      invariant digits.size == done + i and is_tally(next, digits, digits.size)
      invariant every k in 0..done + i { digits[k] == key(records[k]) - origin }

      later.prefetch(i)
      digit = key(record) - origin
      next[digit] += 1
      spec digits += [digit]
    }
  }

  spec ranks = ranking(digits)
  proof counting.ranking_is_stable(digits)
  counting.counts_to_starts(edit next, proof_only(digits))
  for number, piece in pieces {
    spec done = flattened(pieces[..number]).size

    invariant is_next(next, digits, done)

    proof order.flattened_around(pieces, number)
    for i, record in piece {
      invariant every k in 0..done + i { identical(target[ranks[k]], records[k]) }

      at = counting.take_place(
        edit next,
        key(record) - origin,
        proof_only(digits),
        proof_only(done + i),
      )
      target.prefetch(Int(at) + same_digit_ahead)
      target[at] = record
    }
  }

  proof order.keeps_ranked(target, records, ranks, key)
  proof counting.ranked_ascend(target, records, ranks, digits, key)
}

// Returns each record's place in order of the prefixes. `to_fetch` is where the caller will then
// put the records. It has a place for each, and is only fetched into the cache here.
fn ranks_by_prefix<T: Plain>(
  pieces: [[T]],
  prefix: Prefix,
  to_fetch: [T],
  key: pure fn(T) -> Int,
) -> List<u32> {
  require to_fetch.size <= max_size
  proved require flattened(pieces).size == to_fetch.size, prefix.covers(flattened(pieces), key)
  claim is_ranking(numbers(result), prefix.values(flattened(pieces), key))

  var lower: Counts = [0; 1 << digit_bits], upper: Counts = [0; 1 << digit_bits]
  var listed = List<u32>.filled(to_fetch.size, 0)
  list_prefixes(pieces, prefix, edit listed, edit lower, edit upper, key)
  spec values = listed.map(both => Int(both) / max_size * (1 << prefix.bits) + Int(both) % max_size)
  proof unpacked(values, prefix.values(flattened(pieces), key), listed, prefix.bits)
  rank(edit listed, prefix.bits, edit lower, edit upper, to_fetch, proof_only(values))
  listed
}

// Lists the records' prefixes, and counts the values of each digit.
simd fn list_prefixes<T: Plain>(
  pieces: [[T]],
  prefix: Prefix,
  edit prefixes: [u32],
  edit lower: Counts,
  edit upper: Counts,
  key: pure fn(T) -> Int,
) {
  spec values = prefix.values(order.flattened_records(pieces), key)
  spec lows = low_digits(values, prefix.bits)
  spec highs = high_digits(values, prefix.bits)
  proved require flattened(pieces).size == prefixes.size <= max_size
  proved require every record in flattened(pieces) { prefix.origin <= key(record) }
  proved require are_digits(values, 1 << (2 * prefix.bits))
  proved require is_tally(lower, lows, 0), is_tally(upper, highs, 0)
  claim is_tally(lower, lows, lows.size) and is_tally(upper, highs, highs.size)
  claim every k in 0..prefixes.size { prefixes[k] == packed(highs[k], lows[k]) }

  var done = 0
  for number, piece in pieces {
    invariant done == flattened(pieces[..number]).size
    invariant is_tally(lower, lows, done) and is_tally(upper, highs, done)
    invariant every k in 0..done { prefixes[k] == packed(highs[k], lows[k]) }

    proof order.flattened_around(pieces, number)
    later = pieces.get(number + pieces_ahead) else piece
    spec before = prefixes
    edit listed = prefixes[done..done + piece.size]
    for i, record in piece {
      invariant is_tally(lower, lows, done + i) and is_tally(upper, highs, done + i)

      later.prefetch(i)
      prove identical(record, flattened(pieces)[done + i])
      (high, low) = split(prefix.of(key(record)), prefix.bits)
      prove high == highs[done + i] and low == lows[done + i]
      upper[high] += 1
      lower[low] += 1
      listed[i] = pack(high, low)
    }

    done += piece.size
  }
}

// Returns a prefix's two digits.
inline fn split(value: u64, bits: DigitBits) -> (Int, Int) {
  claim result.0 == value >> bits and result.1 == value % (1 << bits)

  (Int(value >> bits), Int(value & ((u64(1) << bits) - 1)))
}

// Puts a high digit in a u32, above a low digit or a position.
inline fn pack(high: Int, low: Int) -> u32 {
  proved require 0 <= high <= low_mask and 0 <= low <= position_mask
  claim result == packed(high, low)

  u32((high << position_bits) | low)
}

spec fn packed(high: Int, low: Int) -> Int { high * max_size + low }

spec fn low_digits(values: [Int], bits: DigitBits) -> [Int] {
  values.map(value => value % (1 << bits))
}

spec fn high_digits(values: [Int], bits: DigitBits) -> [Int] { values.map(value => value >> bits) }
spec fn numbers(ranks: [u32]) -> [Int] { ranks.map(rank => Int(rank)) }

// Replaces each prefix with its place in their order. It uses up the counts, and fetches `to_fetch`
// while the memory has nothing else to do.
fn rank<T: Plain>(
  edit prefixes: [u32],
  bits: DigitBits,
  edit lower: Counts,
  edit upper: Counts,
  to_fetch: [T],
  values: ProofOnly<List<Int>>,
) {
  spec lows = low_digits(values, bits)
  spec highs = high_digits(values, bits)
  require prefixes.size <= max_size
  proved require values.size == prefixes.size, are_digits(values, 1 << (2 * bits))
  proved require is_tally(lower, lows, lows.size), is_tally(upper, highs, highs.size)
  proved require every k in 0..prefixes.size { prefixes[k] == packed(highs[k], lows[k]) }
  claim is_ranking(numbers(prefixes), values)

  proof digits_fit(values, bits)
  entries =
    order_by_low_digit(prefixes, edit lower[..1 << bits], proof_only(highs), proof_only(lows))
  spec first = ranking(lows)
  proof counting.ranking_is_stable(lows)
  spec moved = entries.map(entry => Int(entry) / max_size)
  spec positions = entries.map(entry => Int(entry) % max_size)
  prove every k in 0..first.size { moved[first[k]] == highs[k] and positions[first[k]] == k }
  proof counting.ranked_positions(positions, first)
  prove every k in 0..first.size { moved[k] == highs[positions[k]] }
  prove every digit in 0..1 << bits {
    counting.tally(moved, digit) == counting.tally(highs, digit)
  } by {
    counting.ranked_tally(moved, highs, first, digit)
  }

  rank_by_high_digit(
    entries,
    edit upper[..1 << bits],
    edit prefixes,
    to_fetch,
    proof_only(moved),
    proof_only(positions),
  )

  // The second pass is stable, so it keeps the first one's order among equal high digits.
  proof counting.ranking_is_stable(moved)
  prove every k in 0..first.size { numbers(prefixes)[k] == ranking(moved)[first[k]] }
}

// Returns each prefix's high digit and position, in order of the low digits.
simd fn order_by_low_digit(
  prefixes: [u32],
  edit counts: [u32],
  highs: ProofOnly<List<Int>>,
  lows: ProofOnly<List<Int>>,
) -> List<u32> {
  require prefixes.size <= max_size
  proved require highs.size == prefixes.size, lows.size == prefixes.size
  proved require are_digits(highs, low_mask + 1), are_digits(lows, low_mask + 1)
  proved require is_tally(counts, lows, lows.size), are_digits(lows, counts.size)
  proved require every k in 0..prefixes.size { prefixes[k] == packed(highs[k], lows[k]) }
  claim result.size == prefixes.size
  claim every k in 0..prefixes.size {
    result.get(ranking(lows)[k]) is some(entry) and entry == packed(highs[k], k)
  }

  proof counting.ranking_is_stable(lows)
  counting.counts_to_starts(edit counts, lows)
  var entries = List<u32>.filled(prefixes.size, 0)
  for position, prefix in prefixes {
    at = counting.take_place(edit counts, prefix & low_mask, lows, proof_only(position))
    if prefixes.get(position + write_ahead) is some(later) {
      entries.prefetch(counts[later & low_mask])
    }

    entries[at] = pack(prefix >> position_bits, position)
  }

  entries
}

// Gives each entry's position the entry's place in order of the high digits.
simd fn rank_by_high_digit<T: Plain>(
  entries: [u32],
  edit counts: [u32],
  edit ranks: [u32],
  to_fetch: [T],
  highs: ProofOnly<List<Int>>,
  positions: ProofOnly<List<Int>>,
) {
  proved require highs.size == entries.size, positions.size == entries.size
  proved require every k in 0..entries.size {
    highs[k] == entries[k] / max_size and positions[k] == entries[k] % max_size
  }

  proved require are_digits(positions, ranks.size),
    every j in 0..positions.size {
      every i in 0..j { positions[i] != positions[j] }
    }

  proved require is_tally(counts, highs, highs.size),
    are_digits(highs, counts.size),
    entries.size <= max_size
  claim every k in 0..entries.size { ranks[positions[k]] == ranking(highs)[k] }

  counting.counts_to_starts(edit counts, highs)
  for i, entry in entries {
    at = counting.take_place(edit counts, entry >> position_bits, highs, proof_only(i))
    to_fetch.prefetch(i)
    if entries.get(i + write_ahead) is some(later) { ranks.prefetch(later & position_mask) }
    ranks[entry & position_mask] = at
  }
}

// Copies each record to the place that its rank gives.
simd fn place<T: Plain>(pieces: [[T]], ranks: [u32], edit target: [T]) {
  require ranks.size > 0
  proved require flattened(pieces).size == ranks.size, are_places(ranks, target.size)
  claim every k in 0..ranks.size { identical(target[ranks[k]], flattened(pieces)[k]) }

  var done = 0
  for number, piece in pieces {
    invariant done == flattened(pieces[..number]).size and done <= ranks.size

    later = pieces.get(number + cached_pieces_ahead) else piece
    places = ranks[done..done + piece.size]
    for i, record in piece {
      invariant every k in 0..done + i { identical(target[ranks[k]], flattened(pieces)[k]) }

      later.prefetch(i)
      target.prefetch(ranks[min(done + i + place_ahead, ranks.size - 1)])
      target[places[i]] = record
    }

    done += piece.size
  }
}

// Whether the ranks are all different, and below `size`.
spec fn are_places(ranks: [u32], size: Int) -> Bool {
  every j in 0..ranks.size {
    ranks[j] < size and every i in 0..j { ranks[i] != ranks[j] }
  }
}

// Moves each record to the place that its rank gives. Each swap puts one record there, so there
// are no more swaps than records. Counting them shows a caller's `must terminate` that they end.
fn permute<T: Plain>(edit records: [T], take ranks: List<u32>) {
  require ranks.size == records.size
  proved require are_places(ranks, records.size)
  claim every k in 0..ranks.size { identical(records[ranks[k]], (old records)[k]) }

  spec first = ranks
  var homes = take ranks, swaps_left = u64(records.size)
  spec var sources = range_list(0, first.size)
  for at in 0..records.size {
    invariant misplaced(homes) <= swaps_left and every i in 0..at { homes[i] == i }
    invariant every i in 0..records.size {
      0 <= sources[i] < records.size
        and homes[i] == first[sources[i]]
        and identical(records[i], (old records)[sources[i]])
    }

    while homes[at] != at {
      invariant misplaced(homes) <= swaps_left
      decreases swaps_left

      home = Int(homes[at])
      proof swap_places_one(homes, at)
      records.swap(at, home)
      homes.swap(at, home)
      swaps_left -= 1
      spec sources = sources.with_item_at(at, sources[home]).with_item_at(home, sources[at])
    }
  }
}

// Sorts records that are in order of their prefixes, so that only those which share one can be out
// of order.
fn finish<T: Plain>(edit records: [T], prefix: Prefix, key: pure fn(T) -> Int) {
  require records.size <= max_size
  proved require prefix.orders(records, key)
  claim ascends(records, key) and keeps(records, old records, key)
  claim terminates
  decreases 3 * prefix.shift + 2  // `sort_in_place` explains this measure.

  if prefix.shift == 0 { return }

  if sort_if_nearly_sorted(edit records, proof_only(prefix), key) { return }
  var at = 1
  while at < records.size {
    invariant at > 0 and ascends(records[..min(at, records.size)], key)
    invariant prefix.orders(records, key) and keeps(records, old records, key)
    decreases records.size - at

    if key(records[at]) < key(records[at - 1]) {
      spec before = records
      at += sort_run(edit records, at, prefix, key)
      proof order.keeps_twice(records, before, old records, key)
    } else {
      at += 1
    }
  }
}

// Sorts the records that share a prefix with the one at `at`, and returns how far after it they
// end.
fn sort_run<T: Plain>(
  edit records: [T],
  at: Size,
  prefix: Prefix,
  key: pure fn(T) -> Int,
) -> Stride {
  require at < records.size <= max_size
  proved require prefix.orders(records, key), ascends(records[..at], key)
  claim at + result <= records.size and ascends(records[..at + result], key)
  claim prefix.orders(records, key) and keeps(records, old records, key)
  claim terminates
  decreases 3 * prefix.shift + 1  // `sort_in_place` explains this measure.

  shared = prefix.of(key(records[at]))
  var start = Int(at), end = at + 1
  while start > 0 and prefix.of(key(records[start - 1])) == shared {
    invariant 0 <= start <= at and prefix.value(key(records[start])) == shared

    start -= 1
  }

  while end < records.size and prefix.of(key(records[end])) == shared {
    invariant at < end <= records.size and prefix.value(key(records[end - 1])) == shared

    end += 1
  }

  range = keys.range_of(records[start..end], key)
  proof shared_prefix_is_narrow(prefix, range)

  // allow(deep-input): each level has narrower keys than the last, so there are at most 64.
  sort_in_place(edit records[start..end], range, prefix.shift, key)
  proof order.keeps_part(records, old records, start, end, key)
  proof run_is_sorted(records, old records, start, end, shared, prefix, key)
  end - at
}

// An insertion sort, which gives up at a record that would have to go back a long way.
simd fn sort_if_nearly_sorted<T: Plain>(
  edit records: [T],
  prefix: ProofOnly<Prefix>,
  key: pure fn(T) -> Int,
) -> Bool {
  proved require prefix.orders(records, key)
  claim if result { ascends(records, key) }
  claim prefix.orders(records, key) and keeps(records, old records, key)

  var highest = Int.min_value()
  for next in 0..records.size {
    invariant ascends(records[..next], key), every i in 0..next { key(records[i]) <= highest }
    invariant prefix.orders(records, key) and keeps(records, old records, key)

    if key(records[next]) >= highest {
      highest = key(records[next])
      continue
    }

    if next > insertion.limit and key(records[next - insertion.limit]) > key(records[next]) {
      return false
    }

    spec before = records
    _at = insertion.insert(edit records, next, key)
    proof order.keeps_twice(records, before, old records, key)
    prove every i in _at..next {
      prefix.value(key(before[i])) == prefix.value(key(before[next]))
    }
  }

  true
}
