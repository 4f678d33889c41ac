// The steps of a counting sort, which tallies some digits and then gives each one its place.

import ./order

// How many of the digits come before any that's `digit`.
pub spec fn below(digits: [Int], digit: Int) -> Int { digits.count(other => other < digit) }

// How many of the digits are `digit`.
pub spec fn tally(digits: [Int], digit: Int) -> Int { digits.count(other => other == digit) }

// The place that each digit has once they're sorted.
pub spec fn ranking(digits: [Int]) -> [Int] {
  opaque

  claim result.size == digits.size

  range_list(0, digits.size).map(i => below(digits, digits[i]) + tally(digits[..i], digits[i]))
}

// Whether each digit has a place of its own, in order, and equal ones keep their order.
pub spec fn is_ranking(ranks: [Int], digits: [Int]) -> Bool {
  ranks.size == digits.size
    and (every i in 0..ranks.size { 0 <= ranks[i] < ranks.size })
    and every j in 0..ranks.size {
      every i in 0..j {
        if digits[i] <= digits[j] { ranks[i] < ranks[j] } else { ranks[i] > ranks[j] }
      }
    }
}

pub spec fn are_digits(digits: [Int], base: Int) -> Bool {
  every digit in digits { 0 <= digit < base }
}

// Whether `counts` has the tally of each value among the first `done` digits.
pub spec fn is_tally(counts: [u32], digits: [Int], done: Int) -> Bool {
  0 <= done <= digits.size
    and every digit in 0..counts.size { counts[digit] == tally(digits[..done], digit) }
}

// Whether `next` has the place for each value's next digit, once the first `done` have theirs.
pub spec fn is_next(next: [u32], digits: [Int], done: Int) -> Bool {
  0 <= done <= digits.size and every digit in 0..next.size {
    next[digit] == below(digits, digit) + tally(digits[..done], digit)
  }
}

// Replaces each count with the sum of those before it.
internal fn counts_to_starts(edit counts: [u32], digits: ProofOnly<List<Int>>) {
  proved require is_tally(counts, digits, digits.size), every digit in digits { digit >= 0 }
  proved require digits.size <= u32.max_value()
  claim is_next(counts, digits, 0)

  var total: u32 = 0
  for digit in 0..counts.size {
    invariant total == below(digits, digit)

    (counts[digit], total) = (total, total + counts[digit])
  }
}

proof fn tally_rises(digits: [Int], i: Int, j: Int) {
  require 0 <= i < j <= digits.size
  claim tally(digits[..i], digits[i]) < tally(digits[..j], digits[i])
}

// A digit's rank is among the places that its value has.
pub proof fn rank_at(digits: [Int], i: Int) {
  require 0 <= i < digits.size
  claim ranking(digits)[i] == below(digits, digits[i]) + tally(digits[..i], digits[i])
  claim 0
    <= below(digits, digits[i])
    <= ranking(digits)[i]
    < below(digits, digits[i] + 1)
    <= digits.size
}

pub proof fn ranking_is_stable(digits: [Int]) {
  claim is_ranking(ranking(digits), digits)

  ranks = ranking(digits)
  prove every j in 0..ranks.size {
    every i in 0..j {
      if digits[i] <= digits[j] { ranks[i] < ranks[j] } else { ranks[i] > ranks[j] }
    }
  } by {
    rank_at(digits, i)
    rank_at(digits, j)
    tally_rises(digits, i, j)
  }
}

// Returns the place for the digit at `done`.
internal inline fn take_place(
  edit next: [u32],
  digit: Int,
  digits: ProofOnly<List<Int>>,
  done: ProofOnly<Int>,
) -> u32 {
  proved require is_next(next, digits, done), done < digits.size and digits[done] == digit
  proved require 0 <= digit < next.size and digits.size <= u32.max_value()
  claim is_next(next, digits, done + 1)
  claim result == ranking(digits)[done]

  proof rank_at(digits, done)
  at = next[digit]
  next[digit] = at + 1

  at
}

// Items that go to their digits' ranks end up in order of anything that rises with the digit.
pub proof fn ranked_ascend<T: Exact>(
  after: [T],
  before: [T],
  ranks: [Int],
  digits: [Int],
  key: fn(T) -> Int,
) {
  require after.size == ranks.size, before.size == ranks.size, is_ranking(ranks, digits)
  require every k in 0..ranks.size { identical(after[ranks[k]], before[k]) }
  require every j in 0..ranks.size {
    every i in 0..ranks.size {
      if digits[i] <= digits[j] { key(before[i]) <= key(before[j]) }
    }
  }

  claim order.ascends(after, key)

  order.ranks_fill(ranks)
}

// If each position is listed at its rank, the list has nothing else.
pub proof fn ranked_positions(positions: [Int], ranks: [Int]) {
  require positions.size == ranks.size
  require every k in 0..ranks.size { 0 <= ranks[k] < ranks.size and positions[ranks[k]] == k }
  claim every at in 0..ranks.size {
    0 <= positions[at] < ranks.size and ranks[positions[at]] == at
  }

  order.ranks_fill(ranks)
}

// Moving digits to other places doesn't change their tally.
pub proof fn ranked_tally(after: [Int], before: [Int], ranks: [Int], digit: Int) {
  require after.size == ranks.size, before.size == ranks.size
  require every k in 0..ranks.size { 0 <= ranks[k] < ranks.size and after[ranks[k]] == before[k] }
  require every j in 0..ranks.size {
    every i in 0..j { ranks[i] != ranks[j] }
  }

  claim tally(after, digit) == tally(before, digit)
  decreases ranks.size

  if ranks.size > 0 {
    last = ranks.size - 1
    at = ranks[last]
    ranked_tally(
      after.without(at),
      before[..last],
      ranks[..last].map(rank => if rank > at { rank - 1 } else { rank }),
      digit,
    )
  }
}
