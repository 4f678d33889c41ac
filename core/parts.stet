// Works with one part at a time of a key that has `n` parts.

import parallel

import ./distribution { Settings }
import ./order { keeps, with_key }
import ./report { Report }
import ./splitting

// The most parts that a key may have.
pub const max_count = 4

// A part's position in the key. The first is the most significant.
pub type Part<n> = Int where 0 <= it < n

// Whether two keys are alike in their first `count` parts.
pub spec fn tie<n>(a: [Int; n], b: [Int; n], count: Int) -> Bool {
  every part in 0..n { part >= count or a[part] == b[part] }
}

// Whether all the records' keys are alike in their first `count` parts.
pub spec fn agree<T: Exact, n>(records: [T], count: Int, key: fn(T) -> [Int; n]) -> Bool {
  every a in records {
    every b in records { tie(key(a), key(b), count) }
  }
}

// Whether the records agree in the parts before `part`, and are in order of that one.
pub spec fn ascend_in<T: Exact, n>(records: [T], part: Int, key: fn(T) -> [Int; n]) -> Bool {
  0 <= part < n and agree(records, part, key) and every j in 0..records.size {
    every i in 0..j { key(records[i])[part] <= key(records[j])[part] }
  }
}

// Sorts by one part alone. Every such sort goes through this one closure, since the whole sort is
// built and proved again for each closure that it's given.
internal fn sort_by_one<T: Plain, n>(
  edit records: [T],
  part: Part<n>,
  settings: Settings,
  key: pure fn(T) -> [Int; n],
) -> Report {
  proved require agree(records, part, key)
  claim ascend_in(records, part, key) and keeps(records, old records, key)
  claim report.are_true(result.buckets, records, 0, record => key(record)[part])
  claim result.limit == settings.limit
  claim every bucket in result.buckets { bucket.depth <= splitting.deepest }

  balance = splitting.sort(edit records, settings, record => pick(key(record), part))
  proof keeps_whole_keys(records, old records, part, key, record => pick(key(record), part))
  proof order.keeps_every_record(records, old records, key)
  balance
}

// Returns the first part in which the records aren't all alike. They have to agree in the first
// `agreed` parts.
internal fn first_differing<T: Plain, n>(
  records: [T],
  agreed: Size,
  key: pure fn(T) -> [Int; n],
) -> Part<n>? {
  proved require agree(records, agreed, key)
  claim if result is some(part) {
    agreed <= part and agree(records, part, key)
  } else {
    agree(records, n, key)
  }

  first = key(try records.first())
  for part in agreed..n {
    invariant agree(records, part, key)

    if parallel.find_where(records, record => key(record)[part] != first[part]) is not none {
      return part
    }
  }

  none
}

// Returns `key[part]`. Indexing would write the whole key to memory first.
pub inline fn pick<n>(key: [Int; n], part: Part<n>) -> Int {
  claim result == key[part]

  var found = key[0]
  for other in 1..n {
    found = if other == part { key[other] } else { found }
  }

  found
}

// The recursions over a key's parts can't reach their `max_depth`.
pub fn too_deep() -> never { panic("each level is for a later part of the key") }

// A sort that's stable in one part also keeps equal whole keys in their order.
proof fn keeps_whole_keys<T: Exact, n>(
  after: [T],
  before: [T],
  part: Part<n>,
  key: fn(T) -> [Int; n],
  one: fn(T) -> Int,
) {
  require keeps(after, before, one)
  require every record in after + before { one(record) == key(record)[part] }
  claim keeps(after, before, key)

  prove every record in after + before {
    identical(with_key(after, key(record), key), with_key(before, key(record), key))
  } by {
    order.keeps_key(after, before, key(record)[part], one)
    found_by_part(after, key(record), part, key, one)
    found_by_part(before, key(record), part, key, one)
  }
}

proof fn found_by_part<T: Exact, n>(
  records: [T],
  wanted: [Int; n],
  part: Part<n>,
  key: fn(T) -> [Int; n],
  one: fn(T) -> Int,
) {
  require every record in records { one(record) == key(record)[part] }
  claim identical(
    with_key(with_key(records, wanted[part], one), wanted, key),
    with_key(records, wanted, key),
  )
  decreases records.size

  if records.size > 0 {
    found_by_part(records[..records.size - 1], wanted, part, key, one)
  }
}

// Where the part changes, the whole keys on either side are already in order.
pub proof fn change_is_cut<T: Exact, n>(
  records: [T],
  at: Int,
  part: Part<n>,
  key: fn(T) -> [Int; n],
) {
  require ascend_in(records, part, key), 0 <= at <= records.size
  require at == 0 or at == records.size or key(records[at - 1])[part] != key(records[at])[part]
  claim order.is_cut(records, at, key)
}
