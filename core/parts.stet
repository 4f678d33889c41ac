// Works with one part at a time of a key that has `n` parts.

import parallel

import ./distribution { Settings }
import ./report { Report }
import ./splitting

// A part's position in the key. The first is the most significant.
pub type Part<n> = Int where 0 <= it < n

// Sorts by one part alone. Every such sort goes through this one closure, since the whole sort is
// built and proved again for each closure that it's given.
pub fn sort_by_one<T: Plain, n>(
  edit records: [T],
  part: Part<n>,
  settings: Settings,
  key: pure fn(T) -> [Int; n],
) -> Report {
  splitting.sort(edit records, settings, record => pick(key(record), part))
}

// Returns the first part in which the records aren't all alike. They have to agree in the first
// `agreed` parts.
pub fn first_differing<T: Plain, n>(
  records: [T],
  agreed: Size,
  key: pure fn(T) -> [Int; n],
) -> Part<n>? {
  first = key(try records.first())
  for part in agreed..n {
    if parallel.find_where(records, record => key(record)[part] != first[part]) is not none {
      return part
    }
  }

  none
}

// Returns `key[part]`. Indexing would write the whole key to memory first.
pub inline fn pick<n>(key: [Int; n], part: Part<n>) -> Int {
  claim result == key[part]

  var found = key[0]
  for other in 1..n {
    found = if other == part { key[other] } else { found }
  }

  found
}
