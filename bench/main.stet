// Times the sort on 16-byte records, and checks its output exactly.
//
//     bench COUNT SHAPE [LIMIT]
//
// SHAPE is one of the shapes below, or `all`. Reports go to standard output, and are the same on
// every run. Times go to standard error.

import parallel
import samplesort { Limit, Report }

// The id is the record's place in the input.
data Record { key: Int, id: Int }

type Shape =
  | uniform
  | half_one_key
  | nearly_all_one_key
  | long_tail
  | nulls_and_times
  | clusters
  | few_keys
  | ascending
  | descending

// SplitMix64's output function, so that any record's key can be worked out from its id alone.
fn scrambled(id: Int) -> u64 {
  var bits = (u64.wrap(id) +% 1) *% 0x9e37_79b9_7f4a_7c15
  bits = (bits ^ (bits >> 30)) *% 0xbf58_476d_1ce4_e5b9
  bits = (bits ^ (bits >> 27)) *% 0x94d0_49bb_1331_11eb
  bits ^ (bits >> 31)
}

fn Shape.key_of(self, id: Int) -> Int {
  noise = scrambled(id)
  match self {
    :uniform => Int.wrap(noise)
    :half_one_key => if noise % 2 == 0 { 42 } else { Int.wrap(noise) }
    :nearly_all_one_key => if noise % 100 > 0 { 42 } else { Int.wrap(noise) }
    // About as many keys from 1 to 2 as from a million to two million, as in Zipf's law.
    :long_tail => Int((noise >> 32) >> Int(noise % 32))
    :nulls_and_times => if noise % 2 == 0 { Int.min_value() } else { (1 << 60) + Int(noise >> 24) }
    // A thousand tight groups that are far apart, like a tenant's number followed by a time.
    :clusters => (Int(noise % 1000) << 48) + Int(noise >> 34)
    :few_keys => Int(noise % 100)
    :ascending => id
    :descending => -id
  }
}

// Whether each record is one of the input's, and comes strictly after the one before it. No record
// can then be there twice, so with as many as the input had, none is missing.
fn is_right(records: [Record], shape: Shape) -> Bool {
  parallel.fold(
    records.size,
    64,
    true,
    (edit is_good, at) => {
      Record { key, id } = records[at]
      is_in_order = at == 0 or (records[at - 1].key, records[at - 1].id) < (key, id)
      is_good = is_good and is_in_order and 0 <= id < records.size and key == shape.key_of(id)
    },
    (edit is_good, take later) => { is_good = is_good and later },
  )
}

fn is_true(report: Report, records: [Record], limit: Limit) -> Bool {
  var at = 0
  for bucket in report.buckets {
    low = records[at].key
    high = records[at + bucket.size - 1].key
    if (bucket.start, bucket.low, bucket.high) != (at, low, high) { return false }
    if bucket.size > limit and low != high { return false }
    at += bucket.size
  }

  at == records.size
}

// Stands for the whole list of buckets, so that runs can be compared.
fn fingerprint(report: Report) -> u64 {
  var hash: u64 = 0
  for bucket in report.buckets {
    hash = hash *% 31 +% scrambled(bucket.start * 100 + bucket.depth)
  }

  hash
}

data WrongResult { shape: Shape }

fn run(count: Size, shape: Shape, limit: Limit) {
  var records = parallel.filled_by(count, id => Record { key: shape.key_of(id), id })
  start = Clock.monotonic()
  report = samplesort.sort(edit records, record => record.key, limit)
  Log.line("{shape.name}: {(Clock.monotonic() - start).ms()} ms")

  if not (is_right(records, shape) and is_true(report, records, limit)) {
    fail WrongResult { shape }
  }

  Console.print("{shape.name} ({fingerprint(report).hex(16)}): {report}")
}

data Arguments { count: Size, shapes: List<Shape>, limit: Limit }

fn read_arguments() -> Arguments? {
  words = Env.args()
  [count, shape, ..] = words else return none
  if words.size > 3 { return none }
  Arguments {
    count: try Size.of(try count.to_int()),
    shapes: if shape == "all" { copy Shape.all } else { [try Shape.from_name(shape)] },
    limit: if words.size == 3 {
      try Limit.of(try words[2].to_int())
    } else {
      samplesort.default_limit
    },
  }
}

fn main() -> u8 {
  arguments = read_arguments() else {
    Log.line("usage: bench COUNT SHAPE [LIMIT], where SHAPE may be all")
    return 2
  }

  for shape in arguments.shapes { run(arguments.count, shape, arguments.limit) }
  0
}
