// Times one sort, and checks its output exactly.

import parallel
import samplesort { Limit, Report }
import unix { Process }

import ./shapes { Shape, scrambled }

// The id is the record's place in the input. It takes 16 bytes, and 8 more for each extra word.
data Record<words> { key: Int, id: Int, payload: [Int; words] }

pub data Trial { report: Report, time: Duration }

data WrongResult { shape: Shape }

// `seed` says where in the shape's endless sequence of keys the input starts.
pub fn run<words>(count: Size, shape: Shape, limit: Limit, seed: Size = 0) -> Trial {
  var records = parallel.filled_by(count, id => record_at<words>(id, shape, seed))
  start = Clock.monotonic()
  report = samplesort.sort(edit records, record => record.key, limit)
  time = Clock.monotonic() - start

  if not (is_right(records, shape, seed) and is_true(report, records, limit)) {
    fail WrongResult { shape }
  }

  Trial { report, time }
}

fn record_at<words>(id: Int, shape: Shape, seed: Size) -> Record<words> {
  Record { key: shape.key_of(seed + id), id, payload: [~id; words] }
}

// Whether each record is one of the input's, and comes strictly after the one before it. No record
// can then be there twice, so with as many as the input had, none is missing.
fn is_right<words>(records: [Record<words>], shape: Shape, seed: Size) -> Bool {
  parallel.fold(
    records.size,
    64,
    true,
    (edit is_good, at) => {
      Record { key, id, .. } = records[at]
      is_in_order = at == 0 or (records[at - 1].key, records[at - 1].id) < (key, id)
      is_original = 0 <= id < records.size and records[at] == record_at<words>(id, shape, seed)
      is_good = is_good and is_in_order and is_original
    },
    (edit is_good, take later) => { is_good = is_good and later },
  )
}

fn is_true<words>(report: Report, records: [Record<words>], limit: Limit) -> Bool {
  var at = 0
  for bucket in report.buckets {
    low = records[at].key
    high = records[at + bucket.size - 1].key
    if (bucket.start, bucket.low, bucket.high) != (at, low, high) { return false }
    if bucket.size > limit and low != high { return false }
    at += bucket.size
  }

  at == records.size
}

// Stands for the whole list of buckets, so that runs can be compared.
pub fn Trial.fingerprint(self) -> u64 {
  var hash: u64 = 0
  for bucket in @report.buckets {
    hash = hash *% 31 +% scrambled(bucket.start * 100 + bucket.depth)
  }

  hash
}

// The most memory that this process has had so far.
pub fn peak_bytes() -> Int {
  :ok(_, _, bytes) = Process.resource_usage() else panic("the peak can't be read")
  bytes
}
