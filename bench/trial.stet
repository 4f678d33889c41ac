// Times one sort, and checks its output exactly.

import parallel
import samplesort { Limit, Report }

import ./checks
import ./shapes { Shape }

// The id is the record's place in the input. It takes 16 bytes, and 8 more for each extra word.
data Record<words> { key: Int, id: Int, payload: [Int; words] }

pub data Trial { report: Report, time: Duration }

data WrongResult { shape: Shape }

// `seed` says where in the shape's endless sequence of keys the input starts.
pub fn run<words>(count: Size, shape: Shape, limit: Limit, seed: Size = 0) -> Trial {
  var records = parallel.filled_by(count, id => record_at<words>(id, shape, seed))
  start = Clock.monotonic()
  report = samplesort.sort(edit records, record => record.key, limit)
  time = Clock.monotonic() - start

  is_right = checks.is_right(
    records,
    record => record.key,
    record => record.id,
    id => record_at<words>(id, shape, seed),
  )
  if not (is_right and checks.is_true(report, records, limit, record => record.key)) {
    fail WrongResult { shape }
  }

  Trial { report, time }
}

fn record_at<words>(id: Int, shape: Shape, seed: Size) -> Record<words> {
  Record { key: shape.key_of(seed + id), id, payload: [~id; words] }
}

// No bucket of a key of one part is deeper than 65.
pub fn Trial.fingerprint(self) -> u64 { checks.fingerprint(@report, depth_bound: 100) }
