// Times a sort of 32-byte records by a key of several parts, and checks its output exactly.
//
//     parts METHOD COUNT LOAD [LIMIT]
//
// METHOD is one of those below, and LOAD one of those in loads.stet. The report goes to standard
// output, and is the same on every run. The time and the memory go to standard error.

import arrays
import parallel
import samplesort { Limit, PartsReport }

import ./loads { Load, last_part }
import ./shapes { scrambled }
import ./trial { peak_bytes }

// `whole` is `sort_by_parts`. The others call `sort`, and are only there to compare its time with.
type Method = whole | each_part | first_part

// test/memory.sh also builds this with records of 1 KB.
const payload_words = 0
const record_bytes = 32 + 8 * payload_words

// The id is the record's place in the input.
data Record { parts: [Int; 3], id: Int, payload: [Int; payload_words] }

data Job { method: Method, count: Size, load: Load, limit: Limit }
data WrongResult { load: Load }

fn read_job() -> Job? {
  words = Env.args()
  [method, count, load, ..] = words else return none
  if words.size > 4 { return none }
  Job {
    method: try Method.from_name(method),
    count: try Size.of(try count.to_int()),
    load: try Load.from_name(load),
    limit: if words.size == 4 {
      try Limit.of(try words[3].to_int())
    } else {
      samplesort.default_limit
    },
  }
}

fn main() -> u8 {
  job = read_job() else {
    Log.line("usage: parts METHOD COUNT LOAD [LIMIT]")
    return 2
  }

  before = peak_bytes()
  var records = parallel.filled_by(job.count, id => job.record_at(id))
  time = match (job.method, job.load.part_count) {
    (:first_part, _) => job.sort_by_each(edit records, 1)
    (:each_part, count) => job.sort_by_each(edit records, count)
    (:whole, 2) => job.sort_whole<2>(edit records)
    (:whole, 3) => job.sort_whole<3>(edit records)
    (:whole, _) => job.sort_whole<4>(edit records)
  }

  used = (peak_bytes() - before) * 100 / max(job.count * record_bytes, 1) - 100
  Log.line(
    "{job.load.name}: {time.ms()} ms, {used}% more memory for records of {record_bytes} bytes"
  )
  0
}

fn Job.record_at(self, id: Int) -> Record {
  Record { parts: @load.parts_of(id, @count), id, payload: [~id; payload_words] }
}

inline fn Record.part(self, part: Int) -> Int {
  if part < 3 { @parts[part] } else { last_part(@id) }
}

inline fn Record.key<n>(self) -> [Int; n] { arrays.filled_by(part => @part(part)) }

fn Job.sort_by_each(self, edit records: [Record], part_count: Int) -> Duration {
  start = Clock.monotonic()
  for part in reverse 0..part_count {
    _ = samplesort.sort(edit records, record => record.part(part), @limit)
  }

  Clock.monotonic() - start
}

fn Job.sort_whole<n>(self, edit records: [Record]) -> Duration {
  require n > 0

  start = Clock.monotonic()
  report = samplesort.sort_by_parts(edit records, record => record.key<n>(), @limit)
  time = Clock.monotonic() - start

  if not (@is_right<n>(records) and is_true(report, records, @limit)) {
    fail WrongResult { load: @load }
  }

  var fingerprint: u64 = 0
  for bucket in report.buckets {
    fingerprint = fingerprint *% 31 +% scrambled(bucket.start * 1000 + bucket.depth)
  }

  ids = [0, records.size / 2, records.size - 1].filter_map(at => records.get(at)?.id)
  Console.print("{@load.name} ({fingerprint.hex(16)}): {report}")
  Console.print("  first, middle and last: {ids}")
  time
}

// Whether each record is one of the input's, and comes strictly after the one before it.
fn Job.is_right<n>(self, records: [Record]) -> Bool {
  parallel.fold(
    records.size,
    64,
    true,
    (edit is_good, at) => {
      record = records[at]
      is_in_order =
        at == 0 or (records[at - 1].key<n>(), records[at - 1].id) < (record.key<n>(), record.id)
      is_original = 0 <= record.id < records.size and record == @record_at(record.id)
      is_good = is_good and is_in_order and is_original
    },
    (edit is_good, take later) => { is_good = is_good and later },
  )
}

fn is_true<n>(report: PartsReport<n>, records: [Record], limit: Limit) -> Bool {
  var at = 0
  for bucket in report.buckets {
    (low, high) = (records[at].key<n>(), records[at + bucket.size - 1].key<n>())
    if (bucket.start, bucket.low, bucket.high) != (at, low, high) { return false }
    if bucket.size > limit and low != high { return false }
    if at > 0 and records[at - 1].key<n>() == low { return false }
    at += bucket.size
  }

  at == records.size
}
