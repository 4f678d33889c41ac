// Times a sort of 32-byte records by a key of several parts, and checks its output exactly.
//
//     parts COUNT LOAD [LIMIT [PERCENT]]
//
// LOAD is one of those in loads.stet. The report goes to standard output, and is the same on every
// run. The time and the memory go to standard error. Given PERCENT, it checks the memory as
// memory.stet does.

must terminate

import parallel
import samplesort { Limit }

import ./arguments { Arguments }
import ./checks
import ./footprint
import ./loads { Load }

// test/memory.sh also builds this with records of 1 KB.
const payload_words = 0
const record_bytes = 32 + 8 * payload_words

// The id is the record's place in the input.
data Record { a: Int, b: Int, c: Int, id: Int, payload: [Int; payload_words] }

data Job { count: Size, load: Load, limit: Limit }
data WrongResult { load: Load }

fn main() -> u8 {
  Arguments { count, input, limit, percent } = arguments.from_command_line() else return usage()
  job = Job { count, load: Load.from_name(input) else return usage(), limit }

  before = footprint.peak_bytes()
  var records = parallel.filled_by(job.count, id => job.record_at(id))
  time = match job.load.part_count {
    2 => job.sort(edit records, record => [record.a, record.b])
    3 => job.sort(edit records, record => [record.a, record.b, record.c])
    else => job.sort(edit records, record => [record.a, record.b, record.c, ~record.id])
  }

  used = footprint.percent_added(before, count * record_bytes)
  Log.line(
    "{job.load.name}: {time.ms()} ms, {used}% more memory for records of {record_bytes} bytes"
  )
  allowed = percent else return 0
  footprint.verdict(
    "{count} of {record_bytes} bytes, {job.load.name}, limit {limit}",
    used,
    allowed,
  )
}

fn usage() -> u8 {
  Log.line("usage: parts COUNT LOAD [LIMIT [PERCENT]]")
  2
}

fn Job.record_at(self, id: Int) -> Record {
  [a, b, c] = @load.parts_of(id, @count)
  Record { a, b, c, id, payload: [~id; payload_words] }
}

fn Job.sort<n>(self, edit records: [Record], key: pure fn(Record) -> [Int; n]) -> Duration {
  require n > 0

  start = Clock.monotonic()
  report = samplesort.sort_by_parts(edit records, key, @limit)
  time = Clock.monotonic() - start

  is_right = checks.is_right(records, key, record => record.id, id => @record_at(id))
  if not (is_right and checks.is_true(report, records, @limit, key)) {
    fail WrongResult { load: @load }
  }

  // No bucket of a key of four parts is deeper than 260.
  fingerprint = checks.fingerprint(report, depth_bound: 1000)
  ids = [0, records.size / 2, records.size - 1].filter_map(at => records.get(at)?.id)
  Console.print("{@load.name} ({fingerprint.hex(16)}): {report}")
  Console.print("  first, middle and last: {ids}")
  time
}
