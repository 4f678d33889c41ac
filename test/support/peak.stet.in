// Sorts one input, and fails if that added more memory than the README allows.
//
//     peak THREADS COUNT LIMIT SPREAD VALUES [SPREAD VALUES]...
//
// There is a spread and a number of values for each part of the key. A process has only one peak,
// so each input needs a run of its own.
//
// peak.sh builds this. It chooses the record, and adds `spare_records` and `most_bytes`.

import parallel
import random
import samplesort { Limit }
import unix { Process }

type Word = WORD
const word_count = WORD_COUNT
const bytes_each = RECORD_BYTES
const part_count = PART_COUNT

type Record = [Word; word_count]

// How a part's values are shared among the records.
type Spread = even

data Part { spread: Spread, values: Int }
data Job { count: Size, limit: Limit, parts: List<Part> }

fn main() -> u8 {
  words = Env.args().map(word => "{word}")
  threads = words[0].to_int() else panic("THREADS is a number")
  job = read_job(words[1..]) else panic("the arguments are as at the top of this file")

  var records = job.records()
  before = peak_bytes()
  buckets = job.sort(edit records)
  added = peak_bytes() - before

  allowed = most_bytes(
    job.spare_for(records, 0, threads),
    bytes_each,
    buckets,
    if part_count == 1 { 40 } else { 24 + 16 * part_count },
    threads,
  )

  parts = job.parts.map(part => "{part.spread.name} {part.values}").join(" ")
  Console.print("{threads} {job.count} {job.limit} {parts}, in records of {bytes_each} bytes")
  Console.print("  {buckets} buckets, and {added} bytes more, of {allowed} allowed")
  if added <= allowed { 0 } else { 1 }
}

fn read_job(words: [Text]) -> Job? {
  [count, limit, ..] = words else return none
  if words.size != 2 + 2 * part_count { return none }
  var parts = List<Part>()
  for pair in words[2..].chunks(2) {
    parts.push(Part { spread: try Spread.from_name(pair[0]), values: try pair[1].to_int() })
  }

  Job { count: try Size.of(try count.to_int()), limit: try Limit.of(try limit.to_int()), parts }
}

fn Job.records(self) -> List<Record> {
  parallel.filled_by(@count, id => {
    var record: Record = [1; word_count], rng = random.new(id)
    for at, part in @parts { record[at] = Word.wrap(part.value_of(edit rng)) }
    record
  })
}

fn Part.value_of(self, edit rng: random.Rng) -> Int {
  match @spread {
    :even => rng.below(@values)
  }
}

fn key_of(record: Record) -> [Int; part_count] {
  var key = [0; part_count]
  for at in 0..part_count { key[at] = record[at] }
  key
}

// Returns the number of buckets.
fn Job.sort(self, edit records: [Record]) -> Int {
  if part_count == 1 {
    samplesort.sort(edit records, record => record[0], @limit).buckets.size
  } else {
    samplesort.sort_by_parts(edit records, key_of, @limit).buckets.size
  }
}

// Works out the README's spare records, for sorted ones that agree in the parts before `part`.
fn Job.spare_for(self, records: [Record], part: Int, threads: Int) -> Int {
  // The records of the commonest values, with the most first.
  var groups = List<[Record]>()
  for group in records.chunks_by(record => record[part]) {
    groups.insert(groups.partition_point(other => other.size >= group.size), group)
    groups.truncate(max(threads, 2))
  }

  spare_records(records.size, groups.get(1)?.size else 0, @limit, threads)
}

fn peak_bytes() -> Int {
  :ok(_, _, bytes) = Process.resource_usage() else panic("the peak can't be read")
  bytes
}
