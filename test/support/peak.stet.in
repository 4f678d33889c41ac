// Sorts one input, and fails if that added more memory than the README allows.
//
//     peak THREADS COUNT LIMIT SPREAD VALUES [SPREAD VALUES]...
//     peak THREADS SEED MOST_BYTES
//
// The first form has a spread and a number of values for each part of the key. The second draws a
// case whose input and report take about MOST_BYTES at most. A process has only one peak, so each
// input needs a run of its own.
//
// peak.sh builds this. It chooses the record, and adds the README's two functions.

import parallel
import random
import samplesort { Limit }

import ../bench/footprint { peak_bytes }
import ../core/splitters

type Word = WORD
const word_count = WORD_COUNT
const bytes_each = RECORD_BYTES
const part_count = PART_COUNT

type Record = [Word; word_count]

// How a part's values are shared among the records.
type Spread = even | cycle | rising | falling | half_one | two_common | long_tail | fooling

data Part { spread: Spread, values: Int }
data Job { count: Size, limit: Limit, parts: List<Part> }

fn main() -> u8 {
  words = Env.args().map(word => "{word}")
  threads = words[0].to_int() else panic("THREADS is a number")
  job = read_job(words[1..]) else panic("the arguments are as at the top of this file")

  var records = job.records()
  before = peak_bytes()
  buckets = job.sort(edit records)
  added = peak_bytes() - before

  allowed = most_bytes(
    job.spare_for(records, 0, threads),
    bytes_each,
    buckets,
    if part_count == 1 { 120 } else { 320 },
    threads,
  )

  parts = job.parts.map(part => "{part.spread.name} {part.values}").join(" ")
  Console.print("{threads} {job.count} {job.limit} {parts}, in records of {bytes_each} bytes")
  Console.print("  {buckets} buckets, and {added} bytes more, of {allowed} allowed")
  has_few_buckets = job.is_fooling() or buckets <= 1 + 20 * job.count / job.limit
  if added <= allowed and has_few_buckets { 0 } else { 1 }
}

fn read_job(words: [Text]) -> Job? {
  if words is [seed, bytes] { return drawn_job(try seed.to_int(), try bytes.to_int()) }
  [count, limit, ..] = words else return none
  if words.size != 2 + 2 * part_count { return none }
  var parts = List<Part>()
  for pair in words[2..].chunks(2) {
    parts.push(Part { spread: try Spread.from_name(pair[0]), values: try pair[1].to_int() })
  }

  Job { count: try Size.of(try count.to_int()), limit: try Limit.of(try limit.to_int()), parts }
}

fn drawn_job(seed: Int, bytes: Int) -> Job {
  var rng = random.new(seed)
  limit = if rng.chance(0.4) { samplesort.default_limit } else { of_any_size(edit rng, 17) }
  most = bytes / (bytes_each + 400 / limit)
  Job {
    count: (most - rng.below(most / 2)) >> [0, 0, 0, 1, 2, 4, 6, 9][rng.below(8)],
    limit,
    parts: List.filled_by(part_count, _ => Part {
      spread: Spread.all[rng.below(Spread.all.size)],
      values: of_any_size(edit rng, [3, 7, 16, 40][rng.below(4)]),
    }),
  }
}

// Returns a number of up to `most_bits` bits. Each length is as likely as another.
fn of_any_size(edit rng: random.Rng, most_bits: Int) -> Int {
  least = 1 << rng.below(most_bits)
  least + rng.below(least)
}

fn Job.records(self) -> List<Record> {
  var records = parallel.filled_by(@count, id => {
    var record: Record = [1; word_count], rng = random.new(id)
    for at, part in @parts { record[at] = Word.wrap(part.value_of(id, @count, edit rng)) }
    record
  })

  // The first sample sees only a key that's rare, so it leaves nearly all the records in one
  // bucket.
  if @is_fooling() {
    bucket_count = min(@count.ceil_div(min(@limit.ceil_div(2), 32_768)), 4096)
    for at in splitters.sample_positions(@count, bucket_count) { records[at][0] = Word.wrap(-1) }
  }

  records
}

fn Job.is_fooling(self) -> Bool { @parts[0].spread == :fooling }

fn Part.value_of(self, id: Int, count: Size, edit rng: random.Rng) -> Int {
  match @spread {
    :even | :fooling => rng.below(@values)
    :cycle => id % @values
    :rising => id / count.ceil_div(@values)
    :falling => (count - 1 - id) / count.ceil_div(@values)
    :half_one => if rng.chance(0.5) { @values / 2 } else { rng.below(@values) }
    :two_common => if rng.chance(0.7) { rng.below(2) * (@values / 2) } else { rng.below(@values) }
    :long_tail => rng.below(@values) >> rng.below(@values.bit_width())
  }
}

fn key_of(record: Record) -> [Int; part_count] {
  var key = [0; part_count]
  for at in 0..part_count { key[at] = record[at] }
  key
}

// Returns the number of buckets.
fn Job.sort(self, edit records: [Record]) -> Int {
  if part_count == 1 {
    samplesort.sort(edit records, record => record[0], @limit).buckets.size
  } else {
    samplesort.sort_by_parts(edit records, key_of, @limit).buckets.size
  }
}

// Works out the README's `spare`, for sorted records that agree in the parts before `part`.
fn Job.spare_for(self, records: [Record], part: Int, threads: Int) -> Int {
  if @is_fooling() { return records.size * 3 / 2 }

  var sizes = List<Int>(), spares = List<Int>()
  for group in records.chunks_by(record => record[part]) {
    keep_largest(edit sizes, group.size, 2)
    if part + 1 < part_count {
      keep_largest(edit spares, @spare_for(group, part + 1, threads), threads)
    }
  }

  (first, next) = (sizes.get(0) else 0, sizes.get(1) else 0)
  common = if first > records.size / 5 and first > 2 * next { next } else { first }
  max(spare_records(records.size, common, @limit, threads), spares.sum())
}

// Adds a number to a list that has the `count` largest, in falling order.
fn keep_largest(edit largest: List<Int>, number: Int, count: Int) {
  largest.insert(largest.partition_point(other => other >= number), number)
  largest.truncate(count)
}
