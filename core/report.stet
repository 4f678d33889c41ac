// What a sort tells its caller about how the records were divided.

part joining, proofs/joining

// The sorted records from `start` up to `start + size`, whose keys run from `low` to `high`.
pub data Bucket<K: Plain + Ordered = Int> {
  start: Size,
  size: Size where it > 0,
  low: K,
  high: K,
  // How many splits its records went through. Above 1, they were in a bucket that was too large.
  depth: Size,
} where low <= high

// Whether all its keys are equal, so that it needed no sorting.
pub fn Bucket.has_one_key(self) -> Bool { @low == @high }

pub data Report<K: Plain + Ordered = Int> {
  // They're in order, they cover all the records, and no key is in two of them.
  buckets: List<Bucket<K>>,
  // The size limit that was applied.
  limit: Size,
  // How many buckets were over the limit, and were split again.
  resplit_count: Size,
} where every bucket in buckets { bucket.size <= limit or bucket.has_one_key() }

pub fn Report.record_count(self) -> Int { @buckets.sum(bucket => bucket.size) }

// How many records needed no sorting, because their bucket has only one key.
pub fn Report.one_key_record_count(self) -> Int {
  @buckets.sum(bucket => if bucket.has_one_key() { bucket.size } else { 0 })
}

// The size of the largest bucket that had to be sorted, or none if no bucket did.
pub fn Report.largest_sorted(self) -> Size? { @sorted_sizes().max() }

// That size divided by the mean size of the buckets that had to be sorted. 1.0 is perfect balance.
pub fn Report.imbalance(self) -> F64? {
  sizes = @sorted_sizes()
  F64(try sizes.max()) * F64(sizes.size) / F64(sizes.sum())
}

fn Report.sorted_sizes(self) -> List<Size> {
  @buckets.filter(bucket => not bucket.has_one_key()).map(bucket => bucket.size)
}

pub Report<K: Plain + Ordered> is Shown {
  fn text(self) -> Text {
    one_key_count = @buckets.count(bucket => bucket.has_one_key())
    one_key_records = @one_key_record_count()
    all = tally(@record_count(), @buckets.size)
    sorted = tally(@record_count() - one_key_records, @buckets.size - one_key_count)

    var text = "{all}, with a limit of {@limit.with_commas()}\n"
    text.add("  one key:     {tally(one_key_records, one_key_count)}\n")
    text.add("  sorted:      {sorted}\n")
    if @largest_sorted() is some(largest) and @imbalance() is some(ratio) {
      text.add(
        "  the largest: {largest.with_commas()} records, {ratio.to_fixed(2)} times their mean\n"
      )
    }

    text + "  split again: {counted(@resplit_count, "bucket")}"
  }
}

fn tally(records: Int, buckets: Int) -> Text {
  "{counted(records, "record")} in {counted(buckets, "bucket")}"
}

fn counted(count: Int, noun: Str) -> Text {
  "{count.with_commas()} {noun}{if count == 1 { "" } else { "s" }}"
}

// Whether the buckets cover the records exactly and in order, give their first and last keys, and
// have no key in common. The records are those from `start` in the whole output.
pub spec fn are_true<T: Exact, K: Plain + Ordered>(
  buckets: [Bucket<K>],
  records: [T],
  start: Int,
  key: fn(T) -> K,
) -> Bool {
  buckets.sum(bucket => bucket.size) == records.size
    and (buckets.size == 0
      or buckets[buckets.size - 1].start + buckets[buckets.size - 1].size == start + records.size)
    and every k, bucket in buckets {
      start <= bucket.start <= start + records.size - bucket.size
        and bucket.start
          == (if k == 0 { start } else { buckets[k - 1].start + buckets[k - 1].size })
        and bucket.low == key(records[bucket.start - start])
        and bucket.high == key(records[bucket.start - start + bucket.size - 1])
        and (k == 0 or buckets[k - 1].high < bucket.low)
    }
}

pub proof fn true_appended<T: Exact, K: Plain + Ordered>(
  low_buckets: [Bucket<K>],
  low: [T],
  high_buckets: [Bucket<K>],
  high: [T],
  start: Int,
  key: fn(T) -> K,
) {
  require are_true(low_buckets, low, start, key),
    are_true(high_buckets, high, start + low.size, key)
  require low.size == 0 or high.size == 0 or key(low[low.size - 1]) < key(high[0])
  claim are_true(low_buckets + high_buckets, low + high, start, key)
}
