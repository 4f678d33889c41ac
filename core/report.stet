// What a sort tells its caller about how the records were divided.

import ./joining

// The sorted records from `start` up to `start + size`, whose keys run from `low` to `high`.
pub data Bucket<K: Plain + Ordered = Int> {
  start: Size,
  size: Size where it > 0,
  low: K,
  high: K,
  // How many splits its records went through. Above 1, they were in a bucket that was too large.
  depth: Size,
} where low <= high

// Whether all its keys are equal, so that it needed no sorting.
pub fn Bucket.has_one_key(self) -> Bool { @low == @high }

pub data Report<K: Plain + Ordered = Int> {
  // They're in order, they cover all the records, and no key is in two of them.
  buckets: List<Bucket<K>>,
  // The size limit that was applied.
  limit: Size,
  // How many buckets were over the limit, and were split again.
  resplit_count: Size,
} where every bucket in buckets { bucket.size <= limit or bucket.has_one_key() }

pub fn Report.record_count(self) -> Int { @buckets.sum(bucket => bucket.size) }

// How many records needed no sorting, because their bucket has only one key.
pub fn Report.one_key_record_count(self) -> Int {
  @buckets.sum(bucket => if bucket.has_one_key() { bucket.size } else { 0 })
}

// The size of the largest bucket that had to be sorted, or none if no bucket did.
pub fn Report.largest_sorted(self) -> Size? { @sorted_sizes().max() }

// That size divided by the mean size of the buckets that had to be sorted. 1.0 is perfect balance.
pub fn Report.imbalance(self) -> F64? {
  sizes = @sorted_sizes()
  F64(try sizes.max()) * F64(sizes.size) / F64(sizes.sum())
}

fn Report.sorted_sizes(self) -> List<Size> {
  @buckets.filter(bucket => not bucket.has_one_key()).map(bucket => bucket.size)
}

// Returns a report in which each bucket of fewer than `min_size` records has joined the next one,
// or failing that the one before, until it's no longer small. No join takes a bucket over the
// limit, so one that has no room on either side stays small.
pub fn Report.with_small_joined(self, min_size: Int) -> Report<K> {
  // If the old buckets cover some records exactly, in order, and give their real keys, so do the
  // new ones.
  claim every keys: [K] {
    if are_true(@buckets, keys, 0, key => key) { are_true(result.buckets, keys, 0, key => key) }
  }

  // Each old bucket lies whole in a new one.
  claim if are_in_line(@buckets) {
    every part in @buckets {
      any bucket in result.buckets { holds(bucket, part) }
    }
  }

  // Any bucket that's over the limit was there before.
  claim every bucket in result.buckets { bucket.size <= @limit or @buckets.has(bucket) }

  // A bucket stays small only if joining either neighbor would take it over the limit.
  claim every k in 1..result.buckets.size {
    (first, second) = (result.buckets[k - 1], result.buckets[k])
    min(first.size, second.size) >= min_size or first.size + second.size > @limit
  }

  // If no bucket is small, nothing changes.
  claim if every bucket in @buckets { bucket.size >= min_size } { result.buckets == @buckets }
  claim result.limit == @limit and result.resplit_count == @resplit_count

  buckets = joining.join_small(@buckets, min_size, @limit)

  // Each new bucket starts where an old one did and ends where one did, so its keys are real too.
  prove every keys: [K] {
    if are_true(@buckets, keys, 0, key => key) { are_true(buckets, keys, 0, key => key) }
  } by {
    joining.stays_true(buckets, @buckets, keys)
  }

  Report { buckets, limit: @limit, resplit_count: @resplit_count }
}

// Whether each bucket starts where the one before it ends, and has higher keys.
pub spec fn are_in_line<K: Plain + Ordered>(buckets: [Bucket<K>]) -> Bool {
  every k in 1..buckets.size {
    buckets[k].start == buckets[k - 1].start + buckets[k - 1].size
      and buckets[k - 1].high < buckets[k].low
  }
}

// Whether all of `part`'s records are in `whole`, which is at least as deep.
pub spec fn holds<K: Plain + Ordered>(whole: Bucket<K>, part: Bucket<K>) -> Bool {
  whole.start <= part.start
    and part.start + part.size <= whole.start + whole.size
    and part.depth <= whole.depth
}

pub Report<K: Plain + Ordered> is Shown {
  fn text(self) -> Text {
    one_key_count = @buckets.count(bucket => bucket.has_one_key())
    one_key_records = @one_key_record_count()
    all = tally(@record_count(), @buckets.size)
    sorted = tally(@record_count() - one_key_records, @buckets.size - one_key_count)

    var text = "{all}, with a limit of {@limit.with_commas()}\n"
    text.add("  one key:     {tally(one_key_records, one_key_count)}\n")
    text.add("  sorted:      {sorted}\n")
    if @largest_sorted() is some(largest) and @imbalance() is some(ratio) {
      text.add(
        "  the largest: {largest.with_commas()} records, {ratio.to_fixed(2)} times their mean\n"
      )
    }

    text + "  split again: {counted(@resplit_count, "bucket")}"
  }
}

fn tally(records: Int, buckets: Int) -> Text {
  "{counted(records, "record")} in {counted(buckets, "bucket")}"
}

fn counted(count: Int, noun: Str) -> Text {
  "{count.with_commas()} {noun}{if count == 1 { "" } else { "s" }}"
}

// Whether the buckets cover the records exactly and in order, give their first and last keys, and
// have no key in common. The records are those from `start` in the whole output.
pub spec fn are_true<T: Exact, K: Plain + Ordered>(
  buckets: [Bucket<K>],
  records: [T],
  start: Int,
  key: fn(T) -> K,
) -> Bool {
  buckets.sum(bucket => bucket.size) == records.size
    and (buckets.size == 0
      or buckets[buckets.size - 1].start + buckets[buckets.size - 1].size == start + records.size)
    and every k, bucket in buckets {
      start <= bucket.start <= start + records.size - bucket.size
        and bucket.start
          == (if k == 0 { start } else { buckets[k - 1].start + buckets[k - 1].size })
        and bucket.low == key(records[bucket.start - start])
        and bucket.high == key(records[bucket.start - start + bucket.size - 1])
        and (k == 0 or buckets[k - 1].high < bucket.low)
    }
}

pub proof fn true_joined<T: Exact, K: Plain + Ordered>(
  low_buckets: [Bucket<K>],
  low: [T],
  high_buckets: [Bucket<K>],
  high: [T],
  start: Int,
  key: fn(T) -> K,
) {
  require are_true(low_buckets, low, start, key),
    are_true(high_buckets, high, start + low.size, key)
  require low.size == 0 or high.size == 0 or key(low[low.size - 1]) < key(high[0])
  claim are_true(low_buckets + high_buckets, low + high, start, key)
}
