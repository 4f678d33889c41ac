// Moves records to their buckets, and sorts those buckets that are within the size limit.

part proofs/distribution

import ./draining
import ./filling
import ./order { are_bounds, ascends, keeps }
import ./radix
import ./routes { Dominant, Routes }
import ./spare { Spare }
import ./splitters { Splitters }
import ./stripes { Layout }

// Enough stripes to share among threads, unless they would be too long for 32-bit addresses. Each
// has a cost of its own, so a smaller input gets fewer.
const stripe_count = 24
const small_stripe_count = 12
const min_stripe_size = 2048
const max_stripe_size = 1 << 28

// A stripe has at least this many records for each bucket, or its blocks would be too short.
const min_records_per_bucket = 32

// Larger pages and blocks are quicker to move, but leave more room unused.
const max_page_size = 2048
const max_block_size = 64

// A wave's worth of pages is outside the list at any time, so more waves take less memory. But each
// needs enough buckets that threads are seldom left idle at its end.
const min_wave_count = 4
const max_wave_count = 32

// Setting a key's records aside pays if it has at least one record in this many.
const dominant_one_in = 8

// If there are too few buckets to keep the threads busy, they're cut into about this many bins,
// which are sorted separately. Bins below the least size aren't worth it.
const bin_count = 32
const min_bin_size = 2048

// Only tests change the defaults, so that a short input takes the paths of a long one.
pub data Settings {
  // The most records that a bucket may have, unless all its keys are equal.
  limit: Size where it > 0,
  // A smaller input is quicker to copy, since it stays in the cache.
  min_size_in_place: Size = 1 << 21,
  records_per_wave: Size where it > 0 = 1_500_000,
}

// Whether the splitters divide the records at the bounds, and the buckets within the limit are
// sorted.
pub spec fn is_divided<T: Exact>(
  records: [T],
  bounds: [Int],
  dividers: Splitters,
  limit: Int,
  key: fn(T) -> Int,
) -> Bool {
  bounds.size == dividers.keys.size + 2
    and are_bounds(bounds)
    and bounds[0] == 0
    and bounds[bounds.size - 1] == records.size
    and (every k in 0..dividers.keys.size {
      every at in 0..records.size {
        (at < bounds[k + 1]) == (key(records[at]) <= dividers.keys[k])
      }
    })
    and every bucket in 0..bounds.size - 1 {
      bounds[bucket + 1] - bounds[bucket] > limit
        or ascends(records[bounds[bucket]..bounds[bucket + 1]], key)
    }
}

// Returns where each bucket starts, and then where the last one ends. A bucket that's over the
// limit is left in its first order. `sample` is the one that the splitters came from.
pub fn distribute<T: Plain>(
  edit records: [T],
  dividers: Splitters,
  sample: [Int],
  settings: Settings,
  key: pure fn(T) -> Int,
) -> List<Int> {
  claim is_divided(records, result, dividers, settings.limit, key)
    and keeps(records, old records, key)

  if sort_in_bins(edit records, dividers, settings, key) is some(bounds) { return bounds }

  layout = layout_for(records.size, dividers.bucket_count(), settings)
  routes = routes_for(dividers, sample, layout.wave_count)
  scattered = spare.scatter(edit records, routes, layout, key)
  gather_and_sort(scattered, edit records, settings.limit, key)
}

// Sorts records that are within the limit, and so are all one bucket.
pub fn sort_whole<T: Plain>(edit records: [T], settings: Settings, key: pure fn(T) -> Int) {
  require records.size <= settings.limit
  claim ascends(records, key) and keeps(records, old records, key)

  if sort_in_bins(edit records, Splitters.new(), settings, key) is none {
    radix.sort_by_copying(edit records, key)
  }
}

// Does what `distribute` does, with more tasks. It returns none and changes nothing if bins
// wouldn't help, or if a bucket has to be split again, since its bins don't keep its first order.
fn sort_in_bins<T: Plain>(
  edit records: [T],
  dividers: Splitters,
  settings: Settings,
  key: pure fn(T) -> Int,
) -> List<Int>? {
  claim if result is some(bounds) {
    is_divided(records, bounds, dividers, settings.limit, key) and keeps(records, old records, key)
  } else {
    identical(records, old records)
  }

  count = min(records.size / min_bin_size, bin_count)
  if count < 8 or count <= dividers.bucket_count() or records.size >= settings.min_size_in_place {
    return none
  }

  sample = splitters.sample_keys(records, count, key)
  var bins = splitters.choose(sample, count)
  for splitter in dividers.keys { bins.add(splitter) }

  layout = layout_for(records.size, bins.bucket_count(), settings)
  routes = routes_for(bins, sample, layout.wave_count)
  scattered = spare.scatter(edit records, routes, layout, key)
  firsts = first_bins(dividers, bins)
  bounds = firsts.map(bin => scattered.index.bounds[bin])
  for bucket in 0..dividers.bucket_count() {
    is_over = bounds[bucket + 1] - bounds[bucket] > settings.limit
    if is_over and dividers.only_key(bucket) is none { return none }
  }

  _bin_bounds = gather_and_sort(scattered, edit records, settings.limit, key)
  proof bins_add_up(records, bounds, dividers, _bin_bounds, bins, firsts, settings.limit, key)
  bounds
}

// Whether `firsts` has each bucket's first bin, and then the number of bins.
spec fn are_first_bins(firsts: [Int], dividers: Splitters, bins: Splitters) -> Bool {
  firsts.size == dividers.keys.size + 2
    and firsts[0] == 0
    and firsts[firsts.size - 1] == bins.keys.size + 1
    and every k in 0..dividers.keys.size {
      0 < firsts[k + 1] <= bins.keys.size and bins.keys[firsts[k + 1] - 1] == dividers.keys[k]
    }
}

fn first_bins(dividers: Splitters, bins: Splitters) -> List<Int> {
  proved require every splitter in dividers.keys { bins.keys.has(splitter) }
  claim are_first_bins(result, dividers, bins)

  var firsts: List<Int> = [0]
  for done, splitter in dividers.keys {
    invariant firsts.size == done + 1 and firsts[0] == 0
    invariant every k in 0..done {
      0 < firsts[k + 1] <= bins.keys.size and bins.keys[firsts[k + 1] - 1] == dividers.keys[k]
    }

    firsts.push(bins.keys.partition_point(other => other <= splitter))
  }

  firsts + [bins.bucket_count()]
}

// Returns the buckets' bounds.
fn gather_and_sort<T: Plain>(
  take scattered: Spare<T>,
  edit records: [T],
  limit: Size,
  key: pure fn(T) -> Int,
) -> List<Int> {
  proved require scattered.is_sound(records, key)
  claim result == scattered.index.bounds and keeps(records, scattered.index.input, key)
  claim is_divided(records, result, scattered.index.routes.dividers, limit, key)

  bounds = copy scattered.index.bounds
  spec (input, dividers) = (scattered.index.input, scattered.index.routes.dividers)
  draining.drain(scattered, edit records, limit, key)
  proof filled_buckets_divide(records, input, bounds, dividers, limit, key)
  bounds
}

// Picks the dominant key, and puts the other buckets in about `group_count` groups of equal size.
fn routes_for(dividers: Splitters, sample: [Int], group_count: Size) -> Routes {
  claim identical(result.dividers, dividers)

  shares = dividers.shares(sample)
  var dominant: Dominant? = none, largest = sample.size / dominant_one_in
  for bucket, share in shares {
    if share > largest and bucket < dividers.keys.size and dividers.only_key(bucket) is some(key) {
      (dominant, largest) = (Dominant { key, bucket }, share)
    }
  }

  var groups = List<Size>(), group = 0, filled = 0
  for bucket, share in shares {
    is_at_dominant = bucket == dominant?.bucket or bucket - 1 == dominant?.bucket
    if bucket > 0 and (is_at_dominant or (filled + share) * group_count > sample.size) {
      (group, filled) = (group + 1, 0)
    }

    groups.push(group)
    filled += share
  }

  Routes.new(dividers, dominant, groups)
}

fn layout_for(record_count: Size, buckets: Size, settings: Settings) -> Layout {
  claim result.is_in_place() == (record_count >= settings.min_size_in_place)

  is_in_place = record_count >= settings.min_size_in_place
  count = if is_in_place { stripe_count } else { small_stripe_count }
  least = max(min_stripe_size, buckets * min_records_per_bucket)
  size = min(max(record_count.ceil_div(count), least), min(record_count, max_stripe_size))

  // Each stripe ends with a part-filled block for each bucket and a part-filled page for each
  // group, which mustn't add up to much.
  block_size = min(power_of_two_up_to(size / buckets / 4), max_block_size)
  page_size = max(min(power_of_two_up_to(size / 16), max_page_size), block_size)
  waves = (record_count / settings.records_per_wave).clamp(min_wave_count, max_wave_count)
  Layout {
    stripe_size: size.round_up(page_size),
    page_size,
    block_size,
    wave_count: if is_in_place { waves } else { 1 },
  }
}

// It's at least 1.
fn power_of_two_up_to(size: Size) -> Size { 1 << (max(size, 1).bit_width() - 1) }
