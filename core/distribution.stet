// Moves records to their buckets, and sorts those buckets that are within the size limit.

import ./copying
import ./keys
import ./radix
import ./routes { Dominant, Routes }
import ./spare { Spare }
import ./splitters { Splitters }
import ./stripes { Layout }

// Enough stripes to share among threads, unless they would be too long for 32-bit addresses. Each
// has a cost of its own, so a smaller input gets fewer.
const stripe_count = 24
const small_stripe_count = 12
const min_stripe_size = 2048
const max_stripe_size = 1 << 28

// A stripe has at least this many records for each bucket, or its blocks would be too short.
const min_records_per_bucket = 32

// Larger pages and blocks are quicker to move, but leave more room unused.
const max_page_size = 2048
const max_block_size = 64

// A wave's worth of pages is outside the list at any time, so more waves take less memory. But each
// needs enough buckets that threads are seldom left idle at its end.
const min_wave_count = 4
const max_wave_count = 32

// Setting a key's records aside pays if it has at least one record in this many.
const dominant_one_in = 8

// If there are too few buckets to keep the threads busy, they're cut into about this many bins,
// which are sorted separately. Bins below the least size aren't worth it.
const bin_count = 32
const min_bin_size = 2048

// Only tests change the defaults, so that a short input takes the paths of a long one.
pub data Settings {
  // The most records that a bucket may have, unless all its keys are equal.
  limit: Size where it > 0,
  // A smaller input is quicker to copy, since it stays in the cache.
  min_size_in_place: Size = 1 << 21,
  records_per_wave: Size where it > 0 = 1_500_000,
}

// Returns where each bucket starts, and then where the last one ends. A bucket that's over the
// limit is left in its first order. `sample` is the one that the splitters came from.
pub fn distribute<T: Plain>(
  edit records: [T],
  dividers: Splitters,
  sample: [Int],
  settings: Settings,
  key: pure fn(T) -> Int,
) -> List<Int> {
  if sort_in_bins(edit records, dividers, settings, key) is some(bounds) { return bounds }

  layout = layout_for(records.size, dividers.bucket_count(), settings)
  routes = routes_for(dividers, sample, layout.wave_count)
  scattered = spare.scatter(edit records, routes, layout, key)
  bounds = copy scattered.bounds
  gather_and_sort(scattered, edit records, dividers, settings.limit, key)
  bounds
}

// Sorts records that are within the limit, and so are all one bucket.
pub fn sort_whole<T: Plain>(edit records: [T], settings: Settings, key: pure fn(T) -> Int) {
  if sort_in_bins(edit records, Splitters.new(), settings, key) is none {
    radix.sort_by_copying(edit records, key)
  }
}

// Does what `distribute` does, with more tasks. It returns none and changes nothing if bins
// wouldn't help, or if a bucket has to be split again, since its bins don't keep its first order.
fn sort_in_bins<T: Plain>(
  edit records: [T],
  dividers: Splitters,
  settings: Settings,
  key: pure fn(T) -> Int,
) -> List<Int>? {
  count = min(records.size / min_bin_size, bin_count)
  if count < 8 or count <= dividers.bucket_count() or records.size >= settings.min_size_in_place {
    return none
  }

  sample = splitters.sample_keys(records, count, key)
  var bins = splitters.choose(sample, count)
  for splitter in dividers.keys { bins.add(splitter) }

  layout = layout_for(records.size, bins.bucket_count(), settings)
  routes = routes_for(bins, sample, layout.wave_count)
  scattered = spare.scatter(edit records, routes, layout, key)
  var bounds: List<Int> = [0]
  for splitter in dividers.keys {
    bounds.push(scattered.bounds[bins.keys.partition_point(other => other <= splitter)])
  }

  bounds.push(records.size)
  for bucket in 0..dividers.bucket_count() {
    is_over = bounds[bucket + 1] - bounds[bucket] > settings.limit
    if is_over and dividers.only_key(bucket) is none { return none }
  }

  gather_and_sort(scattered, edit records, bins, settings.limit, key)
  bounds
}

fn gather_and_sort<T: Plain>(
  take scattered: Spare<T>,
  edit records: [T],
  dividers: Splitters,
  limit: Size,
  key: pure fn(T) -> Int,
) {
  scattered.drain(edit records, (number, pieces, edit bucket) => {
    if bucket.size > limit or dividers.only_key(number) is not none {
      return copying.join(pieces, edit bucket)
    }

    range = dividers.between(number) else keys.range_of_pieces(pieces, key)
    radix.sort(pieces, edit bucket, range, key)
  })
}

// Picks the dominant key, and puts the other buckets in about `group_count` groups of equal size.
fn routes_for(dividers: Splitters, sample: [Int], group_count: Size) -> Routes {
  shares = dividers.shares(sample)
  var dominant: Dominant? = none, largest = sample.size / dominant_one_in
  for bucket, share in shares {
    if share > largest and bucket < dividers.keys.size and dividers.only_key(bucket) is some(key) {
      (dominant, largest) = (Dominant { key, bucket }, share)
    }
  }

  var groups = List<Size>(), group = 0, filled = 0
  for bucket, share in shares {
    is_at_dominant = bucket == dominant?.bucket or bucket - 1 == dominant?.bucket
    if bucket > 0 and (is_at_dominant or (filled + share) * group_count > sample.size) {
      (group, filled) = (group + 1, 0)
    }

    groups.push(group)
    filled += share
  }

  Routes.new(dividers, dominant, groups)
}

fn layout_for(record_count: Size, buckets: Size, settings: Settings) -> Layout {
  is_in_place = record_count >= settings.min_size_in_place
  count = if is_in_place { stripe_count } else { small_stripe_count }
  least = max(min_stripe_size, buckets * min_records_per_bucket)
  size = min(max(record_count.ceil_div(count), least), min(record_count, max_stripe_size))

  // Each stripe ends with a part-filled block for each bucket and a part-filled page for each
  // group, which mustn't add up to much.
  block_size = min(power_of_two_up_to(size / buckets / 4), max_block_size)
  page_size = max(min(power_of_two_up_to(size / 16), max_page_size), block_size)
  waves = (record_count / settings.records_per_wave).clamp(min_wave_count, max_wave_count)
  Layout {
    stripe_size: size.round_up(page_size),
    page_size,
    block_size,
    wave_count: if is_in_place { waves } else { 1 },
  }
}

// It's at least 1.
fn power_of_two_up_to(size: Size) -> Size { 1 << (max(size, 1).bit_width() - 1) }
