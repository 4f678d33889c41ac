// Keys that are made to fool the sample.
import samplesort { u64_key }

import ../../core/splitters

// Puts 0 wherever a sort that aims for 20 buckets will take its sample.
pub fn hidden_from_sample(take keys: List<Int>) -> List<Int> {
  for at in splitters.sample_positions(keys.size, 20) { keys[at] = 0 }
  keys
}

// Gives a key to the records that the next split will sample. `unsampled` has the positions of
// those that it's splitting, and loses the sampled ones.
pub fn next_sample(edit keys: [Int], edit unsampled: List<Int>, limit: Size, key: Int) {
  bucket_count = unsampled.size.ceil_div(limit / 2)
  for at in reverse splitters.sample_positions(unsampled.size, bucket_count) {
    keys[unsampled.remove(at)] = key
  }
}

// Most records have the lowest Int. Each split's sample sees only the highest key that's left, and
// halving the range sets no other key apart, so each split removes one key.
pub fn next_65_samples(edit keys: [Int], edit unsampled: List<Int>, limit: Size) {
  next_sample(edit keys, edit unsampled, limit, Int.max_value())
  next_sample(edit keys, edit unsampled, limit, Int.max_value() - 1)
  for bits in reverse 1..64 {
    next_sample(edit keys, edit unsampled, limit, u64_key((u64(1) << bits) - 1))
  }
}
