// The keys that the benchmarks sort.

pub type Shape =
  | uniform
  | half_one_key
  | nearly_all_one_key
  | long_tail
  | nulls_and_times
  | clusters
  | two_keys
  | few_keys
  | ascending
  | descending
  | hot_and_tail
  | hot_and_scattered_tail
  | nulls_and_arrivals
  | nested_outliers

// SplitMix64's output function, so that any record's key can be worked out from its id alone.
pub fn scrambled(id: Int) -> u64 {
  var bits = (u64.wrap(id) +% 1) *% 0x9e37_79b9_7f4a_7c15
  bits = (bits ^ (bits >> 30)) *% 0xbf58_476d_1ce4_e5b9
  bits = (bits ^ (bits >> 27)) *% 0x94d0_49bb_1331_11eb
  bits ^ (bits >> 31)
}

pub fn Shape.key_of(self, id: Int) -> Int {
  noise = scrambled(id)
  match self {
    :uniform => Int.wrap(noise)
    :half_one_key => if noise % 2 == 0 { 42 } else { Int.wrap(noise) }
    :nearly_all_one_key => if noise % 100 > 0 { 42 } else { Int.wrap(noise) }
    // About as many keys from 1 to 2 as from a million to two million, as in Zipf's law.
    :long_tail => Int((noise >> 32) >> Int(noise % 32))
    :nulls_and_times => if noise % 2 == 0 { Int.min_value() } else { (1 << 60) + Int(noise >> 24) }
    // A thousand tight groups that are far apart, like a tenant's number followed by a time.
    :clusters => (Int(noise % 1000) << 48) + Int(noise >> 34)
    :two_keys => Int(noise % 2)
    :few_keys => Int(noise % 100)
    :ascending => id
    :descending => -id
    :hot_and_tail => if noise % 2 == 0 { 4242 } else { zipf_rank(noise) }
    // The same, but a key's value says nothing about how common it is.
    :hot_and_scattered_tail => if noise % 2 == 0 { 4242 } else { scattered(zipf_rank(noise)) }
    :nulls_and_arrivals => if noise % 2 == 0 { Int.min_value() } else { arrival(id, noise) }
    // A few keys at each of four scales, so that each radix pass leaves nearly all the rest
    // together.
    :nested_outliers => if id < 16 { 1 << (62 - id % 4 * 14) } else { Int(noise % 200) }
  }
}

const tail_key_count = 10_000_000

// A rank comes up in inverse proportion to its size.
fn zipf_rank(noise: u64) -> Int {
  fraction = F64(noise >> 11) / F64(1 << 53)
  (fraction * F64(tail_key_count).ln()).exp().to_int_clamped(1, tail_key_count)
}

fn scattered(rank: Int) -> Int { Int(scrambled(rank) % tail_key_count) }

// In microseconds. Most are a few dozen places from where they belong, and 1% are far later.
fn arrival(id: Int, noise: u64) -> Int {
  longest_delay: u64 = if (noise >> 1) % 100 == 0 { 60_000_000 } else { 50_000 }
  1_800_000_000_000_000 + id * 1000 - Int((noise >> 20) % longest_delay)
}
