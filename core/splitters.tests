import ../test/support/plain { Shape }

fn only_keys(splitters: Splitters) -> List<Int> {
  List
    .filled_by(splitters.bucket_count(), bucket => splitters.only_key(bucket))
    .filter_map(key => key)
}

test "different keys are divided evenly" {
  expect from_sample([10, 20, 30, 40, 50, 60, 70], share: 3).keys == [30, 60]
}

test "a common key gets a bucket of its own" {
  splitters = from_sample([10, 20, 20, 20, 30, 30, 40, 50], share: 3)
  expect splitters.keys == [19, 20, 40]
  expect only_keys(splitters) == [20]
  expect splitters.between(2) == Range { low: 21, high: 40 }
  expect splitters.between(each(0, 3)) is none
}

test "common keys may be neighbors, or the lowest and highest Ints" {
  common = [Int.min_value(), Int.min_value() + 1, 7, 8, Int.max_value()]
  expect only_keys(from_sample(common.repeat(2).sorted(), share: 2)) == common
}

test "the sample finds the key that makes up half the data" (seed: Int) {
  var keys = plain.keys(:uniform, 2000, seed)
  for at in 0..keys.size by 2 { keys[at] = 42 }
  expect only_keys(choose(sample_keys(keys, 16, key => key), 16)) == [42]
}

test "there are at most two splitters for each bucket" (shape: Shape, count: u8, seed: Int) {
  bucket_count = Int(count) + 1
  keys = plain.keys(shape, 700, seed)
  expect choose(sample_keys(keys, bucket_count, key => key), bucket_count).keys.size
    <= 2 * bucket_count
}

test "a sample has one position in each stretch, or all of a short input" {
  expect sample_positions(3200, 2).map(at => at / 100) == List.filled_by(32, i => i)
  expect sample_positions(5, 2) == [0, 1, 2, 3, 4]
}

test "added splitters are kept in order, without repeats" (keys: List<Int>) {
  var splitters = Splitters {}
  for key in keys { splitters.add(key) }
  expect splitters.keys == Set.of(keys).keys().sorted()
}

test "a bucket's share is the sampled keys that it would hold" {
  sample = [10, 20, 20, 20, 30, 30, 40, 50]
  expect from_sample(sample, share: 3).shares(sample) == [1, 3, 3, 1]
}
