// Says where each key's records go.

import ./classifier { Classifier }
import ./splitters { Splitters }

// The key that has far more records than any other, and the bucket that it has to itself.
pub data Dominant { key: Int, bucket: Size }

pub type Routes {
  pub readonly dividers: Splitters,
  // It lacks the dominant key's splitter, so it doesn't count that key's bucket.
  classifier: Classifier,
  pub readonly dominant: Dominant?,
  // Each bucket's group. These rise from 0 in steps of 1, and the dominant key's bucket is alone.
  pub readonly groups: List<Size>,
} where groups.size > 0
  claim @groups.size == @dividers.keys.size + 1
  claim @classifier.splitters()
    == if @dominant is some(dominant) and dominant.bucket < @dividers.keys.size {
      @dividers.keys.without(dominant.bucket)
    } else {
      @dividers.keys
    }
  claim if @dominant is some(dominant) {
    dominant.bucket < @dividers.keys.size and @dividers.only_key(dominant.bucket) == dominant.key
  }

pub spec fn Routes.is_dominant(self, bucket: Int) -> Bool {
  @dominant is some(dominant) and dominant.bucket == bucket
}

pub fn Routes.new(dividers: Splitters, dominant: Dominant?, take groups: List<Size>) -> Routes {
  require groups.size == dividers.keys.size + 1
  require if dominant is some(one) {
    one.bucket < dividers.keys.size and dividers.only_key(one.bucket) == one.key
  }

  claim identical(result.dividers, dividers)

  var others = copy dividers.keys
  if dominant is some(one) { _ = others.remove(one.bucket) }
  Routes { dividers, classifier: Classifier.new(others), dominant, groups }
}

// Gives each key's bucket.
internal simd fn Routes.classify(self, keys: [Int], edit buckets: [Int]) {
  require buckets.size == keys.size
  proved require every key in keys { key != @dominant?.key }
  claim every i in 0..keys.size { @dividers.holds(buckets[i], keys[i]) }

  @classifier.classify(keys, edit buckets)
  dominant = @dominant else return

  for i in 0..buckets.size { buckets[i] += Int(buckets[i] >= dominant.bucket) }
}
