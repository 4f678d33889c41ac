// The spare array, through which records move to their buckets.
//
// It's held in stripes, one for each stretch of the input. A thread counts a stripe's records and
// scatters them by bucket inside that stripe, so threads share no memory and no counters. A bucket
// is then gathered from its piece of each stripe. The stripes are in the input's order, and so is
// each piece, which is what keeps equal keys in order.

import parallel

import ./classifier { Classifier }
import ./radix

// How many keys are classified at a time.
const batch_size = 256

// How many records ahead of the scatter to fetch the place that one will go.
const write_ahead = 32

// How many stripes ahead of the gather to fetch a piece, and at most how many of its records.
const pieces_ahead = 2
const records_fetched = 64

// Several threads gather a bucket that's larger than this, such as the one with half the data.
const parallel_gather_size = 1 << 18

// Bucket `b` has `records[starts[b]..starts[b + 1]]`.
type Stripe<T: Plain> { records: List<T>, starts: List<u32> }

pub type Spare<T: Plain> {
  stripes: List<Stripe<T>>,
  // Where each bucket starts in the output, and then where the last one ends.
  pub readonly bounds: List<Int>,
}

pub fn scatter<T: Plain>(
  records: [T],
  classifier: Classifier,
  stripe_size: Size,
  key: pure fn(T) -> Int,
) -> Spare<T> {
  require 0 < stripe_size <= u32.max_value()

  stripes = parallel.filled_by(records.size.ceil_div(stripe_size), number => {
    scatter_stripe(records.chunk_up_to(number, stripe_size), classifier, key)
  })

  var bounds = List.filled(classifier.bucket_count + 1, 0)
  for stripe in stripes {
    for bucket, start in stripe.starts { bounds[bucket] += start }
  }

  Spare { stripes, bounds }
}

fn scatter_stripe<T: Plain>(
  records: [T],
  classifier: Classifier,
  key: pure fn(T) -> Int,
) -> Stripe<T> {
  require records.size > 0

  var buckets = List<u16>.filled(records.size, 0), keys = [0; batch_size], found = [0; batch_size]
  for start in 0..records.size by batch_size {
    batch = records[start..min(start + batch_size, records.size)]
    for i, record in batch {
      records.prefetch(start + i + 2 * batch_size)
      keys[i] = key(record)
    }

    classifier.classify(keys[..batch.size], edit found[..batch.size])
    for i in 0..batch.size { buckets[start + i] = u16(found[i]) }
  }

  var starts = List<u32>.filled(classifier.bucket_count + 1, 0)
  for bucket in buckets { starts[bucket] += 1 }
  radix.counts_to_starts(edit starts)

  var scattered = List.filled(records.size, records[0]), next = copy starts
  for i, bucket in buckets {
    if buckets.get(i + write_ahead) is some(later) { scattered.prefetch(next[later]) }
    at = next[bucket]
    scattered[at] = records[i]
    next[bucket] = at + 1
  }

  Stripe { records: scattered, starts }
}

// Copies a bucket's records to `target`, in the order that they had in the input.
pub fn Spare.gather(self, bucket: Size, edit target: [T]) {
  require bucket + 1 < @bounds.size, target.size == @bounds[bucket + 1] - @bounds[bucket]

  pieces = @stripes.map(stripe => stripe.records[stripe.starts[bucket]..stripe.starts[bucket + 1]])
  var bounds: List<Int> = [0]
  for i, piece in pieces { bounds.push(bounds[i] + piece.size) }

  if target.size > parallel_gather_size {
    return parallel.parts(edit target, bounds, (i, edit place) => place.copy_from(pieces[i]))
  }

  for i, piece in pieces {
    // The pieces are short and far apart, so the processor can't guess where the next one is.
    if pieces.get(i + pieces_ahead) is some(later) {
      for at in 0..min(later.size, records_fetched) by 4 { later.prefetch(at) }
    }

    target[bounds[i]..bounds[i + 1]].copy_from(piece)
  }
}
