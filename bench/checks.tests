import ../core/report { Bucket }
import ../test/support/plain { Record }

test "records that are out of order, repeated or changed aren't right" {
  input = plain.numbered([5, 3, 5])
  changed = Record { key: 6, id: 2 }
  (records, is_good) = each(
    ([input[1], input[0], input[2]], true),
    ([input[0], input[1], input[2]], false),
    ([input[1], input[2], input[0]], false),
    ([input[1], input[0], input[0]], false),
    ([input[1], input[0], changed], false),
  )
  expect is_right(records, record => record.key, record => record.id, id => input[id]) == is_good
}

const sorted_keys = [3, 5, 5, 8]

fn cut_into(sizes: [Int]) -> Report {
  var buckets = List<Bucket>(), start = 0
  for size in sizes {
    (low, high) = (sorted_keys[start], sorted_keys[start + size - 1])
    buckets.push(Bucket { start, size, low, high, depth: 1 })
    start += size
  }

  Report { buckets, limit: sorted_keys.size, resplit_count: 0 }
}

test "a report isn't true if it cuts a key in two, misses a record or is over the limit" {
  expect is_true(cut_into([1, 2, 1]), sorted_keys, limit: 1, key => key)
  expect not is_true(cut_into([2, 2]), sorted_keys, limit: 2, key => key)
  expect not is_true(cut_into([1, 2]), sorted_keys, limit: 2, key => key)
  expect not is_true(cut_into([3, 1]), sorted_keys, limit: 2, key => key)
}
