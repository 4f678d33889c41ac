# samplesort
A parallel, stable sample sort for fixed-size records, which stays balanced when the keys are badly
skewed. It chooses its own splitters from a sample, gives very common keys buckets of their own that
need no sorting, and splits oversized buckets again. You get sorted records and a balance report.

## Using it
Add the package to your project with `stet add PATH/TO/THIS/FOLDER data/samplesort`.

```stet
import data/samplesort

data Order { number: Int, customer: u32 }

fn main() {
  // Half of the orders are from customer 0.
  var orders = List.filled_by(1_000_000, n => Order { number: n, customer: u32(n % 2 * n) })
  report = samplesort.sort(edit orders, order => order.customer)
  Console.print("{report}")
}
```
```text
1,000,000 records in 17 buckets, with a limit of 131,072
  one key:     500,000 records in 1 bucket
  sorted:      500,000 records in 16 buckets
  the largest: 46,731 records, 1.50 times their mean
  split again: 0 buckets
```

| Call | What it does |
|-|-|
| `sort(edit records, key, limit)` | Sorts a list or a slice by ascending key, and returns a `Report`. `limit` is optional. |
| `u64_key(n)`, `float_key(x)` | Turn a u64 or an F64 into a key. The two zeros are equal, and NaNs come last. |
| `report.buckets` | Each bucket's `start`, `size`, `low` and `high` key, and `depth` in splits. |
| `report.largest_sorted()`, `report.imbalance()` | The largest bucket that needed sorting, and its ratio to their mean. |
| `report.one_key_record_count()`, `report.resplit_count` | How many records needed no sorting, and how many buckets were split again. |

- **A record** is any `Plain` type: numbers, arrays and records of them, with no Text or List.
- **A key** is an Int, or a narrower integer. The key function is called several times for each
  record, so keep it cheap. For descending order, use `~key`. For a key of several parts, sort by
  each in turn, the least significant first.
- **The limit** is the most records that a bucket may have, unless all its keys are equal. The
  default, 131,072, is also the highest: a larger limit acts as that.
- **Threads** are those of your program, which `STET_CORES` or `cores.at_most` sets. Like any
  parallel loop, the sort uses one thread inside a server's request.
- **Memory** is one spare copy of the records, plus about 1% for tables, and on each thread 1 MB and
  a copy of the bucket that it's sorting. The report takes 40 bytes for each bucket, which adds up
  if the limit is tiny.

demo/main.stet is a longer example. Build it with `stet build demo/main.stet -o tmp/demo`.

## How it works
1. A sorted sample gives the splitters (core/splitters.stet).
2. Threads each take a stripe of the input, find its records' buckets (core/classifier.stet), count
   them, and scatter them into that stripe of the spare array (core/spare.stet).
3. Threads each gather a bucket back into place, and radix-sort it while it's in the cache
   (core/radix.stet). A bucket with one key is only gathered.
4. A bucket over the limit goes through the same steps, with the middle of its range as an extra
   splitter, so even keys that fool every sample are split at most 65 times (core/splitting.stet).

## Speed
These are for 100 million records of 16 bytes (1.6 GB), on a shared virtual machine with four cores.
The peak memory was 3.23 GB. Times were up to twice as long when the machine was busy.

| Keys | Four threads | One thread | `parallel.sort_by_int`, four threads |
|-|-|-|-|
| Uniform | 0.75 s | 2.9 s | 2.1 s |
| One key in half the records | 0.54 s | 2.1 s | 1.5 s |
| One key in 99% of them | 0.40 s | 1.5 s | |
| A long tail | 0.58 s | 2.2 s | |
| A thousand tight clusters | 0.78 s | 3.0 s | |

To time it yourself, run `stet build bench/main.stet -o tmp/bench`, then `tmp/bench 100000000 all`.

## What's proved, checked and tested
**Proved** are only some small pieces: splitters are always in strictly ascending order, the
distance between two keys is exact, a range's middle cuts it in half, and `u64_key` keeps the order.
The sort itself isn't proved, and its indexes and sums keep their run-time checks.

**Checked on every call:** no bucket in the report is over the limit, unless its lowest and highest
keys are equal.

**Tested:**
- The output is exactly that of a plain stable merge sort, and the report agrees with it. The tests
  use generated keys, ten shapes of data, limits down to 1, and keys that are made to fool the sample.
- The records and the report are the same on 1, 2, 3, 4 and 16 real threads (test/threads.sh).
- 100 million records, half with one key, come out right and balanced (test/hundred-million.sh).
- `float_key` keeps the order.

**Measured by hand:** the times and the memory above.
