# samplesort
A parallel, stable sample sort for fixed-size records, which stays balanced when the keys are badly
skewed. It chooses its own splitters from a sample, gives very common keys buckets of their own that
need no sorting, and splits oversized buckets again. You get sorted records and a balance report.

## Using it
Add the package to your project with `stet add PATH/TO/THIS/FOLDER data/samplesort`.

```stet
import data/samplesort

data Order { number: Int, customer: u32 }

fn main() {
  // Half of the orders are from customer 0.
  var orders = List.filled_by(1_000_000, n => Order { number: n, customer: u32(n % 2 * n) })
  report = samplesort.sort(edit orders, order => order.customer)
  Console.print("{report}")
}
```
```text
1,000,000 records in 17 buckets, with a limit of 131,072
  one key:     500,000 records in 1 bucket
  sorted:      500,000 records in 16 buckets
  the largest: 46,731 records, 1.50 times their mean
  split again: 0 buckets
```

| Call | What it does |
|-|-|
| `sort(edit records, key, limit)` | Sorts a list or a slice by ascending key, and returns a `Report`. `limit` is optional. |
| `u64_key(n)`, `float_key(x)` | Turn a u64 or an F64 into a key. The two zeros are equal, and NaNs come last. |
| `report.buckets` | Each bucket's `start`, `size`, `low` and `high` key, and `depth` in splits. |
| `report.largest_sorted()`, `report.imbalance()` | The largest bucket that needed sorting, and its ratio to their mean. |
| `report.one_key_record_count()`, `report.resplit_count` | How many records needed no sorting, and how many buckets were split again. |

- **A record** is any `Plain` type: numbers, arrays and records of them, with no Text or List.
- **A key** is an Int, or a narrower integer. The key function is called several times for each
  record, so keep it cheap. For descending order, use `~key`. For a key of several parts, sort by
  each in turn, the least significant first.
- **The limit** is the most records that a bucket may have, unless all its keys are equal. The
  default, 131,072, is also the highest: a larger limit acts as that.
- **Threads** are those of your program, which `STET_CORES` or `cores.at_most` sets. Like any
  parallel loop, the sort uses one thread inside a server's request.
- **Memory** depends on the size. From 2,097,152 records up, most of the spare array lies in the
  input itself. At 100 million that takes 4% to 11% more than the input, at 10 million 30%, and at 2
  million 60%. A smaller input takes one spare copy, with some unused room in it: about a tenth
  to three tenths more. Each thread also needs 8 bytes for each record in the bucket that it's
  sorting. The report takes 40 bytes for each bucket, which adds
  up if the limit is tiny.

demo/main.stet is a longer example. Build it with `stet build demo/main.stet -o tmp/demo`.

## How it works
1. A sorted sample gives the splitters (core/splitters.stet). The commonest key is *dominant* if it
   has over an eighth of the sample. A small input's few buckets are cut into bins, so that every
   thread has work (core/distribution.stet).
2. Threads each take a stripe of the input, find its records' buckets (core/classifier.stet), and
   count and scatter them in one pass (core/stripes.stet). The spare array is held in pages, which
   for a large input overwrite the part of the stripe that has been read (core/pages.stet). The
   dominant key's records skip the search, and fill pages of their own.
3. The output is written in waves (core/spare.stet). Each first moves the pages that are in its way
   (core/schedule.stet), or for the dominant key, moves them as it goes (core/trading.stet).
4. In a wave, threads each radix-sort a bucket from its pages straight to its place
   (core/radix.stet). A bucket with one key is only copied (core/copying.stet).
5. A bucket over the limit goes through the same steps, with the middle of its range as an extra
   splitter, so even keys that fool every sample are split at most 65 times (core/splitting.stet).

## Speed
These are medians on a shared virtual machine with four cores and AVX-512. "Untuned" is the first
version, which scattered into a whole spare array. The two give the same records and reports.

A data team's nightly sorts (bench/nightly.stet), while the machine was quiet:

| Records | Keys | Now | Untuned |
|-|-|-|-|
| 100 million of 16 bytes | Half one key, and a long tail | 0.25 s | 0.43 s |
| 100 million of 16 bytes | Half null, and times nearly in order | 0.25 s | 0.45 s |
| 100 million of 16 bytes | Half one key, and hashes | 0.28 s | 0.46 s |
| 20 million of 64 bytes | Half one key, and a long tail | 0.14 s | 0.26 s |
| 500 batches of 50,000 to 500,000 | Half one key, and a long tail | 0.40 s | 0.70 s |
| All five, three times over | | 4.1 s | 7.1 s |
| Peak memory, with 1.6 GB of input | | 1.76 GB | 3.33 GB |

Other keys, for 100 million records of 16 bytes (bench/main.stet). The machine was busy, which makes
every time about 1.6 times as long.

| Keys | Four threads | One thread | Untuned, four threads |
|-|-|-|-|
| Uniform | 0.79 s | 2.6 s | 1.01 s |
| One key in half the records | 0.51 s | 1.6 s | 0.81 s |
| One key in 99% of them | 0.26 s | 0.9 s | 0.61 s |
| A long tail | 0.67 s | 2.1 s | 0.89 s |
| A thousand tight clusters | 0.82 s | 2.5 s | 1.06 s |

The sort is tuned for the default limit. With a limit of 200 or less, most kinds of keys take longer
than they did untuned, by up to a third.

To time it yourself, run `stet build bench/nightly.stet -o tmp/nightly`, then `tmp/nightly`. For
other keys, build bench/main.stet as tmp/bench, and run `tmp/bench 100000000 all`.

## What's proved, checked and tested
**Proved** are only some small pieces: splitters are always in strictly ascending order, the
distance between two keys is exact, a range's middle cuts it in half, and `u64_key` keeps the order.
The sort itself isn't proved, and its indexes and sums keep their run-time checks.

**Checked on every call:** no bucket in the report is over the limit, unless its lowest and highest
keys are equal. The claim that says so is proved only because of that check.

**Tested:**
- The output is exactly that of a plain stable merge sort, and the report agrees with it. The tests
  use generated keys, ten shapes of data, limits down to 1, and keys that are made to fool the sample.
- Those inputs are too small to be sorted in place. So the scatter and the waves are also compared
  with the plain sort by themselves, on tiny pages (core/spare.tests).
- The records and the report are the same on 1, 2, 3, 4 and 16 real threads, in place or not
  (test/threads.sh).
- 100 million records, half with one key, come out right and balanced (test/hundred-million.sh).
  The nightly sorts come out right at their full size (test/nightly.sh).
- `float_key` keeps the order.

**Measured by hand:** the times and the memory above.
