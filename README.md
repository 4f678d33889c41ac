# samplesort
This Stet package sorts large lists of fixed-size records on all your cores, and stays balanced even
when one key makes up half the data. Records with equal keys keep their order. The sort divides the
records into *buckets*, which are ranges of keys, and returns a report of where each bucket is.

## Sorting a list
In your project, run `stet add PATH/TO/THIS/FOLDER data/samplesort`. Save this program as
src/main.stet, build it with `stet build`, and run `tmp/main`.

```stet
import data/samplesort

data Order { number: Int, customer: u32 }

fn main() {
  // Half of the orders are from customer 0.
  var orders = List.filled_by(1_000_000, n => Order { number: n, customer: u32(n % 2 * n) })
  report = samplesort.sort(edit orders, order => order.customer)
  Console.print("{report}")
}
```
```text
1,000,000 records in 17 buckets, with a limit of 131,072
  one key:     500,000 records in 1 bucket
  sorted:      500,000 records in 16 buckets
  the largest: 46,731 records, 1.50 times their mean
  split again: 0 buckets
```

| Call | What it does |
|-|-|
| `sort(edit records, key, limit)` | Sorts a list or a slice by ascending key, and returns a `Report`. `limit` is optional. |
| `sort_by_parts(edit records, key, limit)` | Does the same for a key of up to four parts, and returns a `PartsReport<n>`. |
| `u64_key(n)`, `float_key(x)` | Turn a u64 or an F64 into a key. The two zeros are equal, and NaNs come last. |
| `report.buckets` | Gives each bucket's `start`, `size`, `low` and `high` key, and `depth` in splits. |
| `report.largest_sorted()`, `report.imbalance()` | Give the size of the largest bucket that needed sorting, and its ratio to their mean. |
| `report.one_key_record_count()`, `report.resplit_count` | Say how many records needed no sorting, and how many buckets were split again. |
| `report.with_small_joined(min_size)` | Returns a new report, with the small buckets joined to their neighbors. |

**Before you ship.** `stet release` takes under a minute for this program, and works for any records and
keys. If a key overflows, the released program stops there. But two kinds of program need care:
- **If yours has any `claim`, `invariant`, `prove` or `proved require`,** even an unrelated one, Stet
  proves the sort again for your records and key, which takes minutes. That fails for a key that could
  panic, such as `-order.time`, so work the key out beforehand and keep it in a field. It can also
  fail for a record that has a `where`, so put the rule on a field, as in
  `quantity: Int where it > 0`. slow/release-claims.sh does both.
- **If yours says `must not panic`,** it can't be released, since the sort keeps some run-time checks.
  `must only panic explicitly` and `must terminate` are both fine.

### What you can sort
- **A record** is any `Plain` type, which means numbers, and arrays and records of them, with no Text
  or List.
- **A key** is an Int or a narrower integer. The key function is called several times for each record,
  so keep it cheap. For descending order, use `~key`.
- **The limit** is the most records that a bucket may have, unless all its keys are equal. The default
  is 131,072, and a larger limit acts as that.
- **The threads** are your program's, one for each core unless `STET_CORES` or `cores.at_most` asks
  for fewer. Like any parallel loop, the sort uses one thread inside a server's request.

demo/main.stet is a longer example, which `stet build demo/main.stet -o tmp/demo` builds.

### A key of several parts
Give `sort_by_parts` an array of two, three or four parts. The first decides, then the second where
the first ties, and so on.

```stet
import data/samplesort

data Order { customer: u32, time: Int }

fn main() {
  // Half of the orders are from customer 0.
  var orders = List.filled_by(1_000_000, n => Order { customer: u32(n % 2 * n), time: 1_000_000 - n })
  report = samplesort.sort_by_parts(edit orders, order => [order.customer, order.time])
  Console.print("{report}")
  Console.print("The first runs from {report.buckets[0].low} to {report.buckets[0].high}")
}
```
```text
1,000,000 records in 33 buckets, with a limit of 131,072
  one key:     0 records in 0 buckets
  sorted:      1,000,000 records in 33 buckets
  the largest: 46,731 records, 1.54 times their mean
  split again: 1 bucket
The first runs from [0, 2] to [0, 62100]
```

Each part is a key as above. So `[u64_key(id.high), u64_key(id.low)]` sorts 128-bit ids, and
`[sale.region, ~float_key(sale.price)]` puts each region's highest price first, after any NaNs.

The limit and the report are about whole keys, so a customer who is over the limit spans many buckets,
and small customers share one. A `PartsReport<n>` is like a `Report`, except that each
`PartsBucket<n>` has all `n` parts in its `low` and `high`. Its `depth` and `resplit_count` include
splits on any part.

### Joining small buckets
If you write a file for each bucket, `with_small_joined` spares you the small ones. It works on either
sort's report, and takes the smallest size that you want.

```stet
import data/samplesort

data Order { number: Int, customer: Int }

fn main() {
  var orders = List.filled_by(1_000_000, n => Order { number: n, customer: 7919 * n % 1_000_000 })
  report = samplesort.sort(edit orders, order => order.customer)
  joined = report.with_small_joined(30_000)
  Console.print("{joined}")
  for version in [report, joined] {
    smallest = version.buckets.map(bucket => bucket.size).min() else 0
    Console.print("The smallest of {version.buckets.size} has {smallest.with_commas()} records")
  }
}
```
```text
1,000,000 records in 23 buckets, with a limit of 131,072
  one key:     0 records in 0 buckets
  sorted:      1,000,000 records in 23 buckets
  the largest: 64,064 records, 1.47 times their mean
  split again: 0 buckets
The smallest of 32 has 933 records
The smallest of 23 has 30,324 records
```

- From the first bucket to the last, one with fewer than `min_size` records joins the next, or failing
  that the one before, and goes on while it's still small. A size of 1 or less changes nothing.
- No join takes a bucket over the report's `limit`, so a bucket can stay small. In particular, nothing
  joins a key that's over the limit.
- A joined bucket has its first bucket's `start` and `low`, its last one's `high`, and the greatest
  `depth`. The report's `limit` and `resplit_count` are as before.
- A bucket with one key is joined like any other, so a common key may lose its own bucket. The
  summaries and the text then count its records as sorted.

## Memory
The sort holds at most one spare copy of your records, with some unused room, some tables and the
report. A large input usually holds most of that copy itself. A sort adds no more than `most_bytes` to
your program's peak memory.

```stet
// How many records the sort may need room for, beside your own.
fn spare_records(records: Int, common: Int, limit: Int, threads: Int) -> Int {
  whole_copy = records * 3 / 2
  unused = min(6000 * records / limit, 13_000_000) + threads * records / 1000
  min(whole_copy, 4_000_000 + records / 16 + common + unused)
}

fn most_bytes(spare: Int, record_bytes: Int, buckets: Int, bucket_bytes: Int, threads: Int) -> Int {
  copies = (spare + threads * 10_000) * (record_bytes + 8)
  copies + buckets * bucket_bytes + threads * 12_000_000 + 30_000_000
}
```

- **`spare`** is never over 1.5 times your records, so use that if you know nothing of the keys, or
  if they could be made to fool the sample. Otherwise, for `sort`, it's `spare_records`.
- **`common`** is how many records have your commonest key. If those are over a fifth of all, and over
  twice as many as the next key has, count the next key's instead. `limit` is at most 131,072.
- **For `sort_by_parts`,** work out `spare_records` with the first part as the key. Then take the
  records that share each value of that part as an input of their own, and work out its spare in the
  same way, from the later parts. Each thread may be sorting one of those, so add up the `threads`
  largest. `spare` is that sum, or the first part's figure if that's larger.
- **`buckets`** is how many the report has. That's never more than your number of different keys, and
  at most `1 + 20 * records / limit` unless the keys are made to fool the sample.
- **`bucket_bytes`** is 120 for `sort`, and 320 for `sort_by_parts`.

The bound leaves a margin. These sorts were measured by hand on four threads.

| Records | Keys | Input | Added | `most_bytes` |
|-|-|-|-|-|
| 100 million of 16 bytes | Random | 1.6 GB | 170 MB | 445 MB |
| The same | Half one key | 1.6 GB | 101 MB | 445 MB |
| The same | Two keys, with half each | 1.6 GB | 842 MB | 1.64 GB |
| 10 million of 16 bytes, with a limit of 1 | Random | 160 MB | 971 MB | 1.64 GB |
| 8 million of 32 bytes | 4 regions, and two random parts | 256 MB | 306 MB | 560 MB |

## Speed
These are medians on a shared virtual machine with four cores and AVX-512, where one run can differ
from the next by a quarter. They're for the default limit, and smaller limits are slower.

| Keys, for 100 million records of 16 bytes | Four threads | One thread |
|-|-|-|
| Random | 0.64 s | 1.7 s |
| One key in half the records | 0.40 s | 1.3 s |
| One key in 99% of them | 0.19 s | 0.7 s |
| A long tail | 0.48 s | 1.4 s |
| A thousand tight clusters | 0.64 s | 2.1 s |

| Key, for 100 million records of 32 bytes | `sort_by_parts` | One sort for each part |
|-|-|-|
| Customer and time, where one customer has half | 1.1 s | 1.4 s |
| Region, customer and time | 1.3 s | 1.8 s |
| Random 128-bit ids | 1.0 s | 1.8 s |

For the first table, run `stet build bench/main.stet -o tmp/bench`, and then `tmp/bench 100000000 all`.
For the second, which is on four threads, run `sh bench/compare.sh customer_time region_customer_time ids`.
Joining reads only the report, and takes 0.05 s for five million buckets (bench/joining.stet).

**Keys that are made to fool the sample can be about 100 times slower.** Its seed is fixed, so anyone
who controls the keys can force 65 splits for each part of the key. With one part, that took 1.5 s for
3 million records.

## How it works
1. A sorted sample of the keys gives the splitters, which divide the buckets (core/splitters.stet). A
   very common key gets a bucket of its own, which needs no sorting.
2. Threads each take a stripe of the input, and count and scatter its records in one pass
   (core/stripes.stet). The spare copy is held in pages, which for a large input overwrite the part of
   the stripe that has been read (core/spare.stet).
3. The output is written in waves, each of which first moves the pages that are in its way
   (core/draining.stet). Threads each radix-sort a bucket from its pages straight to its place
   (core/filling.stet and core/radix.stet).
4. A bucket over the limit goes through the same steps, with the middle of its range as an extra
   splitter, so no record is split more than 65 times (core/splitting.stet).

For a key of several parts, those steps sort by the first part in which the records differ. A bucket
that's still over the limit goes through them again for a later part (core/refining.stet), and in the
others, threads sort each run of ties (core/ties.stet).

## What's proved and what's only tested
`stet prove --thorough` checks the proofs, and `stet test --thorough --scripts` runs the tests.

### Proved
Whenever `sort` or `sort_by_parts` returns, whatever the keys, their number and the limit
(samplesort.stet):
- The records are exactly those that you gave it, in order of their keys, and those with equal keys
  are in the order that you gave them.
- The report's buckets cover the records exactly, one after another, and no key is in two of them.
  Each bucket's `low` and `high` are the keys of its first and last records.
- The report's `limit` is yours or 131,072, whichever is lower. No bucket has more records than that,
  unless they all have the same key.
- No bucket's `depth` is over 65 for each part of the key.

Whenever `with_small_joined` returns, for any size and a report from either sort (core/joining.stet):
- The new buckets cover the records and give their keys in the same way.
- Each old bucket lies whole in one new bucket, whose `depth` is at least its own.
- Any bucket that's over the report's `limit` was there before, unchanged.
- A bucket stays small only if it has no neighbor that it could join within that `limit`.
- If no bucket is small, nothing changes. The `limit` and `resplit_count` never do.

It's also proved that `u64_key` and `float_key` keep the order, and that the sort never runs forever.
Only a release checks that last one, so slow/terminates.sh makes two.

### Where the proofs stop
- **They don't rule out a panic.** The schedule that moves pages out of the output's way isn't proved
  right, so each move and each read is checked on every call, and the proofs rest on those checks.
  About 250 indexes, sums and `require`s are checked as they run too. A failed check is a panic, and
  never a wrong answer.
- **They're for this project's records and key functions.** For `sort`, those are Ints, the demo's
  orders and the benchmarks' records of 16 and 64 bytes. For `sort_by_parts`, they're records of 32
  bytes, by two, three and four parts. To cover yours, put the claim that you need on a function of
  your own and run `stet prove`, with the care that "Before you ship" describes.
  ```stet
  fn sort_orders(edit orders: [Order]) -> samplesort.Report {
    claim orders.is_sorted_by(order => order.customer) and is_permutation(orders, old orders)

    samplesort.sort(edit orders, order => order.customer)
  }
  ```
- **They take it from Stet** that a parallel loop gives a plain loop's result, that the standard
  library's claims hold, and that memory doesn't run out.

### Only tested
- **Neither sort nor the joining panics.** The tests compare them with a plain merge sort and a plain
  join, on generated keys, eleven shapes of data, limits down to 1 and keys that fool the sample.
- **The bound on memory holds.** test/peak.sh and slow/peak.sh hold real sorts to the two functions
  above, and test/memory.sh checks that there's only one spare copy.
- **The records and the report are the same on any number of real threads** (test/threads.sh and
  test/parts.sh).
- **The buckets are balanced** for 100 million records, half with one key (test/hundred-million.sh).
- **The report's details are right.** Those are its exact `depth` and `resplit_count`, its summaries,
  its text, which neighbor a small bucket joins, and that no more are joined than need be.
- **You can ship.** The scripts test/release-*.sh release callers' own projects, and test/readme.sh
  runs the three examples above.

**Nothing here has run on more than four threads,** since the machine has four cores. So the bound for
more threads is worked out from the code. Some scripts ask for up to 32, and when they get fewer,
`stet test --scripts` lists test/thread-count.sh as skipped.
