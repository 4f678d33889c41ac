# samplesort
A parallel, stable sample sort for fixed-size records, which stays balanced when the keys are badly
skewed. It chooses its own splitters from a sample, gives very common keys buckets of their own that
need no sorting, and splits oversized buckets again. You get sorted records and a balance report.

## Using it
Add the package to your project with `stet add PATH/TO/THIS/FOLDER data/samplesort`.

```stet
import data/samplesort

data Order { number: Int, customer: u32 }

fn main() {
  // Half of the orders are from customer 0.
  var orders = List.filled_by(1_000_000, n => Order { number: n, customer: u32(n % 2 * n) })
  report = samplesort.sort(edit orders, order => order.customer)
  Console.print("{report}")
}
```
```text
1,000,000 records in 17 buckets, with a limit of 131,072
  one key:     500,000 records in 1 bucket
  sorted:      500,000 records in 16 buckets
  the largest: 46,731 records, 1.50 times their mean
  split again: 0 buckets
```

**Shipping it.** This program's first `stet release` takes about 30 s on four cores. A program with no
claims can be released whatever its records and keys are. If a key overflows or goes out of range,
the released program stops there, as a plain build does. Two kinds of program need more care:
- **One that has anything of its own to prove,** which is a `claim`, an `invariant`, a `prove` or a
  `proved require`, even if that has nothing to do with sorting. Stet then proves the sort again for
  your records and key, which took 5 minutes for one sort on a quiet machine.
  - That fails for a key that could panic, such as `-order.time`, `order.price * order.quantity` or
    `ranks[order.region]`. Work the key out beforehand, and keep it in a field.
  - It can also fail for a record that has a `where`. Put the rule on a field, as in
    `quantity: Int where it > 0`, or else sort a type that has no rule. slow/release-claims.sh
    releases a program in both of those ways.
- **One that says `must not panic`** can't be released, since the sort keeps some run-time checks.
  `must only panic explicitly` and `must terminate` are both fine.

| Call | What it does |
|-|-|
| `sort(edit records, key, limit)` | Sorts a list or a slice by ascending key, and returns a `Report`. `limit` is optional. |
| `sort_by_parts(edit records, key, limit)` | Does the same for a key of up to four parts, and returns a `PartsReport<n>`. |
| `u64_key(n)`, `float_key(x)` | Turn a u64 or an F64 into a key. The two zeros are equal, and NaNs come last. |
| `report.buckets` | Each bucket's `start`, `size`, `low` and `high` key, and `depth` in splits. |
| `report.largest_sorted()`, `report.imbalance()` | The largest bucket that needed sorting, and its ratio to their mean. |
| `report.one_key_record_count()`, `report.resplit_count` | How many records needed no sorting, and how many buckets were split again. |
| `report.with_small_joined(min_size)` | Returns a new report, with the small buckets joined to their neighbors. |

- **A record** is any `Plain` type: numbers, arrays and records of them, with no Text or List.
- **A key** is an Int, or a narrower integer. The key function is called several times for each
  record, so keep it cheap. For descending order, use `~key`.
- **The limit** is the most records that a bucket may have, unless all its keys are equal. The
  default, 131,072, is also the highest: a larger limit acts as that.
- **Threads** are those of your program, one for each core unless `STET_CORES` or `cores.at_most`
  asks for fewer. The cores cap them, so on four cores, asking for 16 or 32 gives four. Like any
  parallel loop, the sort uses one thread inside a server's request.
- **Memory** is at most one spare copy, with its unused room, some tables and the report. A large
  input usually holds most of that copy itself. "Sizing a machine", below, gives the most that a sort
  adds.
- **Keys that are made to fool the sample can be about 100 times slower.** Its seed is fixed, so
  anyone who controls the keys can force 65 splits, which took 3 s for 3 million records. They can do
  that for each part of a key, so four parts can take four times as long again.

demo/main.stet is a longer example. Build it with `stet build demo/main.stet -o tmp/demo`.

### A key of several parts
Give `sort_by_parts` an array of two, three or four parts. The first decides, then the second where
the first ties, and so on.

```stet
import data/samplesort

data Order { customer: u32, time: Int }

fn main() {
  // Half of the orders are from customer 0.
  var orders = List.filled_by(1_000_000, n => Order { customer: u32(n % 2 * n), time: 1_000_000 - n })
  report = samplesort.sort_by_parts(edit orders, order => [order.customer, order.time])
  Console.print("{report}")
  Console.print("The first runs from {report.buckets[0].low} to {report.buckets[0].high}")
}
```
```text
1,000,000 records in 33 buckets, with a limit of 131,072
  one key:     0 records in 0 buckets
  sorted:      1,000,000 records in 33 buckets
  the largest: 46,731 records, 1.54 times their mean
  split again: 1 bucket
The first runs from [0, 2] to [0, 62100]
```

- **Each part** is a key as above, so `[u64_key(id.high), u64_key(id.low)]` sorts 128-bit ids, and
  `[sale.region, ~float_key(sale.price)]` puts each region's highest price first, after any NaNs.
- **The limit and the report are about whole keys.** A `PartsReport<n>` has a `Report`'s fields,
  summaries and text, and each `PartsBucket<n>` has all `n` parts in its `low` and `high`. A customer
  who is over the limit spans many buckets, and small customers share one.
- **Depth** and `resplit_count` include splits on any part. The greatest depth is 65 for each part:
  130, 195 or 260.
- **Memory** is still at most one spare copy, but it can be all of that for a large input too, since
  each thread may be copying one region or customer. See "Sizing a machine".

### Joining small buckets
If you write a file for each bucket, `with_small_joined` spares you the small ones. Give it the
smallest size that you want. It takes either sort's report, and returns a new one of the same kind.

```stet
import data/samplesort

data Order { number: Int, customer: Int }

fn main() {
  var orders = List.filled_by(1_000_000, n => Order { number: n, customer: 7919 * n % 1_000_000 })
  report = samplesort.sort(edit orders, order => order.customer)
  joined = report.with_small_joined(30_000)
  Console.print("{joined}")
  for version in [report, joined] {
    smallest = version.buckets.map(bucket => bucket.size).min() else 0
    Console.print("The smallest of {version.buckets.size} has {smallest.with_commas()} records")
  }
}
```
```text
1,000,000 records in 23 buckets, with a limit of 131,072
  one key:     0 records in 0 buckets
  sorted:      1,000,000 records in 23 buckets
  the largest: 64,064 records, 1.47 times their mean
  split again: 0 buckets
The smallest of 32 has 933 records
The smallest of 23 has 30,324 records
```

- **From the first bucket to the last,** one with fewer than `min_size` records joins the next, or
  failing that the one before, and goes on while it's still small. A size of 1 or less changes nothing.
- **The limit still holds, so a bucket can stay small.** A join isn't made if the result would have
  more records than the report's `limit`. So nothing joins a key that's over the limit, and a few
  records between two such keys stay as they are.
- **A joined bucket** has its first bucket's `start` and `low`, its last one's `high`, all their
  records, and the greatest `depth`.
- **The summaries and the text** are about the new buckets, so a bucket with one key counts as sorted
  once it's joined. `limit` and `resplit_count` are as before.
- **It reads only the report,** in one pass. Five million buckets take 0.08 s, or 0.15 s with keys of
  four parts (bench/joining.stet).

### Sizing a machine
A sort adds no more than `most_bytes` to your program's peak memory.

```stet
// How many records the sort may need room for, beside your own.
fn spare_records(records: Int, common: Int, limit: Int, threads: Int) -> Int {
  whole_copy = records * 3 / 2
  unused = min(6000 * records / limit, 13_000_000) + threads * records / 1000
  min(whole_copy, 4_000_000 + records / 16 + common + unused)
}

fn most_bytes(spare: Int, record_bytes: Int, buckets: Int, bucket_bytes: Int, threads: Int) -> Int {
  copies = (spare + threads * 10_000) * (record_bytes + 8)
  copies + buckets * bucket_bytes + threads * 12_000_000 + 30_000_000
}
```

- **`spare`** is never over 1.5 times your records, so use that if you know nothing of the keys, or
  if they could be made to fool the sample. Otherwise, for `sort`, it's `spare_records`.
- **`common`** is how many records have your commonest key. If those are over a fifth of all, and over
  twice as many as the next key has, count the next key's instead. `limit` is at most 131,072.
- **For `sort_by_parts`,** work out `spare_records` with the first part as the key. Then take the
  records that share each value of that part as an input of their own, and work out its spare in the
  same way, from the later parts. Each thread may be sorting one of those, so add up the `threads`
  largest. `spare` is that sum, or the first part's figure if that's larger.
- **`buckets`** is how many the report has. That's never more than your number of different keys. It's
  usually under 5 times `records / limit`, and at most `1 + 20 * records / limit` unless the keys are
  made to fool the sample.
- **`bucket_bytes`** is 120 for `sort`, and 320 for `sort_by_parts`. The finished report keeps 40
  bytes for each bucket, and 16 more for each extra part, but it's held several times over as it's built.

For example, take 8 million records of 32 bytes, sorted by one of 4 regions and then two random parts.
The first part needs 6.9 million spare records, and each region 3 million. So on four threads `spare`
is 12 million, and the sort adds at most 560 MB. On one thread it's 6.9 million, and 318 MB.

The bound leaves a margin. These were measured on four threads, at the default limit unless shown:

| Records | Keys | Input | Added | `most_bytes` |
|-|-|-|-|-|
| 1 million of 16 bytes | Random | 16 MB | 19 MB | 115 MB |
| 10 million of 16 bytes | Random | 160 MB | 42 MB | 202 MB |
| 100 million of 16 bytes | Random | 1.6 GB | 170 MB | 445 MB |
| The same | Half one key | 1.6 GB | 101 MB | 445 MB |
| The same | Two keys, with half each | 1.6 GB | 842 MB | 1.65 GB |
| The same, with a limit of 1 | Random | 1.6 GB | 8.1 GB | 12.7 GB |
| 10 million of 16 bytes, with a limit of 1 | Random | 160 MB | 970 MB | 1.64 GB |
| 6 million of 32 bytes | 3 regions, and two random parts | 192 MB | 231 MB | 440 MB |
| 8 million of 32 bytes | 4 regions, and the same | 256 MB | 306 MB | 560 MB |
| 10 million of 32 bytes | 5 regions, and the same | 320 MB | 305 MB | 560 MB |
| 24 million of 32 bytes | 12 regions, and the same | 768 MB | 307 MB | 561 MB |
| 100 million of 32 bytes | Half one customer, and a time | 3.2 GB | 221 MB | 690 MB |

## How it works
1. A sorted sample gives the splitters (core/splitters.stet). The commonest key is *dominant* if it
   has over an eighth of the sample. A small input's few buckets are cut into bins, so that every
   thread has work (core/distribution.stet).
2. Threads each take a stripe of the input, find its records' buckets (core/routes.stet and
   core/classifier.stet), and count and scatter them in one pass (core/stripes.stet). The spare array
   (core/spare.stet) is held in pages, which for a large input overwrite the part of the stripe that
   has been read (core/pages.stet). The dominant key's records skip the search, and fill pages of
   their own. core/directory.stet and core/catalog.stet list where each bucket's records went.
3. The output is written in waves (core/waves.stet and core/draining.stet). Each first moves the
   pages that are in its way (core/schedule.stet), or for the dominant key, moves them as it goes
   (core/trading.stet). core/store.stet keeps track of the pages, and checks each move.
4. In a wave, threads each radix-sort a bucket from its pages straight to its place
   (core/radix.stet). A bucket with one key is only copied (core/copying.stet).
5. A bucket over the limit goes through the same steps, with the middle of its range as an extra
   splitter, so even keys that fool every sample are split at most 65 times (core/splitting.stet).

For a key of several parts, those steps sort by the first part in which the records differ
(core/parts.stet). A bucket that's still over the limit agrees in that part, and goes through them
again for a later one (core/refining.stet). In the other buckets, threads sort each run of ties
(core/ties.stet).

## Speed
These are medians on a shared virtual machine with four cores and AVX-512. "Untuned" is the first
version, which scattered into a whole spare array. The two give the same records and reports.

A data team's nightly sorts (bench/nightly.stet), while the machine was quiet:

| Records | Keys | Now | Untuned |
|-|-|-|-|
| 100 million of 16 bytes | Half one key, and a long tail | 0.25 s | 0.43 s |
| 100 million of 16 bytes | Half null, and times nearly in order | 0.25 s | 0.45 s |
| 100 million of 16 bytes | Half one key, and hashes | 0.28 s | 0.46 s |
| 20 million of 64 bytes | Half one key, and a long tail | 0.14 s | 0.26 s |
| 500 batches of 50,000 to 500,000 | Half one key, and a long tail | 0.40 s | 0.70 s |
| All five, three times over | | 4.1 s | 7.1 s |
| Peak memory, with 1.6 GB of input | | 1.76 GB | 3.33 GB |

Other keys, for 100 million records of 16 bytes (bench/main.stet). The machine was busy, which makes
every time about 1.6 times as long.

| Keys | Four threads | One thread | Untuned, four threads |
|-|-|-|-|
| Uniform | 0.79 s | 2.6 s | 1.01 s |
| One key in half the records | 0.51 s | 1.6 s | 0.81 s |
| One key in 99% of them | 0.26 s | 0.9 s | 0.61 s |
| A long tail | 0.67 s | 2.1 s | 0.89 s |
| A thousand tight clusters | 0.82 s | 2.5 s | 1.06 s |

The sort is tuned for the default limit. With a limit of 200 or less, most kinds of keys take longer
than they did untuned, by up to a third.

These times are from before the sort was proved and lost its second copy. Since then, the nightly
sorts take as long as they did, and other keys up to 15% longer.

To time it yourself, run `stet build bench/nightly.stet -o tmp/nightly`, then `tmp/nightly`. For
other keys, build bench/main.stet as tmp/bench, and run `tmp/bench 100000000 all`.

### Keys of several parts
These are for 100 million records of 32 bytes, on four threads. One customer has half the records,
there are 10 million others and 12 regions, and the times are random.

| Key | `sort_by_parts` | One sort for each part | The first part alone | Memory added to the 3.2 GB |
|-|-|-|-|-|
| Customer and time | 1.46 s | 1.67 s | 0.76 s | 6% |
| Region, customer and time | 1.62 s | 2.12 s | 0.54 s | 10% |
| Random 128-bit ids | 1.10 s | 1.98 s | 1.00 s | 8% |

Two customers with half the records each added 54%, and took about as long as one sort for each part.
Other keys can add more, as "Sizing a machine" says.

For the times, run `sh bench/compare.sh customer_time region_customer_time ids`. For the memory,
build bench/parts.stet as tmp/parts, and run `tmp/parts 100000000 ids`.

## What's proved, checked and tested
### Proved
These are proved for the records and key functions that this project sorts. "Where the proofs stop",
below, says how to cover yours.

Whenever `sort` or `sort_by_parts` returns, whatever the keys, the number of records and the limit:
- The records are in order of their keys, and are exactly those that you gave it.
- Records with equal keys are in the order that you gave them.
- The report's buckets cover the records exactly, one after another, and no key is in two of them.
  Each bucket's `low` and `high` are the keys of its first and last records.
- No bucket has more records than your limit, unless all those records have the same key.
- The report's `limit` is yours or 131,072, whichever is lower.
- No bucket's `depth` is over 65 for each part of the key.

Those are the two functions' claims, in samplesort.stet. For `sort_by_parts` they're about whole
keys. Some more is proved of the steps:
- Splitting a bucket again at least halves its range of keys, so no record is split more than 65
  times for each part of the key.
- The radix sort always ends, and can't panic unless the stack runs out. Finding a key's bucket
  can't panic either.
- `u64_key` and `float_key` keep the order. The two zeros are one key, and NaNs come last.

The sort never runs forever: each of its loops and recursions is proved to end. That's checked by a
release of the demo and of bench/parts.stet (slow/terminates.sh), and not by `stet prove`. If your
program says `must terminate`, its own release checks that for your records and key.

Whenever `with_small_joined` returns, for any size, and a report from either sort (core/joining.stet):
- The new buckets cover your records exactly, one after another, and no key is in two of them. Each
  one's `low` and `high` are the keys of its first and last records.
- Each old bucket lies whole in one new bucket, whose `depth` is at least its own.
- Any bucket that's over the report's `limit` was there before, unchanged.
- A bucket stays small only if it has no neighbor that it could join within that `limit`, which is
  never above 131,072, even if yours was.
- If no bucket is small, nothing changes. The `limit` and `resplit_count` never do.

### Where the proofs stop
- **They don't say that a sort returns.** It could panic instead, at one of the checks below. That
  it doesn't is only tested, apart from the two steps above.
- **They're for this project's records and key functions:** Ints, the demo's orders, and the
  benchmarks' records of 16 and 64 bytes. For `sort_by_parts` they're for records of 32 bytes, by
  two, three and four parts. `stet prove deps` doesn't cover yours. For that, put the
  claim that you need on a function of your own, and `stet prove` proves it in some minutes:
  ```stet
  fn sort_orders(edit orders: [Order]) -> samplesort.Report {
    claim orders.is_sorted_by(order => order.customer) and is_permutation(orders, old orders)

    samplesort.sort(edit orders, order => order.customer)
  }
  ```
- **They fail for a key function that could panic, and for some records that have a `where`.** That
  only stops a release that has something to prove, and "Shipping it", above, has the way round.
- They take it from Stet that a parallel loop gives a plain loop's result, that the standard
  library's claims hold, and that memory doesn't run out.

### Checked on every call
A failed check is a panic, and never a wrong answer.
- The schedule that moves pages out of the output's way isn't proved right. core/store.stet and
  core/copying.stet check that no move or write harms a page that's still needed, and that each page
  is read from where it is. The proofs above rest on those checks.
- About 250 indexes, sums and `require`s keep their run-time checks, and `stet add` tells you of
  them. Some are the sizes and bounds that the proofs' claims go on to rely on.

### Only tested
**No test or figure here has had more than four threads,** since the machine has four cores. Some
scripts also ask for 16 or 32, for a machine that has them. Each says when it gets fewer, and
`stet test --scripts` then lists test/thread-count.sh as skipped, with the number.
- **That the sort doesn't panic.** The tests compare it with a plain stable merge sort,
  on generated keys, eleven shapes of data, limits down to 1, and keys that are made to fool the
  sample. They sort in place both on tiny pages (core/splitting.tests) and at the real threshold.
- **The bound on memory.** test/peak.sh and slow/peak.sh run the two functions in "Sizing a machine",
  and hold the real peak to them, for drawn sizes, keys and limits, and records of 2 to 1,024 bytes.
  That's on 1 and 4 threads. What more threads add is worked out from the code, and wasn't measured.
- **One spare copy.** test/memory.sh bounds the real peak, for small inputs of wide records and for
  large ones in place, on 1 and 4 threads. samplesort.tests bounds what a small sort allocates.
- **Real threads.** The records and the report are the same on 1, 2, 3 and 4, in place or not
  (test/threads.sh).
- **Balance.** 100 million records, half with one key, come out right and balanced
  (test/hundred-million.sh), and the nightly sorts come out right at full size (test/nightly.sh).
- The report's exact `depth` and `resplit_count`, on keys that take 2 and 65 levels of splits.
- The report's summaries and its text.
- **For `sort_by_parts`,** the same things: that it doesn't panic (test/parts.tests), its memory
  (test/memory.sh), and its exact `depth` and `resplit_count`, up to 260 levels. test/parts.sh checks
  that 1, 3 and 4 threads give the same records and report, and that 5 million small customers leave
  the report small.
- **For `with_small_joined`,** that it doesn't panic, which neighbor a small bucket joins, that no more
  are joined than need be, and the exact `depth`. test/joining.tests compares it with a plain
  version, and test/joining.sh joins five million buckets within a time limit.
- **That you can ship.** Callers' own projects are released and run, with keys that could panic
  (test/release-keys.sh), records that have rules (test/release-records.sh) and `must` lines
  (test/release-musts.sh). test/release-unproved.sh checks that a release with no claims needs none
  of the package's.
- The examples above (test/readme.sh).

The times above, and the memory in the tables, were measured by hand.
