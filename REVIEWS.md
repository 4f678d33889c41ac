# Reviews

## 2027-01-07, issue 21, at c7ee3d5
One bug was found: some ordinary key functions stop a caller's release. No sort or join gave a wrong
answer or panicked.

### Bug: a program can't be released if its key function could overflow or index out of range
**Input.** In a new project, `stet add` this package as the README says, and run `stet release` on:

```stet
import data/samplesort

data Order { price: Int, quantity: Int }

fn main() {
  var orders = List.filled_by(1_000_000, n => Order { price: n % 1000, quantity: n % 7 })
  report = samplesort.sort(edit orders, order => order.price * order.quantity)
  Console.print("{report}")
}
```

**The right answer** is a released program. The README asks only that a key be an Int and cheap, and
says that a release "takes a minute or two longer". This program has no claim or `must` line, so Stet
would otherwise just guard the product. `stet build` builds it, and it runs.

**What happened.** After 5 minutes: `release: FAILED: 6 claims aren't proved
(deps/data.samplesort/core/catalog.stet:37, deps/data.samplesort/core/order.stet:115, …)`, and "The
release wasn't built". The errors are all placed in the package's private files, and only the last
names the caller's product. So a caller first learns of it when they ship.

| Key function | `stet release` |
|-|-|
| `order => order.price * order.quantity` | Fails, on 6 claims |
| `order => -order.time`, for an Int | Fails, on 5 claims |
| `order => ranks[order.region]`, for a list of ranks | Fails, on 7 claims |
| `order => order.price *% order.quantity` | Passes |
| `order => order.customer` | Passes, in 2 minutes |
| `sale => [sale.region, ~float_key(sale.price)]`, by parts | Passes, in 4 minutes |

AGENTS.md says that the proofs fail for a key function that could panic, but nothing told a caller,
or said that it stops their release.

### For the owner to decide
The README or NOTES.md names each of these gaps. This is what they come to.
1. **Should a larger limit let buckets be joined past 131,072 records?** Today it doesn't, so files
   can't be made larger than that, and the call gives no sign. Case 6 of the joining ticket, sorted
   with a limit of 1,000,000 and joined with a size of 250,000, gives 9 buckets, all of them small.
   With a size of 100,000, 4 of 10 are small.
2. **May a tiny bucket stay, to keep the limit?** This is NOTES.md's open question. One record of key
   -1, before 500,000 of key 0, stays a bucket of one record with a size of 30,000. On 100 million
   keys with a long tail, a size of 32,768 left no small bucket, and 100,000 left 184 of 770.
3. **May one record cost a common key its own bucket?** SPEC.md gives such keys one, and the ticket
   makes no exception for them. One record of key -1, before 100,000 of key 0, joins them with a size
   of 30,000, and the records in buckets with one key fall from 100,000 to 0.
4. **Will anyone sort keys that a stranger chooses?** The sample's seed is fixed. 3 million records of
   40 bytes, with four parts made to fool it, were split 260 times and took 17 s. They came out right.

### What was tried
All of it ran in built programs that import the package, on real threads.
- 21,560 generated sorts, by one key and by three parts, with each result checked, and each report
  joined and compared with a separate plain join. 1,560 were large enough to sort in place. They mixed
  common keys, runs, cycles, sorted and rotated input and the extreme Ints, with sizes around 16,384,
  131,072 and 2,097,152, and limits from 1 to the highest Int.
- 1,540 of those again on 1, 3 and 32 threads, which gave the same buckets' sizes.
- 100 million records in 19 shapes, 600 million of 16 bytes, and 4.4 billion of 2 bytes.
- Records of 0 bytes, 8 KB and 64 KB, and 260 levels of splits on 1, 4 and 32 threads.
- Peak memory from 16,383 to 100 million records, which was about what the README says.
- NaNs, infinities, both zeros, the extreme u64s, and sorting a slice.
- The README's `sort_orders`, which `stet prove` proves in a caller's project in 2 minutes.

## 2027-01-07, issue 24, at 825110e
This looked where issue 21's review didn't: at callers' record types, other hosts, and memory for
keys of several parts. Two bugs were found. No sort gave a wrong answer or panicked.

### Bug 1: some records with a `where` stop a caller's release, even if the key is just a field
**Input.** In a new project, `stet add` this package as the README says, and run `stet release` on:

```stet
import data/samplesort

data Order { customer: Int, quantity: Int } where quantity > 0

fn main() {
  var orders = List.filled_by(1_000_000, n => Order { customer: n % 77, quantity: 1 + n })
  report = samplesort.sort(edit orders, order => order.customer)
  Console.print("{report}")
}
```

**The right answer** is a released program. The README says that a record is any `Plain` type, and
warns only of key functions that could panic. This one can't, so it isn't issue 21's bug, and keeping
the key in a field doesn't help.

**What happened.** After one or two minutes: `release: FAILED: the claim at
deps/data.samplesort/core/pages.stet:62 isn't proved`, with "its proof doesn't get past `sort`, and
Stet can't say why. This may be a gap in Stet". No line of the caller's is named. It fails the same
way with `--fresh` and no saved proofs. Not every `where` does it, so a caller can't tell beforehand:

| Record, whose fields are Ints unless shown | Key | `stet release` |
|-|-|-|
| `{ customer, quantity } where quantity > 0` | `customer` | Fails, at core/pages.stet:62 |
| `{ placed, shipped } where placed <= shipped` | `placed` | The same, even with `--thorough`. It builds and runs |
| The same record | Both, by parts | The same failure |
| `{ first, last, guests: Quantity, name: [u8; 20] } where first <= last`, with a Quantity of 0 to 999 | `guests` | Fails, at core/radix.stet:392 |
| Each of those three without its `where`, by `sort` | As above | Passes |
| `{ customer, quantity: Int where it > 0 }` | `customer` | Passes |
| `{ customer, placed, shipped } where placed <= shipped` | `customer` | Passes |
| `{ customer, paid, refunded } where refunded == 0 or paid > 0` | `customer` | Passes |
| One that holds a `Date`, or another record with a `where` | `customer` | Passes |

### Bug 2, a small one: two kinds of sort take two or three times the README's memory
**The right answer** is the README's figure, since rule 7 in NOTES.md requires those to be true. These
are what the sort added to the process's peak, on four threads.

| Input | By the README | What happened |
|-|-|-|
| `sort_by_parts` of 10 million records of 32 bytes, by one of 5 regions and then two random parts | About 30%. "A few common values in a part cost what common keys do", and `sort` adds 25% for 5 keys | 95%, but 29% on one thread |
| The same, with 24 million and 12 regions | Under 30%. `sort` adds 12% for 12 keys | 40%, but 13% on one thread |
| `sort` of 100 million random keys, in records of 16 bytes, with a limit of 1 | 4.2 GB, at 40 bytes a bucket | 8.1 GB |
| The same, with 10 million | 0.45 GB | 0.97 GB |

### For the owner to decide
1. **Should the scripts be run on a machine with more cores?** `STET_CORES=16` or `32` gave only four
   threads on this four-core machine, as counted in the running process. So here the runs "on 16" and
   "on 32" threads in test/threads.sh, test/parts.sh and test/memory.sh just repeat the run on four,
   and pass. The README cites them, and issue 21's review may have had the same limit. It matters
   most for memory, which in bug 2 grows with the threads.

### What was tried
All of it was in callers that import the package, on at most four threads.
- Releases of 23 callers. Four failed, by bug 1. Those that passed had optionals, variants, Decimals,
  Moments, floats, tuples and arrays in their records, keys from a hash, a loop or a Map, and three
  sorts in one program. One more, under `must only panic explicitly`, was asked to guard its own
  `orders[bucket.start..bucket.start + bucket.size]`, although `sort` claims that bound.
- Python, JavaScript and Wasm libraries, each with 105 inputs of up to 2.2 million records through
  both sorts and a join. All were in order and stable, and a hash of the buckets agreed. Python called
  from six threads at once.
- 16 sorts without AVX-512, under valgrind, which were right and gave the same summaries.
- Sorts in a parallel loop, in six tasks at once, in a caller's test, and after others had been
  stopped midway by a CPU limit.
- Slow cases, of which none was found at the default limit. 42 shapes of 100 million records each took
  under 0.8 s, and 52 with three parts, from runs of 2 ties to one of 100 million, under 1.4 s.
- 280 sorts of 20,000 to 10 million records with limits from 1 up, for their order and peak memory.
