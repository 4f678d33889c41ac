# Reviews

## 2027-01-07, issue 21, at c7ee3d5
One bug was found: some ordinary key functions stop a caller's release. No sort or join gave a wrong
answer or panicked.

### Bug: a program can't be released if its key function could overflow or index out of range
**Input.** In a new project, `stet add` this package as the README says, and run `stet release` on:

```stet
import data/samplesort

data Order { price: Int, quantity: Int }

fn main() {
  var orders = List.filled_by(1_000_000, n => Order { price: n % 1000, quantity: n % 7 })
  report = samplesort.sort(edit orders, order => order.price * order.quantity)
  Console.print("{report}")
}
```

**The right answer** is a released program. The README asks only that a key be an Int and cheap, and
says that a release "takes a minute or two longer". This program has no claim or `must` line, so Stet
would otherwise just guard the product. `stet build` builds it, and it runs.

**What happened.** After 5 minutes: `release: FAILED: 6 claims aren't proved
(deps/data.samplesort/core/catalog.stet:37, deps/data.samplesort/core/order.stet:115, …)`, and "The
release wasn't built". The errors are all placed in the package's private files, and only the last
names the caller's product. So a caller first learns of it when they ship.

| Key function | `stet release` |
|-|-|
| `order => order.price * order.quantity` | Fails, on 6 claims |
| `order => -order.time`, for an Int | Fails, on 5 claims |
| `order => ranks[order.region]`, for a list of ranks | Fails, on 7 claims |
| `order => order.price *% order.quantity` | Passes |
| `order => order.customer` | Passes, in 2 minutes |
| `sale => [sale.region, ~float_key(sale.price)]`, by parts | Passes, in 4 minutes |

AGENTS.md says that the proofs fail for a key function that could panic, but nothing told a caller,
or said that it stops their release.

### For the owner to decide
The README or NOTES.md names each of these gaps. This is what they come to.
1. **Should a larger limit let buckets be joined past 131,072 records?** Today it doesn't, so files
   can't be made larger than that, and the call gives no sign. Case 6 of the joining ticket, sorted
   with a limit of 1,000,000 and joined with a size of 250,000, gives 9 buckets, all of them small.
   With a size of 100,000, 4 of 10 are small.
2. **May a tiny bucket stay, to keep the limit?** This is NOTES.md's open question. One record of key
   -1, before 500,000 of key 0, stays a bucket of one record with a size of 30,000. On 100 million
   keys with a long tail, a size of 32,768 left no small bucket, and 100,000 left 184 of 770.
3. **May one record cost a common key its own bucket?** SPEC.md gives such keys one, and the ticket
   makes no exception for them. One record of key -1, before 100,000 of key 0, joins them with a size
   of 30,000, and the records in buckets with one key fall from 100,000 to 0.
4. **Will anyone sort keys that a stranger chooses?** The sample's seed is fixed. 3 million records of
   40 bytes, with four parts made to fool it, were split 260 times and took 17 s. They came out right.

### What was tried
All of it ran in built programs that import the package, on real threads.
- 21,560 generated sorts, by one key and by three parts, with each result checked, and each report
  joined and compared with a separate plain join. 1,560 were large enough to sort in place. They mixed
  common keys, runs, cycles, sorted and rotated input and the extreme Ints, with sizes around 16,384,
  131,072 and 2,097,152, and limits from 1 to the highest Int.
- 1,540 of those again on 1, 3 and 32 threads, which gave the same buckets' sizes.
- 100 million records in 19 shapes, 600 million of 16 bytes, and 4.4 billion of 2 bytes.
- Records of 0 bytes, 8 KB and 64 KB, and 260 levels of splits on 1, 4 and 32 threads.
- Peak memory from 16,383 to 100 million records, which was about what the README says.
- NaNs, infinities, both zeros, the extreme u64s, and sorting a slice.
- The README's `sort_orders`, which `stet prove` proves in a caller's project in 2 minutes.
