# Notes

## Open questions about the spec
- **What is a key?** The spec doesn't say. It's an Int that the caller's function reads from a
  record. A key of more than 64 bits takes one sort for each part, the least significant first.
- **Does "one spare array" allow working buffers?** We take it to mean one copy of the records.
  Tables, and the unused room in that copy's blocks and pages, are extra. So 131,073 records of 1 KB
  take 129% of their size. Blocks and pages a quarter as large would make that 112%, and batches of
  about that many records roughly 10% to 15% slower.
- **Must the spare array be an array of its own, and counting a pass of its own?** We take it that
  they needn't. Threads count as they scatter, and a large input holds most of its own spare array.
- **Who sets the size limit?** The caller may lower it from 131,072 records. Larger buckets are split
  whatever the caller asks, so that each thread's tables stay small.

## Rules that must always hold
1. My records come back in order of their keys, with none lost, repeated or changed.
2. Records with equal keys stay in the order that I gave them.
3. I get the same records and the same report on any number of threads.
4. No bucket ends up over my size limit, unless all its keys are equal.
5. The report is true: its buckets cover my records exactly, and give their real keys.
6. The sort always finishes, however my keys are arranged.
7. It never holds more than one spare copy of my records.

## Other rules
- An input that's within the limit is reported as one bucket of depth 0, though from 16,384 records
  up it's sorted on several threads. An empty input has no buckets.
- The report leaves out empty buckets, and no key is in two buckets.
- A key is common if it fills an average bucket's share of the sample. A key that has more records
  than the limit always ends up in a bucket of its own, even if the sample missed it.
- The sample's seed is fixed, so the same input always gives the same report.
