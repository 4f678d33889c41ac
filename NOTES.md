# Notes

## Rules that must always hold
A key may have several parts, and "key" then means the whole key, here and below.

1. My records come back in order of their keys, with none lost, repeated or changed, and those with
   equal keys stay in the order that I gave them.
2. The same input always gives me the same records and the same report, on any number of threads.
3. No bucket ends up over my size limit, unless all its keys are equal, even once small buckets are
   joined. So a key with more records than the limit has a bucket of its own, even if the sample
   missed it.
4. The report is true, joined or not: its buckets cover my records exactly, in order, and give their
   real keys. No bucket is empty, no key is in two, and joining never cuts one.
5. The sort always finishes, however my keys are arranged.
6. It never holds more than one spare copy of my records. Tables, unused room and the report are
   extra, but a sort adds no more memory than the README says.
7. If my program uses the package as the README allows, and states no claims of its own, it can be
   released.

## Other rules
- An input that's within the limit is reported as one bucket of depth 0, though from 16,384 records
  up it's sorted on several threads. An empty input has no buckets, and one that's over the limit
  always has a depth of at least 1.
- A key is common if it fills an average bucket's share of the sample.
- Each split is on one part of the key. Only a bucket that's over the limit is split on a later
  part, so a customer with no more records than the limit is never in two buckets.
- A part in which all the records being split agree is passed over, and adds nothing to the depth or
  to the count of buckets split again.
- `sort_by_parts` also takes a key of one part, and then reports the buckets that `sort` would.
