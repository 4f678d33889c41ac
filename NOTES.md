# Notes

## Open questions about the spec
- **May joining small buckets make one that's over the limit?** The ticket for it doesn't mention the
  limit, and by its words 5 records would join the 500,000 of one key that follow them. That breaks
  rule 4, so such a join isn't made: the small bucket joins the one before, or else stays small. So a
  joined report can still have small buckets, and a size above the limit is never reached by joining.

## Rules that must always hold
A key may have several parts. "Key" then means the whole key, here and below: the first part
decides, then the second where the first ties, and so on, and keys are equal only if every part is.

1. My records come back in order of their keys, with none lost, repeated or changed.
2. Records with equal keys stay in the order that I gave them.
3. I get the same records and the same report on any number of threads.
4. No bucket ends up over my size limit, unless all its keys are equal. That goes for a report whose
   small buckets were joined too.
5. The report is true, joined or not: its buckets cover my records exactly, in order, and give their
   real keys.
6. The sort always finishes, however my keys are arranged.
7. It never holds more than one spare copy of my records. Tables, unused room and the report are
   extra, but a sort adds no more memory than the README says.
8. When small buckets are joined, each old bucket lies whole in one new bucket.
9. If my program uses the package as the README allows, and states no claims of its own, it can be
   released.

## Other rules
- An input that's within the limit is reported as one bucket of depth 0, though from 16,384 records
  up it's sorted on several threads. An empty input has no buckets.
- The report leaves out empty buckets, and no key is in two buckets.
- A key is common if it fills an average bucket's share of the sample. A key that has more records
  than the limit always ends up in a bucket of its own, even if the sample missed it.
- The sample's seed is fixed, so the same input always gives the same report.
- Each split is on one part of the key. Only a bucket that's over the limit is split on a later
  part, so a customer with no more records than the limit is never in two buckets.
- A part in which all the records being split agree is passed over, and adds nothing to the depth or
  to the count of buckets split again. But an input over the limit always has a depth of at least 1.
- `sort_by_parts` also takes a key of one part, and then reports the buckets that `sort` would.
- Joining goes from the first bucket to the last. One with fewer records than the size that I want
  joins the next, or failing that the one before, and goes on while it's still small.
- A bucket with one key is joined like any other, if the result is within the limit. Its records then
  count as sorted in the summaries, so a common key may lose its bucket of its own.
