// Why the dominant key's bucket is written once all of its pages are.

part of draining

proof fn run_is_written<T: Plain>(
  bucket: Int,
  run: Run,
  index: Index<T>,
  store: Store<T>,
  records: [T],
  limit: Int,
  key: fn(T) -> Int,
) {
  require index.describes(store, records, key),
    index.routes.is_dominant(bucket),
    run.is_sound(store.spare, records.size)
  require run.bounds[0] == index.bounds[bucket],
    identical(flattened(contents_of(run.pieces, store.spare)), gathered(index.entries, bucket))
  require every k in 0..run.pieces.size { run.is_written(k, store, records) }
  claim is_written(bucket, index, store, records, limit, key)

  run_so_far(run, store, records, run.pieces.size)
  index.routes.dividers.members_belong(index.input, bucket, key)
}

proof fn run_so_far<T: Plain>(run: Run, store: Store<T>, records: [T], count: Int) {
  require run.is_sound(store.spare, records.size), 0 <= count <= run.pieces.size
  require every k in 0..run.pieces.size { run.is_written(k, store, records) }
  claim store.is_reserved(records, run.bounds[0], run.bounds[count])
  claim identical(
    records[run.bounds[0]..run.bounds[count]],
    flattened(contents_of(run.pieces, store.spare)[..count]),
  )
  decreases count

  if count > 0 { run_so_far(run, store, records, count - 1) }
}
